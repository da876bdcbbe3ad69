// A service in the standard HTTP server, whose handler reads its body as README.md's examples do.

import pushdown { Request }
import server/auth
import server/http
import server/scenarios { anonymous, checkpoint }
import server/verbs { Verbs }
import ./helpers { unable }
import ./samples { access, schema }

fn search(_: http.Anyone<http.NoLimit>, body: http.Body) -> http.Response {
  request = Request.from_json(body.bytes)
  _ = pushdown.plan(request, schema, access, unable) catch refusal {
    return http.text(400, "{refusal}")
  }

  http.text(200, "planned")
}

fn serve() -> u8 {
  config = http.Config { log_requests: true }
  http.serve("127.0.0.1", 8090, config, auth.no_sign_in, http.json_errors, router => {
    router.write("POST /search", search)
  }) catch _ {
    return 1
  }

  0
}

test "a client's bad JSON gets 400, and isn't logged as the server's failure" with scenarios {
  scenarios.run(serve, () => {
    since = checkpoint()
    for body in [`{"limit":"x"}`, `{"after":null}`, `{"fitler":1}`, `{`] {
      expect anonymous().post("/search", body).status() == 400
    }

    reply = anonymous().post("/search", `{"limit":"x"}`)
    expect reply.text_at("error") == "limit: must be a whole number"
    expect anonymous().post("/search", `{}`).body == "planned"
    expect since.log_lines()
      .all(line => line.starts_with("POST /search ") and not line.contains("500"))
  })
}

// A client that holds each JSON number as a double, as a browser does.

import json

// What such a client writes, once it has parsed the text.
pub fn through_doubles(text: Str) -> Text { rewritten(json.parse(text).root()) }

fn rewritten(node: json.Node) -> Text fails json.Error {
  match node.value() {
    :number(_) => "{node.float() + 0.0}"  // A browser writes -0 as 0.
    :list(items) => "[" + items.map(item => rewritten(item)).join(",") + "]"
    :object(members) => {
      written = members.map(member => json.quote(member.name) + ":" + rewritten(member.value))
      "\{" + written.join(",") + "}"
    }
    else => node.json()
  }
}

test through_doubles {
  `[{"int":1800000000000000200}]`  => `[{"int":1800000000000000300}]`
  `[9007199254740993, -0.0, 1e20]` => `[9007199254740992,0,100000000000000000000]`
  `[null, "9007199254740993"]`     => `[null,"9007199254740993"]`
}

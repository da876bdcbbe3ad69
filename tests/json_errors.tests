// The JSON that's refused, and how its error is printed and logged.

import json
import pushdown { Limits, Request }
import random { Rng }
import ./helpers { logged, unable, with_filter, with_test, with_value }
import ./samples { access, schema }

fn error_from(body: Str) -> json.Error {
  _ = Request.from_json(body) catch error { return error }
  panic("the JSON should be refused")
}

test "JSON that could be misread is refused" {
  body = each(
    `{"filtre": {"any_of": []}}`,
    `{"limit": 1, "limit": 2}`,
    `{"sort": [{"field": "name", "descending": true}]}`,
    `{"filter": {"all_of": [], "any_of": []}}`,
    `{"filter": {"field": ["age", {"less": {"int": 1.5}}]}}`,
    `{"filter": {"field": ["age", {"less": {"float": 1e999}}]}}`,
    `{"filter": {"field": ["age", {"less": {"float": "NaN"}}]}}`,
  )

  expect Request.from_json(body) fails json.Error { .. }
}

test "JSON that leaves a client's meaning in doubt is refused" {
  body = each(
    "",
    "null",
    `{} {"limit": 1}`,
    `{"limit": 1.5}`,
    `{"sort": null}`,
    `{"after": null}`,
    `{"after": [], "after": []}`,
    `{"after": [2]}`,
    `{"sort": [{"field": "a", "field": "b"}]}`,
    with_filter("null"),
    with_filter(`{}`),
    with_filter(`{"all_of": null}`),
    with_test(`{"is_missing": false}`),
    with_test(`{"not_one_of": null}`),
    with_test(`{"less": {"int": 1}, "greater": {"int": 0}}`),
    with_value("null"),
    with_value(`{"int": 9223372036854775808}`),
    with_value(`{"time": "2020-01-01T00:00:00"}`),
    with_value(`{"time": "2020-02-30T00:00:00Z"}`),
  )

  expect Request.from_json(body) fails json.Error { .. }
}

expect json.try_decode<List<Request>>(`[{"after": null}]`) is none

test "a big_int's text has to be an int" {
  text = each("x", "1.5", "9223372036854775808", "-9223372036854775809", "", " 1", "1e3")
  expect "{error_from(`{"after": [{"big_int": "` + text + `"}]}`)}"
    == `"after[0]": must be a whole number that fits in 64 bits`
}

test "a row limit can't be written as a big_int" {
  expect "{error_from(`{"limit":{"big_int":"7"}}`)}" == `"limit": must be a whole number`
}

test "JSON may be as deep as the largest max_depth, and no deeper" {
  (opening, closing) = each((`{"negation": `, "}"), (`{"any_of": [`, "]}"))
  test = `{"field": ["count", {"one_of": [{"int": 1}]}]}`
  deepest = opening.repeat(255) + test + closing.repeat(255)

  request = Request.from_json(with_filter(deepest))
  roomy = Limits { max_depth: 256, max_nodes: 256 }
  expect pushdown.plan(request, schema, access, unable, roomy) succeeds
  expect Request.from_json(with_filter(opening + deepest + closing)) fails json.Error { .. }
}

test "JSON that's nested very deeply is refused" {
  body = `{"filter":` + `{"negation":`.repeat(100_000) + `{"all_of":[]}` + "}".repeat(100_001)
  expect Request.from_json(body) fails json.Error { .. }
}

test "a mistake deep in a filter gets a short message, and the error still holds its path" {
  error = error_from(with_filter(`{"negation": `.repeat(200) + "null" + "}".repeat(200)))
  expect error.path == "filter" + ".negation".repeat(200)
  expect "{error}".size <= 500
  expect error.logged_path().starts_with("...") and error.path.ends_with(error.logged_path()[3..])
}

test "a JSON error that's short enough prints its whole path" {
  error = error_from(with_filter(`{"negation": `.repeat(40) + "null" + "}".repeat(40)))
  expect "{error}" == `"filter` + ".negation".repeat(40) + `": ` + "{error.reason}"
}

// A filter with each kind of mistake, made with the client's own text wherever that can go.
fn faulty_filters(text: Str) -> List<Text> {
  word = json.quote(text)
  tests = [
    word,
    `{` + word + `: 1}`,
    `{"equal": {` + word + `: 1}}`,
    `{"equal": {"int": ` + word + "}}",
    `{"equal": {"time": ` + word + "}}",
    `{"equal": {"int": ` + "9".repeat(600) + "}}",
  ]

  [text + "?", word, `{` + word + `: []}`, `{"all_of": [], ` + word + `: []}`]
    + tests.map(test => `{"field": ["x", ` + test + "]}")
}

fn expect_short_line(error: json.Error) {
  printed = "{error}"
  expect printed.size <= 500
  expect printed.bytes.all(byte => byte is ' '..='~')
  expect not "{error.reason}".is_blank() and printed.ends_with("{error.reason}")
  expect logged("{error}") == printed
}

const odd_text = "?\"\r\n\u{1b}\u{7f}\u{85}\u{2028}\u{202e}\u{2066}".repeat(40)

test "a JSON error at any depth of a filter is one short line that says what's wrong" {
  (opening, closing) = each((`{"negation": `, "}"), (`{"any_of":` + "\n[", "]}"))
  filter = each(faulty_filters(odd_text))
  for depth in 0..=260 {
    body = with_filter(opening.repeat(depth) + filter + closing.repeat(depth))
    expect_short_line(error_from(body))
  }
}

test "a JSON error outside the filter is one short line" {
  word = json.quote(odd_text)
  body = each(
    `{` + word + `: 1}`,
    `{"limit": ` + word + "}",
    `{"sort": [{"field": "x", ` + word + `: 1}]}`,
    `{"sort": [{"field": "x", "order": ` + word + "}]}",
  )

  expect_short_line(error_from(body))
}

test "a JSON error is one short line even if a known name is padded" {
  (body, path) = each(
    (`{"limit` + "_".repeat(1000) + `":1}`, ""),
    (`{"sort":[{"field` + "-".repeat(1000) + `":"id"}]}`, `"sort[0]": `),
  )

  expect_short_line(error_from(body))
  expect "{error_from(body)}" == path + "has a long name that isn't allowed here"
}

test "a JSON error is one short line even if its path's names are written as escapes" {
  negation = `{"\u006e\u0065\u0067\u0061\u0074\u0069\u006f\u006e":`
  error = error_from(with_filter(negation.repeat(5) + `{"field":["i","x"]}` + "}".repeat(5)))
  expect_short_line(error)
  expect "{error}".contains(`.field[1]": must be equal, not_equal, `)
}

expect "{error_from(`{"limit":"x"}`)}" == `"limit": must be a whole number`

// Respells one of a body's words, in a way that keeps its meaning or in one that nearly does.
fn respelled(edit rng: Rng, word: Str, is_mistake: Bool) -> Text {
  var spelling = Text(word)
  if is_mistake {
    padding = samples.pick(edit rng, ["_", "-", " ", "s", "\u{200f}", `\n`, `\"`, `\u005f`])
    spelling.insert(rng.below(word.size + 1), padding.repeat(rng.below(1 << rng.below(12))))
  } else if rng.below(2) == 0 {
    spelling = word.bytes.map(byte => `\u` + Int(byte).hex(4)).join("")
  }

  spelling
}

test "however a body's words are spelled, its error is one short line" (seed: u64) {
  var rng = random.new(seed), request = samples.random_paged_request(edit rng)
  for _ in 0..rng.below(1 << rng.below(7)) { request.filter = :negation(request.filter) }
  pieces = json.pretty(json.encode_deep(request)).split('"').list()
  for _ in 0..10 {
    mistake = 2 * rng.below(pieces.size / 2) + 1
    var body = ""
    for at, piece in pieces {
      if at > 0 { body.push('"') }
      is_word = at % 2 == 1 and piece.bytes.all(byte => byte is 'a'..='z' | '_')
      body.add(if is_word { respelled(edit rng, piece, at == mistake) } else { piece })
    }

    _ = Request.from_json(body) catch error { expect_short_line(error) }
  }
}

// The JSON that clients send. It's written out here, since renaming a case would change it unseen.

import bytes { Bytes }
import codec
import json
import pushdown { Limits, Order, Position, Record, Request, SortKey, Test, Value }
import random { Rng }
import ./browser { through_doubles }
import ./helpers { logged, unable }
import ./samples { access, schema }

fn with_filter(filter: Str) -> Text { `{"filter": ` + filter + "}" }
fn with_test(test: Str) -> Text { with_filter(`{"field": ["x", ` + test + "]}") }
fn with_value(value: Str) -> Text { with_test(`{"equal": ` + value + "}") }

fn read_test(test: Str) -> Test {
  :field("x", found) = Request.from_json(with_test(test)).filter else panic("it's one test of x")
  found
}

test read_test {
  `{"equal": {"int": 1}}`                => :equal(:int(1))
  `{"not_equal": {"int": 1}}`            => :not_equal(:int(1))
  `{"less": {"int": 1}}`                 => :less(:int(1))
  `{"at_most": {"int": 1}}`              => :at_most(:int(1))
  `{"greater": {"int": 1}}`              => :greater(:int(1))
  `{"at_least": {"int": 1}}`             => :at_least(:int(1))
  `{"one_of": [{"int": 2}, {"int": 1}]}` => :one_of([:int(2), :int(1)])
  `{"not_one_of": []}`                   => :not_one_of([])
  `{"starts_with": "a"}`                 => :starts_with("a")
  `{"not_starts_with": "a"}`             => :not_starts_with("a")
  `{"contains": "a"}`                    => :contains("a")
  `{"not_contains": "a"}`                => :not_contains("a")
  `"is_missing"`                         => :is_missing
  `"is_present"`                         => :is_present
}

fn read_value(value: Str) -> Value {
  :equal(found) = read_test(`{"equal": ` + value + "}") else panic("it's a test for equality")
  found
}

test read_value {
  `{"bool": true}`                           => :bool(true)
  `{"int": 9223372036854775807}`             => :int(Int.max_value())
  `{"big_int": "-9223372036854775808"}`      => :int(Int.min_value())
  `{"big_int": "4"}`                         => :int(4)
  `{"text": " \u00c9 "}`                     => :text(" É ")
  `{"time": "1970-01-01T02:00:01+02:00"}`    => :time(Moment.epoch() + 1s)
  `{"time": "1970-01-01T00:00:00.0000019Z"}` => :time(Moment.epoch() + 1us)
}

expect read_value(`{"float": 2}`) == :float(2.0)
expect read_value(`{"float": -0.25}`) == :float(-0.25)

test "an int is written as text only if a double might round it" {
  (n, written) = each(
    (4, `[{"int":4}]`),
    (9007199254740991, `[{"int":9007199254740991}]`),
    (-9007199254740991, `[{"int":-9007199254740991}]`),
    (9007199254740992, `[{"big_int":"9007199254740992"}]`),
    (-9007199254740992, `[{"big_int":"-9007199254740992"}]`),
    (9007199254740993, `[{"big_int":"9007199254740993"}]`),
    (-9007199254740993, `[{"big_int":"-9007199254740993"}]`),
    (Int.max_value(), `[{"big_int":"9223372036854775807"}]`),
    (Int.min_value(), `[{"big_int":"-9223372036854775808"}]`),
  )

  position: Position = [:int(n)]
  expect json.encode(position) == written
  expect Request.from_json(`{"after": ` + through_doubles(written) + "}").after == position
}

test "a big_int's text has to be an int" {
  text = each("x", "1.5", "9223372036854775808", "-9223372036854775809", "", " 1", "1e3")
  expect "{error_from(`{"after": [{"big_int": "` + text + `"}]}`)}"
    == `"after[0]": must be a whole number that fits in 64 bits`
}

data Bookmark is Bytes { p: Position }

test "an int that was saved in the binary format as a number is read, whatever its size" {
  saved =
    codec.from_hex("81e3b663c1b7eb05c1b7eb1fc800b49376e2fa18c1d8f34161") else panic("it's hex")
  expect bytes.try_decode<Bookmark>(saved)
    == Bookmark { p: [:int(5), :int(1800000000000000200), :text("a")] }
}

fn time_value(time: Str) -> Text { `{"time": "` + time + `"}` }

test "a time's digits after the microsecond are dropped" {
  (written, kept) = each(
    ("2020-01-01T00:00:00.9999999Z", Moment.from_seconds(1_577_836_800) + 999_999us),
    ("1969-12-31T23:59:59.0000019Z", Moment.epoch() - 999_999us),
    ("1969-12-31T23:59:59.99999999999999999999999999Z", Moment.epoch() - 1us),
  )

  expect read_value(time_value(written)) == :time(kept)
}

test "a time that's half a microsecond after a record's is equal to it" {
  (operator, count) = each(("equal", 1), ("less", 0))
  value = time_value("2020-01-01T00:00:00.0000005Z")
  body = with_filter(`{"field": ["added", {"` + operator + `": ` + value + "}]}")
  record = Record.of_pairs([("added", :time(Moment.from_seconds(1_577_836_800)))])

  divided = pushdown.plan(Request.from_json(body), schema, access, unable)
  expect divided.local.run(divided.source.run([record])).size == count
}

fn read_order(name: Str) -> Order {
  Request.from_json(`{"sort": [{"field": "x", "order": "` + name + `"}]}`).sort[0].order
}

test read_order {
  "ascending_missing_last"   => :ascending_missing_last
  "ascending_missing_first"  => :ascending_missing_first
  "descending_missing_last"  => :descending_missing_last
  "descending_missing_first" => :descending_missing_first
}

expect Request.from_json(with_filter(`{"any_of": []}`)).filter == :any_of([])

expect Request.from_json(`{"sort": [{"field": "x"}], "limit": null}`)
  == Request { sort: [SortKey { field: "x", order: :ascending_missing_last }] }

expect Request.from_json(`{"after": []}`).after is some([])
expect Request.from_json(`{"after": [null, {"int": 2}]}`).after is some([none, some(:int(2))])
expect json.try_decode<List<Request>>(`[{"after": null}]`) is none
expect json.encode_deep(Request {}) == `{"filter":{"all_of":[]},"sort":[]}`

test "JSON that leaves a client's meaning in doubt is refused" {
  body = each(
    "",
    "null",
    `{} {"limit": 1}`,
    `{"limit": 1.5}`,
    `{"sort": null}`,
    `{"after": null}`,
    `{"after": [], "after": []}`,
    `{"after": [2]}`,
    `{"sort": [{"field": "a", "field": "b"}]}`,
    with_filter("null"),
    with_filter(`{}`),
    with_filter(`{"all_of": null}`),
    with_test(`{"is_missing": false}`),
    with_test(`{"not_one_of": null}`),
    with_test(`{"less": {"int": 1}, "greater": {"int": 0}}`),
    with_value("null"),
    with_value(`{"int": 9223372036854775808}`),
    with_value(`{"time": "2020-01-01T00:00:00"}`),
    with_value(`{"time": "2020-02-30T00:00:00Z"}`),
  )

  expect Request.from_json(body) fails json.Error { .. }
}

test "a request that's written as JSON reads back the same" (seed: u64) {
  var rng = random.new(seed)
  request = samples.random_request(edit rng)
  expect Request.from_json(json.encode_deep(request)) == request
}

test "JSON may be as deep as the largest max_depth, and no deeper" {
  (opening, closing) = each((`{"negation": `, "}"), (`{"any_of": [`, "]}"))
  test = `{"field": ["count", {"one_of": [{"int": 1}]}]}`
  deepest = opening.repeat(255) + test + closing.repeat(255)

  request = Request.from_json(with_filter(deepest))
  roomy = Limits { max_depth: 256, max_nodes: 256 }
  expect pushdown.plan(request, schema, access, unable, roomy) succeeds
  expect Request.from_json(with_filter(opening + deepest + closing)) fails json.Error { .. }
}

fn error_from(body: Str) -> json.Error {
  _ = Request.from_json(body) catch error { return error }
  panic("the JSON should be refused")
}

test "a mistake deep in a filter gets a short message, and the error still holds its path" {
  error = error_from(with_filter(`{"negation": `.repeat(200) + "null" + "}".repeat(200)))
  expect error.path == "filter" + ".negation".repeat(200)
  expect "{error}".size <= 500
  expect error.logged_path().starts_with("...") and error.path.ends_with(error.logged_path()[3..])
}

test "a message that's short enough keeps its whole path" {
  error = error_from(with_filter(`{"negation": `.repeat(40) + "null" + "}".repeat(40)))
  expect "{error}" == `"filter` + ".negation".repeat(40) + `": ` + "{error.reason}"
}

// A filter with each kind of mistake, made with the client's own text wherever that can go.
fn faulty_filters(text: Str) -> List<Text> {
  word = json.quote(text)
  tests = [
    word,
    `{` + word + `: 1}`,
    `{"equal": {` + word + `: 1}}`,
    `{"equal": {"int": ` + word + "}}",
    `{"equal": {"time": ` + word + "}}",
    `{"equal": {"int": ` + "9".repeat(600) + "}}",
  ]

  [text + "?", word, `{` + word + `: []}`, `{"all_of": [], ` + word + `: []}`]
    + tests.map(test => `{"field": ["x", ` + test + "]}")
}

fn expect_short_line(error: json.Error) {
  printed = "{error}"
  expect printed.size <= 500
  expect printed.bytes.all(byte => byte is ' '..='~')
  expect not "{error.reason}".is_blank() and printed.ends_with("{error.reason}")
  expect logged("{error}") == printed
}

const odd_text = "?\"\r\n\u{1b}\u{7f}\u{85}\u{2028}\u{202e}\u{2066}".repeat(40)

test "a mistake at any depth prints as one short line that says what's wrong" {
  (opening, closing) = each((`{"negation": `, "}"), (`{"any_of":` + "\n[", "]}"))
  filter = each(faulty_filters(odd_text))
  for depth in 0..=260 {
    body = with_filter(opening.repeat(depth) + filter + closing.repeat(depth))
    expect_short_line(error_from(body))
  }
}

test "a mistake outside the filter prints as one short line too" {
  word = json.quote(odd_text)
  body = each(
    `{` + word + `: 1}`,
    `{"limit": ` + word + "}",
    `{"sort": [{"field": "x", ` + word + `: 1}]}`,
    `{"sort": [{"field": "x", "order": ` + word + "}]}",
  )

  expect_short_line(error_from(body))
}

test "a known name that's padded prints as one short line" {
  body =
    each(`{"limit` + "_".repeat(1000) + `":1}`, `{"sort":[{"field` + "-".repeat(1000) + `":"id"}]}`)

  expect_short_line(error_from(body))
  expect "{error_from(body)}".contains("isn't allowed here")
}

test "so does a path whose names are written as escapes" {
  negation = `{"\u006e\u0065\u0067\u0061\u0074\u0069\u006f\u006e":`
  error = error_from(with_filter(negation.repeat(5) + `{"field":["i","x"]}` + "}".repeat(5)))
  expect_short_line(error)
  expect "{error}".contains(`.field[1]": must be equal, not_equal, `)
}

expect "{error_from(`{"limit":"x"}`)}" == `"limit": must be a whole number`

// Respells one of a body's words, in a way that keeps its meaning or in one that nearly does.
fn respelled(edit rng: Rng, word: Str, is_mistake: Bool) -> Text {
  var spelling = Text(word)
  if is_mistake {
    padding = samples.pick(edit rng, ["_", "-", " ", "s", "\u{200f}", `\n`, `\"`, `\u005f`])
    spelling.insert(rng.below(word.size + 1), padding.repeat(rng.below(1 << rng.below(12))))
  } else if rng.below(2) == 0 {
    spelling = word.bytes.map(byte => `\u` + Int(byte).hex(4)).join("")
  }

  spelling
}

test "however a body's words are spelled, its error is one short line" (seed: u64) {
  var rng = random.new(seed), request = samples.random_paged_request(edit rng)
  for _ in 0..rng.below(1 << rng.below(7)) { request.filter = :negation(request.filter) }
  pieces = json.pretty(json.encode_deep(request)).split('"').list()
  for _ in 0..10 {
    mistake = 2 * rng.below(pieces.size / 2) + 1
    var body = ""
    for at, piece in pieces {
      if at > 0 { body.push('"') }
      is_word = at % 2 == 1 and piece.bytes.all(byte => byte is 'a'..='z' | '_')
      body.add(if is_word { respelled(edit rng, piece, at == mistake) } else { piece })
    }

    _ = Request.from_json(body) catch error { expect_short_line(error) }
  }
}

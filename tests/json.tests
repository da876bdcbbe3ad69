// The JSON that clients send. It's written out here, since renaming a case would change it unseen.
// JSON that's refused is in json_errors.tests.

import bytes { Bytes }
import codec
import json { Json }
import pushdown { Field, Order, Position, Record, Request, Schema, SortKey, Test, Value }
import random
import ./browser { through_doubles }
import ./helpers { ids, message, unable, with_filter, with_test }
import ./samples { access, schema }

test "a request is read from JSON" {
  body = """
    \{
      "filter": \{"all_of": [
        \{"field": ["age", \{"less": \{"int": 30}}]},
        \{"negation": \{"field": ["name", "is_missing"]}}
      ]},
      "sort": [\{"field": "name", "order": "descending_missing_last"}],
      "limit": 10
    }
    """
  expect Request.from_json(body) == Request {
    filter: :all_of([:field("age", :less(:int(30))), :negation(:field("name", :is_missing))]),
    sort: [SortKey { field: "name", order: :descending_missing_last }],
    limit: 10,
  }
}

expect Request.from_json(`{}`) == Request {}

fn read_test(test: Str) -> Test {
  :field("x", found) = Request.from_json(with_test(test)).filter else panic("it's one test of x")
  found
}

test read_test {
  `{"equal": {"int": 1}}`                => :equal(:int(1))
  `{"not_equal": {"int": 1}}`            => :not_equal(:int(1))
  `{"less": {"int": 1}}`                 => :less(:int(1))
  `{"at_most": {"int": 1}}`              => :at_most(:int(1))
  `{"greater": {"int": 1}}`              => :greater(:int(1))
  `{"at_least": {"int": 1}}`             => :at_least(:int(1))
  `{"one_of": [{"int": 2}, {"int": 1}]}` => :one_of([:int(2), :int(1)])
  `{"not_one_of": []}`                   => :not_one_of([])
  `{"starts_with": "a"}`                 => :starts_with("a")
  `{"not_starts_with": "a"}`             => :not_starts_with("a")
  `{"contains": "a"}`                    => :contains("a")
  `{"not_contains": "a"}`                => :not_contains("a")
  `"is_missing"`                         => :is_missing
  `"is_present"`                         => :is_present
}

fn read_value(value: Str) -> Value {
  :equal(found) = read_test(`{"equal": ` + value + "}") else panic("it's a test for equality")
  found
}

test read_value {
  `{"bool": true}`                           => :bool(true)
  `{"int": 9223372036854775807}`             => :int(Int.max_value())
  `{"big_int": "-9223372036854775808"}`      => :int(Int.min_value())
  `{"big_int": "4"}`                         => :int(4)
  `{"text": " \u00c9 "}`                     => :text(" É ")
  `{"time": "1970-01-01T02:00:01+02:00"}`    => :time(Moment.epoch() + 1s)
  `{"time": "1970-01-01T00:00:00.0000019Z"}` => :time(Moment.epoch() + 1us)
}

expect read_value(`{"float": 2}`) == :float(2.0)
expect read_value(`{"float": -0.25}`) == :float(-0.25)

test "an int is written as text only if a double might round it" {
  (n, written) = each(
    (4, `[{"int":4}]`),
    (9007199254740991, `[{"int":9007199254740991}]`),
    (-9007199254740991, `[{"int":-9007199254740991}]`),
    (9007199254740992, `[{"big_int":"9007199254740992"}]`),
    (-9007199254740992, `[{"big_int":"-9007199254740992"}]`),
    (9007199254740993, `[{"big_int":"9007199254740993"}]`),
    (-9007199254740993, `[{"big_int":"-9007199254740993"}]`),
    (Int.max_value(), `[{"big_int":"9223372036854775807"}]`),
    (Int.min_value(), `[{"big_int":"-9223372036854775808"}]`),
  )

  position: Position = [:int(n)]
  expect json.encode(position) == written
  expect Request.from_json(`{"after": ` + through_doubles(written) + "}").after == position
}

data Bookmark is Bytes { p: Position }

test "an int that was saved in the binary format as a number is read, whatever its size" {
  saved =
    codec.from_hex("81e3b663c1b7eb05c1b7eb1fc800b49376e2fa18c1d8f34161") else panic("it's hex")
  expect bytes.try_decode<Bookmark>(saved)
    == Bookmark { p: [:int(5), :int(1800000000000000200), :text("a")] }
}

// The ids of the records that a filter of one test selects.
fn selected(field: Str, test: Str, records: List<Record>) -> List<Int> {
  request = Request.from_json(with_filter(`{"field": ["` + field + `", ` + test + "]}"))
  divided = pushdown.plan(request, samples.paged_schema, access, unable)
  ids(divided.local.run(divided.source.run(records)))
}

test "a big_int may have a plus sign or leading zeros" {
  records = [6, 7, 8].map(id => Record.of_pairs([("id", :int(id))]))
  expect selected("id", `{"equal": {"big_int": "` + each("+7", "007") + `"}}`, records) == [7]
}

test "a big_int is an int, so it doesn't suit a text field" {
  body = with_filter(`{"field": ["title", {"equal": {"big_int": "7"}}]}`)
  expect message(Request.from_json(body), Schema.of_pairs([("title", Field { kind: :text })]))
    == `the test doesn't suit "title", whose type is text`
}

fn time_value(time: Str) -> Text { `{"time": "` + time + `"}` }

test "a time's digits after the microsecond are dropped" {
  (written, kept) = each(
    ("2020-01-01T00:00:00.9999999Z", Moment.from_seconds(1_577_836_800) + 999_999us),
    ("1969-12-31T23:59:59.0000019Z", Moment.epoch() - 999_999us),
    ("1969-12-31T23:59:59.99999999999999999999999999Z", Moment.epoch() - 1us),
  )

  expect read_value(time_value(written)) == :time(kept)
}

test "a time that's half a microsecond after a record's is equal to it" {
  (operator, count) = each(("equal", 1), ("less", 0))
  value = time_value("2020-01-01T00:00:00.0000005Z")
  body = with_filter(`{"field": ["added", {"` + operator + `": ` + value + "}]}")
  record = Record.of_pairs([("added", :time(Moment.from_seconds(1_577_836_800)))])

  divided = pushdown.plan(Request.from_json(body), schema, access, unable)
  expect divided.local.run(divided.source.run([record])).size == count
}

test "a leap second is read as the second after it" {
  records = [(1, "2016-12-31T23:59:59Z"), (2, "2017-01-01T00:00:00Z")].map(((id, added)) => {
    Record.of_pairs([("id", :int(id)), ("added", read_value(time_value(added)))])
  })

  expect selected("added", `{"equal": ` + time_value("2016-12-31T23:59:60Z") + "}", records) == [2]
}

fn read_order(name: Str) -> Order {
  Request.from_json(`{"sort": [{"field": "x", "order": "` + name + `"}]}`).sort[0].order
}

test read_order {
  "ascending_missing_last"   => :ascending_missing_last
  "ascending_missing_first"  => :ascending_missing_first
  "descending_missing_last"  => :descending_missing_last
  "descending_missing_first" => :descending_missing_first
}

expect Request.from_json(with_filter(`{"any_of": []}`)).filter == :any_of([])

expect Request.from_json(`{"sort": [{"field": "x"}], "limit": null}`)
  == Request { sort: [SortKey { field: "x", order: :ascending_missing_last }] }

expect Request.from_json(`{"after": []}`).after is some([])
expect Request.from_json(`{"after": [null, {"int": 2}]}`).after is some([none, some(:int(2))])
expect json.encode_deep(Request {}) == `{"filter":{"all_of":[]},"sort":[]}`

test "a request that's written as JSON reads back the same" (seed: u64) {
  var rng = random.new(seed)
  request = samples.random_request(edit rng)
  expect Request.from_json(json.encode_deep(request)) == request
}

data SavedSearch is Json { request: Request }

test "the lenient `json.decode` skips a misspelled `filter`, which the strict readers refuse" {
  misspelled = `{"fitler":{"any_of":[]}}`
  saved = `{"request":` + misspelled + "}"
  expect json.decode<SavedSearch>(saved).request == Request.from_json(`{}`)
  expect json.decode_strict<SavedSearch>(saved) fails json.Error { .. }
  expect Request.from_json(misspelled) fails json.Error { .. }
}

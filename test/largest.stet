// Plans the costliest requests that we know of in a built program. The proofs say that planning
// ends, but not how soon, and a client chooses the filter.

import pushdown {
  Access, Column, Field, Filter, Limits, Operator, Position, Record, Request, Schema, SortKey,
  Source, Test, Value,
}

// The slowest takes about 0.5 s. This leaves room for a busy machine, but not for a blowup.
const time_allowed = 10s

const schema =
  Schema.of_pairs([("x", Field { kind: :text }), ("id", Field { kind: :int, is_unique: true })])

const access = Access { filterable: Set.of(["x", "id"]), sortable: Set.of(["x", "id"]) }

data Case { name: Text, filter: Filter, limits: Limits = Limits {} }

// These are as long as a text may be, and differ only at the end, so they're slow to compare.
fn long_text(number: Int) -> Text { "a".repeat(995) + number.zero_pad(5) }

fn on_x(test: Test) -> Filter { :field("x", test) }

fn long_list(from: Int, size: Size) -> List<Value> {
  List.filled_by(size, i => Value.text(long_text(from + i)))
}

// Each level adds a branch, so that what the branches have in common is worked out anew.
fn nested(inner: Filter, levels: Size) -> Filter {
  var filter = inner
  for level in 0..levels {
    filter = :any_of([on_x(:equal(:text(long_text(9000 + level)))), filter])
  }

  filter
}

fn cases() -> List<Case> {
  near_misses =
    List.filled_by(98, i => on_x(:not_contains("a".repeat(200 + i) + "b" + "a".repeat(200))))
  prefixes = List.filled_by(70, i => on_x(:starts_with(long_text(i))))
  lists = List.filled_by(70, i => on_x(:one_of(long_list(i, 14))))
  [
    Case { name: "nested lists", filter: nested(on_x(:one_of(long_list(0, 985))), 15) },
    Case { name: "a long exclusion", filter: on_x(:not_one_of(long_list(0, 1000))) },
    Case {
      name: "shared exclusions",
      filter: nested(on_x(:not_one_of(long_list(0, 985) + long_list(9000, 1))), 14),
    },
    Case { name: "searches", filter: :any_of([on_x(:one_of(long_list(0, 902)))] + near_misses) },
    Case { name: "prefixes", filter: nested(:all_of(prefixes), 14) },
    Case { name: "overlapping lists", filter: nested(:all_of(lists), 14) },
    Case {
      name: "the greatest depth",
      filter: nested(on_x(:starts_with("b")), 255),
      limits: Limits { max_depth: 256, max_nodes: 511 },
    },
  ]
}

// Returns how long planning took.
fn try_case(case: Case, source: Source) -> Duration {
  request = Request { filter: case.filter }
  start = Clock.monotonic()
  divided = pushdown.plan(request, schema, access, source, case.limits)
  took = Clock.monotonic() - start

  texts = [long_text(0), long_text(984), long_text(5000), long_text(9000), "b"]
  records = texts.map(text => Record.of_pairs([("x", :text(text))])) + [Record()]
  expected = records.filter(record => case.filter.to_predicate().matches(record))
  if divided.local.run(divided.source.run(records)) != expected { panic("the answer is wrong") }
  took
}

// The limits don't cover a position, so each of the most keys allowed gets a megabyte of text.
fn try_long_position(source: Source) -> Duration {
  text = Value.text("a".repeat(1_000_000))
  after: Position = List.filled(8, some(text)) + [some(Value.int(0))]
  request = Request { sort: List.filled(8, SortKey { field: "x" }), limit: 1, after }
  start = Clock.monotonic()
  divided = pushdown.plan(request, schema, access, source)
  took = Clock.monotonic() - start

  records = List.filled_by(3, id => Record.of_pairs([("x", text), ("id", :int(id))]))
  page = divided.page(divided.source.run(records))
  if page.records != records[1..2] or page.next is none { panic("the page is wrong") }
  took
}

// Nor do they cover a name, which is looked for here among a thousand short fields and a long one.
fn try_misspelling(name: Str, wanted: Text?) -> Duration {
  names = List.filled_by(1000, i => "f{i}") + ["y".repeat(1_000_000)]
  fields = Map.of(names, field => (field, Field { kind: :int }))
  allowed = Access { filterable: Set.of(names), sortable: Set() }
  request = Request { filter: :field(name, :is_present) }
  start = Clock.monotonic()
  _ = pushdown.plan(request, fields, allowed, Source { columns: Map() }) catch refusal {
    is_short = "{refusal}".size <= 500 and refusal.log_line().size <= 500
    if not is_short or refusal != :cannot_filter(name, wanted) { panic("the refusal is wrong") }

    return Clock.monotonic() - start
  }

  panic("the request should be refused")
}

// These take some milliseconds, and have to take less than a second.
fn are_misspellings_prompt() -> Bool {
  took = try_misspelling("f1000", "f100")
    + try_misspelling("x".repeat(5_000_000), none)
    + try_misspelling("Y".repeat(999_999), "y".repeat(1_000_000))
  Console.print("misspelled names: {took}")
  took <= 1s
}

// Nothing limits a body either. Each of these has about 10 MB, and has to get a short error.
fn are_bad_bodies_prompt() -> Bool {
  bodies = [
    `{"limit` + "_".repeat(10_000_000) + `": 1}`,
    `{"after": [{"big_int": "` + "9".repeat(10_000_000) + `"}]}`,
    `{"filter": ` + `{"\u006eegation": `.repeat(500_000) + "null" + "}".repeat(500_001),
  ]

  start = Clock.monotonic()
  for body in bodies {
    _ = Request.from_json(body) catch error {
      if "{error}".size > 500 or not error.from_request { panic("the error is wrong") }
      continue
    }

    panic("the body should be refused")
  }

  took = Clock.monotonic() - start
  Console.print("bad bodies: {took}")
  took <= time_allowed
}

fn sources() -> List<Source> {
  operator_lists: List<List<Operator>> = [
    [],
    [:less, :at_least],
    [:equal, :not_equal],
    Operator.all,
  ]
  operator_lists.flat_map(operators => {
    columns: Map<Text, Column> = Map.of_pairs([("x", Column { operators })])
    [Source { columns }, Source { columns, has_or: true }]
  })
}

fn is_prompt<E>(name: Str, plan_for: fn(Source) -> Duration fails E) -> Bool {
  var slowest = 0s
  for source in sources() { slowest = max(slowest, plan_for(source)) }
  Console.print("{name}: {slowest}")
  slowest <= time_allowed
}

fn main() -> u8 {
  if not are_misspellings_prompt() or not are_bad_bodies_prompt() { return 1 }
  for case in cases() {
    if not is_prompt(case.name, source => try_case(case, source)) { return 1 }
  }

  if is_prompt("a long position", source => try_long_position(source)) { 0 } else { 1 }
}

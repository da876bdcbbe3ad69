import ../tests/samples
import ./conditions { Test }
import ./schemas { Field }
import ./values { Kind }

const schema = Schema.of_pairs([
  ("name", Field { kind: :text }),
  ("age", Field { kind: :int }),
  ("salary", Field { kind: :int }),
])

// "ghost" is allowed, but isn't in the schema.
const access = Access {
  filterable: Set.of(["name", "age", "ghost"]),
  sortable: Set.of(["name", "ghost"]),
}

fn try_request(request: Request) { check_request(request, schema, access, Limits {}) }
fn check_only(filter: Filter) { try_request(Request { filter }) }

test "a request that keeps the rules is accepted" {
  filter = Filter.any_of([:field("age", :less(:int(30))), :field("name", :starts_with("A"))])
  try_request(Request { filter, sort: [SortKey { field: "name" }], limit: 0 })
  check_request(Request {}, Schema(), Access { filterable: Set(), sortable: Set() }, Limits {})
}

test "a forbidden field looks just like one that doesn't exist" (test: Test) {
  name = each("salary", "bonus", "ghost", "Name", "")
  request = Request { filter: :field(name, test) }
  roomy = Limits { max_values: 1 << 40, max_text_bytes: 1 << 40 }
  expect check_request(request, schema, access, roomy) fails :cannot_filter(field, suggestion)
    and field == name
    and suggestion == if name == "Name" { "name" } else { none }
}

test "a forbidden field is found even where it couldn't affect the answer" {
  hidden = Filter.negation(:field("salary", :is_missing))
  expect check_only(:all_of([:any_of([]), :any_of([hidden])])) fails :cannot_filter("salary", none)
}

test "sorting needs a permission of its own" {
  name = each("age", "salary", "bonus", "ghost")
  key = SortKey { field: name, order: each(sorting.Order.all) }
  request = Request { sort: [SortKey { field: "name" }, key] }
  expect try_request(request) fails :cannot_sort(refused, none) and refused == name
}

test "a test has to suit its field's type" {
  test = each(
    Test.equal(:text("30")),
    Test.at_most(:float(30.0)),
    Test.not_one_of([:int(1), :bool(true)]),
    Test.contains("3"),
  )

  expect check_only(:field("age", test)) fails :wrong_type("age", :int)
}

test "each test of a value is accepted for a field of that kind, and for no other" {
  kind = each(Kind.all)
  typed = Schema.of_pairs([("age", Field { kind })])
  for value in samples.all_values() {
    is_same_kind = "{value}".cut('(').0 == kind.name
    for test in samples.tests_with(value, [value]) {
      request = Request { filter: :field("age", test) }
      if is_same_kind or test is :is_missing | :is_present {
        expect check_request(request, typed, access, Limits {}) succeeds
      } else {
        expect check_request(request, typed, access, Limits {}) fails :wrong_type("age", expected)
          and expected == kind
      }
    }
  }
}

test "there's a limit on sort keys" {
  try_request(Request { sort: List.filled(8, SortKey { field: "name" }) })
  request = Request { sort: List.filled(9, SortKey { field: "name" }) }
  expect try_request(request) fails :too_complex(:max_sort_keys, 8)
}

expect try_request(Request { limit: -1 }) fails :negative_limit

test "only the first fault is reported" {
  var parts: List<Filter> = [
    :field("age", :contains("3")),
    :negation(:field("salary", :is_missing)),
    :field("name", :equal(:text("a".repeat(1001)))),
  ]

  var sort = ["name", "age", "bonus"].map(field => SortKey { field })
  sort.grow_to(9, SortKey { field: "name" })

  // After each refusal, that one fault is mended.
  expect try_faulty(parts, sort) fails :too_complex(:max_text_bytes, 1000)
  parts.truncate(2)
  expect try_faulty(parts, sort) fails :too_complex(:max_sort_keys, 8)
  sort.truncate(3)
  expect try_faulty(parts, sort) fails :wrong_type("age", :int)
  expect try_faulty(parts[1..], sort) fails :cannot_filter("salary", none)
  expect try_faulty([], sort) fails :cannot_sort("age", none)
  expect try_faulty([], sort[2..]) fails :cannot_sort("bonus", none)
  expect try_faulty([], []) fails :negative_limit
}

fn try_faulty(parts: List<Filter>, sort: List<SortKey>) {
  try_request(Request { filter: :any_of(parts), sort, limit: -1 })
}

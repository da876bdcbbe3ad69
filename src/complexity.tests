import ../tests/samples

const leaf: Filter = :field("x", :is_present)

fn nested(depth: Size) -> Filter {
  var filter = leaf
  for level in 1..depth {
    filter = if level % 2 == 0 { :negation(filter) } else { :any_of([filter]) }
  }

  filter
}

fn listing(count: Size) -> Filter { :field("x", :one_of(List.filled(count, Value.int(0)))) }

test "depth is limited, even for a filter that would overflow the stack" {
  check_complexity(nested(16), Limits {})
  expect check_complexity(nested(each(17, 200_000)), Limits {}) fails :too_complex(:max_depth, 16)
}

test "groups count as nodes, even empty ones" {
  part = each(leaf, Filter.all_of([]))
  check_complexity(:all_of(List.filled(99, part)), Limits {})
  expect check_complexity(:all_of(List.filled(100, part)), Limits {}) fails :too_complex(
    :max_nodes,
    100,
  )
}

test "values are counted across the whole filter" {
  full: List<Filter> = [listing(600), :negation(listing(400)), leaf]
  check_complexity(:any_of(full), Limits {})
  over = Filter.any_of(full + [:field("x", :less(:int(0)))])
  expect check_complexity(over, Limits {}) fails :too_complex(:max_values, 1000)
}

fn tests_with_operands(value: Value, list: List<Value>) -> List<Test> {
  samples.tests_with(value, list).filter(test => test is not :is_missing | :is_present)
}

test "each of a test's values is counted, even one that's repeated" {
  test = each(tests_with_operands(:text("a"), [:text("a"), :text("b"), :text("a")]))
  count = if test.operator().name.ends_with("one_of") { 3 } else { 1 }
  filter = Filter.field("x", test)
  check_complexity(filter, Limits { max_values: count })
  expect check_complexity(filter, Limits { max_values: count - 1 }) fails refusal
    and refusal == :too_complex(:max_values, count - 1)
}

test "a test of whether a value is there has no values" {
  filter = Filter.field("x", each(Test.is_missing, Test.is_present))
  expect check_complexity(filter, Limits { max_values: 0, max_text_bytes: 0 }) succeeds
}

test "a text is limited by its bytes, wherever it is" {
  filter = Filter.field("x", each(tests_with_operands(:text("éé"), [:text(""), :text("éé")])))
  check_complexity(filter, Limits { max_text_bytes: 4 })
  expect check_complexity(filter, Limits { max_text_bytes: 3 }) fails :too_complex(
    :max_text_bytes,
    3,
  )
}

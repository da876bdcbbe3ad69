const leaf: Filter = :field("x", :is_present)

fn nested(depth: Size) -> Filter {
  var filter = leaf
  for level in 1..depth {
    filter = if level % 2 == 0 { :negation(filter) } else { :any_of([filter]) }
  }

  filter
}

fn listing(count: Size) -> Filter { :field("x", :one_of(List.filled(count, Value.int(0)))) }

test "depth is limited, even for a filter that would overflow the stack" {
  check_complexity(nested(16), Limits {})
  expect check_complexity(nested(each(17, 200_000)), Limits {}) fails :too_complex(:max_depth, 16)
}

test "groups count as nodes, even empty ones" {
  part = each(leaf, Filter.all_of([]))
  check_complexity(:all_of(List.filled(99, part)), Limits {})
  expect check_complexity(:all_of(List.filled(100, part)), Limits {}) fails :too_complex(
    :max_nodes,
    100,
  )
}

test "values are counted across the whole filter" {
  full: List<Filter> = [listing(600), :negation(listing(400)), leaf]
  check_complexity(:any_of(full), Limits {})
  over = Filter.any_of(full + [:field("x", :less(:int(0)))])
  expect check_complexity(over, Limits {}) fails :too_complex(:max_values, 1000)
}

test "a text is limited by its bytes, wherever it is" {
  test = each(
    Test.equal(:text("éé")),
    Test.at_least(:text("éé")),
    Test.not_one_of([:text(""), :text("éé")]),
    Test.starts_with("éé"),
    Test.not_contains("éé"),
  )

  filter = Filter.field("x", test)
  check_complexity(filter, Limits { max_text_bytes: 4 })
  expect check_complexity(filter, Limits { max_text_bytes: 3 }) fails :too_complex(
    :max_text_bytes,
    3,
  )
}

const schema = Schema.of_pairs([
  ("id", Field { kind: :int, is_unique: true }),
  ("price", Field { kind: :int }),
  ("stock", Field { kind: :int, is_required: true }),
  ("cost", Field { kind: :int }),
  ("margin", Field { kind: :int }),
])

const access = Access {
  filterable: Set.of(["id", "price", "stock"]),
  sortable: Set.of(schema.keys()),
}

const no_id = Access { ..access, filterable: Set.of(["price"]) }

fn try_paging(
  names: [Text],
  limit: Int?,
  position: List<Value?>,
  allowed: Access = access,
) -> Paging {
  sort = names.map(field => SortKey { field })
  check_paging(Request { sort, limit, after: position }, position, schema, allowed)
}

test "only the first of paging's faults is reported" {
  // After each refusal, that one fault is mended.
  expect try_paging(["price", "margin", "cost"], 0, [none], no_id) fails :cannot_filter(
    "margin",
    none,
  )
  expect try_paging(["price"], 0, [none], no_id) fails :cannot_page
  expect try_paging(["price"], 0, [none]) fails :paging_needs_limit
  expect try_paging(["price"], 1, [none]) fails :wrong_position
  expect try_paging(["price"], 1, [none, :int(1)]).keys.map(key => key.field) == ["price", "id"]
}

test "a position's entry may only be null if its field may be missing" {
  expect try_paging(["stock"], 1, [:int(0), :int(1)]) succeeds
  expect try_paging(["stock"], 1, [none, :int(1)]) fails :wrong_position
  expect try_paging(["stock"], 1, [:int(0), none]) fails :wrong_position
}

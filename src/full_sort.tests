import ../tests/helpers { allowing, full_access }
import ./schemas { Field }

const unique = Field { kind: :int, is_unique: true }

// The names aren't in order, and "Z" comes first by its bytes.
const schema = Schema.of_pairs([
  ("sku", unique),
  ("price", Field { kind: :int }),
  ("id", unique),
  ("a", unique),
  ("Z", unique),
  ("code", unique),
  ("B", Field { kind: :int, is_required: true }),
])

fn added_to(sort: [SortKey], access: Access) -> SortKey? {
  keys = try full_sort(sort, schema, access)
  expect keys.size == sort.size + 1 and keys[..sort.size] == sort
  keys.last()
}

test "a sort that has a unique key anywhere is left as it is" {
  (price, sku) = (SortKey { field: "price" }, SortKey { field: "sku", order: each(Order.all) })
  sort: List<SortKey> = each([sku], [price, sku], [sku, price])
  expect full_sort(sort, schema, full_access(schema)) == sort
}

test "the key that's added is the first unique one by its name's bytes" {
  expect added_to([], full_access(schema)) == SortKey { field: "Z" }
  expect added_to([], allowing(["B", "sku", "id", "code"])) == SortKey { field: "code" }
}

test "a key is only added if the client may both filter and sort by it" {
  (wide, narrow) = (Set.of(schema.keys()), Set<Text>.of(["price", "sku"]))
  access = each(
    Access { filterable: wide, sortable: narrow },
    Access { filterable: narrow, sortable: wide },
  )
  expect added_to([], access) == SortKey { field: "sku" }
  expect added_to([], allowing(["price", "B", "ghost"])) is none
}

test "the added key goes in the direction of the client's last one" {
  sort = [
    SortKey { field: "B", order: each(Order.all) },
    SortKey { field: "price", order: each(Order.all) },
  ]
  expect added_to(sort, allowing(["B", "price", "id"])) is some(added)
    and added.order.is_descending == sort[1].order.is_descending
}

import random
import ../tests/model
import ../tests/samples
import ./conditions { Condition }
import ./values { Value }

fn prices_after(stage: Stage) -> Text {
  records: List<Record> = [priced(:int(2)), Record(), priced(:int(3)), priced(:int(1))]
  stage.run(records)
    .map(record => if record.get("price") is some(:int(n)) { "{n}" } else { "-" })
    .join("")
}

fn priced(price: Value) -> Record { Record.of_pairs([("price", price)]) }

test "each order has its own place for missing values" {
  (order, prices) = each(
    (sorting.Order.ascending_missing_last, "123-"),
    (sorting.Order.ascending_missing_first, "-123"),
    (sorting.Order.descending_missing_last, "321-"),
    (sorting.Order.descending_missing_first, "-321"),
  )

  expect prices_after(Stage { sort: [SortKey { field: "price", order }] }) == prices
}

test "the limit comes after the filter and the sort" {
  filter = Predicate.condition(Condition { field: "price", test: :less(:int(3)) })
  expect prices_after(Stage { filter, sort: [SortKey { field: "price" }], limit: 1 }) == "1"
  expect prices_after(Stage { filter, limit: 9 }) == "21"
  expect prices_after(Stage { limit: 0 }) == ""
}

test "a value of the wrong kind doesn't upset the order of the others" {
  records: List<Record> = [priced(:int(2)), priced(:text("?")), priced(:int(1))]
  sorted = Stage { sort: [SortKey { field: "price" }] }.run(records)
  expect sorted == [records[2], records[0], records[1]]
}

test "a stage sorts as the model does" (seed: u64) {
  var rng = random.new(seed)
  records = samples.random_records(edit rng, 30)
  sort = samples.random_sort(edit rng)
  expect Stage { sort }.run(records) == model.sorted(records, sort)
}

test "a stage names each field that it reads, once" {
  (a, b) =
    (Condition { field: "a", test: :is_missing }, Condition { field: "b", test: :is_present })
  filter = Predicate.any_of([:condition(a), :all_of([:nothing, :condition(b), :condition(a)])])
  sort = ["b", "c"].map(field => SortKey { field })
  expect Stage { filter, sort }.fields() == ["a", "b", "c"]
}

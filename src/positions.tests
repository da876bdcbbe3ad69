import random
import ../tests/helpers { unable }
import ../tests/model
import ../tests/samples { schema }
import ./sorting { Order }

fn after_count(order: Order, count: Value?, filter: Predicate = :everything) -> Text {
  keys = [SortKey { field: "count", order }, SortKey { field: "id" }]
  "{after([count, :int(4)], keys, filter, schema, unable)}"
}

test "missing values are only tested for where they follow the position" {
  expect after_count(:descending_missing_first, :int(1))
    == "(count at_most(int(1)) and (count less(int(1)) or id greater(int(4))))"
  expect after_count(:ascending_missing_last, :int(1))
    == "((count at_least(int(1)) or count is_missing)"
      + " and ((count greater(int(1)) or count is_missing) or id greater(int(4))))"
  expect after_count(:ascending_missing_last, none) == "(count is_missing and id greater(int(4)))"
  expect after_count(:ascending_missing_first, none) == "(count is_present or id greater(int(4)))"
}

test "nothing tests for a missing value that the filter rules out" {
  filter = Predicate.condition(Condition { field: "count", test: :greater(:int(0)) })
  expect after_count(:ascending_missing_last, :int(1), filter)
    == "(count at_least(int(1)) and (count greater(int(1)) or id greater(int(4))))"
  expect after_count(:ascending_missing_last, none, filter) == "nothing"
  expect after_count(:ascending_missing_first, none, filter) == "everything"
}

test "the filter for a position selects the records that the model puts after it" (seed: u64) {
  var rng = random.new(seed)
  records = samples.random_records(edit rng, 30)
  for _ in 0..10 {
    keys = samples.random_sort(edit rng)
    position = samples.random_position(edit rng, keys)
    filter = samples.random_filter(edit rng, 1).to_predicate()
    later = after(position, keys, filter, schema, samples.random_source(edit rng))
    for record in records.filter(record => filter.matches(record)) {
      expect later.matches(record) == model.is_after(record, position, keys)
    }
  }
}

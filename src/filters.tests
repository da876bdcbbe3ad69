import random
import ../tests/model
import ../tests/samples

const cheap: Filter = :field("price", :less(:int(5)))

test "a record with no price is neither cheap nor not cheap" {
  either = Filter.any_of([cheap, :negation(cheap)])
  expect not either.to_predicate().matches(Record())
  expect either.to_predicate().matches(Record.of_pairs([("price", :int(5))]))
}

test "a `not` is moved down to the conditions" {
  filter = Filter.negation(:all_of([cheap, :field("name", :is_missing)]))
  expect filter.to_predicate() == :any_of([
    :condition(Condition { field: "price", test: :at_least(:int(5)) }),
    :condition(Condition { field: "name", test: :is_present }),
  ])
}

expect Filter.all_of([]).to_predicate() == :everything
expect Filter.all_of([cheap, :any_of([])]).to_predicate() == :nothing

test "a predicate selects what the model says of its filter" (seed: u64) {
  var rng = random.new(seed)
  filter = samples.random_filter(edit rng)
  predicate = filter.to_predicate()
  for record in samples.random_records(edit rng, 30) {
    expect predicate.matches(record) == model.is_selected(filter, record)
  }
}

expect "{Predicate.everything} {Predicate.nothing}" == "everything nothing"

test "a predicate can be printed" {
  filter =
    Filter.all_of([cheap, :any_of([:field("name", :is_missing), :field("name", :contains("a"))])])
  expect "{filter.to_predicate()}"
    == `(price less(int(5)) and (name is_missing or name contains("a")))`
}

import random
import ../tests/model
import ../tests/samples
import ./conditions { Operator, Test }
import ./sources { Column }

fn on(field: Str, test: Test) -> Predicate { :condition(Condition { field, test }) }

// A source that has these operators for the fields x and y, and none for any other.
fn source_with(operators: List<Operator>, has_or: Bool = false) -> Source {
  Source {
    columns: Map.of_pairs([("x", Column { operators }), ("y", Column { operators })]),
    has_or,
  }
}

const x_is_1 = on("x", :equal(:int(1)))
const y_is_2 = on("y", :equal(:int(2)))
const z_is_3 = on("z", :equal(:int(3)))

test "an `and` is divided part by part" {
  expect split(:all_of([x_is_1, z_is_3, y_is_2]), source_with([:equal]))
    == Split { pushed: :all_of([x_is_1, y_is_2]), remainder: z_is_3 }
}

test "an `or` is handed over only to a source that has it" {
  either = Predicate.any_of([x_is_1, y_is_2])
  expect split(either, source_with([:equal], has_or: true)) == exact(either)
  expect split(either, source_with([:equal])) == Split { pushed: :everything, remainder: either }
}

test "an `or` is never narrowed to its supported branches" {
  either = Predicate.any_of([x_is_1, z_is_3])
  expect split(either, source_with([:equal], has_or: true))
    == Split { pushed: :everything, remainder: either }
}

test "the branches of an `or` are loosened, and all of it is tested again" {
  either = Predicate.any_of([:all_of([x_is_1, z_is_3]), y_is_2])
  expect split(either, source_with([:equal], has_or: true))
    == Split { pushed: :any_of([x_is_1, y_is_2]), remainder: either }
}

test "the two parts select what the model says of the whole" (seed: u64) {
  var rng = random.new(seed)
  filter = samples.random_filter(edit rng)
  Split { pushed, remainder } = split(filter.to_predicate(), samples.random_source(edit rng))
  for record in samples.random_records(edit rng, 30) {
    expect (pushed.matches(record) and remainder.matches(record))
      == model.is_selected(filter, record)
  }
}

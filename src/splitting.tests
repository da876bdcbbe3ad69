import random
import ../tests/model
import ../tests/samples
import ./conditions { Operator, Test }
import ./filters { Filter }
import ./predicates { on }
import ./sources { Column }
import ./values { Value }

// A source that has these operators for the fields x and y, and none for any other.
fn source_with(operators: List<Operator>, has_or: Bool = false) -> Source {
  Source {
    columns: Map.of_pairs([("x", Column { operators }), ("y", Column { operators })]),
    has_or,
  }
}

const x_is_1 = on("x", :equal(:int(1)))
const y_is_2 = on("y", :equal(:int(2)))
const z_is_3 = on("z", :equal(:int(3)))

test "an `and` is divided part by part" {
  expect split(:all_of([x_is_1, z_is_3, y_is_2]), source_with([:equal]))
    == Split { pushed: :all_of([x_is_1, y_is_2]), remainder: z_is_3 }
}

test "an `or` is handed over only to a source that has it" {
  either = Predicate.any_of([x_is_1, y_is_2])
  expect split(either, source_with([:equal], has_or: true)) == exact(either)
  expect split(either, source_with([:equal])) == Split { pushed: :everything, remainder: either }
}

test "an `or` is never narrowed to its supported branches" {
  either = Predicate.any_of([x_is_1, z_is_3])
  expect split(either, source_with([:equal], has_or: true))
    == Split { pushed: :everything, remainder: either }
}

test "the branches of an `or` are loosened, and all of it is tested again" {
  either = Predicate.any_of([:all_of([x_is_1, z_is_3]), y_is_2])
  expect split(either, source_with([:equal], has_or: true))
    == Split { pushed: :any_of([x_is_1, y_is_2]), remainder: either }
}

test "a split's two parts select what the model says of the whole filter" (seed: u64) {
  var rng = random.new(seed)
  filter = samples.random_filter(edit rng)
  Split { pushed, remainder } = split(filter.to_predicate(), samples.random_source(edit rng))
  for record in samples.random_records(edit rng, 30) {
    expect (pushed.matches(record) and remainder.matches(record))
      == model.is_selected(filter, record)
  }
}

fn pushed_for(test: Test, operators: List<Operator>) -> Predicate {
  parts = split(on("x", test), source_with(operators))
  expect parts.remainder == on("x", test)
  parts.pushed
}

test "a condition that the source can't express is loosened, and tested again" {
  (a, b, c) = (Value.text("a"), Value.text("b"), Value.text("c"))
  expect pushed_for(:less(b), [:at_most, :is_present]) == on("x", :at_most(b))
  expect pushed_for(:equal(b), [:starts_with, :contains, :at_least]) == on("x", :starts_with("b"))
  expect pushed_for(:starts_with("a"), [:at_least, :at_most])
    == :all_of([on("x", :at_least(a)), on("x", :at_most(b))])
  expect pushed_for(:one_of([b, c, a]), [:equal, :at_least, :at_most])
    == :all_of([on("x", :at_least(a)), on("x", :at_most(c))])
  expect pushed_for(:one_of([b, b]), [:equal]) == on("x", :equal(b))
  expect pushed_for(:starts_with("a"), [:less]) == on("x", :less(b))
  expect pushed_for(:contains("a"), [:is_present, :starts_with]) == on("x", :is_present)
  expect pushed_for(:is_missing, [:is_present, :not_equal]) == :everything
}

test "a prefix becomes a range in any alphabet" {
  (prefix, end) = each(("Суп", "Сур"), ("ο", "π"), ("タ", "ダ"), ("线", "绀"))
  expect split(on("x", :starts_with(prefix)), source_with([:at_least, :less]))
    == exact(:all_of([on("x", :at_least(:text(prefix))), on("x", :less(:text(end)))]))
}

test "an empty prefix leaves nothing to do" {
  expect split(on("x", :starts_with("")), source_with([:at_least, :less]))
    == exact(on("x", :at_least(:text(""))))
  expect split(on("x", :not_starts_with("")), source_with([:at_least, :less]))
    == exact(on("x", :less(:text(""))))
}

// Judges by trying texts. These are enough to tell apart all the tests of "b".
test "whatever one test of the same text could rule out, the source does rule out" {
  tests = samples.tests_with(:text("b"), [:text("b")])
  wanted = each(tests)
  available = each(tests)
  texts = ["", "a", "ab", "b", "ba", "c", "cb"]
  records = texts.map(text => Record.of_pairs([("x", :text(text))])) + [Record()]
  selected = records.filter(record => model.is_selected(:field("x", wanted), record))
  if not selected.all(record => model.is_selected(:field("x", available), record)) { return }

  pushed = split(on("x", wanted), source_with([available.operator()])).pushed
  for record in records.filter(record => pushed.matches(record)) {
    expect model.is_selected(:field("x", available), record)
  }
}

const x_is_4 = on("x", :equal(:int(4)))

test "without `or`, the source gets the conditions that every branch has" {
  either = Predicate.any_of([:all_of([x_is_1, y_is_2]), :all_of([z_is_3, x_is_1])])
  expect split(either, source_with([:equal])) == Split { pushed: x_is_1, remainder: either }
}

test "without `or`, a shared test is sent even if the branches share a stronger one" {
  food = on("x", :contains("food"))
  (cat, dog) = (on("x", :equal(:text("cat food"))), on("x", :equal(:text("dog food"))))
  pets = Predicate.any_of([:all_of([food, cat]), :all_of([food, dog])])
  expect split(pets, source_with([:contains])).pushed == food

  light = on("x", :less(:float(10.0)))
  (up_to_3, up_to_5) = (on("x", :at_most(:float(3.0))), on("x", :at_most(:float(5.0))))
  parcels = Predicate.any_of([:all_of([light, up_to_3]), :all_of([light, up_to_5])])
  expect split(parcels, source_with([:less])).pushed == light
}

test "without `or`, equalities become a list, or else a range" {
  either = Predicate.any_of([x_is_4, :any_of([x_is_1, x_is_4])])
  listed = on("x", :one_of([:int(4), :int(1)]))
  expect split(either, source_with([:one_of])) == exact(listed)

  range = Predicate.all_of([on("x", :at_least(:int(1))), on("x", :at_most(:int(4)))])
  expect split(either, source_with([:at_least, :at_most]))
    == Split { pushed: range, remainder: either }
}

test "without `or`, a list isn't exact if a branch has other conditions" {
  either = Predicate.any_of([x_is_1, :all_of([x_is_4, y_is_2])])
  expect split(either, source_with([:one_of]))
    == Split { pushed: on("x", :one_of([:int(1), :int(4)])), remainder: either }
}

test "without `or`, the list has each branch's fewest values" {
  narrowed = Predicate.all_of([on("x", :one_of([:int(1), :int(2), :int(3)])), x_is_1])
  expect split(:any_of([narrowed, x_is_4]), source_with([:one_of])).pushed
    == on("x", :one_of([:int(1), :int(4)]))
}

test "without `or`, a test that every branch has is sent, whatever its operator" {
  test = each(samples.tests_with(:text("b"), [:text("b"), :text("d")]))
  either = Predicate.any_of([:all_of([on("x", test), z_is_3]), :all_of([y_is_2, on("x", test)])])
  source = Source { columns: Map.of_pairs([("x", Column { operators: [test.operator()] })]) }
  expect split(either, source).pushed == on("x", test)
}

test "without `or`, the source excludes a value that every branch excludes" {
  not_1_or_2 = on("x", :not_one_of([:int(1), :int(2)]))
  other = each(x_is_1, on("x", :not_one_of([:int(2), :int(3)])))
  expect split(:any_of([other, not_1_or_2]), source_with([:not_equal])).pushed
    == on("x", :not_equal(:int(2)))
}

fn values_in(test: Test) -> List<Value> {
  match test {
    :equal(value) | :not_equal(value) | :less(value) => [value]
    :at_most(value) | :greater(value) | :at_least(value) => [value]
    :one_of(list) | :not_one_of(list) => list
    else => []
  }
}

// Judges by trying floats on each side of the operands. It only asks for comparisons with a value
// that's in the filter, since `x = 1` rules out endlessly many others.
test "without `or`, whatever one comparison could rule out, the source does rule out" {
  (low, high) = (Value.float(1.0), Value.float(2.0))
  tests = (samples.tests_with(low, [low]) + samples.tests_with(high, [low, high]))
  records = [0.5, 1.0, 1.5, 2.0, 2.5].map(x => Record.of_pairs([("x", :float(x))])) + [Record()]
  (first, second) = (each(tests), each(tests))
  either = Filter.any_of([:field("x", first), :field("x", second)])
  selected = records.filter(record => model.is_selected(either, record))
  written = values_in(first) + values_in(second)

  for available in tests.filter(test => test is not :one_of(_) | :not_one_of(_)) {
    if not values_in(available).all(value => written.has(value)) { continue }
    if not selected.all(record => model.is_selected(:field("x", available), record)) { continue }
    pushed = split(either.to_predicate(), source_with([available.operator()])).pushed
    for record in records.filter(record => pushed.matches(record)) {
      expect model.is_selected(:field("x", available), record)
    }
  }
}

test "without `or`, the source gets the widest bound" {
  source = source_with([:less, :at_most])
  (below_1, below_9) = (on("x", :less(:int(1))), on("x", :less(:int(9))))
  expect split(:any_of([below_1, below_9]), source) == exact(below_9)
  expect split(:any_of([below_1, x_is_4]), source).pushed == on("x", :at_most(:int(4)))
  expect split(:any_of([below_1, on("x", :is_missing)]), source).pushed == :everything
}

test "without `or`, a bound may come from a value that's only excluded" {
  (one, two) = (Value.float(1.0), Value.float(2.0))
  first = Predicate.all_of([on("x", :not_equal(one)), on("x", :equal(two))])
  expect split(:any_of([first, on("x", :at_least(two))]), source_with([:greater])).pushed
    == on("x", :greater(one))
}

test "without `or`, a prefix that the branches share is loosened in its turn" {
  either = Predicate.any_of([on("x", :equal(:text("b"))), on("x", :equal(:text("bz")))])
  expect split(either, source_with([:less])).pushed == on("x", :less(:text("c")))
}

import ../tests/model
import ../tests/samples

fn matches(test: Test, found: Value?) -> Bool {
  var record = Record()
  if found is some(value) { record["x"] = value }
  Condition { field: "x", test }.matches(record)
}

test "comparisons treat their boundary as their names say" {
  (low, high) = each(
    (Value.bool(false), Value.bool(true)),
    (Value.int(-1), Value.int(0)),
    (Value.float(0.25), Value.float(0.5)),
    (Value.text("Z"), Value.text("a")),
    (Value.text("z"), Value.text("é")),
    (Value.time(Moment.epoch()), Value.time(Moment.epoch() + 1ms)),
  )

  expect matches(:less(high), low) and not matches(:less(high), high)
  expect matches(:at_most(low), low) and not matches(:at_most(low), high)
  expect matches(:greater(low), high) and not matches(:greater(low), low)
  expect matches(:at_least(high), high) and not matches(:at_least(high), low)
  expect matches(:equal(low), low) and not matches(:equal(low), high)
  expect matches(:one_of([low]), low) and not matches(:one_of([low]), high)
}

expect matches(:equal(:float(0.0)), :float(-0.0))
expect matches(:starts_with("ab"), :text("abc")) and not matches(:starts_with("b"), :text("abc"))
expect matches(:contains("b"), :text("abc")) and not matches(:contains("B"), :text("abc"))
expect not matches(:not_equal(:int(1)), :text("1"))

test "only is_missing passes a missing value" (test: Test) {
  expect matches(test, none) == (test is :is_missing)
}

test "no value passes both a test and its opposite" (test: Test, found: Value?) {
  expect not (matches(test, found) and matches(test.opposite(), found))
  expect test.opposite().opposite() == test
}

test "a test's operator has the test's name" (test: Test) {
  expect "{test}".cut('(').0 == test.operator().name
}

test "a test and its opposite agree with the model on values of every kind" {
  operand = each(samples.all_values())
  list: List<Value> = each([], [operand], [operand, :int(1)])
  for test in samples.tests_with(operand, list) {
    for value in samples.all_values() {
      record = Record.of_pairs([("x", value)])
      expect matches(test, value) == model.is_selected(:field("x", test), record)
      expect matches(test.opposite(), value)
        == model.is_selected(:negation(:field("x", test)), record)
    }
  }
}

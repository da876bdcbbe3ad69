// Tests of one field's value.

import ./values { Record, Value }

// Apart from `is_missing`, no test passes a missing value, not even a negative one like
// `not_equal`.
pub type Test =
  | equal(Value)
  | not_equal(Value)
  | less(Value)
  | at_most(Value)
  | greater(Value)
  | at_least(Value)
  | one_of(List<Value>)
  | not_one_of(List<Value>)
  | starts_with(Text)
  | not_starts_with(Text)
  | contains(Text)
  | not_contains(Text)
  | is_missing
  | is_present

// A test without its operands.
pub type Operator =
  | equal
  | not_equal
  | less
  | at_most
  | greater
  | at_least
  | one_of
  | not_one_of
  | starts_with
  | not_starts_with
  | contains
  | not_contains
  | is_missing
  | is_present

pub data Condition { field: Text, test: Test }

// The values that a client wrote in a test. The rules on types and complexity are about these.
pub spec fn operands(test: Test) -> [Value] {
  match test {
    :equal(value) | :not_equal(value) | :less(value) => [value]
    :at_most(value) | :greater(value) | :at_least(value) => [value]
    :one_of(list) | :not_one_of(list) => list
    :starts_with(text) | :not_starts_with(text) => [Value.text(text)]
    :contains(text) | :not_contains(text) => [Value.text(text)]
    :is_missing | :is_present => []
  }
}

// What a test means. The answer is none where it's unknown, as it is for a value that's missing or
// of another kind.
pub spec fn answer(test: Test, found: Value?) -> Bool? {
  value = found else return match test {
    :is_missing => true
    :is_present => false
    else => none
  }

  match test {
    :equal(other) => if_comparable(value, other, value == other)
    :not_equal(other) => if_comparable(value, other, value != other)
    :less(other) => if_comparable(value, other, value.is_less(other))
    :at_most(other) => if_comparable(value, other, not other.is_less(value))
    :greater(other) => if_comparable(value, other, other.is_less(value))
    :at_least(other) => if_comparable(value, other, not value.is_less(other))
    :one_of(list) => if list.has(value) { true } else { if_all_comparable(value, list, false) }
    :not_one_of(list) => if list.has(value) { false } else { if_all_comparable(value, list, true) }
    :starts_with(part) => if value is :text(text) { text.starts_with(part) } else { none }
    :not_starts_with(part) => if value is :text(text) { not text.starts_with(part) } else { none }
    :contains(part) => if value is :text(text) { text.contains(part) } else { none }
    :not_contains(part) => if value is :text(text) { not text.contains(part) } else { none }
    :is_missing => false
    :is_present => true
  }
}

spec fn if_comparable(value: Value, other: Value, outcome: Bool) -> Bool? {
  if value.kind() == other.kind() { outcome } else { none }
}

spec fn if_all_comparable(value: Value, list: [Value], outcome: Bool) -> Bool? {
  if every other in list { value.kind() == other.kind() } { outcome } else { none }
}

pub fn Test.passes(self, value: Value) -> Bool {
  claim result == (answer(self, value) == true)

  match self {
    :equal(other) => value == other
    :not_equal(other) => are_comparable_but_unequal(value, other)
    :less(other) => value.is_less(other)
    :at_most(other) => value.is_less(other) or value == other
    :greater(other) => other.is_less(value)
    :at_least(other) => other.is_less(value) or value == other
    :one_of(list) => list.has(value)
    :not_one_of(list) => list.all(other => are_comparable_but_unequal(value, other))
    :starts_with(part) => value is :text(text) and text.starts_with(part)
    :not_starts_with(part) => value is :text(text) and not text.starts_with(part)
    :contains(part) => value is :text(text) and text.contains(part)
    :not_contains(part) => value is :text(text) and not text.contains(part)
    :is_missing => false
    :is_present => true
  }
}

fn are_comparable_but_unequal(a: Value, b: Value) -> Bool { a.kind() == b.kind() and a != b }

// Returns the test that's true where this one is false. Where this one is unknown, so is that.
pub fn Test.opposite(self) -> Test {
  claim every found: Value? {
    (answer(result, found) == true) == (answer(self, found) == false)
  }

  match self {
    :equal(value) => :not_equal(value)
    :not_equal(value) => :equal(value)
    :less(value) => :at_least(value)
    :at_most(value) => :greater(value)
    :greater(value) => :at_most(value)
    :at_least(value) => :less(value)
    :one_of(list) => :not_one_of(list)
    :not_one_of(list) => :one_of(list)
    :starts_with(part) => :not_starts_with(part)
    :not_starts_with(part) => :starts_with(part)
    :contains(part) => :not_contains(part)
    :not_contains(part) => :contains(part)
    :is_missing => :is_present
    :is_present => :is_missing
  }
}

// So a test's opposite isn't just any equivalent, such as a list of one value for `not_equal`.
pub proof fn opposites_come_in_pairs(test: Test) {
  claim identical(test.opposite().opposite(), test)
}

pub fn Test.operator(self) -> Operator {
  match self {
    :equal(_) => :equal
    :not_equal(_) => :not_equal
    :less(_) => :less
    :at_most(_) => :at_most
    :greater(_) => :greater
    :at_least(_) => :at_least
    :one_of(_) => :one_of
    :not_one_of(_) => :not_one_of
    :starts_with(_) => :starts_with
    :not_starts_with(_) => :not_starts_with
    :contains(_) => :contains
    :not_contains(_) => :not_contains
    :is_missing => :is_missing
    :is_present => :is_present
  }
}

pub fn Condition.matches(self, record: Record) -> Bool {
  claim result == (answer(@test, record.get(@field)) == true)

  if record.get(@field) is some(value) { @test.passes(value) } else { @test is :is_missing }
}

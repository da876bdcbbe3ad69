// What else must be true of a record that passes a condition.

import ./conditions { Condition, Test, answer }
import ./prefixes { range_end }
import ./values { Record, Value }

pub spec fn satisfies(record: Record, condition: Condition) -> Bool {
  answer(condition.test, record.get(condition.field)) == true
}

pub spec fn entails(a: Condition, b: Condition) -> Bool {
  every record: Record {
    if satisfies(record, a) { satisfies(record, b) }
  }
}

// A true answer is sure. A false one may only mean that no rule here applies.
pub fn implies(a: Condition, b: Condition) -> Bool {
  claim if result { entails(a, b) }
  claim if identical(a, b) { result }

  a.field == b.field and test_implies(a.test, b.test)
}

fn test_implies(a: Test, b: Test) -> Bool {
  claim every found: Value? {
    if result and answer(a, found) == true { answer(b, found) == true }
  }

  if a == b { return true }
  if b is :is_present { return a is not :is_missing }
  match a {
    :equal(value) => b.passes(value)
    :one_of(list) => list.all(value => b.passes(value))
    :less(bound) => passes_all_below(b, bound)
    :at_most(bound) => passes_all_below(b, bound) and b.passes(bound)
    :greater(bound) => passes_all_above(b, bound)
    :at_least(bound) => passes_all_above(b, bound) and b.passes(bound)
    :not_one_of(list) => b is :not_equal(value) and list.has(value)
    :starts_with(prefix) => passes_all_starting(b, prefix)
    :not_starts_with(prefix) => b is :not_equal(:text(text)) and text.starts_with(prefix)
    :not_contains(part) => match b {
      :not_starts_with(text) | :not_equal(:text(text)) => text.starts_with(part)
      else => false
    }
    :not_equal(_) | :contains(_) | :is_missing | :is_present => false
  }
}

fn passes_all_below(test: Test, bound: Value) -> Bool {
  claim every value: Value {
    if result and value.is_less(bound) { answer(test, value) == true }
  }

  match test {
    :less(other) | :at_most(other) | :not_equal(other) => Test.at_least(bound).passes(other)
    :not_starts_with(prefix) => {
      proof prefix_comes_first(prefix)
      bound is :text(text) and text <= prefix
    }
    else => false
  }
}

fn passes_all_above(test: Test, bound: Value) -> Bool {
  match test {
    :greater(other) | :at_least(other) | :not_equal(other) => Test.at_most(bound).passes(other)
    else => false
  }
}

fn passes_all_starting(test: Test, prefix: Str) -> Bool {
  claim every text: Text {
    if result and text.starts_with(prefix) { answer(test, Value.text(text)) == true }
  }

  proof prefix_comes_first(prefix)

  match test {
    :starts_with(part) | :contains(part) => prefix.starts_with(part)
    :at_least(:text(low)) => low <= prefix
    :greater(:text(low)) => low < prefix
    :less(:text(high)) | :at_most(:text(high)) => range_end(prefix) is some(end) and end <= high
    :not_equal(:text(other)) => not other.starts_with(prefix)
    else => false
  }
}

proof fn prefix_comes_first(prefix: Str) {
  claim every text: Text {
    if text.starts_with(prefix) { prefix <= text }
  }
}

// Returns conditions that follow from this one.
pub fn consequences(condition: Condition) -> List<Condition> {
  claim every each in result { entails(condition, each) }

  guesses(condition).filter(guess => implies(condition, guess))
}

// Proposes every test of the values at the edges of a condition. Most won't follow from it.
pub fn guesses(condition: Condition) -> List<Condition> {
  var tests: List<Test> = [:is_present]
  for edge in edges(condition.test) {
    tests.extend([:equal(edge), :less(edge), :greater(edge)])
    tests.extend([:at_most(edge), :at_least(edge), :not_equal(edge)])
    if edge is :text(text) {
      tests.extend([:starts_with(text), :contains(text), :not_starts_with(text)])
    }
  }

  tests.map(test => Condition { field: condition.field, test })
}

fn edges(test: Test) -> List<Value> {
  match test {
    :equal(value) | :not_equal(value) | :less(value) => [value]
    :at_most(value) | :greater(value) | :at_least(value) => [value]
    :one_of(list) => {
      var sorted = copy list
      sorted.sort_with((a, b) => a.is_less(b))
      sorted.first_items(1) + sorted.last_items(1)
    }
    :starts_with(text) => if range_end(text) is some(end) {
      [:text(text), :text(end)]
    } else {
      [:text(text)]
    }
    :not_starts_with(text) | :contains(text) | :not_contains(text) => [:text(text)]
    :not_one_of(_) | :is_missing | :is_present => []
  }
}

// Leaves out each condition that another one implies.
pub fn strongest(conditions: [Condition]) -> List<Condition> {
  claim every each in result {
    any given in conditions { identical(each, given) }
  }

  claim every given in conditions {
    any each in result { entails(each, given) }
  }

  var kept = List<Condition>()
  for condition in conditions {
    if kept.any(other => implies(other, condition)) { continue }
    kept.retain(other => not implies(condition, other))
    kept.push(condition)
  }

  kept
}

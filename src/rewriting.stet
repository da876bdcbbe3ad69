// Says exactly what a condition says, in the operators that a source has.

import ./conditions { Condition, Test, answer }
import ./predicates { Predicate, conjunction, disjunction, holds, on }
import ./prefixes { range_end }
import ./sources { Source, can_filter, can_test }
import ./values { Record, Value }

// The longest useful chains are like this one, from `one_of` to `equal` to `at_most` to `less`.
const max_steps = 3

pub spec fn are_equivalent(a: Predicate, b: Predicate) -> Bool {
  every record: Record { holds(a, record) == holds(b, record) }
}

pub spec fn is_translation(translated: Predicate, original: Predicate, source: Source) -> Bool {
  can_filter(source, translated) and are_equivalent(translated, original)
}

// Returns an equivalent that the source can run, and prefers one that takes fewer rewrites.
pub fn translate(condition: Condition, source: Source) -> Predicate? {
  claim if result is some(found) { is_translation(found, :condition(condition), source) }
  claim if can_test(source, condition.field, condition.test) { result is not none }

  if source.supports(condition) { return :condition(condition) }
  original = Predicate.condition(condition)
  for steps in 1..=max_steps {
    if search(original, source, steps) is some(found) { return found }
  }

  none
}

fn search(predicate: Predicate, source: Source, steps: Size) -> Predicate? {
  claim if result is some(found) { is_translation(found, predicate, source) }
  claim terminates
  decreases (steps, weight(predicate))

  match predicate {
    :everything | :nothing => predicate
    :condition(condition) => {
      if source.supports(condition) { return predicate }
      if steps == 0 { return none }
      for rewritten in rewrites(condition) {
        // allow(deep-input): Each rewrite uses up a step, and is at most one group deep.
        if search(rewritten, source, steps - 1) is some(found) { return found }
      }

      none
    }
    :all_of(parts) => conjunction(try search_each(parts, source, steps))
    :any_of(parts) => if source.has_or {
      disjunction(try search_each(parts, source, steps))
    } else {
      none
    }
  }
}

fn search_each(parts: [Predicate], source: Source, steps: Size) -> List<Predicate>? {
  claim if result is some(found) {
    found.size == parts.size
      and every i in 0..parts.size { is_translation(found[i], parts[i], source) }
  }

  decreases (steps, 1 + parts.sum(part => weight(part)))

  var found = List<Predicate>()
  for part in parts { found.push(try search(part, source, steps)) }

  found
}

// A group outweighs its parts, with one to spare for the call of `search_each` between them.
spec fn weight(predicate: Predicate) -> Int {
  claim result >= 0

  match predicate {
    :everything | :nothing | :condition(_) => 0
    :all_of(parts) | :any_of(parts) => 2 + parts.sum(part => weight(part))
  }
}

// Other ways to say the same thing, with the simplest first.
fn rewrites(condition: Condition) -> List<Predicate> {
  claim every rewritten in result { are_equivalent(rewritten, :condition(condition)) }

  var found = synonyms(condition.test).map(test => on(condition.field, test))
  if expansion(condition.field, condition.test) is some(expanded) { found.push(expanded) }
  found
}

// Only an int has a next value that every source agrees on.
fn synonyms(test: Test) -> List<Test> {
  claim every other in result {
    every found: Value? {
      (answer(other, found) == true) == (answer(test, found) == true)
    }
  }

  match test {
    :equal(:bool(b)) => [:one_of([:bool(b)]), :not_equal(:bool(not b))]
    :not_equal(:bool(b)) => [:not_one_of([:bool(b)]), :equal(:bool(not b))]
    :equal(value) => [:one_of([value])]
    :not_equal(value) => [:not_one_of([value])]
    :less(:int(n)) if n > Int.min_value() => [:at_most(:int(n - 1))]
    :at_most(:int(n)) if n < Int.max_value() => [:less(:int(n + 1))]
    :greater(:int(n)) if n < Int.max_value() => [:at_least(:int(n + 1))]
    :at_least(:int(n)) if n > Int.min_value() => [:greater(:int(n - 1))]
    :not_one_of([]) => [:is_present]
    :starts_with("") => [:at_least(:text(""))]
    :not_starts_with("") => [:less(:text(""))]
    else => []
  }
}

// The same test as a group of others.
fn expansion(field: Str, test: Test) -> Predicate? {
  claim if result is some(expanded) {
    are_equivalent(expanded, :condition(Condition { field, test }))
  }

  match test {
    :equal(value) => both(field, :at_least(value), :at_most(value))
    :not_equal(value) => either(field, :less(value), :greater(value))
    :less(value) => both(field, :at_most(value), :not_equal(value))
    :at_most(value) => either(field, :less(value), :equal(value))
    :greater(value) => both(field, :at_least(value), :not_equal(value))
    :at_least(value) => either(field, :greater(value), :equal(value))
    :one_of(list) => disjunction(list.map(value => on(field, :equal(value))))
    :not_one_of([]) => none  // An empty "and" would pass a missing value.
    :not_one_of(list) => conjunction(list.map(value => on(field, :not_equal(value))))
    :starts_with(prefix) =>
      both(field, :at_least(:text(prefix)), :less(:text(try range_end(prefix))))
    :not_starts_with(prefix) =>
      either(field, :less(:text(prefix)), :at_least(:text(try range_end(prefix))))
    :contains(_) | :not_contains(_) | :is_missing | :is_present => none
  }
}

fn both(field: Str, take a: Test, take b: Test) -> Predicate {
  :all_of([on(field, a), on(field, b)])
}

fn either(field: Str, take a: Test, take b: Test) -> Predicate {
  :any_of([on(field, a), on(field, b)])
}

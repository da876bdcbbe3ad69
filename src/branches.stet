// What the branches of an "or" have in common, for a source that has no "or".

import ./conditions { Condition }
import ./implication { consequences, guesses, implies, satisfies }
import ./predicates { Predicate, holds }
import ./support { is_demanded }
import ./values { Record, Value }

pub spec fn follows(condition: Condition, predicate: Predicate) -> Bool {
  every record: Record {
    if holds(predicate, record) { satisfies(record, condition) }
  }
}

// Returns conditions that a record meets whichever of the branches it passes. Weak ones are kept
// beside strong ones, since they may be all that a source can test.
pub fn common_conditions(choice: Predicate) -> List<Condition> {
  claim every condition in result { follows(condition, choice) }
  claim every condition: Condition {
    if is_demanded(condition, choice) {
      any found in result { identical(found, condition) }
    }
  }

  common = candidates(choice).filter(candidate => is_implied(candidate, choice))
  common + common.flat_map(condition => consequences(condition))
}

// A true answer is sure. A false one may only mean that no rule applies.
fn is_implied(candidate: Condition, predicate: Predicate) -> Bool {
  claim if result { follows(candidate, predicate) }
  claim if is_demanded(candidate, predicate) { result }

  match predicate {
    :everything => false
    :nothing => true
    :condition(condition) => implies(condition, candidate)
    :all_of(parts) => parts.any(part => is_implied(candidate, part))
    :any_of(parts) => parts.all(part => is_implied(candidate, part))
  }
}

// There are only a few of these for each test and value. Combining each of one branch's conditions
// with each of another's would let a small filter take exponential time.
fn candidates(choice: Predicate) -> List<Condition> {
  claim every condition: Condition {
    if is_demanded(condition, choice) {
      any found in result { identical(found, condition) }
    }
  }

  written = conditions_in(choice)
  fields = Set.of(written.map(condition => condition.field)).keys()
  lists = fields.filter_map(field => {
    Condition { field, test: :one_of(try possible_values(field, choice)) }
  })

  found = lists + written
  found + found.flat_map(condition => guesses(condition) + exclusions(condition))
}

// The other branches may rule out only some of a list's values.
fn exclusions(condition: Condition) -> List<Condition> {
  :not_one_of(list) = condition.test else return []
  list.map(value => Condition { field: condition.field, test: :not_equal(value) })
}

fn conditions_in(predicate: Predicate) -> List<Condition> {
  claim every condition: Condition {
    if is_demanded(condition, predicate) {
      any found in result { identical(found, condition) }
    }
  }

  match predicate {
    :everything | :nothing => []
    :condition(condition) => [condition]
    :all_of(parts) | :any_of(parts) => {
      var written = List<Condition>()
      for at, part in parts {
        invariant every condition: Condition {
          if any done in parts[..at] { is_demanded(condition, done) } {
            any found in written { identical(found, condition) }
          }
        }

        written.append(conditions_in(part))
      }

      written
    }
  }
}

// If each branch lists the values that a field may have, this lists them all.
fn possible_values(field: Str, predicate: Predicate) -> List<Value>? {
  match predicate {
    :everything => none
    :nothing => []
    :condition(condition) => if condition.field == field { listed_values(condition) } else { none }
    :all_of(parts) => {
      lists = parts.filter_map(part => possible_values(field, part))
      lists.min_by(list => list.size)
    }
    :any_of(parts) => {
      var merged = List<Value>()
      for part in parts {
        for value in try possible_values(field, part) { merged.push_unique(value) }
      }

      merged
    }
  }
}

fn listed_values(condition: Condition) -> List<Value>? {
  match condition.test {
    :equal(value) => [value]
    :one_of(list) => list
    else => none
  }
}

// Whether every record that meets the condition is sure to pass one of the branches.
pub fn is_sufficient(condition: Condition, branches: List<Predicate>) -> Bool {
  claim every record: Record {
    if result and satisfies(record, condition) { holds(:any_of(branches), record) }
  }

  :one_of(list) = condition.test else return implies_a_branch(condition, branches)
  list.all(
    value => implies_a_branch(Condition { field: condition.field, test: :equal(value) }, branches)
  )
}

fn implies_a_branch(condition: Condition, branches: List<Predicate>) -> Bool {
  claim every record: Record {
    if result and satisfies(record, condition) { holds(:any_of(branches), record) }
  }

  branches.any(branch => match branch {
    :condition(other) => implies(condition, other)
    :any_of(inner) => implies_a_branch(condition, inner)
    else => false
  })
}

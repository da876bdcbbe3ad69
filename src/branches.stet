// What the branches of an "or" have in common, for a source that has no "or".

import ./conditions { Condition }
import ./implication { entails, guesses, implies, satisfies, strongest }
import ./predicates { Predicate, holds }
import ./values { Record, Value }

pub spec fn follows(condition: Condition, predicate: Predicate) -> Bool {
  every record: Record {
    if holds(predicate, record) { satisfies(record, condition) }
  }
}

// Returns conditions that a record meets whichever of the branches it passes.
pub fn common_conditions(branches: List<Predicate>) -> List<Condition> {
  claim every condition in result { follows(condition, :any_of(branches)) }

  known = branches.map(branch => necessary_conditions(branch))
  prove every i in 0..branches.size {
    every condition in known[i] { follows(condition, branches[i]) }
  }

  common = candidates(known).filter(candidate => is_common(candidate, known, branches))
  strongest(common)
}

fn is_common(candidate: Condition, known: [List<Condition>], branches: List<Predicate>) -> Bool {
  proved require known.size == branches.size
  proved require every i in 0..branches.size {
    every condition in known[i] { follows(condition, branches[i]) }
  }

  claim if result { follows(candidate, :any_of(branches)) }

  for at, conditions in known {
    reason = conditions.first_where(condition => implies(condition, candidate)) else return false
    prove follows(reason, branches[at]) and entails(reason, candidate)
  }

  true
}

fn necessary_conditions(predicate: Predicate) -> List<Condition> {
  claim every condition in result { follows(condition, predicate) }

  match predicate {
    :everything | :nothing => []
    :condition(condition) => [condition]
    :all_of(parts) => {
      var found = List<Condition>()
      for part in parts {
        more = necessary_conditions(part)
        found.append(more)
      }

      found
    }
    :any_of(parts) => common_conditions(parts)
  }
}

// There's a fixed number of these for each condition. Combining each of one branch's conditions
// with each of another's would let a small filter take exponential time.
fn candidates(known: [List<Condition>]) -> List<Condition> {
  first = known.first() else return []
  var found =
    Set.of(first.map(each => each.field)).keys().filter_map(field => merged_list(field, known))
  for conditions in known {
    for condition in conditions {
      found.push(condition)
      found.extend(guesses(condition))
    }
  }

  found
}

// If each branch lists the values that a field may have, this lists them all.
fn merged_list(field: Str, known: [List<Condition>]) -> Condition? {
  var merged = List<Value>()
  for conditions in known {
    lists =
      conditions.filter_map(each => if each.field == field { listed_values(each) } else { none })
    for value in try lists.min_by(list => list.size) { merged.push_unique(value) }
  }

  Condition { field, test: :one_of(merged) }
}

fn listed_values(condition: Condition) -> List<Value>? {
  match condition.test {
    :equal(value) => [value]
    :one_of(list) => list
    else => none
  }
}

// Whether every record that meets the condition is sure to pass one of the branches.
pub fn is_sufficient(condition: Condition, branches: List<Predicate>) -> Bool {
  claim every record: Record {
    if result and satisfies(record, condition) { holds(:any_of(branches), record) }
  }

  :one_of(list) = condition.test else return implies_a_branch(condition, branches)
  list.all(
    value => implies_a_branch(Condition { field: condition.field, test: :equal(value) }, branches)
  )
}

fn implies_a_branch(condition: Condition, branches: List<Predicate>) -> Bool {
  claim every record: Record {
    if result and satisfies(record, condition) { holds(:any_of(branches), record) }
  }

  branches.any(branch => match branch {
    :condition(other) => implies(condition, other)
    :any_of(inner) => implies_a_branch(condition, inner)
    else => false
  })
}

// Filters without a `not`, which is the form that a source is given.
//
// With no `not` above it, an unknown condition can be treated as false. So a predicate selects the
// same records in SQL as in a store whose logic has just two values.

import ./conditions { Condition, Test, answer }
import ./sources { Source, can_filter }
import ./support { is_demanded, passes_supported_parts }
import ./values { Record }

pub type Predicate =
  | everything
  | nothing
  | condition(Condition)
  | all_of(List<Predicate>)
  | any_of(List<Predicate>)

// This is for people to read. Texts aren't escaped for any query language.
pub Predicate is Shown {
  fn text(self) -> Text {
    match self {
      :everything => "everything"
      :nothing => "nothing"
      :condition(condition) => "{condition.field} {condition.test}"
      :all_of(parts) => "({parts.map(part => part.text()).join(" and ")})"
      :any_of(parts) => "({parts.map(part => part.text()).join(" or ")})"
    }
  }
}

pub spec fn holds(predicate: Predicate, record: Record) -> Bool {
  match predicate {
    :everything => true
    :nothing => false
    :condition(condition) => answer(condition.test, record.get(condition.field)) == true
    :all_of(parts) => every part in parts { holds(part, record) }
    :any_of(parts) => any part in parts { holds(part, record) }
  }
}

pub fn Predicate.matches(self, record: Record) -> Bool {
  claim result == holds(self, record)

  match self {
    :everything => true
    :nothing => false
    :condition(condition) => condition.matches(record)
    :all_of(parts) => parts.all(part => part.matches(record))
    :any_of(parts) => parts.any(part => part.matches(record))
  }
}

// The predicate for one test on one field.
pub fn on(field: Str, take test: Test) -> Predicate { :condition(Condition { field, test }) }

// Joins predicates with "and", leaving out constants and needless groups.
pub fn conjunction(parts: [Predicate]) -> Predicate {
  claim every record: Record {
    holds(result, record) == every part in parts { holds(part, record) }
  }

  claim if every part in parts { part is :everything } { result is :everything }
  claim every source: Source {
    if every part in parts { can_filter(source, part) } { can_filter(source, result) }
  }

  claim every source: Source, record: Record {
    if passes_supported_parts(result, source, record) {
      every part in parts { passes_supported_parts(part, source, record) }
    }
  }

  claim every condition: Condition {
    if any part in parts { part is :nothing or is_demanded(condition, part) } {
      result is :nothing or is_demanded(condition, result)
    }
  }

  if parts.any(part => part is :nothing) { return :nothing }
  kept = parts.filter(part => part is not :everything)
  if kept.is_empty() { :everything } else if kept.size == 1 { kept[0] } else { :all_of(kept) }
}

// Joins predicates with "or", leaving out constants and needless groups.
pub fn disjunction(parts: [Predicate]) -> Predicate {
  claim every record: Record {
    holds(result, record) == any part in parts { holds(part, record) }
  }

  claim every source: Source {
    if source.has_or and every part in parts { can_filter(source, part) } {
      can_filter(source, result)
    }
  }

  claim every source: Source, record: Record {
    if source.has_or and passes_supported_parts(result, source, record) {
      any part in parts { passes_supported_parts(part, source, record) }
    }
  }

  claim every condition: Condition {
    if every part in parts { part is :nothing or is_demanded(condition, part) } {
      result is :nothing or is_demanded(condition, result)
    }
  }

  if parts.any(part => part is :everything) { return :everything }
  kept = parts.filter(part => part is not :nothing)
  if kept.is_empty() { :nothing } else if kept.size == 1 { kept[0] } else { :any_of(kept) }
}

pub spec fn mentions(predicate: Predicate, name: Text) -> Bool {
  match predicate {
    :everything | :nothing => false
    :condition(condition) => condition.field == name
    :all_of(parts) | :any_of(parts) => any part in parts { mentions(part, name) }
  }
}

pub fn add_field_names(edit names: Set<Text>, predicate: Predicate) {
  claim every name: Text {
    names.has(name) == ((old names).has(name) or mentions(predicate, name))
  }

  match predicate {
    :everything | :nothing => {}
    :condition(condition) => names.add(condition.field)
    :all_of(parts) | :any_of(parts) => for part in parts { add_field_names(edit names, part) }
  }
}

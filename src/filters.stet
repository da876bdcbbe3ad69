// A filter as a client writes it.

import ./conditions { Condition, Test, answer }
import ./predicates { Predicate, conjunction, disjunction, holds }
import ./sources { Source, can_filter }
import ./support {
  is_demanded, is_demanded_as_written, passes_as_written, passes_supported_parts, supports_whole,
}
import ./values { Record }

pub type Filter = field(Text, Test) | all_of(List<Filter>) | any_of(List<Filter>) | negation(Filter)

// What a filter means, by SQL's logic of three values. The verdict is none where it's unknown.
pub spec fn verdict(filter: Filter, record: Record) -> Bool? {
  match filter {
    :field(name, test) => answer(test, record.get(name))
    :all_of(parts) => {
      if any part in parts { verdict(part, record) == false } { return false }
      if every part in parts { verdict(part, record) == true } { true } else { none }
    }
    :any_of(parts) => {
      if any part in parts { verdict(part, record) == true } { return true }
      if every part in parts { verdict(part, record) == false } { false } else { none }
    }
    :negation(inner) => if verdict(inner, record) is some(truth) { not truth } else { none }
  }
}

pub spec fn selects(filter: Filter, record: Record) -> Bool { verdict(filter, record) == true }

// Returns a predicate for the records on which the filter's verdict is `wanted`.
pub fn Filter.to_predicate(self, wanted: Bool = true) -> Predicate {
  claim every record: Record { holds(result, record) == (verdict(self, record) == wanted) }

  // An equivalent isn't enough, since a source might not be able to run it.
  claim every source: Source {
    if supports_whole(self, wanted, source) { can_filter(source, result) }
  }

  claim every source: Source, record: Record {
    if passes_supported_parts(result, source, record) {
      passes_as_written(self, wanted, source, record)
    }
  }

  claim every condition: Condition {
    if is_demanded_as_written(condition, self, wanted) {
      result is :nothing or is_demanded(condition, result)
    }
  }

  match self {
    :field(field, test) => {
      :condition(Condition { field, test: if wanted { test } else { test.opposite() } })
    }
    :all_of(parts) => {
      converted = parts.map(part => part.to_predicate(wanted))
      if wanted { conjunction(converted) } else { disjunction(converted) }
    }
    :any_of(parts) => {
      converted = parts.map(part => part.to_predicate(wanted))
      if wanted { disjunction(converted) } else { conjunction(converted) }
    }
    :negation(inner) => inner.to_predicate(not wanted)
  }
}

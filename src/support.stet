// How much of a filter a source could run as it stands. The source has to get at least that much.
// Only claims use these.

import ./conditions { Condition }
import ./filters { Filter, verdict }
import ./predicates { Predicate, holds }
import ./sources { Source, can_test }
import ./values { Record }

// Here `wanted` is false under an odd number of negations, where "and" and "or" change places and
// each test becomes its opposite.
pub spec fn supports_whole(filter: Filter, wanted: Bool, source: Source) -> Bool {
  match filter {
    :field(name, test) => can_test(source, name, if wanted { test } else { test.opposite() })
    :all_of(parts) | :any_of(parts) => {
      (source.has_or or not is_choice(filter, wanted))
        and every part in parts { supports_whole(part, wanted, source) }
    }
    :negation(inner) => supports_whole(inner, not wanted, source)
  }
}

// Whether a record passes the client's filter once all that the source lacks is taken as passed.
pub spec fn passes_as_written(
  filter: Filter,
  wanted: Bool,
  source: Source,
  record: Record,
) -> Bool {
  match filter {
    :field(_, _) => not supports_whole(filter, wanted, source) or verdict(filter, record) == wanted
    :all_of(parts) | :any_of(parts) => if is_choice(filter, wanted) {
      not source.has_or or any part in parts { passes_as_written(part, wanted, source, record) }
    } else {
      every part in parts { passes_as_written(part, wanted, source, record) }
    }
    :negation(inner) => passes_as_written(inner, not wanted, source, record)
  }
}

spec fn is_choice(group: Filter, wanted: Bool) -> Bool { (group is :any_of(_)) == wanted }

// The same, for a predicate.
pub spec fn passes_supported_parts(predicate: Predicate, source: Source, record: Record) -> Bool {
  match predicate {
    :everything => true
    :nothing => false
    :condition(condition) => {
      not can_test(source, condition.field, condition.test) or holds(predicate, record)
    }
    :all_of(parts) => every part in parts { passes_supported_parts(part, source, record) }
    :any_of(parts) => {
      not source.has_or or any part in parts { passes_supported_parts(part, source, record) }
    }
  }
}

// Whether the client wrote this condition in each branch of every choice on the way down to it, as
// `a` is in `(a and b) or (a and c)`. A source needs no "or" to test such a condition.
pub spec fn is_demanded_as_written(condition: Condition, filter: Filter, wanted: Bool) -> Bool {
  match filter {
    :field(name, test) => {
      condition.field == name
        and identical(condition.test, if wanted { test } else { test.opposite() })
    }
    :all_of(parts) | :any_of(parts) => if is_choice(filter, wanted) {
      every part in parts { is_demanded_as_written(condition, part, wanted) }
    } else {
      any part in parts { is_demanded_as_written(condition, part, wanted) }
    }
    :negation(inner) => is_demanded_as_written(condition, inner, not wanted)
  }
}

// The same, for a predicate.
pub spec fn is_demanded(condition: Condition, predicate: Predicate) -> Bool {
  match predicate {
    :everything | :nothing => false
    :condition(written) => identical(written, condition)
    :all_of(parts) => any part in parts { is_demanded(condition, part) }
    :any_of(parts) => parts.size > 0 and every part in parts { is_demanded(condition, part) }
  }
}

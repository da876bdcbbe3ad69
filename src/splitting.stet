// Divides a predicate into one that a source can run, and a remainder.

import ./branches { common_conditions, is_sufficient }
import ./conditions { Condition }
import ./implication { consequences, satisfies, strongest }
import ./predicates { Predicate, conjunction, disjunction, holds }
import ./rewriting { translate }
import ./sources { Source, can_filter, can_test }
import ./support { is_demanded, passes_supported_parts }
import ./values { Record }

// A record has to pass both parts.
pub data Split { pushed: Predicate, remainder: Predicate }

pub spec fn is_faithful(split: Split, whole: Predicate) -> Bool {
  every record: Record {
    holds(whole, record) == (holds(split.pushed, record) and holds(split.remainder, record))
  }
}

// A split loses and adds no record, asks only what the source can do, and asks all of that.
pub spec fn is_split_of(split: Split, whole: Predicate, source: Source) -> Bool {
  is_faithful(split, whole)
    and can_filter(source, split.pushed)
    and (not can_filter(source, whole) or split.remainder is :everything)
    and every record: Record {
      if holds(split.pushed, record) { passes_supported_parts(whole, source, record) }
    }
}

// With an "or" or without, the source enforces each test that it has and that every branch demands.
pub spec fn enforces_demands(pushed: Predicate, whole: Predicate, source: Source) -> Bool {
  every condition: Condition, record: Record {
    if is_demanded(condition, whole)
        and can_test(source, condition.field, condition.test)
        and holds(pushed, record) {
      satisfies(record, condition)
    }
  }
}

pub fn split(predicate: Predicate, source: Source) -> Split {
  claim is_split_of(result, predicate, source)
  claim enforces_demands(result.pushed, predicate, source)

  match predicate {
    :everything | :nothing => exact(predicate)
    :condition(condition) => split_condition(condition, source)
    :all_of(parts) => split_all_of(parts, source)
    :any_of(parts) if source.has_or => split_any_of(parts, source)
    :any_of(parts) => split_without_or(parts, source)
  }
}

fn split_condition(condition: Condition, source: Source) -> Split {
  claim is_split_of(result, :condition(condition), source)
  claim enforces_demands(result.pushed, :condition(condition), source)

  if translate(condition, source) is some(translated) { return exact(translated) }

  // The source may still be able to test something looser, such as `<=` for `<`.
  usable = translatable(consequences(condition), source)
  Split { pushed: translate_all(usable, source), remainder: :condition(condition) }
}

fn translatable(conditions: [Condition], source: Source) -> List<Condition> {
  conditions.filter(condition => translate(condition, source) is not none)
}

// The source can test all of these, so it's safe to drop any that a stronger one implies.
fn translate_all(usable: [Condition], source: Source) -> Predicate {
  claim can_filter(source, result)
  claim every record: Record {
    holds(result, record) == every condition in usable { satisfies(record, condition) }
  }

  conjunction(strongest(usable).map(each => translate(each, source) else panic("it's usable")))
}

fn split_all_of(parts: List<Predicate>, source: Source) -> Split {
  claim is_split_of(result, :all_of(parts), source)
  claim enforces_demands(result.pushed, :all_of(parts), source)

  splits = parts.map(part => split(part, source))
  pushed = splits.map(each => each.pushed)
  remainders = splits.map(each => each.remainder)
  prove every i in 0..parts.size { is_split_of(splits[i], parts[i], source) }
  prove every record: Record {
    every i in 0..parts.size {
      holds(parts[i], record) == (holds(pushed[i], record) and holds(remainders[i], record))
    }
  }

  prove every record: Record {
    every i in 0..parts.size {
      if holds(pushed[i], record) { passes_supported_parts(parts[i], source, record) }
    }
  }

  prove every part in pushed { can_filter(source, part) }
  Split { pushed: conjunction(pushed), remainder: conjunction(remainders) }
}

fn split_any_of(parts: List<Predicate>, source: Source) -> Split {
  proved require source.has_or
  claim is_split_of(result, :any_of(parts), source)
  claim enforces_demands(result.pushed, :any_of(parts), source)

  splits = parts.map(part => split(part, source))
  branches = splits.map(each => each.pushed)
  prove every i in 0..parts.size { is_split_of(splits[i], parts[i], source) }
  prove every record: Record {
    every i in 0..parts.size {
      holds(parts[i], record) == (holds(branches[i], record) and holds(splits[i].remainder, record))
    }
  }

  pushed = disjunction(branches)

  // A record doesn't say which branch let it in, so one loose branch means testing them all again.
  if splits.all(each => each.remainder is :everything) { return exact(pushed) }
  Split { pushed, remainder: :any_of(parts) }
}

// The source gets what all the branches have in common. That's sometimes the whole story, as when
// `x = 1 or x = 2` becomes a `one_of`.
fn split_without_or(parts: List<Predicate>, source: Source) -> Split {
  proved require not source.has_or
  claim is_split_of(result, :any_of(parts), source)
  claim enforces_demands(result.pushed, :any_of(parts), source)

  usable = translatable(common_conditions(:any_of(parts)), source)
  pushed = translate_all(usable, source)
  if usable.any(condition => is_sufficient(condition, parts)) { return exact(pushed) }
  Split { pushed, remainder: :any_of(parts) }
}

fn exact(take pushed: Predicate) -> Split { Split { pushed, remainder: :everything } }

// Divides a predicate into one that a source can run, and a remainder.

import ./branches { common_conditions, follows, is_sufficient }
import ./conditions { Condition }
import ./implication { consequences, entails, strongest }
import ./predicates { Predicate, conjunction, disjunction, holds }
import ./rewriting { translate }
import ./sources { Source, can_filter }
import ./support { passes_supported_parts }
import ./values { Record }

// A record has to pass both parts.
pub data Split { pushed: Predicate, remainder: Predicate }

pub spec fn is_faithful(split: Split, whole: Predicate) -> Bool {
  every record: Record {
    holds(whole, record) == (holds(split.pushed, record) and holds(split.remainder, record))
  }
}

// A split loses and adds no record, asks only what the source can do, and asks all of that.
pub spec fn is_split_of(split: Split, whole: Predicate, source: Source) -> Bool {
  is_faithful(split, whole)
    and can_filter(source, split.pushed)
    and (not can_filter(source, whole) or split.remainder is :everything)
    and every record: Record {
      if holds(split.pushed, record) { passes_supported_parts(whole, source, record) }
    }
}

pub fn split(predicate: Predicate, source: Source) -> Split {
  claim is_split_of(result, predicate, source)

  match predicate {
    :everything | :nothing => exact(predicate)
    :condition(condition) => split_condition(condition, source)
    :all_of(parts) => split_all_of(parts, source)
    :any_of(parts) if source.has_or => split_any_of(parts, source)
    :any_of(parts) => split_without_or(parts, source)
  }
}

fn split_condition(condition: Condition, source: Source) -> Split {
  claim is_split_of(result, :condition(condition), source)

  if translate(condition, source) is some(translated) { return exact(translated) }
  Split { pushed: loosen(condition, source), remainder: :condition(condition) }
}

// Returns what the source can test of a condition that it can't express, such as `<=` for `<`.
fn loosen(condition: Condition, source: Source) -> Predicate {
  claim can_filter(source, result)
  claim every record: Record {
    if holds(:condition(condition), record) { holds(result, record) }
  }

  usable = strongest(consequences(condition).filter(each => translate(each, source) is not none))
  conjunction(usable.map(each => translate(each, source) else panic("only these were kept")))
}

fn split_all_of(parts: List<Predicate>, source: Source) -> Split {
  claim is_split_of(result, :all_of(parts), source)

  splits = parts.map(part => split(part, source))
  pushed = splits.map(each => each.pushed)
  remainders = splits.map(each => each.remainder)
  prove every i in 0..parts.size { is_split_of(splits[i], parts[i], source) }
  prove every record: Record {
    every i in 0..parts.size {
      holds(parts[i], record) == (holds(pushed[i], record) and holds(remainders[i], record))
    }
  }

  prove every record: Record {
    every i in 0..parts.size {
      if holds(pushed[i], record) { passes_supported_parts(parts[i], source, record) }
    }
  }

  prove every part in pushed { can_filter(source, part) }
  Split { pushed: conjunction(pushed), remainder: conjunction(remainders) }
}

fn split_any_of(parts: List<Predicate>, source: Source) -> Split {
  proved require source.has_or
  claim is_split_of(result, :any_of(parts), source)

  splits = parts.map(part => split(part, source))
  branches = splits.map(each => each.pushed)
  prove every i in 0..parts.size { is_split_of(splits[i], parts[i], source) }
  prove every record: Record {
    every i in 0..parts.size {
      holds(parts[i], record) == (holds(branches[i], record) and holds(splits[i].remainder, record))
    }
  }

  pushed = disjunction(branches)

  // A record doesn't say which branch let it in, so one loose branch means testing them all again.
  if splits.all(each => each.remainder is :everything) { return exact(pushed) }
  Split { pushed, remainder: :any_of(parts) }
}

// The source gets what all the branches have in common. That's sometimes the whole story, as when
// `x = 1 or x = 2` becomes a `one_of`.
fn split_without_or(parts: List<Predicate>, source: Source) -> Split {
  proved require not source.has_or
  claim is_split_of(result, :any_of(parts), source)

  common = common_conditions(parts)
  splits = common.map(condition => split_condition(condition, source))
  each_pushed = splits.map(each => each.pushed)

  prove every record: Record {
    if holds(:any_of(parts), record) {
      every i in 0..common.size { holds(each_pushed[i], record) }
    }
  }

  pushed = conjunction(each_pushed)
  for at, condition in common {
    if splits[at].remainder is :everything and is_sufficient(condition, parts) {
      prove every record: Record {
        if holds(pushed, record) {
          holds(each_pushed[at], record) and holds(:any_of(parts), record)
        }
      }

      return exact(pushed)
    }
  }

  Split { pushed, remainder: :any_of(parts) }
}

fn exact(take pushed: Predicate) -> Split { Split { pushed, remainder: :everything } }

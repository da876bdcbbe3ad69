// The work that one side does: it filters, then sorts, and then keeps the first rows.

import ./predicates { Predicate, add_field_names, holds, mentions }
import ./sorting { SortKey, is_in_order, sort_records }
import ./values { Record }

pub data Stage {
  filter: Predicate = :everything,
  sort: List<SortKey> = [],
  limit: Int? = none,
  // A paged request's local stage needs these, even with no sort.
  position_fields: List<Text> = [],
} where (limit else 0) >= 0

pub spec fn first_rows(records: [Record], limit: Int?) -> [Record] {
  if limit is some(count) and 0 <= count < records.size { records[..count] } else { records }
}

// Whether `ordered` is what a stage may make of `records`, before its limit. Ties may go either
// way.
pub spec fn is_arranged(ordered: [Record], records: [Record], stage: Stage) -> Bool {
  is_permutation(ordered, records.filter(record => holds(stage.filter, record)))
    and is_in_order(ordered, stage.sort)
}

// Does this stage's work in memory. Records that tie stay in the order that they had.
pub fn Stage.run(self, take records: List<Record>) -> List<Record> {
  claim terminates
  claim never panics except ["deep recursion"]

  claim any ordered: [Record] {
    is_arranged(ordered, old records, self) and identical(result, first_rows(ordered, @limit))
  }

  claim if @sort.is_empty() {
    identical(result, first_rows((old records).filter(record => holds(@filter, record)), @limit))
  }

  records.retain(record => @filter.matches(record))
  if not @sort.is_empty() { sort_records(edit records, @sort) }
  spec ordered = records
  prove is_arranged(ordered, old records, self)
  if @limit is some(limit) { records.truncate(limit) }
  records
}

// The fields that this stage reads. Fetch all of a local stage's, even if the client won't see
// them, since a field that wasn't fetched looks like a missing value.
pub fn Stage.fields(self) -> List<Text> {
  claim every name: Text {
    result.has(name)
      == (mentions(@filter, name)
        or @position_fields.has(name)
        or any key in @sort { key.field == name })
  }

  var names = Set<Text>()
  add_field_names(edit names, @filter)
  for at, key in @sort {
    invariant every name: Text {
      names.has(name) == (mentions(@filter, name) or any done in @sort[..at] { done.field == name })
    }

    names.add(key.field)
  }

  names.extend(@position_fields)
  names.keys()
}

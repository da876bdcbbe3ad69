// A place in a sort, and the filter for the records that come after it.

import ./conditions { Condition, Test, answer }
import ./predicates { Predicate, conjunction, disjunction, holds, on }
import ./rewriting { translate }
import ./schemas { Field, Schema, has_required_fields }
import ./sorting { SortKey }
import ./source_order { always_has, may_be_returned }
import ./sources { Source }
import ./values { Record, Value }

// It has an entry for each sort key, which is none for a missing value. No record need be there.
pub type Position = List<Value?>

pub spec fn is_position_of(position: [Value?], record: Record, keys: [SortKey]) -> Bool {
  position.size == keys.size
    and every i in 0..keys.size { identical(position[i], record.get(keys[i].field)) }
}

// Whether a record comes strictly after a position. The first key that tells them apart decides.
pub spec fn lies_after(record: Record, position: [Value?], keys: [SortKey]) -> Bool {
  if keys.size == 0 or position.size == 0 { return false }
  order = keys[0].order
  found = record.get(keys[0].field)
  order.puts_before(position[0], found)
    or (not order.puts_before(found, position[0]) and lies_after(record, position[1..], keys[1..]))
}

// Whether a field may have this value, or be missing if there's none.
pub spec fn is_entry_for(entry: Value?, field: Field) -> Bool {
  if entry is some(value) {
    value.kind() == field.kind
  } else {
    not (field.is_required or field.is_unique)
  }
}

pub spec fn suits_sort(position: [Value?], keys: [SortKey], schema: Schema) -> Bool {
  position.size == keys.size and every i in 0..keys.size {
    schema.get(keys[i].field) is some(field) and is_entry_for(position[i], field)
  }
}

// Whether a record is as the schema says, as far as paging by these keys relies on that.
pub spec fn has_sort_values(record: Record, keys: [SortKey], schema: Schema) -> Bool {
  has_required_fields(record, schema) and every key in keys {
    schema.get(key.field) is some(field) and is_entry_for(record.get(key.field), field)
  }
}

// Whether each of the position's values is of the same kind as the record's, if that has one.
pub spec fn is_comparable(record: Record, position: [Value?], keys: [SortKey]) -> Bool {
  position.size == keys.size and every i in 0..keys.size {
    if position[i] is some(entry) and record.get(keys[i].field) is some(value) {
      entry.kind() == value.kind()
    }
  }
}

// Of the records that `filter` selects, the result selects those that come after the position.
//
// It's `a >= 1 and (a > 1 or b > 2)`, and not the usual `a > 1 or (a = 1 and b > 2)`. That way the
// bound on the first key stands alone, for a source that has no "or".
pub fn after(
  position: [Value?],
  keys: [SortKey],
  filter: Predicate,
  schema: Schema,
  source: Source,
) -> Predicate {
  proved require position.size == keys.size
  claim every record: Record {
    if may_be_returned(record, filter, schema) and is_comparable(record, position, keys) {
      holds(result, record) == lies_after(record, position, keys)
    }
  }

  var later: Predicate = :nothing
  for at, key in reverse keys {
    invariant every record: Record {
      if may_be_returned(record, filter, schema) and is_comparable(record, position, keys) {
        holds(later, record) == lies_after(record, position[at..], keys[at..])
      }
    }

    edge = edge_at(position[at], key, not always_has(key.field, filter, schema), source)
    later = if later is :nothing {
      edge.passed
    } else {
      conjunction([edge.reached, disjunction([edge.passed, later])])
    }
  }

  later
}

// By one key, the records that come at or after an entry, and those that come strictly after it.
data Edge { reached: Predicate, passed: Predicate }

fn edge_at(entry: Value?, key: SortKey, may_be_missing: Bool, source: Source) -> Edge {
  claim every record: Record {
    found = record.get(key.field)
    is_alike = if found is some(value) {
      entry is none or (entry is some(other) and other.kind() == value.kind())
    } else {
      may_be_missing
    }

    if is_alike {
      holds(result.reached, record) == not key.order.puts_before(found, entry)
        and holds(result.passed, record) == key.order.puts_before(entry, found)
    }
  }

  missing: Predicate = if may_be_missing { on(key.field, :is_missing) } else { :nothing }
  present: Predicate = if may_be_missing { on(key.field, :is_present) } else { :everything }
  value = entry
    else return if key.order.puts_missing_first {
      Edge { reached: :everything, passed: present }
    } else {
      Edge { reached: missing, passed: :nothing }
    }

  reached: Test = if key.order.is_descending { :at_most(value) } else { :at_least(value) }
  passed: Test = if key.order.is_descending { :less(value) } else { :greater(value) }
  last: Predicate = if key.order.puts_missing_first { :nothing } else { missing }
  Edge {
    reached: disjunction([on(key.field, spelled_for(source, key, reached)), last]),
    passed: disjunction([on(key.field, spelled_for(source, key, passed)), last]),
  }
}

// A source often has only `equal` for a bool, and `equal true` says all that `at_least true` does.
fn spelled_for(source: Source, key: SortKey, test: Test) -> Test {
  claim every found: Value? {
    (answer(result, found) == true) == (answer(test, found) == true)
  }

  if test is not :at_least(:bool(_)) | :at_most(:bool(_)) | :greater(:bool(_)) | :less(:bool(_)) {
    return test
  }

  (no, yes) = (Value.bool(false), Value.bool(true))
  var spellings: List<Test> = [test]
  for value in [no, yes] {
    spellings.extend([
      :equal(value),
      :less(value),
      :greater(value),
      :at_most(value),
      :at_least(value),
    ])
  }

  spellings.first_where(other => {
    other.passes(no) == test.passes(no)
      and other.passes(yes) == test.passes(yes)
      and translate(Condition { field: key.field, test: other }, source) is not none
  }) else test
}

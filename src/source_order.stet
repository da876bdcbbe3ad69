// Finds sort keys that a source supports, and that give the order which was asked for.

import ./predicates { Predicate, holds }
import ./schemas { Schema, has_required_fields }
import ./sorting { SortKey, precedes }
import ./sources { Source, can_sort, can_sort_by }
import ./values { Record }

// Whether two sort orders agree about all the records that could be in the answer.
pub spec fn sort_alike(a: [SortKey], b: [SortKey], filter: Predicate, schema: Schema) -> Bool {
  every x: Record, y: Record {
    if may_be_returned(x, filter, schema) and may_be_returned(y, filter, schema) {
      precedes(a, x, y) == precedes(b, x, y)
    }
  }
}

pub spec fn may_be_returned(record: Record, filter: Predicate, schema: Schema) -> Bool {
  holds(filter, record) and has_required_fields(record, schema)
}

// The source does all of the sort or none of it, since a local sort needs every row anyway.
pub fn source_keys(
  keys: [SortKey],
  filter: Predicate,
  schema: Schema,
  source: Source,
) -> List<SortKey>? {
  claim if result is some(found) {
    can_sort(source, found) and sort_alike(found, keys, filter, schema)
  }

  claim if can_sort(source, keys) { result is not none }

  if keys.size > source.max_sort_keys { return none }
  found = keys.map(key => equivalent_key(key, filter, schema, source))
  if not found.all(key => source.supports_key(key)) { return none }
  prove sort_alike(found, keys, filter, schema) by {
    same_keys_same_order(found, keys, filter, schema)
  }

  found
}

// If a value can't be missing, it doesn't matter where the source would put one that was.
fn equivalent_key(key: SortKey, filter: Predicate, schema: Schema, source: Source) -> SortKey {
  claim key_alike(result, key, filter, schema)
  claim if can_sort_by(source, key) { result == key }

  if source.supports_key(key) or not always_has(key.field, filter, schema) { return key }
  SortKey { field: key.field, order: key.order.with_missing_moved() }
}

// Whether every record that could be in the answer is sure to have a value for the field.
pub fn always_has(name: Str, filter: Predicate, schema: Schema) -> Bool {
  claim every record: Record {
    if result and may_be_returned(record, filter, schema) { record.has(name) }
  }

  (schema.get(name) is some(field) and not field.may_be_missing()) or needs_value(filter, name)
}

fn needs_value(predicate: Predicate, field: Str) -> Bool {
  claim every record: Record {
    if result and holds(predicate, record) { record.has(field) }
  }

  match predicate {
    :everything => false
    :nothing => true
    :condition(condition) => condition.field == field and condition.test is not :is_missing
    :all_of(parts) => parts.any(part => needs_value(part, field))
    :any_of(parts) => parts.all(part => needs_value(part, field))
  }
}

spec fn key_alike(a: SortKey, b: SortKey, filter: Predicate, schema: Schema) -> Bool {
  a == b
    or (a.field == b.field
      and a.order.is_descending == b.order.is_descending
      and every record: Record {
        if may_be_returned(record, filter, schema) { record.has(a.field) }
      })
}

proof fn same_keys_same_order(a: [SortKey], b: [SortKey], filter: Predicate, schema: Schema) {
  require a.size == b.size, every i in 0..a.size { key_alike(a[i], b[i], filter, schema) }

  claim sort_alike(a, b, filter, schema)

  if a.size > 0 { same_keys_same_order(a[1..], b[1..], filter, schema) }
}

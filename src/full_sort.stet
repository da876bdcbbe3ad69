// The sort of a paged request. It has a unique key, so two records only tie in it if they share a
// value that should be unique. A page that would end between two such records fails.

import ./schemas { Access, Schema }
import ./sorting { Order, SortKey }

// Whether a field may be added to a sort to break its ties. The position shows the field's value
// and acts as a filter on it, so the client needs both permissions.
pub spec fn can_break_ties(name: Text, schema: Schema, access: Access) -> Bool {
  is_unique(name, schema) and access.filterable.has(name) and access.sortable.has(name)
}

pub spec fn is_unique(name: Text, schema: Schema) -> Bool {
  schema.has(name) and schema[name].is_unique
}

pub spec fn has_unique_key(keys: [SortKey], schema: Schema) -> Bool {
  any key in keys { is_unique(key.field, schema) }
}

pub spec fn has_full_sort(sort: [SortKey], schema: Schema, access: Access) -> Bool {
  has_unique_key(sort, schema) or any name: Text { can_break_ties(name, schema, access) }
}

pub spec fn is_full_sort(keys: [SortKey], sort: [SortKey], schema: Schema, access: Access) -> Bool {
  if has_unique_key(sort, schema) { return keys == sort }
  added = keys.last() else return false
  is_descending = sort.size > 0 and sort[sort.size - 1].order.is_descending
  keys == sort + [added]
    and added.order
      == (if is_descending { :descending_missing_first } else { :ascending_missing_last })
    and can_break_ties(added.field, schema, access)
    and every name: Text {
      if can_break_ties(name, schema, access) { added.field <= name }
    }
}

// Returns the client's sort, with a unique key added if it has none. It's none if that can't be
// done.
pub fn full_sort(sort: [SortKey], schema: Schema, access: Access) -> List<SortKey>? {
  claim if result is some(keys) { is_full_sort(keys, sort, schema, access) }
  claim (result is not none) == has_full_sort(sort, schema, access)
  claim every other: [SortKey] {
    if is_full_sort(other, sort, schema, access) { result is some(keys) and keys == other }
  }

  if sort.any(key => schema.get(key.field) is some(field) and field.is_unique) { return copy sort }
  usable = schema.keys().filter(name => {
    schema[name].is_unique and access.filterable.has(name) and access.sortable.has(name)
  })

  // A unique field is never missing, so a source's order that differs only in that will do.
  is_descending = sort.last() is some(key) and key.order.is_descending
  order: Order = if is_descending { :descending_missing_first } else { :ascending_missing_last }
  sort + [SortKey { field: try usable.min(), order }]
}

// The fields that records have, and which of them a client may use.

import ./conditions { Test, answer, operands }
import ./values { Kind, Record, Value }

// Mark a field as required only if no record lacks it. The package relies on that to sort. Mark it
// as unique only if it's required and no two records have the same value. Paging relies on that.
pub data Field { kind: Kind, is_required: Bool = false, is_unique: Bool = false }

internal fn Field.may_be_missing(self) -> Bool { not @is_required and not @is_unique }

// Whether a record may have this value for the field, or lack one if it's none.
internal fn Field.allows(self, found: read Value?) -> Bool {
  if found is some(value) { value.kind() == @kind } else { @may_be_missing() }
}

pub type Schema = Map<Text, Field>

pub spec fn has_required_fields(record: Record, schema: Schema) -> Bool {
  every name, field in schema {
    not (field.is_required or field.is_unique) or record.has(name)
  }
}

// What one client may do. A field that isn't listed is forbidden.
pub data Access { filterable: Set<Text>, sortable: Set<Text> }

// These two are all that a client may know about a field. To the client, a forbidden field is just
// like one that doesn't exist.
pub spec fn filterable_kind(name: Text, schema: Schema, access: Access) -> Kind? {
  if access.filterable.has(name) and schema.has(name) { schema[name].kind } else { none }
}

pub spec fn is_sortable(name: Text, schema: Schema, access: Access) -> Bool {
  access.sortable.has(name) and schema.has(name)
}

pub spec fn has_operands_of(test: Test, kind: Kind) -> Bool {
  every operand in operands(test) { operand.kind() == kind }
}

// Whether a test makes sense for a field of this kind.
pub fn suits(test: Test, kind: Kind) -> Bool {
  claim result == has_operands_of(test, kind)

  // A test that's let through never drops a record because its value couldn't be compared.
  claim every value: Value {
    if result and value.kind() == kind { answer(test, value) is not none }
  }

  match test {
    :equal(value) | :not_equal(value) => value.kind() == kind
    :less(value) | :at_most(value) | :greater(value) | :at_least(value) => value.kind() == kind
    :one_of(list) | :not_one_of(list) => list.all(value => value.kind() == kind)
    :starts_with(_) | :not_starts_with(_) | :contains(_) | :not_contains(_) => kind == :text
    :is_missing | :is_present => true
  }
}

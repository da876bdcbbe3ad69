// The checks that every request has to pass. A paged one has more, in paging.stet.

import ./complexity { Limits, check_complexity, is_within, names_passed_limit }
import ./filters { Filter }
import ./refusals { Refusal }
import ./requests { Request }
import ./schemas { Access, Schema, filterable_kind, has_operands_of, is_sortable, suits }
import ./sorting { SortKey }
import ./suggestions { suggest }

pub spec fn is_acceptable(
  request: Request,
  schema: Schema,
  access: Access,
  limits: Limits,
) -> Bool {
  is_within(request.filter, limits)
    and request.sort.size <= limits.max_sort_keys
    and is_permitted(request.filter, access)
    and is_well_typed(request.filter, schema)
    and (every key in request.sort { access.sortable.has(key.field) and schema.has(key.field) })
    and (request.limit else 0) >= 0
}

pub spec fn is_permitted(filter: Filter, access: Access) -> Bool {
  match filter {
    :field(name, _) => access.filterable.has(name)
    :all_of(parts) | :any_of(parts) => every part in parts { is_permitted(part, access) }
    :negation(inner) => is_permitted(inner, access)
  }
}

spec fn is_well_typed(filter: Filter, schema: Schema) -> Bool {
  match filter {
    :field(name, test) => schema.get(name) is some(field) and has_operands_of(test, field.kind)
    :all_of(parts) | :any_of(parts) => every part in parts { is_well_typed(part, schema) }
    :negation(inner) => is_well_typed(inner, schema)
  }
}

// The refusal for a request whose filter is within the limits. Only the first fault is reported.
pub spec fn first_fault(
  request: Request,
  schema: Schema,
  access: Access,
  limits: Limits,
) -> Refusal? {
  if request.sort.size > limits.max_sort_keys {
    return :too_complex(:max_sort_keys, limits.max_sort_keys)
  }

  if filter_fault(request.filter, schema, access) is some(fault) { return fault }
  if sort_fault(request.sort, schema, access) is some(fault) { return fault }
  if (request.limit else 0) < 0 { :negative_limit } else { none }
}

pub spec fn filter_fault(filter: Filter, schema: Schema, access: Access) -> Refusal? {
  match filter {
    :field(name, test) => {
      kind = filterable_kind(name, schema, access)
        else return :cannot_filter(name, suggest(name, schema, access.filterable))

      if has_operands_of(test, kind) { none } else { :wrong_type(name, kind) }
    }
    :all_of(parts) | :any_of(parts) =>
      leftmost(parts.map(part => filter_fault(part, schema, access)))
    :negation(inner) => filter_fault(inner, schema, access)
  }
}

spec fn leftmost(faults: [Refusal?]) -> Refusal? {
  claim result is none or any fault in faults { fault == result }

  if faults.size == 0 { none } else { faults[0] else leftmost(faults[1..]) }
}

pub spec fn sort_fault(keys: [SortKey], schema: Schema, access: Access) -> Refusal? {
  key = try keys.first()
  if not is_sortable(key.field, schema, access) {
    return :cannot_sort(key.field, suggest(key.field, schema, access.sortable))
  }

  sort_fault(keys[1..], schema, access)
}

pub fn check_request(request: Request, schema: Schema, access: Access, limits: Limits)
    fails Refusal {
  claim succeeds == is_acceptable(request, schema, access, limits)
  claim if check_complexity(request.filter, limits) fails refusal { fails refusal }
  claim if succeeds { first_fault(request, schema, access, limits) is none }
  claim if fails refusal {
    if is_within(request.filter, limits) {
      first_fault(request, schema, access, limits) == refusal
    } else {
      names_passed_limit(refusal, request.filter, limits)
    }
  }

  // This comes first, since the other checks recurse as deep as the filter goes.
  check_complexity(request.filter, limits)
  if request.sort.size > limits.max_sort_keys {
    fail :too_complex(:max_sort_keys, limits.max_sort_keys)
  }

  check_filter(request.filter, schema, access)
  for at, key in request.sort {
    invariant sort_fault(request.sort, schema, access)
      == sort_fault(request.sort[at..], schema, access)

    if not access.sortable.has(key.field) or not schema.has(key.field) {
      fail :cannot_sort(key.field, suggest(key.field, schema, access.sortable))
    }
  }

  if request.limit is some(limit) and limit < 0 { fail :negative_limit }
}

fn check_filter(filter: Filter, schema: Schema, access: Access) fails Refusal {
  claim succeeds == (is_permitted(filter, access) and is_well_typed(filter, schema))
  claim if succeeds { filter_fault(filter, schema, access) is none }
  claim if fails refusal { filter_fault(filter, schema, access) == refusal }

  match filter {
    :field(name, test) => {
      // Access comes first, or the refusal would give away a forbidden field's type.
      if not access.filterable.has(name) or not schema.has(name) {
        fail :cannot_filter(name, suggest(name, schema, access.filterable))
      }

      kind = schema[name].kind
      if not suits(test, kind) { fail :wrong_type(name, kind) }
    }
    :all_of(parts) | :any_of(parts) => for part in parts { check_filter(part, schema, access) }
    :negation(inner) => check_filter(inner, schema, access)
  }
}

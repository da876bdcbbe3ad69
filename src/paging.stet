// The further checks that a paged request has to pass.

import ./full_sort { full_sort, is_full_sort }
import ./positions { suits_sort }
import ./refusals { Refusal }
import ./requests { Request }
import ./schemas { Access, Field, Schema }
import ./sorting { SortKey }
import ./values { Value }

// A request's full sort, with the field of each key, and its row limit.
pub data Paging { keys: List<SortKey>, fields: List<Field>, limit: Int }
  where fields.size == keys.size and limit >= 1

pub spec fn is_paging_for(
  paging: Paging,
  request: Request,
  schema: Schema,
  access: Access,
) -> Bool {
  is_full_sort(paging.keys, request.sort, schema, access)
    and request.limit == paging.limit
    and every i in 0..paging.keys.size { schema.get(paging.keys[i].field) == paging.fields[i] }
}

// The refusal for a request that has no other fault.
pub spec fn paging_fault(request: Request, schema: Schema, access: Access) -> Refusal? {
  position = try request.after
  if unfilterable_key(request.sort, access) is some(fault) { return fault }
  keys = full_sort(request.sort, schema, access) else return :cannot_page
  if (request.limit else 0) < 1 { return :paging_needs_limit }
  if position.size == 0 or suits_sort(position, keys, schema) { none } else { :wrong_position }
}

pub spec fn unfilterable_key(keys: [SortKey], access: Access) -> Refusal? {
  key = try keys.first()
  if not access.filterable.has(key.field) { return :cannot_filter(key.field) }
  unfilterable_key(keys[1..], access)
}

pub fn check_paging(request: Request, position: [Value?], schema: Schema, access: Access) -> Paging
    fails Refusal {
  proved require request.after is some(given) and identical(given, position)
  proved require every key in request.sort { schema.has(key.field) }

  claim if succeeds { paging_fault(request, schema, access) is none }
  claim if fails refusal { paging_fault(request, schema, access) == refusal }
  claim if succeeds { is_paging_for(result, request, schema, access) }
  claim if succeeds {
    position.size == 0 or suits_sort(position, result.keys, schema)
  }

  // A position that the client made up would act as a filter on each key.
  for at, key in request.sort {
    invariant unfilterable_key(request.sort, access) == unfilterable_key(request.sort[at..], access)

    if not access.filterable.has(key.field) { fail :cannot_filter(key.field) }
  }

  keys = full_sort(request.sort, schema, access) else fail :cannot_page
  limit = request.limit else fail :paging_needs_limit
  if limit < 1 { fail :paging_needs_limit }

  fields = keys.map(key => schema[key.field])
  if not position.is_empty() {
    if position.size != keys.size { fail :wrong_position }
    for at, field in fields {
      if not field.allows(position[at]) { fail :wrong_position }
    }
  }

  Paging { keys, fields, limit }
}

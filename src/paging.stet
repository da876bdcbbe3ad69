// The further checks that a paged request has to pass, and the page that it gets.

import ./full_sort { full_sort, has_full_sort, is_full_sort }
import ./positions { Position, is_entry_for, is_position_of, suits_sort }
import ./quoting { in_log_quotes }
import ./refusals { Refusal }
import ./requests { Request }
import ./schemas { Access, Field, Schema }
import ./sorting { SortKey }
import ./stages { first_rows }
import ./values { Record, Value }

// A request's full sort, with the field of each key, and its row limit.
pub data Paging { keys: List<SortKey>, fields: List<Field>, limit: Int }
  where fields.size == keys.size and limit >= 1

pub spec fn is_paging_for(
  paging: Paging,
  request: Request,
  schema: Schema,
  access: Access,
) -> Bool {
  is_full_sort(paging.keys, request.sort, schema, access)
    and request.limit == paging.limit
    and every i in 0..paging.keys.size { schema.get(paging.keys[i].field) == paging.fields[i] }
}

// The refusal for a request that has no other fault.
pub spec fn paging_fault(request: Request, schema: Schema, access: Access) -> Refusal? {
  position = try request.after
  if unfilterable_key(request.sort, access) is some(fault) { return fault }
  if not has_full_sort(request.sort, schema, access) { return :cannot_page }
  if (request.limit else 0) < 1 { return :paging_needs_limit }
  is_suitable = position.size == 0 or any keys: [SortKey] {
    is_full_sort(keys, request.sort, schema, access) and suits_sort(position, keys, schema)
  }

  if is_suitable { none } else { :wrong_position }
}

pub spec fn unfilterable_key(keys: [SortKey], access: Access) -> Refusal? {
  key = try keys.first()
  if not access.filterable.has(key.field) { return :cannot_filter(key.field, none) }
  unfilterable_key(keys[1..], access)
}

pub fn check_paging(request: Request, position: [Value?], schema: Schema, access: Access) -> Paging
    fails Refusal {
  proved require request.after is some(given) and identical(given, position)
  proved require every key in request.sort { schema.has(key.field) }

  claim if succeeds { paging_fault(request, schema, access) is none }
  claim if fails refusal { paging_fault(request, schema, access) == refusal }
  claim if fails refusal {
    refusal is not :cannot_filter(_, some(_)) | :cannot_sort(_, _)
  }

  claim if succeeds {
    is_paging_for(result, request, schema, access) and has_unique_field(result)
  }

  claim if succeeds {
    position.size == 0 or suits_sort(position, result.keys, schema)
  }

  claim if succeeds {
    every key in result.keys { access.filterable.has(key.field) }
  }

  // A position that the client made up would act as a filter on each key. The client may sort by
  // these names, so none is misspelled, and there's nothing to suggest.
  for at, key in request.sort {
    invariant unfilterable_key(request.sort, access) == unfilterable_key(request.sort[at..], access)

    if not access.filterable.has(key.field) { fail :cannot_filter(key.field, none) }
  }

  keys = full_sort(request.sort, schema, access) else fail :cannot_page
  limit = request.limit else fail :paging_needs_limit
  if limit < 1 { fail :paging_needs_limit }

  fields = keys.map(key => schema[key.field])
  if not position.is_empty() {
    if position.size != keys.size { fail :wrong_position }
    for at, field in fields {
      if not field.allows(position[at]) { fail :wrong_position }
    }
  }

  Paging { keys, fields, limit }
}

// There's a next position exactly when more records follow. The client sends it back as `after`.
pub data Page { records: List<Record>, next: Position? = none }

// A record's value for a sort key is of the wrong kind, or it's required and wasn't fetched, or it
// should be unique and isn't. That's the service's fault, and not the client's.
pub data SchemaMismatch { field: Text }

pub SchemaMismatch is Shown {
  fn text(self) -> LogLine {
    "a record's value for {in_log_quotes(@field)} isn't what the schema says"
  }
}

// Whether this is the page for a request that has yet to get `due`, which are in order.
pub spec fn is_page_of(page: Page, due: [Record], keys: [SortKey], limit: Int) -> Bool {
  identical(page.records, first_rows(due, limit))
    and if 1 <= limit < due.size {
      page.next is some(next) and is_position_of(next, due[limit - 1], keys)
    } else {
      page.next is none
    }
}

pub spec fn has_position(record: Record, paging: Paging) -> Bool {
  every i in 0..paging.keys.size {
    is_entry_for(record.get(paging.keys[i].field), paging.fields[i])
  }
}

// Whether the page's last record and the next one have the same value for every key.
pub spec fn ends_in_tie(due: [Record], paging: Paging) -> Bool {
  paging.limit < due.size and every key in paging.keys {
    due[paging.limit - 1].get(key.field) == due[paging.limit].get(key.field)
  }
}

pub spec fn has_unique_field(paging: Paging) -> Bool {
  any field in paging.fields { field.is_unique }
}

internal fn Paging.cut_page(self, take due: List<Record>) -> Page fails SchemaMismatch {
  proved require has_unique_field(self)

  claim succeeds
    == ((every record in old due { has_position(record, self) }) and not ends_in_tie(old due, self))
  claim if succeeds { is_page_of(result, old due, @keys, @limit) }

  // Such a record's own position would be refused, and any other position could skip it unseen.
  for record in due {
    for at, key in @keys {
      if not @fields[at].allows(record.get(key.field)) { fail SchemaMismatch { field: key.field } }
    }
  }

  if due.size <= @limit { return Page { records: due } }
  next: Position = @keys.map(key => due[@limit - 1].get(key.field))

  // The next page starts strictly after the position, so it would skip another record that's there.
  if @keys.all(key => due[@limit].get(key.field) == due[@limit - 1].get(key.field)) {
    at = @fields.find_where(field => field.is_unique) else panic("a full sort has a unique key")
    fail SchemaMismatch { field: @keys[at].field }
  }

  due.truncate(@limit)
  Page { records: due, next }
}

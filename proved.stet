// The package's promises from end to end. This file is only here for its proofs.

import json
import ./pushdown {
  Access, Limits, Page, Paging, Plan, Position, Record, Refusal, Request, Schema, Source, Value,
  plan,
}
import ./src/checking { filter_fault, is_permitted, sort_fault }
import ./src/filters { Filter, selects, verdict }
import ./src/full_sort { can_break_ties, has_unique_key, is_full_sort, is_unique }
import ./src/paging {
  ends_in_tie, has_position, is_page_of, is_paging_for, paging_fault, unfilterable_key,
}
import ./src/planning { carries_out, carries_out_paged, is_still_due }
import ./src/positions { has_sort_values, is_position_of, lies_after, suits_sort }
import ./src/predicates { Predicate, holds, mentions }
import ./src/schemas { filterable_kind, has_required_fields, is_sortable }
import ./src/sorting { SortKey, is_in_order, keys_give_an_order, precedes }
import ./src/stages { Stage, first_rows, is_arranged }

// Whether `ordered` has just the records that the request selects, in the order that it asks for.
spec fn is_full_answer(ordered: [Record], stored: [Record], request: Request) -> Bool {
  is_permutation(ordered, stored.filter(record => selects(request.filter, record)))
    and is_in_order(ordered, request.sort)
}

// Take any source that does its stage, and breaks ties as it likes. Running the local stage on what
// it returns gives the first rows of a full answer to the request.
pub fn run_both_stages(
  request: Request,
  schema: Schema,
  divided: Plan,
  stored: [Record],
  at_source: [Record],
) -> List<Record> {
  // `plan` claims the first of these.
  proved require carries_out(divided, request, schema)
  proved require every record in stored { has_required_fields(record, schema) }
  proved require is_arranged(at_source, stored, divided.source)

  claim any ordered: [Record] {
    is_full_answer(ordered, stored, request)
      and identical(result, first_rows(ordered, request.limit))
  }

  fetched = at_source.first_items(divided.source.limit else at_source.size)
  rows = divided.local.run(fetched)
  if divided.local.sort.is_empty() {
    proof source_order_survives(request, schema, divided, stored, at_source)
    if divided.source.limit is not none {
      proof filter_all(at_source, record => holds(divided.local.filter, record))
    }
  }

  rows
}

proof fn source_order_survives(
  request: Request,
  schema: Schema,
  divided: Plan,
  stored: [Record],
  at_source: [Record],
) {
  require carries_out(divided, request, schema), divided.local.sort.is_empty()
  require every record in stored { has_required_fields(record, schema) }
  require is_arranged(at_source, stored, divided.source)

  claim is_in_order(at_source.filter(record => holds(divided.local.filter, record)), request.sort)

  spec kept = at_source.filter(record => holds(divided.local.filter, record))
  prove every record in at_source {
    holds(divided.source.filter, record) and has_required_fields(record, schema)
  }

  prove every record in kept {
    selects(request.filter, record) and has_required_fields(record, schema)
  }
}

// The same for a paged request. Its page has the first of the records that it has yet to get, and
// has the last one's position exactly when more of them follow. It only fails if it would end
// between two records that tie, which takes a shared unique value.
pub fn serve_page(
  request: Request,
  schema: Schema,
  access: Access,
  divided: Plan,
  paging: Paging,
  stored: [Record],
  at_source: [Record],
) -> Page {
  // `plan` claims the first two of these.
  proved require divided.paging == paging and is_paging_for(paging, request, schema, access)
  proved require carries_out_paged(divided, request, paging.keys, schema)
  proved require every record in stored { has_sort_values(record, paging.keys, schema) }
  proved require is_arranged(at_source, stored, divided.source)

  claim if has_unique_values(stored, schema) { succeeds }
  claim any due: [Record] {
    is_permutation(due, stored.filter(record => is_still_due(record, request, paging.keys)))
      and is_in_order(due, paging.keys)
      and fails == ends_in_tie(due, paging)
      and if succeeds {
        is_page_of(result, due, paging.keys, paging.limit)
          and leaves_none_behind(result, due, paging)
      }
  }

  prove every record in at_source {
    holds(divided.source.filter, record) and has_sort_values(record, paging.keys, schema)
  }

  prove every record in at_source { has_position(record, paging) }
  spec kept = at_source.filter(record => holds(divided.local.filter, record))
  prove is_permutation(kept, stored.filter(record => is_still_due(record, request, paging.keys)))
  prove every record in kept {
    is_still_due(record, request, paging.keys) and has_sort_values(record, paging.keys, schema)
  }

  prove if divided.local.sort.is_empty() { is_in_order(kept, paging.keys) }

  prove every due: [Record] {
    if has_unique_values(stored, schema)
        and is_permutation(
          due,
          stored.filter(record => is_still_due(record, request, paging.keys)),
        ) {
      not ends_in_tie(due, paging)
    }
  } by {
    unique_values_never_tie(request, schema, access, paging, stored, due)
  }

  prove every page: Page, due: [Record] {
    if is_in_order(due, paging.keys)
        and is_page_of(page, due, paging.keys, paging.limit)
        and not ends_in_tie(due, paging) {
      leaves_none_behind(page, due, paging)
    }
  } by {
    only_a_tie_is_left_behind(page, due, paging)
  }

  fetched = at_source.first_items(divided.source.limit else at_source.size)
  if divided.source.limit is not none {
    proof filter_all(at_source, record => holds(divided.local.filter, record))
    proof filter_all(fetched, record => holds(divided.local.filter, record))
    prove ends_in_tie(fetched, paging) == ends_in_tie(at_source, paging)
  }

  divided.page(fetched)
}

// Whether each record that didn't fit on the page comes after its position.
spec fn leaves_none_behind(page: Page, due: [Record], paging: Paging) -> Bool {
  every i in paging.limit..due.size {
    page.next is some(next) and lies_after(due[i], next, paging.keys)
  }
}

proof fn only_a_tie_is_left_behind(page: Page, due: [Record], paging: Paging) {
  require is_in_order(due, paging.keys), is_page_of(page, due, paging.keys, paging.limit)
  require not ends_in_tie(due, paging)

  claim leaves_none_behind(page, due, paging)

  if page.next is some(next) {
    last = due[paging.limit - 1]
    ties_are_equal(paging.keys, last, due[paging.limit])
    prove every i in paging.limit..due.size { lies_after(due[i], next, paging.keys) } by {
      keys_give_an_order(paging.keys)
      after_its_position(due[i], last, next, paging.keys)
    }
  }
}

proof fn unique_values_never_tie(
  request: Request,
  schema: Schema,
  access: Access,
  paging: Paging,
  stored: [Record],
  due: [Record],
) {
  require is_paging_for(paging, request, schema, access), has_unique_values(stored, schema)
  require is_permutation(due, stored.filter(record => is_still_due(record, request, paging.keys)))

  claim not ends_in_tie(due, paging)

  spec selected = stored.filter(record => is_still_due(record, request, paging.keys))
  permutation_all_pairs(due, selected, (a, b) => share_no_unique_value(a, b, schema))
}

// No record is skipped or repeated. Of those that were due, just the ones that weren't on the page
// are due after its position. Nor is any that was already behind the client. Whether a record is
// due doesn't depend on the others, so this holds whichever of them are added or removed.
pub proof fn next_position_skips_and_repeats_nothing(
  request: Request,
  following: Request,
  schema: Schema,
  access: Access,
  paging: Paging,
  due: [Record],
  page: Page,
) {
  require is_paging_for(paging, request, schema, access)
  require every record in due { is_still_due(record, request, paging.keys) }
  require is_in_order(due, paging.keys), is_page_of(page, due, paging.keys, paging.limit)
  require leaves_none_behind(page, due, paging)
  require page.next is not none, identical(following, Request { ..request, after: page.next })

  claim every i in 0..due.size {
    is_still_due(due[i], following, paging.keys) == (i >= paging.limit)
  }

  claim every record: Record {
    if is_still_due(record, following, paging.keys) { is_still_due(record, request, paging.keys) }
  }

  last = due[paging.limit - 1]
  if page.next is some(next) and request.after is some(position) {
    prove every record: Record {
      lies_after(record, next, paging.keys) == precedes(paging.keys, last, record)
    } by {
      after_its_position(record, last, next, paging.keys)
    }

    prove every i in 0..paging.limit { not precedes(paging.keys, last, due[i]) } by {
      ties_are_equal(paging.keys, last, last)
    }

    prove every record: Record {
      if lies_after(last, position, paging.keys) and precedes(paging.keys, last, record) {
        lies_after(record, position, paging.keys)
      }
    } by {
      later_is_after_too(last, record, position, paging.keys)
    }
  }
}

spec fn has_unique_values(records: [Record], schema: Schema) -> Bool {
  every i in 0..records.size {
    every j in 0..i { share_no_unique_value(records[i], records[j], schema) }
  }
}

spec fn share_no_unique_value(a: Record, b: Record, schema: Schema) -> Bool {
  every name: Text {
    if is_unique(name, schema) { a.get(name) != b.get(name) }
  }
}

proof fn after_its_position(record: Record, last: Record, position: [Value?], keys: [SortKey]) {
  require is_position_of(position, last, keys)

  claim lies_after(record, position, keys) == precedes(keys, last, record)

  if keys.size > 0 { after_its_position(record, last, position[1..], keys[1..]) }
}

proof fn ties_are_equal(keys: [SortKey], a: Record, b: Record) {
  claim (not precedes(keys, a, b) and not precedes(keys, b, a))
    == every key in keys { a.get(key.field) == b.get(key.field) }

  if keys.size > 0 { ties_are_equal(keys[1..], a, b) }
}

proof fn later_is_after_too(a: Record, b: Record, position: [Value?], keys: [SortKey]) {
  claim if lies_after(a, position, keys) and precedes(keys, a, b) { lies_after(b, position, keys) }

  if keys.size > 0 and position.size > 0 { later_is_after_too(a, b, position[1..], keys[1..]) }
}

// A position that was given out is never refused with the same request, whatever was fetched.
pub fn next_position_is_accepted(
  request: Request,
  service: Service,
  limits: Limits,
  fetched: List<Record>,
) -> Bool fails nothing {
  claim result

  divided = plan(request, service.schema, service.access, service.source, limits) catch _ {
    return true
  }

  page = divided.page(fetched) catch _ { return true }
  next = page.next else return true
  prove divided.paging is some(paging) and suits_sort(next, paging.keys, service.schema)
  refusal_from(service, Request { ..request, after: next }, limits) is none
}

pub proof fn position_reads_back(position: Position) {
  claim json.try_decode<Position>(json.encode(position)) is some(read_back)
    and identical(read_back, position)
}

// It's enough to fetch the fields that a stage names. Whatever a record's other fields hold, and
// even if they're left out, the stage keeps it or drops it alike, and gives it the same place.
pub proof fn named_fields_are_enough(stage: Stage, stored: Record, fetched: Record, other: Record) {
  require every name in stage.fields() { identical(stored.get(name), fetched.get(name)) }

  claim holds(stage.filter, stored) == holds(stage.filter, fetched)
  claim precedes(stage.sort, stored, other) == precedes(stage.sort, fetched, other)
  claim precedes(stage.sort, other, stored) == precedes(stage.sort, other, fetched)

  same_outcome(stage.filter, stored, fetched)
}

proof fn same_outcome(predicate: Predicate, a: Record, b: Record) {
  require every name: Text {
    if mentions(predicate, name) { identical(a.get(name), b.get(name)) }
  }

  claim holds(predicate, a) == holds(predicate, b)
}

// A client learns nothing from a forbidden field. Whatever it holds, the same records are selected,
// and they're put in the same order.
pub proof fn forbidden_fields_have_no_effect(
  request: Request,
  schema: Schema,
  access: Access,
  source: Source,
  limits: Limits,
  a: Record,
  b: Record,
  other: Record,
) {
  require plan(request, schema, access, source, limits) returns _

  claim if agree_on(access.filterable, a, b) {
    selects(request.filter, a) == selects(request.filter, b)
  }

  claim if agree_on(access.sortable, a, b) {
    precedes(request.sort, a, other) == precedes(request.sort, b, other)
      and precedes(request.sort, other, a) == precedes(request.sort, other, b)
  }

  if agree_on(access.filterable, a, b) { same_verdict(request.filter, access, a, b) }
}

spec fn agree_on(fields: Set<Text>, a: Record, b: Record) -> Bool {
  every field: Text {
    if fields.has(field) { identical(a.get(field), b.get(field)) }
  }
}

proof fn same_verdict(filter: Filter, access: Access, a: Record, b: Record) {
  require is_permitted(filter, access), agree_on(access.filterable, a, b)

  claim verdict(filter, a) == verdict(filter, b)
}

pub data Service { schema: Schema, access: Access, source: Source }

// Whether two services let a client use the same fields. Each may have any others, of any kinds.
spec fn look_alike(a: Service, b: Service) -> Bool {
  every name: Text {
    filterable_kind(name, a.schema, a.access) == filterable_kind(name, b.schema, b.access)
      and is_sortable(name, a.schema, a.access) == is_sortable(name, b.schema, b.access)
  }
}

// Whether they also say the same of the fields that a client may page by, such as which are unique.
spec fn page_alike(a: Service, b: Service) -> Bool {
  every name: Text {
    if a.access.filterable.has(name) and is_sortable(name, a.schema, a.access) {
      a.schema.get(name) == b.schema.get(name)
    }
  }
}

// No request can tell a client whether a forbidden field exists, what its type is, or what the
// source can do with it. Both services accept the request, or both give it the same refusal.
pub fn refusals_give_nothing_away(request: Request, a: Service, b: Service, limits: Limits) -> Bool
    fails nothing {
  proved require look_alike(a, b), request.after is none or page_alike(a, b)
  claim result

  proof same_filter_fault(request.filter, a, b)
  proof same_sort_fault(request.sort, a, b)
  proof if request.after is not none and sort_fault(request.sort, a.schema, a.access) is none {
    same_paging_fault(request, a, b)
  }

  refusal_from(a, request, limits) == refusal_from(b, request, limits)
}

fn refusal_from(service: Service, request: Request, limits: Limits) -> Refusal? {
  _ = plan(request, service.schema, service.access, service.source, limits) catch refusal {
    return refusal
  }

  none
}

proof fn same_filter_fault(filter: Filter, a: Service, b: Service) {
  require look_alike(a, b)

  claim filter_fault(filter, a.schema, a.access) == filter_fault(filter, b.schema, b.access)

  match filter {
    :field(_, _) => {}
    :all_of(parts) | :any_of(parts) => {
      prove every part in parts {
        filter_fault(part, a.schema, a.access) == filter_fault(part, b.schema, b.access)
      } by {
        same_filter_fault(part, a, b)
      }
    }
    :negation(inner) => same_filter_fault(inner, a, b)
  }
}

proof fn same_sort_fault(keys: [SortKey], a: Service, b: Service) {
  require look_alike(a, b)

  claim sort_fault(keys, a.schema, a.access) == sort_fault(keys, b.schema, b.access)
}

proof fn same_paging_fault(request: Request, a: Service, b: Service) {
  require look_alike(a, b), page_alike(a, b), sort_fault(request.sort, a.schema, a.access) is none

  claim paging_fault(request, a.schema, a.access) == paging_fault(request, b.schema, b.access)

  prove every key in request.sort { is_sortable(key.field, a.schema, a.access) }
  prove unfilterable_key(request.sort, a.access) == unfilterable_key(request.sort, b.access)

  if unfilterable_key(request.sort, a.access) is none {
    prove every key in request.sort { a.access.filterable.has(key.field) }
    prove has_unique_key(request.sort, a.schema) == has_unique_key(request.sort, b.schema)
    prove every name: Text {
      can_break_ties(name, a.schema, a.access) == can_break_ties(name, b.schema, b.access)
    }

    prove every keys: [SortKey] {
      is_full_sort(keys, request.sort, a.schema, a.access)
        == is_full_sort(keys, request.sort, b.schema, b.access)
    }

    prove every keys: [SortKey] {
      if is_full_sort(keys, request.sort, a.schema, a.access) {
        every key in keys { a.schema.get(key.field) == b.schema.get(key.field) }
      }
    }
  }
}

// Following the positions gives a client each selected record exactly once, in order.
//
// The proof has two halves. `serve_page` says what a page is, and its claim supplies just what
// `next_position_skips_and_repeats_nothing` requires. `turn_page` joins them, so that neither can
// change in a way that leaves a gap.

import json
import ../pushdown {
  Access, Limits, Page, Paging, Plan, Position, Record, Request, Schema, Value, plan,
}
import ../src/full_sort { is_unique }
import ../src/paging { ends_in_tie, has_position, is_page_of, is_paging_for }
import ../src/planning { carries_out_paged, is_still_due }
import ../src/positions { has_sort_values, is_position_of, lies_after, suits_sort }
import ../src/predicates { holds }
import ../src/sorting { SortKey, is_in_order, keys_give_an_order, precedes }
import ../src/stages { is_arranged }
import ./services { Service, refusal_from }

// ---- The promises ----

// A page has the first of the records that were due, and just the rest are due after its position.
pub fn turn_page(
  request: Request,
  schema: Schema,
  access: Access,
  divided: Plan,
  paging: Paging,
  stored: [Record],
  at_source: [Record],
) -> Page {
  // These are the same as `serve_page` has.
  proved require divided.paging == paging and is_paging_for(paging, request, schema, access)
  proved require carries_out_paged(divided, request, paging.keys, schema)
  proved require every record in stored { has_sort_values(record, paging.keys, schema) }
  proved require is_arranged(at_source, stored, divided.source)

  claim if succeeds and result.next is not none {
    any due: [Record] {
      is_permutation(due, stored.filter(record => is_still_due(record, request, paging.keys)))
        and is_page_of(result, due, paging.keys, paging.limit)
        and leaves_the_rest_due(Request { ..request, after: result.next }, due, paging)
    }
  }

  page = serve_page(request, schema, access, divided, paging, stored, at_source)
  following = Request { ..request, after: page.next }
  prove every due: [Record] {
    if is_permutation(due, stored.filter(record => is_still_due(record, request, paging.keys)))
        and is_in_order(due, paging.keys)
        and is_page_of(page, due, paging.keys, paging.limit)
        and leaves_none_behind(page, due, paging)
        and page.next is not none {
      leaves_the_rest_due(following, due, paging)
    }
  } by {
    next_position_skips_and_repeats_nothing(request, following, schema, access, paging, due, page)
  }

  page
}

// Take any source that does its stage, and breaks ties as it likes. The page has the first of the
// records that the request has yet to get, and has the last one's position exactly when more of
// them follow. It only fails if it would end between two records that tie, which takes a shared
// unique value.
pub fn serve_page(
  request: Request,
  schema: Schema,
  access: Access,
  divided: Plan,
  paging: Paging,
  stored: [Record],
  at_source: [Record],
) -> Page {
  // `plan` claims the first two of these.
  proved require divided.paging == paging and is_paging_for(paging, request, schema, access)
  proved require carries_out_paged(divided, request, paging.keys, schema)
  proved require every record in stored { has_sort_values(record, paging.keys, schema) }
  proved require is_arranged(at_source, stored, divided.source)

  claim if has_unique_values(stored, schema) { succeeds }
  claim any due: [Record] {
    is_permutation(due, stored.filter(record => is_still_due(record, request, paging.keys)))
      and is_in_order(due, paging.keys)
      and fails == ends_in_tie(due, paging)
      and if succeeds {
        is_page_of(result, due, paging.keys, paging.limit)
          and leaves_none_behind(result, due, paging)
      }
  }

  prove every record in at_source {
    holds(divided.source.filter, record) and has_sort_values(record, paging.keys, schema)
  }

  prove every record in at_source { has_position(record, paging) }
  spec kept = at_source.filter(record => holds(divided.local.filter, record))
  prove is_permutation(kept, stored.filter(record => is_still_due(record, request, paging.keys)))
  prove every record in kept {
    is_still_due(record, request, paging.keys) and has_sort_values(record, paging.keys, schema)
  }

  prove if divided.local.sort.is_empty() { is_in_order(kept, paging.keys) }

  prove every due: [Record] {
    if has_unique_values(stored, schema)
        and is_permutation(
          due,
          stored.filter(record => is_still_due(record, request, paging.keys)),
        ) {
      not ends_in_tie(due, paging)
    }
  } by {
    unique_values_never_tie(request, schema, access, paging, stored, due)
  }

  prove every page: Page, due: [Record] {
    if is_in_order(due, paging.keys)
        and is_page_of(page, due, paging.keys, paging.limit)
        and not ends_in_tie(due, paging) {
      leaves_none_behind(page, due, paging)
    }
  } by {
    only_a_tie_is_left_behind(page, due, paging)
  }

  fetched = at_source.first_items(divided.source.limit else at_source.size)
  if divided.source.limit is not none {
    proof filter_all(at_source, record => holds(divided.local.filter, record))
    proof filter_all(fetched, record => holds(divided.local.filter, record))
    prove ends_in_tie(fetched, paging) == ends_in_tie(at_source, paging)
  }

  divided.page(fetched)
}

// No record is skipped or repeated. Of those that were due, just the ones that weren't on the page
// are due after its position. Nor is any that was already behind the client. Whether a record is
// due doesn't depend on the others, so this holds whichever of them are added or removed.
pub proof fn next_position_skips_and_repeats_nothing(
  request: Request,
  following: Request,
  schema: Schema,
  access: Access,
  paging: Paging,
  due: [Record],
  page: Page,
) {
  require is_paging_for(paging, request, schema, access)

  // `serve_page` claims that there's such a `due` for each page that it returns.
  require every record in due { is_still_due(record, request, paging.keys) }
  require is_in_order(due, paging.keys), is_page_of(page, due, paging.keys, paging.limit)
  require leaves_none_behind(page, due, paging)

  // The client sends the same request again, with the page's position.
  require page.next is not none, identical(following, Request { ..request, after: page.next })

  claim every i in 0..due.size {
    is_still_due(due[i], following, paging.keys) == (i >= paging.limit)
  }

  claim every record: Record {
    if is_still_due(record, following, paging.keys) { is_still_due(record, request, paging.keys) }
  }

  last = due[paging.limit - 1]
  if page.next is some(next) and request.after is some(position) {
    prove every record: Record {
      lies_after(record, next, paging.keys) == precedes(paging.keys, last, record)
    } by {
      after_its_position(record, last, next, paging.keys)
    }

    prove every i in 0..paging.limit { not precedes(paging.keys, last, due[i]) } by {
      ties_are_equal(paging.keys, last, last)
    }

    prove every record: Record {
      if lies_after(last, position, paging.keys) and precedes(paging.keys, last, record) {
        lies_after(record, position, paging.keys)
      }
    } by {
      later_is_after_too(last, record, position, paging.keys)
    }
  }
}

// A position that was given out is never refused with the same request, whatever was fetched.
pub fn next_position_is_accepted(
  request: Request,
  service: Service,
  limits: Limits,
  fetched: List<Record>,
) -> Bool fails nothing {
  claim result

  divided = plan(request, service.schema, service.access, service.source, limits) catch _ {
    return true
  }

  page = divided.page(fetched) catch _ { return true }
  next = page.next else return true
  prove divided.paging is some(paging) and suits_sort(next, paging.keys, service.schema)
  refusal_from(service, Request { ..request, after: next }, limits) is none
}

// A position comes back from JSON exactly as it was written.
pub proof fn position_reads_back(position: Position) {
  claim json.try_decode<Position>(json.encode(position)) is some(read_back)
    and identical(read_back, position)
}

// ---- The terms that they use ----

// Whether, of the records that were due, the following request gets just those after the page.
spec fn leaves_the_rest_due(following: Request, due: [Record], paging: Paging) -> Bool {
  every i in 0..due.size {
    is_still_due(due[i], following, paging.keys) == (i >= paging.limit)
  }
}

// Whether each record that didn't fit on the page comes after its position.
spec fn leaves_none_behind(page: Page, due: [Record], paging: Paging) -> Bool {
  every i in paging.limit..due.size {
    page.next is some(next) and lies_after(due[i], next, paging.keys)
  }
}

spec fn has_unique_values(records: [Record], schema: Schema) -> Bool {
  every i in 0..records.size {
    every j in 0..i { share_no_unique_value(records[i], records[j], schema) }
  }
}

spec fn share_no_unique_value(a: Record, b: Record, schema: Schema) -> Bool {
  every name: Text {
    if is_unique(name, schema) { a.get(name) != b.get(name) }
  }
}

// ---- Lemmas ----

proof fn only_a_tie_is_left_behind(page: Page, due: [Record], paging: Paging) {
  require is_in_order(due, paging.keys), is_page_of(page, due, paging.keys, paging.limit)
  require not ends_in_tie(due, paging)

  claim leaves_none_behind(page, due, paging)

  if page.next is some(next) {
    last = due[paging.limit - 1]
    ties_are_equal(paging.keys, last, due[paging.limit])
    prove every i in paging.limit..due.size { lies_after(due[i], next, paging.keys) } by {
      keys_give_an_order(paging.keys)
      after_its_position(due[i], last, next, paging.keys)
    }
  }
}

proof fn unique_values_never_tie(
  request: Request,
  schema: Schema,
  access: Access,
  paging: Paging,
  stored: [Record],
  due: [Record],
) {
  require is_paging_for(paging, request, schema, access), has_unique_values(stored, schema)
  require is_permutation(due, stored.filter(record => is_still_due(record, request, paging.keys)))

  claim not ends_in_tie(due, paging)

  spec selected = stored.filter(record => is_still_due(record, request, paging.keys))
  permutation_all_pairs(due, selected, (a, b) => share_no_unique_value(a, b, schema))
}

proof fn after_its_position(record: Record, last: Record, position: [Value?], keys: [SortKey]) {
  require is_position_of(position, last, keys)

  claim lies_after(record, position, keys) == precedes(keys, last, record)

  if keys.size > 0 { after_its_position(record, last, position[1..], keys[1..]) }
}

proof fn ties_are_equal(keys: [SortKey], a: Record, b: Record) {
  claim (not precedes(keys, a, b) and not precedes(keys, b, a))
    == every key in keys { a.get(key.field) == b.get(key.field) }

  if keys.size > 0 { ties_are_equal(keys[1..], a, b) }
}

proof fn later_is_after_too(a: Record, b: Record, position: [Value?], keys: [SortKey]) {
  claim if lies_after(a, position, keys) and precedes(keys, a, b) { lies_after(b, position, keys) }

  if keys.size > 0 and position.size > 0 { later_is_after_too(a, b, position[1..], keys[1..]) }
}

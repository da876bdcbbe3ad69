// Decides which side filters, sorts and limits.

import ./checking { check_request, first_fault, is_acceptable }
import ./complexity { Limits, check_complexity, is_within, names_passed_limit }
import ./conditions { Condition }
import ./filters { Filter, selects }
import ./implication { satisfies }
import ./paging {
  Page, Paging, SchemaMismatch, check_paging, ends_in_tie, has_position, has_unique_field,
  is_page_of, is_paging_for, paging_fault,
}
import ./positions { after, has_sort_values, lies_after }
import ./predicates { Predicate, conjunction, holds }
import ./refusals { Refusal }
import ./requests { Request }
import ./schemas { Access, Schema, has_required_fields }
import ./sorting { SortKey, precedes }
import ./source_order { sort_alike, source_keys }
import ./sources { Source, can_filter, can_run, can_sort, can_test }
import ./splitting { Split, enforces_demands, is_split_of, split }
import ./stages { Stage, is_arranged }
import ./support {
  is_demanded_as_written, passes_as_written, passes_supported_parts, supports_whole,
}
import ./values { Record, Value }

// Ask the source for `source`, and pass what it returns to `page`, or through `local` if you don't
// need the next position. Only `plan` makes one.
pub type Plan {
  pub readonly source: Stage,
  pub readonly local: Stage,
  pub readonly paging: Paging? = none,
}
  // The source never cuts off rows that the local stage might have needed.
  claim @source.limit is none or (@local.filter is :everything and @local.sort.is_empty())
  claim if @paging is some(paging) { has_unique_field(paging) }

// Runs the local stage on what the source returned. A request that isn't paged has no next
// position.
pub fn Plan.page(self, take fetched: List<Record>) -> Page fails SchemaMismatch {
  claim terminates
  claim never panics except ["deep recursion"]

  claim if @paging is none {
    succeeds and result.next is none and identical(result.records, @local.run(old fetched))
  }

  claim if @paging is some(paging) {
    spec kept = (old fetched).filter(record => holds(@local.filter, record))
    spec have_positions = every record in kept { has_position(record, paging) }
    any due: [Record] {
      is_arranged(due, old fetched, @local)
        and (not @local.sort.is_empty() or identical(due, kept))
        and succeeds == (have_positions and not ends_in_tie(due, paging))
        and if succeeds { is_page_of(result, due, paging.keys, paging.limit) }
    }
  }

  paging = @paging else return Page { records: @local.run(fetched) }

  // The local stage has the limit for a caller who runs it directly. Here it would hide the records
  // after the page, which `cut_page` needs to find a next position, a tie or a wrong value.
  paging.cut_page(Stage { ..@local, limit: none }.run(fetched))
}

// Whether each part of a request that isn't paged is done by one stage or the other.
pub spec fn carries_out(plan: Plan, request: Request, schema: Schema) -> Bool {
  (every record: Record {
    selects(request.filter, record)
      == (holds(plan.source.filter, record) and holds(plan.local.filter, record))
  })
    and (plan.local.sort == request.sort
      or (plan.local.sort.is_empty() and sorts_as_asked(plan.source.sort, request, schema)))
    and if plan.source.limit is none {
      plan.local.limit == request.limit
    } else {
      plan.source.limit == request.limit and plan.local.limit is none
    }
}

spec fn sorts_as_asked(keys: [SortKey], request: Request, schema: Schema) -> Bool {
  every a: Record, b: Record {
    if selects(request.filter, a)
        and has_required_fields(a, schema)
        and selects(request.filter, b)
        and has_required_fields(b, schema) {
      precedes(keys, a, b) == precedes(request.sort, a, b)
    }
  }
}

// Whether a paged request has yet to get the record, on this page or a later one.
pub spec fn is_still_due(record: Record, request: Request, keys: [SortKey]) -> Bool {
  selects(request.filter, record)
    and request.after is some(position)
    and (position.size == 0 or lies_after(record, position, keys))
}

// Whether each part of a paged request, whose full sort is `keys`, is done by one stage or the
// other.
pub spec fn carries_out_paged(
  plan: Plan,
  request: Request,
  keys: [SortKey],
  schema: Schema,
) -> Bool {
  (every record: Record {
    if has_sort_values(record, keys, schema) {
      is_still_due(record, request, keys)
        == (holds(plan.source.filter, record) and holds(plan.local.filter, record))
    }
  })
    and (plan.local.sort == keys
      or (plan.local.sort.is_empty() and every a: Record, b: Record {
        if has_sort_values(a, keys, schema)
            and is_still_due(a, request, keys)
            and has_sort_values(b, keys, schema)
            and is_still_due(b, request, keys) {
          precedes(plan.source.sort, a, b) == precedes(keys, a, b)
        }
      }))
    and plan.local.limit == request.limit
    and if plan.source.limit is some(rows) {
      rows == min((request.limit else 0) + 1, Int.max_value())
    }
}

// Whether a refusal is for the request's first fault. If the filter passes several limits, it may
// name any of them.
spec fn is_for_first_fault(
  refusal: Refusal,
  request: Request,
  schema: Schema,
  access: Access,
  limits: Limits,
) -> Bool {
  if is_within(request.filter, limits) {
    (first_fault(request, schema, access, limits) else paging_fault(request, schema, access))
      == refusal
  } else {
    names_passed_limit(refusal, request.filter, limits)
  }
}

// A position shows its fields' values, so each is fetched, and none is forbidden in either way.
spec fn may_show_position(plan: Plan, access: Access) -> Bool {
  if plan.paging is some(paging) {
    every key in paging.keys {
      plan.local.position_fields.has(key.field)
        and access.filterable.has(key.field)
        and access.sortable.has(key.field)
    }
  }
}

// Whether the source drops at least the records that fail the tests it supports, and even with no
// "or", those that fail a test which every branch has. README.md promises that of the filter as
// it's written. `simplified` can ask more, as when an "or" has only one branch.
spec fn drops_what_it_can(
  pushed: Predicate,
  written: Filter,
  simplified: Predicate,
  source: Source,
) -> Bool {
  (every record: Record {
    if holds(pushed, record) {
      passes_as_written(written, true, source, record)
        and passes_supported_parts(simplified, source, record)
    }
  })
    and every condition: Condition, record: Record {
      if is_demanded_as_written(condition, written, true)
          and can_test(source, condition.field, condition.test)
          and holds(pushed, record) {
        satisfies(record, condition)
      }
    }
}

// Whether no filtering is left if the source supports the whole filter, as it's written or once
// it's simplified, and there's no position to test.
spec fn takes_whole_filter(
  plan: Plan,
  request: Request,
  simplified: Predicate,
  source: Source,
) -> Bool {
  if request.after is none | some([])
      and (supports_whole(request.filter, true, source) or can_filter(source, simplified)) {
    plan.local.filter is :everything
  }
}

// Whether the source sorts if it can, and gets a row limit if it has them and nothing else is left.
// `carries_out_paged` says what a paged request's limit is.
spec fn takes_sort_and_limit(plan: Plan, request: Request, source: Source) -> Bool {
  sort = if plan.paging is some(paging) { paging.keys } else { request.sort }
  (not can_sort(source, sort) or plan.local.sort.is_empty())
    and if source.has_limit and plan.local.filter is :everything and plan.local.sort.is_empty() {
      if plan.paging is none {
        plan.source.limit == request.limit
      } else {
        plan.source.limit is not none
      }
    }
}

// Checks a client's request, and divides it between the source and the caller. Each comment on its
// claims starts with the heading that README.md has for that promise, under "What's proved". The
// files in proved/ build the other promises on these.
pub fn plan(
  request: Request,
  schema: Schema,
  access: Access,
  source: Source,
  limits: Limits,
) -> Plan fails Refusal {
  claim terminates
  claim never panics except ["deep recursion"]

  // Refusals: a request is accepted exactly when it has no fault, and is otherwise told its first.
  claim succeeds
    == (is_acceptable(request, schema, access, limits)
      and paging_fault(request, schema, access) is none)
  claim if succeeds { first_fault(request, schema, access, limits) is none }
  claim if fails refusal { is_for_first_fault(refusal, request, schema, access, limits) }

  // Forbidden fields: which limit a refusal names depends only on the filter and the limits.
  claim if check_complexity(request.filter, limits) fails refusal { fails refusal }

  // The records that you get: the two stages do the whole request between them. Only one sorts, so
  // that ties stay in the source's own order.
  claim if succeeds and request.after is none {
    carries_out(result, request, schema) and result.paging is none
  }

  claim if succeeds {
    result.source.sort.is_empty() or result.local.sort.is_empty()
  }

  // Paging: the stages do the same for the full sort and the position, which the client may see.
  claim if succeeds and request.after is not none {
    result.paging is some(paging)
      and is_paging_for(paging, request, schema, access)
      and carries_out_paged(result, request, paging.keys, schema)
      and may_show_position(result, access)
  }

  // What the source is given: only what it can do, and all that it safely can.
  claim if succeeds {
    spec simplified = request.filter.to_predicate()
    can_run(source, result.source)
      and drops_what_it_can(result.source.filter, request.filter, simplified, source)
      and takes_whole_filter(result, request, simplified, source)
      and takes_sort_and_limit(result, request, source)
  }

  check_request(request, schema, access, limits)
  filter = request.filter.to_predicate()
  position = request.after else return divide(filter, request.sort, request.limit, schema, source)
  divide_paged(filter, position, check_paging(request, position, schema, access), schema, source)
}

fn divide_paged(
  filter: Predicate,
  position: [Value?],
  take paging: Paging,
  schema: Schema,
  source: Source,
) -> Plan {
  proved require position.size == 0 or position.size == paging.keys.size
  proved require has_unique_field(paging)

  due = if position.is_empty() {
    filter
  } else {
    conjunction([filter, after(position, paging.keys, filter, schema, source)])
  }

  // One more row shows whether a page follows. No list is long enough to reach the largest limit.
  rows = if paging.limit < Int.max_value() { paging.limit + 1 } else { paging.limit }
  divided = divide(due, paging.keys, rows, schema, source)
  position_fields = paging.keys.map(key => key.field)

  // `local.run` has to give just the page, without that extra row. `Plan.page` lifts this limit.
  local = Stage { ..divided.local, limit: paging.limit, position_fields }
  Plan { source: divided.source, local, paging }
}

fn divide(filter: Predicate, sort: [SortKey], limit: Int?, schema: Schema, source: Source) -> Plan {
  proved require (limit else 0) >= 0

  spec made = Split { pushed: result.source.filter, remainder: result.local.filter }
  claim is_split_of(made, filter, source) and enforces_demands(made.pushed, filter, source)
  claim can_run(source, result.source) and result.paging is none
  claim (result.source.sort.is_empty() and result.local.sort == sort and not can_sort(source, sort))
    or (result.local.sort.is_empty() and sort_alike(result.source.sort, sort, filter, schema))
  claim if source.has_limit
      and result.local.filter is :everything
      and result.local.sort.is_empty() {
    result.source.limit == limit and result.local.limit is none
  } else {
    result.source.limit is none and result.local.limit == limit
  }

  parts = split(filter, source)
  var remote = Stage { filter: parts.pushed }, local = Stage { filter: parts.remainder }

  // Filtering keeps the order, so the source can sort even if filtering remains.
  if source_keys(sort, filter, schema, source) is some(keys) {
    remote.sort = keys
  } else {
    local.sort = sort
  }

  if source.has_limit and local.filter is :everything and local.sort.is_empty() {
    remote.limit = limit
  } else {
    local.limit = limit
  }

  Plan { source: remote, local }
}

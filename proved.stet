// The package's promises from end to end. This file is only here for its proofs.

import ./pushdown { Access, Limits, Plan, Record, Refusal, Request, Schema, Source, plan }
import ./src/filters { Filter, selects, verdict }
import ./src/full_sort { can_break_ties, has_unique_key, is_full_sort }
import ./src/paging { paging_fault, unfilterable_key }
import ./src/planning { carries_out }
import ./src/predicates { Predicate, holds, mentions }
import ./src/requests { filter_fault, is_permitted, sort_fault }
import ./src/schemas { filterable_kind, has_required_fields, is_sortable }
import ./src/sorting { SortKey, is_in_order, precedes }
import ./src/stages { Stage, first_rows, is_arranged }

// Whether `ordered` has just the records that the request selects, in the order that it asks for.
spec fn is_full_answer(ordered: [Record], stored: [Record], request: Request) -> Bool {
  is_permutation(ordered, stored.filter(record => selects(request.filter, record)))
    and is_in_order(ordered, request.sort)
}

// Take any source that does its stage, and breaks ties as it likes. Running the local stage on what
// it returns gives the first rows of a full answer to the request.
pub fn run_both_stages(
  request: Request,
  schema: Schema,
  divided: Plan,
  stored: [Record],
  at_source: [Record],
) -> List<Record> {
  // `plan` claims the first of these.
  proved require carries_out(divided, request, schema)
  proved require every record in stored { has_required_fields(record, schema) }
  proved require is_arranged(at_source, stored, divided.source)

  claim any ordered: [Record] {
    is_full_answer(ordered, stored, request)
      and identical(result, first_rows(ordered, request.limit))
  }

  fetched = at_source.first_items(divided.source.limit else at_source.size)
  rows = divided.local.run(fetched)
  if divided.local.sort.is_empty() {
    proof source_order_survives(request, schema, divided, stored, at_source)
    if divided.source.limit is not none {
      proof filter_all(at_source, record => holds(divided.local.filter, record))
    }
  }

  rows
}

proof fn source_order_survives(
  request: Request,
  schema: Schema,
  divided: Plan,
  stored: [Record],
  at_source: [Record],
) {
  require carries_out(divided, request, schema), divided.local.sort.is_empty()
  require every record in stored { has_required_fields(record, schema) }
  require is_arranged(at_source, stored, divided.source)

  claim is_in_order(at_source.filter(record => holds(divided.local.filter, record)), request.sort)

  spec kept = at_source.filter(record => holds(divided.local.filter, record))
  prove every record in at_source {
    holds(divided.source.filter, record) and has_required_fields(record, schema)
  }

  prove every record in kept {
    selects(request.filter, record) and has_required_fields(record, schema)
  }
}

// It's enough to fetch the fields that a stage names. Whatever a record's other fields hold, and
// even if they're left out, the stage keeps it or drops it alike, and gives it the same place.
pub proof fn named_fields_are_enough(stage: Stage, stored: Record, fetched: Record, other: Record) {
  require every name in stage.fields() { identical(stored.get(name), fetched.get(name)) }

  claim holds(stage.filter, stored) == holds(stage.filter, fetched)
  claim precedes(stage.sort, stored, other) == precedes(stage.sort, fetched, other)
  claim precedes(stage.sort, other, stored) == precedes(stage.sort, other, fetched)

  same_outcome(stage.filter, stored, fetched)
}

proof fn same_outcome(predicate: Predicate, a: Record, b: Record) {
  require every name: Text {
    if mentions(predicate, name) { identical(a.get(name), b.get(name)) }
  }

  claim holds(predicate, a) == holds(predicate, b)
}

// A client learns nothing from a forbidden field. Whatever it holds, the same records are selected,
// and they're put in the same order.
pub proof fn forbidden_fields_have_no_effect(
  request: Request,
  schema: Schema,
  access: Access,
  source: Source,
  limits: Limits,
  a: Record,
  b: Record,
  other: Record,
) {
  require plan(request, schema, access, source, limits) returns _

  claim if agree_on(access.filterable, a, b) {
    selects(request.filter, a) == selects(request.filter, b)
  }

  claim if agree_on(access.sortable, a, b) {
    precedes(request.sort, a, other) == precedes(request.sort, b, other)
      and precedes(request.sort, other, a) == precedes(request.sort, other, b)
  }

  if agree_on(access.filterable, a, b) { same_verdict(request.filter, access, a, b) }
}

spec fn agree_on(fields: Set<Text>, a: Record, b: Record) -> Bool {
  every field: Text {
    if fields.has(field) { identical(a.get(field), b.get(field)) }
  }
}

proof fn same_verdict(filter: Filter, access: Access, a: Record, b: Record) {
  require is_permitted(filter, access), agree_on(access.filterable, a, b)

  claim verdict(filter, a) == verdict(filter, b)
}

pub data Service { schema: Schema, access: Access, source: Source }

// Whether two services let a client use the same fields. Each may have any others, of any kinds.
spec fn look_alike(a: Service, b: Service) -> Bool {
  every name: Text {
    filterable_kind(name, a.schema, a.access) == filterable_kind(name, b.schema, b.access)
      and is_sortable(name, a.schema, a.access) == is_sortable(name, b.schema, b.access)
  }
}

// Whether they also say the same of the fields that a client may page by, such as which are unique.
spec fn page_alike(a: Service, b: Service) -> Bool {
  every name: Text {
    if a.access.filterable.has(name) and is_sortable(name, a.schema, a.access) {
      a.schema.get(name) == b.schema.get(name)
    }
  }
}

// No request can tell a client whether a forbidden field exists, what its type is, or what the
// source can do with it. Both services accept the request, or both give it the same refusal.
pub fn refusals_give_nothing_away(request: Request, a: Service, b: Service, limits: Limits) -> Bool
    fails nothing {
  proved require look_alike(a, b), request.after is none or page_alike(a, b)
  claim result

  proof same_filter_fault(request.filter, a, b)
  proof same_sort_fault(request.sort, a, b)
  proof if request.after is not none and sort_fault(request.sort, a.schema, a.access) is none {
    same_paging_fault(request, a, b)
  }

  refusal_from(a, request, limits) == refusal_from(b, request, limits)
}

fn refusal_from(service: Service, request: Request, limits: Limits) -> Refusal? {
  _ = plan(request, service.schema, service.access, service.source, limits) catch refusal {
    return refusal
  }

  none
}

proof fn same_filter_fault(filter: Filter, a: Service, b: Service) {
  require look_alike(a, b)

  claim filter_fault(filter, a.schema, a.access) == filter_fault(filter, b.schema, b.access)

  match filter {
    :field(_, _) => {}
    :all_of(parts) | :any_of(parts) => {
      prove every part in parts {
        filter_fault(part, a.schema, a.access) == filter_fault(part, b.schema, b.access)
      } by {
        same_filter_fault(part, a, b)
      }
    }
    :negation(inner) => same_filter_fault(inner, a, b)
  }
}

proof fn same_sort_fault(keys: [SortKey], a: Service, b: Service) {
  require look_alike(a, b)

  claim sort_fault(keys, a.schema, a.access) == sort_fault(keys, b.schema, b.access)
}

proof fn same_paging_fault(request: Request, a: Service, b: Service) {
  require look_alike(a, b), page_alike(a, b), sort_fault(request.sort, a.schema, a.access) is none

  claim paging_fault(request, a.schema, a.access) == paging_fault(request, b.schema, b.access)

  prove every key in request.sort { is_sortable(key.field, a.schema, a.access) }
  prove unfilterable_key(request.sort, a.access) == unfilterable_key(request.sort, b.access)

  if unfilterable_key(request.sort, a.access) is none {
    prove every key in request.sort { a.access.filterable.has(key.field) }
    prove has_unique_key(request.sort, a.schema) == has_unique_key(request.sort, b.schema)
    prove every name: Text {
      can_break_ties(name, a.schema, a.access) == can_break_ties(name, b.schema, b.access)
    }

    prove every keys: [SortKey] {
      is_full_sort(keys, request.sort, a.schema, a.access)
        == is_full_sort(keys, request.sort, b.schema, b.access)
    }

    prove every keys: [SortKey] {
      if is_full_sort(keys, request.sort, a.schema, a.access) {
        every key in keys { a.schema.get(key.field) == b.schema.get(key.field) }
      }
    }
  }
}

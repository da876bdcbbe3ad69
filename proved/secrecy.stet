// A client learns nothing about a field that's forbidden to it, from its records or its refusals.

import ../pushdown { Access, Limits, Record, Refusal, Request, Schema, Source, plan }
import ../src/checking { filter_fault, is_permitted, sort_fault }
import ../src/filters { Filter, selects, verdict }
import ../src/full_sort { can_break_ties, has_unique_key, is_full_sort }
import ../src/paging { paging_fault, unfilterable_key }
import ../src/schemas { filterable_kind, is_sortable }
import ../src/sorting { SortKey, precedes }
import ../src/suggestions { is_near }
import ./services { Service, refusal_from }

// ---- The promises ----

// A client learns nothing from a forbidden field. Whatever it holds, the same records are selected,
// and they're put in the same order.
pub proof fn forbidden_fields_have_no_effect(
  request: Request,
  schema: Schema,
  access: Access,
  source: Source,
  limits: Limits,
  a: Record,
  b: Record,
  other: Record,
) {
  require plan(request, schema, access, source, limits) returns _

  claim if agree_on(access.filterable, a, b) {
    selects(request.filter, a) == selects(request.filter, b)
  }

  claim if agree_on(access.sortable, a, b) {
    precedes(request.sort, a, other) == precedes(request.sort, b, other)
      and precedes(request.sort, other, a) == precedes(request.sort, other, b)
  }

  if agree_on(access.filterable, a, b) { same_verdict(request.filter, access, a, b) }
}

// No request can tell a client whether a forbidden field exists, what its type is, or what the
// source can do with it. Both services accept the request, or both give it the same refusal.
pub fn refusals_give_nothing_away(request: Request, a: Service, b: Service, limits: Limits) -> Bool
    fails nothing {
  proved require look_alike(a, b), request.after is none or page_alike(a, b)
  claim result

  proof same_filter_fault(request.filter, a, b)
  proof same_sort_fault(request.sort, a, b)
  proof if request.after is not none and sort_fault(request.sort, a.schema, a.access) is none {
    same_paging_fault(request, a, b)
  }

  refusal_from(a, request, limits) == refusal_from(b, request, limits)
}

// Only a field that the client may filter by has its type told, and only a real field that it may
// use is suggested. This follows from `plan` reporting the first fault, but doesn't restate that.
pub proof fn refusals_name_only_what_is_allowed(
  request: Request,
  schema: Schema,
  access: Access,
  source: Source,
  limits: Limits,
) {
  claim if plan(request, schema, access, source, limits) fails refusal {
    names_only_what_is_allowed(refusal, schema, access)
  }

  filter_fault_is_discreet(request.filter, schema, access)
  sort_faults_are_discreet(request.sort, schema, access)
}

// ---- The terms that they use ----

spec fn names_only_what_is_allowed(refusal: Refusal, schema: Schema, access: Access) -> Bool {
  match refusal {
    :wrong_type(field, _) => access.filterable.has(field)
    :cannot_filter(name, some(field)) =>
      filterable_kind(field, schema, access) is not none and is_near(name, field)
    :cannot_sort(name, some(field)) => is_sortable(field, schema, access) and is_near(name, field)
    else => true
  }
}

spec fn agree_on(fields: Set<Text>, a: Record, b: Record) -> Bool {
  every field: Text {
    if fields.has(field) { identical(a.get(field), b.get(field)) }
  }
}

// Whether two services let a client use the same fields. Each may have any others, of any kinds.
spec fn look_alike(a: Service, b: Service) -> Bool {
  every name: Text {
    filterable_kind(name, a.schema, a.access) == filterable_kind(name, b.schema, b.access)
      and is_sortable(name, a.schema, a.access) == is_sortable(name, b.schema, b.access)
  }
}

// Whether they also say the same of the fields that a client may page by, such as which are unique.
spec fn page_alike(a: Service, b: Service) -> Bool {
  every name: Text {
    if a.access.filterable.has(name) and is_sortable(name, a.schema, a.access) {
      a.schema.get(name) == b.schema.get(name)
    }
  }
}

// ---- Lemmas ----

proof fn same_verdict(filter: Filter, access: Access, a: Record, b: Record) {
  require is_permitted(filter, access), agree_on(access.filterable, a, b)

  claim verdict(filter, a) == verdict(filter, b)
}

proof fn same_filter_fault(filter: Filter, a: Service, b: Service) {
  require look_alike(a, b)

  claim filter_fault(filter, a.schema, a.access) == filter_fault(filter, b.schema, b.access)

  match filter {
    :field(_, _) => {}
    :all_of(parts) | :any_of(parts) => {
      prove every part in parts {
        filter_fault(part, a.schema, a.access) == filter_fault(part, b.schema, b.access)
      } by {
        same_filter_fault(part, a, b)
      }
    }
    :negation(inner) => same_filter_fault(inner, a, b)
  }
}

proof fn same_sort_fault(keys: [SortKey], a: Service, b: Service) {
  require look_alike(a, b)

  claim sort_fault(keys, a.schema, a.access) == sort_fault(keys, b.schema, b.access)
}

proof fn same_paging_fault(request: Request, a: Service, b: Service) {
  require look_alike(a, b), page_alike(a, b), sort_fault(request.sort, a.schema, a.access) is none

  claim paging_fault(request, a.schema, a.access) == paging_fault(request, b.schema, b.access)

  prove every key in request.sort { is_sortable(key.field, a.schema, a.access) }
  prove unfilterable_key(request.sort, a.access) == unfilterable_key(request.sort, b.access)

  if unfilterable_key(request.sort, a.access) is none {
    prove every key in request.sort { a.access.filterable.has(key.field) }
    prove has_unique_key(request.sort, a.schema) == has_unique_key(request.sort, b.schema)
    prove every name: Text {
      can_break_ties(name, a.schema, a.access) == can_break_ties(name, b.schema, b.access)
    }

    prove every keys: [SortKey] {
      is_full_sort(keys, request.sort, a.schema, a.access)
        == is_full_sort(keys, request.sort, b.schema, b.access)
    }

    prove every keys: [SortKey] {
      if is_full_sort(keys, request.sort, a.schema, a.access) {
        every key in keys { a.schema.get(key.field) == b.schema.get(key.field) }
      }
    }
  }
}

proof fn filter_fault_is_discreet(filter: Filter, schema: Schema, access: Access) {
  claim if filter_fault(filter, schema, access) is some(fault) {
    names_only_what_is_allowed(fault, schema, access)
  }

  match filter {
    :field(_, _) => {}
    :all_of(parts) | :any_of(parts) => {
      prove every part in parts {
        if filter_fault(part, schema, access) is some(fault) {
          names_only_what_is_allowed(fault, schema, access)
        }
      } by {
        filter_fault_is_discreet(part, schema, access)
      }
    }
    :negation(inner) => filter_fault_is_discreet(inner, schema, access)
  }
}

proof fn sort_faults_are_discreet(keys: [SortKey], schema: Schema, access: Access) {
  claim if sort_fault(keys, schema, access) is some(fault) {
    names_only_what_is_allowed(fault, schema, access)
  }

  claim if unfilterable_key(keys, access) is some(fault) { fault is :cannot_filter(_, none) }
}

// The package's promises from end to end. This file is only here for its proofs.

import ./pushdown { Access, Limits, Plan, Record, Request, Schema, Source, plan }
import ./src/filters { Filter, selects, verdict }
import ./src/planning { carries_out }
import ./src/predicates { holds }
import ./src/requests { is_permitted }
import ./src/schemas { has_required_fields }
import ./src/sorting { SortKey, is_in_order, precedes }
import ./src/stages { first_rows, is_arranged }

// Whether `ordered` has just the records that the request selects, in the order that it asks for.
spec fn is_full_answer(ordered: [Record], stored: [Record], request: Request) -> Bool {
  is_permutation(ordered, stored.filter(record => selects(request.filter, record)))
    and is_in_order(ordered, request.sort)
}

// Take any source that does its stage, and breaks ties as it likes. Running the local stage on what
// it returns gives the first rows of a full answer to the request.
pub fn run_both_stages(
  request: Request,
  schema: Schema,
  divided: Plan,
  stored: [Record],
  at_source: [Record],
) -> List<Record> {
  // `plan` claims the first of these.
  proved require carries_out(divided, request, schema)
  proved require every record in stored { has_required_fields(record, schema) }
  proved require is_arranged(at_source, stored, divided.source)

  claim any ordered: [Record] {
    is_full_answer(ordered, stored, request)
      and identical(result, first_rows(ordered, request.limit))
  }

  fetched = at_source.first_items(divided.source.limit else at_source.size)
  rows = divided.local.run(fetched)
  if divided.local.sort.is_empty() {
    proof source_order_survives(request, schema, divided, stored, at_source)
    if divided.source.limit is not none {
      proof filter_all(at_source, record => holds(divided.local.filter, record))
    }
  }

  rows
}

proof fn source_order_survives(
  request: Request,
  schema: Schema,
  divided: Plan,
  stored: [Record],
  at_source: [Record],
) {
  require carries_out(divided, request, schema), divided.local.sort.is_empty()
  require every record in stored { has_required_fields(record, schema) }
  require is_arranged(at_source, stored, divided.source)

  claim is_in_order(at_source.filter(record => holds(divided.local.filter, record)), request.sort)

  spec kept = at_source.filter(record => holds(divided.local.filter, record))
  prove every record in at_source {
    holds(divided.source.filter, record) and has_required_fields(record, schema)
  }

  prove every record in kept {
    selects(request.filter, record) and has_required_fields(record, schema)
  }
}

// A client learns nothing from a forbidden field. Whatever it holds, the same records are selected,
// and they're put in the same order.
pub proof fn forbidden_fields_have_no_effect(
  request: Request,
  schema: Schema,
  access: Access,
  source: Source,
  limits: Limits,
  a: Record,
  b: Record,
  other: Record,
) {
  require plan(request, schema, access, source, limits) returns _

  claim if agree_on(access.filterable, a, b) {
    selects(request.filter, a) == selects(request.filter, b)
  }

  claim if agree_on(access.sortable, a, b) {
    precedes(request.sort, a, other) == precedes(request.sort, b, other)
      and precedes(request.sort, other, a) == precedes(request.sort, other, b)
  }

  if agree_on(access.filterable, a, b) { same_verdict(request.filter, access, a, b) }
}

spec fn agree_on(fields: Set<Text>, a: Record, b: Record) -> Bool {
  every field: Text {
    if fields.has(field) { identical(a.get(field), b.get(field)) }
  }
}

proof fn same_verdict(filter: Filter, access: Access, a: Record, b: Record) {
  require is_permitted(filter, access), agree_on(access.filterable, a, b)

  claim verdict(filter, a) == verdict(filter, b)
}

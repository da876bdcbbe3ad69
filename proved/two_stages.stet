// The source's stage and the local one together give the right records. Paging is in pages.stet.

import ../pushdown { Plan, Record, Request, Schema }
import ../src/filters { selects }
import ../src/planning { carries_out }
import ../src/predicates { Predicate, holds, mentions }
import ../src/schemas { has_required_fields }
import ../src/sorting { is_in_order, precedes }
import ../src/stages { Stage, first_rows, is_arranged }

// ---- The promises ----

// Take any source that does its stage, and breaks ties as it likes. Running the local stage on what
// it returns gives the first rows of a full answer to a request that isn't paged.
pub fn run_both_stages(
  request: Request,
  schema: Schema,
  divided: Plan,
  stored: [Record],
  at_source: [Record],
) -> List<Record> {
  // `plan` claims the first of these.
  proved require carries_out(divided, request, schema)
  proved require every record in stored { has_required_fields(record, schema) }
  proved require is_arranged(at_source, stored, divided.source)

  claim any ordered: [Record] {
    is_full_answer(ordered, stored, request)
      and identical(result, first_rows(ordered, request.limit))
  }

  fetched = at_source.first_items(divided.source.limit else at_source.size)
  rows = divided.local.run(fetched)
  if divided.local.sort.is_empty() {
    proof source_order_survives(request, schema, divided, stored, at_source)
    if divided.source.limit is not none {
      proof filter_all(at_source, record => holds(divided.local.filter, record))
    }
  }

  rows
}

// It's enough to fetch the fields that a stage names. Whatever a record's other fields hold, and
// even if they're left out, the stage keeps it or drops it alike, and gives it the same place.
pub proof fn named_fields_are_enough(stage: Stage, stored: Record, fetched: Record, other: Record) {
  require every name in stage.fields() { identical(stored.get(name), fetched.get(name)) }

  claim holds(stage.filter, stored) == holds(stage.filter, fetched)
  claim precedes(stage.sort, stored, other) == precedes(stage.sort, fetched, other)
  claim precedes(stage.sort, other, stored) == precedes(stage.sort, other, fetched)

  same_outcome(stage.filter, stored, fetched)
}

// ---- The terms that they use ----

// Whether `ordered` has just the records that the request selects, in the order that it asks for.
spec fn is_full_answer(ordered: [Record], stored: [Record], request: Request) -> Bool {
  is_permutation(ordered, stored.filter(record => selects(request.filter, record)))
    and is_in_order(ordered, request.sort)
}

// ---- Lemmas ----

proof fn source_order_survives(
  request: Request,
  schema: Schema,
  divided: Plan,
  stored: [Record],
  at_source: [Record],
) {
  require carries_out(divided, request, schema), divided.local.sort.is_empty()
  require every record in stored { has_required_fields(record, schema) }
  require is_arranged(at_source, stored, divided.source)

  claim is_in_order(at_source.filter(record => holds(divided.local.filter, record)), request.sort)

  spec kept = at_source.filter(record => holds(divided.local.filter, record))
  prove every record in at_source {
    holds(divided.source.filter, record) and has_required_fields(record, schema)
  }

  prove every record in kept {
    selects(request.filter, record) and has_required_fields(record, schema)
  }
}

proof fn same_outcome(predicate: Predicate, a: Record, b: Record) {
  require every name: Text {
    if mentions(predicate, name) { identical(a.get(name), b.get(name)) }
  }

  claim holds(predicate, a) == holds(predicate, b)
}

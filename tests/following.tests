// Follows the positions of random requests, on random sources, while the records change.

import json
import pushdown { Page, Position, Record, Request, SchemaMismatch, Source, Value }
import random { Rng }
import ./browser { through_doubles }
import ./helpers { ids, serve }
import ./model
import ./samples { access, paged_schema }

// The request comes from a browser, and the source keeps its records in no order.
fn browse(edit rng: Rng, request: Request, source: Source, take stored: List<Record>) -> Page {
  rng.shuffle(edit stored)
  body = through_doubles(json.encode_deep(request))
  serve(pushdown.plan(Request.from_json(body), paged_schema, access, source), stored)
}

test "a page and its next position are the model's" (seed: u64) {
  var rng = random.new(seed)
  stored = samples.random_records(edit rng, 30)
  for _ in 0..10 {
    request = samples.random_paged_request(edit rng)
    limit = request.limit else panic("it's paged")
    page = browse(edit rng, request, samples.random_source(edit rng), stored)
    due = model.still_due(request, stored)
    expect ids(page.records) == ids(due.first_items(limit))
    if due.size > limit {
      last: Position = model.full_sort(request.sort).map(key => due[limit - 1].get(key.field))
      expect page.next == last
    } else {
      expect page.next is none
    }
  }
}

// This doesn't use the model's idea of a position.
test "a record that stays is on exactly one page, in order, whatever comes and goes" (seed: u64) {
  var rng = random.new(seed)
  everything = samples.random_records(edit rng, 40)
  staying = everything.filter(_ => rng.below(2) == 0)
  others = everything.filter(record => not staying.has(record))
  first = Request { ..samples.random_paged_request(edit rng), after: [] }

  var request = copy first, seen = List<Int>()
  loop {
    stored = staying + others.filter(_ => rng.below(2) == 0)
    page = browse(edit rng, request, samples.random_source(edit rng), stored)
    seen.extend(ids(page.records))
    expect seen.size <= everything.size
    request.after = page.next else break
    expect page.records.size == first.limit
  }

  whole = Request { filter: first.filter, sort: model.full_sort(first.sort) }
  expect seen
    == ids(model.answer(whole, everything)).filter(id => ids(staying).has(id) or seen.has(id))
}

test "if ids are shared, each record is on one page, until one would be lost" (seed: u64) {
  var rng = random.new(seed), stored = samples.random_records(edit rng, 30)
  id_count = 1 + rng.below(60)
  for edit record in stored { record["id"] = :int(rng.below(id_count)) }
  var request = Request { ..samples.random_paged_request(edit rng), after: [] }
  limit = request.limit else panic("it's paged")

  var due = model.still_due(request, stored)
  loop {
    source = samples.random_source(edit rng)
    if due.size > limit and model.tie(due[limit - 1], due[limit], model.full_sort(request.sort)) {
      expect browse(edit rng, request, source, stored) fails SchemaMismatch { field: "id" }
      return
    }

    page = browse(edit rng, request, source, stored)
    expect ids(page.records) == ids(due.first_items(limit))
    due.remove_range(0, page.records.size)
    request.after = page.next else break
  }

  expect due.is_empty()
}

test "any position reads back from JSON" (position: Position) {
  written = json.encode(position)
  read_back = Request.from_json(`{"after": ` + written + "}").after else panic("it's paged")
  expect read_back == position and json.encode(read_back) == written
}

test "any position reads back through a browser" (position: Position) {
  written = through_doubles(json.encode(position))
  expect Request.from_json(`{"after": ` + written + "}").after == position
}

test "a record's values read back through a browser, whatever their size" (seed: u64) {
  var rng = random.new(seed)
  for bits in 0..63 {
    n = (1 << bits) + rng.below(1 << bits)
    values: List<Value> = [:int(n), :int(-n), :float(F64(n)), :float(1.0 / F64(n))]
    record = Map.of(values, value => ("{value}", value))
    expect json.decode<Record>(through_doubles(json.encode(record))) == record
  }
}

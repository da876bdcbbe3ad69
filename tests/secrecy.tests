// What a client can find out about the fields that are forbidden to it.

import pushdown { Access, Field, Kind, Request, Schema, Source, Stage }
import random
import ./helpers { allowing, filtering, message, paging, sorting }
import ./samples { access, field_names, schema }

type Outcome = planned(source: Stage, local: Stage) | refused(Text)

fn outcome(request: Request, fields: Schema, allowed: Access, source: Source) -> Outcome {
  divided = pushdown.plan(request, fields, allowed, source) catch refusal {
    return :refused("{refusal}")
  }

  :planned(divided.source, divided.local)
}

fn all_but(name: Str) -> Set<Text> { Set.of(schema.keys().filter(other => other != name)) }

test "a request ends the same way whether a forbidden field exists or not" (seed: u64) {
  var rng = random.new(seed)
  for _ in 0..10 {
    hidden = samples.pick(edit rng, field_names)
    narrow = allowing(all_but(hidden).keys())
    request = samples.random_request(edit rng)
    source = samples.random_source(edit rng)

    var without = schema, changed = schema, smaller_source = copy source
    without.retain((name, _) => name != hidden)
    smaller_source.columns.retain((name, _) => name != hidden)
    changed[hidden] = Field { kind: samples.pick(edit rng, Kind.all), is_required: true }

    seen = outcome(request, schema, narrow, source)
    expect outcome(request, changed, narrow, source) == seen
    expect outcome(request, without, narrow, smaller_source) == seen
    expect outcome(request, without, access, smaller_source) == seen
  }
}

test "a field may be forbidden for just filtering, or just sorting" (seed: u64) {
  var rng = random.new(seed)
  for _ in 0..10 {
    unfiltered = samples.pick(edit rng, field_names)
    unsorted = samples.pick(edit rng, field_names)
    narrow = Access { filterable: all_but(unfiltered), sortable: all_but(unsorted) }
    request = samples.random_request(edit rng)
    match outcome(request, schema, narrow, samples.random_source(edit rng)) {
      :planned(source, local) => for stage in [source, local] {
        expect not Stage { filter: stage.filter }.fields().has(unfiltered)
        expect stage.sort.all(key => key.field != unsorted)
      }
      :refused(reason) => {
        expect reason == "can't filter by \"{unfiltered}\""
          or reason == "can't sort by \"{unsorted}\""
      }
    }
  }
}

// The hidden field is unique, and its name comes before "id".
test "a paged request ends the same way whether a forbidden unique field exists or not" (
  seed: u64,
) {
  var rng = random.new(seed)
  for _ in 0..10 {
    hidden = samples.pick(edit rng, ["added", "count"])
    narrow = allowing(all_but(hidden).keys())
    source = samples.random_source(edit rng)
    var request = samples.random_paged_request(edit rng)
    if rng.below(4) == 0 {
      request.after = samples.random_position(edit rng, samples.random_sort(edit rng))
    }

    var without = if rng.below(4) > 0 { samples.paged_schema } else { schema }
    without.retain((name, _) => name != hidden)
    var present = copy without
    present[hidden] = Field { kind: samples.pick(edit rng, Kind.all), is_unique: true }
    expect outcome(request, present, narrow, source) == outcome(request, without, access, source)
  }
}

test "a position has no field that lacks either permission" (seed: u64) {
  var rng = random.new(seed)
  hidden = samples.pick(edit rng, ["added", "count"])
  narrow = each(
    Access { ..access, filterable: all_but(hidden) },
    Access { ..access, sortable: all_but(hidden) },
  )
  var fields = samples.paged_schema
  fields[hidden].is_unique = true

  request = Request { sort: samples.random_sort(edit rng), limit: 1, after: [] }
  match outcome(request, fields, narrow, samples.random_source(edit rng)) {
    :planned(source, local) => expect not (source.fields() + local.fields()).has(hidden)
    :refused(_) => expect request.sort.any(key => key.field == hidden)
  }
}

fn unique_ints(names: [Text]) -> Schema {
  Map.of(names, name => (name, Field { kind: :int, is_unique: true }))
}

test "a forbidden field isn't suggested, and doesn't hide one that's allowed" {
  fields = each(unique_ints(["cost", "price", "prize"]), unique_ints(["prize"]))
  narrow = allowing(["prize"])
  for name in ["cost", "Cost", "cots"] {
    expect message(filtering(name), fields, narrow) == "can't filter by \"{name}\""
    expect message(sorting(name), fields, narrow) == "can't sort by \"{name}\""
  }

  for name in ["price", "PRICE", "prise"] {
    hint = "\"{name}\"; did you mean \"prize\"?"
    expect message(filtering(name), fields, narrow) == "can't filter by {hint}"
    expect message(sorting(name), fields, narrow) == "can't sort by {hint}"
  }
}

test "a filter and a sort are each offered their own fields, and paging's refusal offers none" {
  fields = unique_ints(["price", "prize"])
  narrow = Access { filterable: Set.of(["price"]), sortable: Set.of(["prize"]) }
  expect message(filtering("prize"), fields, narrow)
    == `can't filter by "prize"; did you mean "price"?`
  expect message(sorting("price"), fields, narrow) == `can't sort by "price"; did you mean "prize"?`

  expect message(paging("price", 1), fields, narrow)
    == `can't sort by "price"; did you mean "prize"?`
  expect message(paging("prize", 1), fields, narrow) == `can't filter by "prize"`
}

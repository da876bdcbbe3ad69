// What a client can find out about the fields that are forbidden to it.

import pushdown { Access, Field, Kind, Request, Schema, Source, Stage }
import random
import ./samples { access, field_names, schema }

type Outcome = planned(source: Stage, local: Stage) | refused(Text)

fn outcome(request: Request, fields: Schema, allowed: Access, source: Source) -> Outcome {
  divided = pushdown.plan(request, fields, allowed, source) catch refusal {
    return :refused("{refusal}")
  }

  :planned(divided.source, divided.local)
}

fn all_but(name: Str) -> Set<Text> { Set.of(schema.keys().filter(other => other != name)) }

test "a request ends the same way whether a forbidden field exists or not" (seed: u64) {
  var rng = random.new(seed)
  for _ in 0..10 {
    hidden = samples.pick(edit rng, field_names)
    narrow = Access { filterable: all_but(hidden), sortable: all_but(hidden) }
    request = samples.random_request(edit rng)
    source = samples.random_source(edit rng)

    var without = schema, changed = schema, smaller_source = copy source
    without.retain((name, _) => name != hidden)
    smaller_source.columns.retain((name, _) => name != hidden)
    changed[hidden] = Field { kind: samples.pick(edit rng, Kind.all), is_required: true }

    seen = outcome(request, schema, narrow, source)
    expect outcome(request, changed, narrow, source) == seen
    expect outcome(request, without, narrow, smaller_source) == seen
    expect outcome(request, without, access, smaller_source) == seen
  }
}

test "a field may be forbidden for just filtering, or just sorting" (seed: u64) {
  var rng = random.new(seed)
  for _ in 0..10 {
    unfiltered = samples.pick(edit rng, field_names)
    unsorted = samples.pick(edit rng, field_names)
    narrow = Access { filterable: all_but(unfiltered), sortable: all_but(unsorted) }
    request = samples.random_request(edit rng)
    match outcome(request, schema, narrow, samples.random_source(edit rng)) {
      :planned(source, local) => for stage in [source, local] {
        expect not Stage { filter: stage.filter }.fields().has(unfiltered)
        expect stage.sort.all(key => key.field != unsorted)
      }
      :refused(message) => {
        expect message == "can't filter by \"{unfiltered}\""
          or message == "can't sort by \"{unsorted}\""
      }
    }
  }
}

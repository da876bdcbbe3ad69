// Which stage filters, sorts and limits, and whether the two together give the right records.

import pushdown { Column, Field, Filter, Limits, Order, Plan, Request, Schema, SortKey, Source }
import random
import ./helpers { allowing, ids }
import ./model
import ./samples { access, random_request, schema }

const store = Source {
  columns: Map.of_pairs([
    ("id", Column { orders: [:ascending_missing_first] }),
    ("count", Column { operators: [:less], orders: [:ascending_missing_last] }),
    ("added", Column { orders: [:ascending_missing_last, :descending_missing_first] }),
  ]),
  has_limit: true,
}

const supported: Filter = :field("count", :less(:int(3)))
const unsupported: Filter = :field("name", :contains("a"))
const by_added = SortKey { field: "added" }

fn plan(request: Request, source: Source = store) -> Plan {
  pushdown.plan(request, schema, access, source)
}

test "a source that can do it all leaves nothing to do" {
  whole = plan(Request { filter: supported, sort: [by_added], limit: 5 })
  expect whole.source.sort == [by_added] and whole.source.limit == 5
  expect whole.local == pushdown.Stage {}
}

test "while filtering remains, the source sorts but gets no limit" {
  limit = each(0, 5)
  divided = plan(Request { filter: :all_of([supported, unsupported]), sort: [by_added], limit })
  expect divided.source.sort == [by_added] and divided.source.limit is none
  expect divided.local.sort.is_empty() and divided.local.limit == limit
}

test "while sorting remains, the source gets no limit" {
  sort: List<SortKey> = each(
    [SortKey { field: "name" }],
    [SortKey { field: "added", order: :descending_missing_last }],
    [by_added, SortKey { field: "count" }],
  )

  divided = plan(Request { filter: supported, sort, limit: 5 })
  expect divided.source.sort.is_empty() and divided.source.limit is none
  expect divided.local == pushdown.Stage { sort, limit: 5 }
}

test "for a required field, it doesn't matter where the source puts missing values" {
  divided = plan(Request { sort: [SortKey { field: "id" }], limit: 5 })
  expect divided.source.sort == [SortKey { field: "id", order: :ascending_missing_first }]
  expect divided.source.limit == 5
}

test "a unique field is required, without being marked as that" {
  fields = Schema.of_pairs([("id", Field { kind: :int, is_unique: true })])
  divided = pushdown.plan(Request { sort: [SortKey { field: "id" }] }, fields, access, store)
  expect divided.source.sort == [SortKey { field: "id", order: :ascending_missing_first }]
}

test "if the filter rules out missing values, it doesn't matter where the source puts them" {
  newest = SortKey { field: "added", order: :descending_missing_last }
  recent = Filter.field("added", :greater(:time(Moment.epoch())))
  expect plan(Request { filter: recent, sort: [newest] }).source.sort
    == [SortKey { field: "added", order: :descending_missing_first }]
  expect plan(Request { filter: :any_of([recent, supported]), sort: [newest] }).source.sort
    .is_empty()
}

test "for a required field, a source's order will do exactly when its direction is right" {
  (wanted, listed) = (each(Order.all), each(Order.all))
  source = Source { columns: Map.of_pairs([("id", Column { orders: [listed] })]) }
  sort = plan(Request { sort: [SortKey { field: "id", order: wanted }] }, source).source.sort
  if wanted.name.cut('_').0 == listed.name.cut('_').0 {
    expect sort == [SortKey { field: "id", order: listed }]
  } else {
    expect sort.is_empty()
  }
}

test "any test but is_missing rules out missing values, in a group too" {
  test = each(samples.tests_with(:text("a"), [:text("a")]))
  named = Filter.field("name", test)
  filter = each(named, Filter.all_of([supported, named]), Filter.any_of([named, unsupported]))
  source = Source {
    columns: Map.of_pairs([("name", Column { orders: [:ascending_missing_first] })]),
  }

  divided = plan(Request { filter, sort: [SortKey { field: "name" }] }, source)
  expect divided.local.sort.is_empty() == (test is not :is_missing)
}

test "the largest row limit keeps every record, on either side" {
  var rng = random.new(1)
  records = samples.random_records(edit rng, 5)
  divided =
    plan(Request { limit: Int.max_value() }, Source { ..store, has_limit: each(false, true) })
  expect divided.local.run(divided.source.run(records)) == records
}

test "a source with no limits of its own isn't given one" {
  divided = plan(Request { limit: 5 }, Source { ..store, has_limit: false })
  expect divided.source.limit is none and divided.local.limit == 5
}

test "a request is checked before it's planned" {
  expect plan(Request { sort: [SortKey { field: "cost" }] }) fails :cannot_sort("cost", none)
}

test "the two stages give the model's answer" (seed: u64) {
  var rng = random.new(seed)
  records = samples.random_records(edit rng, 40)
  for _ in 0..10 {
    request = random_request(edit rng)
    divided = plan(request, samples.random_source(edit rng))
    expect divided.local.run(divided.source.run(records)) == model.answer(request, records)
  }
}

test "the two stages give the model's page" (seed: u64) {
  var rng = random.new(seed)
  records = samples.random_records(edit rng, 30)
  for _ in 0..10 {
    request = samples.random_paged_request(edit rng)
    divided = pushdown.plan(request, samples.paged_schema, access, samples.random_source(edit rng))
    expect divided.local.run(divided.source.run(records))
      == model.still_due(request, records).first_items(request.limit else 0)
  }
}

test "the local stage needs only the fields that it names" (seed: u64) {
  var rng = random.new(seed)
  records = samples.random_records(edit rng, 40)
  request = random_request(edit rng)
  divided = plan(request, samples.random_source(edit rng))

  needed = divided.local.fields() + ["id"]
  var fetched = divided.source.run(records)
  for edit record in fetched { record.retain((name, _) => needed.has(name)) }
  expect ids(divided.local.run(fetched)) == ids(model.answer(request, records))
}

test "neither stage reads a forbidden field" (seed: u64) {
  var rng = random.new(seed)
  hidden = samples.pick(edit rng, samples.field_names)
  narrow = allowing(schema.keys().filter(name => name != hidden))
  divided = pushdown.plan(
    random_request(edit rng),
    schema,
    narrow,
    samples.random_source(edit rng),
  ) catch refusal {
    expect refusal == :cannot_filter(hidden, none) or refusal == :cannot_sort(hidden, none)
    return
  }

  expect not (divided.source.fields() + divided.local.fields()).has(hidden)
}

fn count_in(from: Int, size: Size) -> Filter {
  :field("count", :one_of(List.filled_by(size, i => pushdown.Value.int(from + i))))
}

// Each has about 100 nodes or 1000 values, or is as deep as any limit allows.
fn largest_filter(shape: Int) -> Filter {
  match shape {
    0 => count_in(2, 1000)
    1 => :negation(count_in(2, 1000))
    2 => :any_of(List.filled_by(99, i => count_in(2 + i * 10, 10)))
    3 => :any_of(
      List.filled_by(9, i => Filter.all_of(List.filled_by(10, j => count_in(i - j, 11))))
    )
    else => {
      var filter = count_in(0, 1)
      for i in 1..256 {
        filter = if i % 2 == 0 { :all_of([filter]) } else { :any_of([filter, count_in(i + 1, 1)]) }
      }

      filter
    }
  }
}

test "the largest requests are planned, and give the model's answer" {
  shape = each(0..5)
  limits = if shape == 4 { Limits { max_depth: 256, max_nodes: 400 } } else { Limits {} }
  operators: List<pushdown.Operator> = each([:one_of], [:less, :greater], [:equal, :not_equal])
  source = Source {
    columns: Map.of_pairs([("count", Column { operators })]),
    has_or: each(false, true),
  }

  var rng = random.new(1)
  records = samples.random_records(edit rng, 20)
  request = Request { filter: largest_filter(shape) }
  divided = pushdown.plan(request, schema, access, source, limits)
  expect divided.local.run(divided.source.run(records)) == model.answer(request, records)
}

// Runs plans on a strict source, which fails the test if it's asked for anything that it lacks.

import pushdown {
  Column, Condition, Field, Filter, Order, Predicate, Record, Request, Schema, SortKey, Source,
  Stage, Value,
}
import random
import ./helpers { able_for, filtering, full_access }
import ./model
import ./samples { access, schema }

fn expect_can_run(source: Source, stage: Stage) {
  expect_can_filter(source, stage.filter)
  expect stage.sort.size <= source.max_sort_keys
  expect stage.sort.all(key => source.columns[key.field].orders.has(key.order))
  expect source.has_limit or stage.limit is none
}

fn expect_can_filter(source: Source, predicate: Predicate) {
  match predicate {
    :everything | :nothing => {}
    :condition(condition) => {
      name = "{condition.test}".cut('(').0
      expect source.columns[condition.field].operators.any(operator => operator.name == name)
      expect condition.test is not :one_of([]) | :not_one_of([])

      // A rewrite mustn't bring in a value of another kind, which a database would refuse.
      request = Request { filter: :field(condition.field, condition.test) }
      expect pushdown.plan(request, schema, access, source) succeeds
    }
    :all_of(parts) | :any_of(parts) => {
      expect not parts.is_empty() and (source.has_or or predicate is :all_of(_))
      for part in parts { expect_can_filter(source, part) }
    }
  }
}

test "a source is only asked for what it has" (seed: u64) {
  var rng = random.new(seed)
  for _ in 0..10 {
    source = samples.random_source(edit rng)
    request = samples.random_request(edit rng)
    expect_can_run(source, pushdown.plan(request, schema, access, source).source)
  }
}

test "a paged request asks a source only for what it has, and for at most one more row" (
  seed: u64,
) {
  var rng = random.new(seed)
  for _ in 0..10 {
    source = samples.random_source(edit rng)
    request = samples.random_paged_request(edit rng)
    divided = pushdown.plan(request, samples.paged_schema, access, source)
    expect_can_run(source, divided.source)
    if source.has_limit and divided.local.filter is :everything and divided.local.sort.is_empty() {
      expect divided.source.limit == (request.limit else 0) + 1
    } else {
      expect divided.source.limit is none
    }
  }
}

test "the source sorts only if it lists that order for that field" {
  key = SortKey { field: each("count", "weight", "name"), order: each(Order.all) }
  listed = each(Order.all)
  source = Source {
    columns: Map.of_pairs([("count", Column { orders: [listed] }), ("weight", Column {})]),
    has_limit: true,
  }

  divided = pushdown.plan(Request { sort: [key], limit: 5 }, schema, access, source)
  whole = Stage { sort: [key], limit: 5 }
  if key == SortKey { field: "count", order: listed } {
    expect divided.source == whole and divided.local == Stage {}
  } else {
    expect divided.source == Stage {} and divided.local == whole
  }
}

test "a source that has everything is left nothing to do" (seed: u64) {
  var rng = random.new(seed)
  source = able_for(schema)
  request = samples.random_request(edit rng)
  divided = pushdown.plan(request, schema, access, source)
  expect divided.local == Stage {}
  expect divided.source.sort == request.sort and divided.source.limit == request.limit

  paged =
    pushdown.plan(samples.random_paged_request(edit rng), samples.paged_schema, access, source)
  expect paged.local.filter is :everything and paged.local.sort.is_empty()
}

test "a source with just one operator gets that test as it was written" {
  test = each(samples.tests_with(:text("a"), [:text("a"), :text("b")]))
  source = Source { columns: Map.of_pairs([("name", Column { operators: [test.operator()] })]) }
  filter = each(Filter.field("name", test), Filter.negation(:negation(:field("name", test))))
  divided = pushdown.plan(Request { filter }, schema, access, source)
  expect divided.source.filter == :condition(Condition { field: "name", test })
  expect divided.local == Stage {}
}

test "a source with only `not_equal` gets a condition for each of a list's 1,000 values" {
  source = Source { columns: Map.of_pairs([("id", Column { operators: [:not_equal] })]) }
  excluded = List.filled_by(1000, n => Value.int(n))
  divided =
    pushdown.plan(filtering("id", :not_one_of(excluded)), samples.paged_schema, access, source)
  conditions = excluded.map(value => Condition { field: "id", test: :not_equal(value) })
  expect divided.source.filter == :all_of(conditions.map(each => Predicate.condition(each)))
  expect divided.local.filter is :everything
}

// The values that a bound may be written with, and some more on each side of them.
fn values_near(entry: Value) -> (List<Value>, List<Value>) {
  match entry {
    :int(n) => ([:int(n - 1), entry, :int(n + 1)], [:int(n - 2), :int(n + 2)])
    :text(text) => ([entry], [:text(""), :text(text + "a"), :text("z")])
    else => ([:bool(false), :bool(true)], [])
  }
}

test "with no `or`, a source gets the bound on the first key if one comparison says it" {
  entry = each(Value.int(1), Value.text("b"), Value.bool(false), Value.bool(true))
  key = SortKey { field: "x", order: each(Order.all) }
  x = Field { kind: entry.kind(), is_required: each(false, true) }
  fields = Schema.of_pairs([("x", x), ("id", samples.paged_schema["id"])])
  allowed = full_access(fields)
  request = Request { sort: [key], limit: 1, after: [entry, :int(0)] }

  (operands, others) = values_near(entry)
  var records = (operands + others).map(value => Record.of_pairs([("x", value)]))
  if not x.is_required { records.push(Record()) }
  reached = records.filter(record => {
    record.get("x") == entry or model.is_after(record, [entry], [key])
  })

  for test in operands.flat_map(value => samples.tests_with(value, [value])) {
    if records.filter(record => model.is_selected(:field("x", test), record)) != reached {
      continue
    }

    source = Source { columns: Map.of_pairs([("x", Column { operators: [test.operator()] })]) }
    expect pushdown.plan(request, fields, allowed, source).source.run(records) == reached
  }
}

// Random filters and records. They use so few fields and values that they often overlap.

import pushdown {
  Column, Field, Filter, Operator, Order, Record, Request, Schema, SortKey, Source, Test, Value,
}
import random { Rng }
import ./helpers { full_access }
import ./model

pub const schema = Schema.of_pairs([
  ("id", Field { kind: :int, is_required: true }),
  ("count", Field { kind: :int }),
  ("name", Field { kind: :text }),
  ("weight", Field { kind: :float }),
  ("is_new", Field { kind: :bool }),
  ("added", Field { kind: :time }),
])

// The same fields, for paged requests.
pub const paged_schema =
  Schema.of_pairs(schema.map((name, field) => (name, Field { ..field, is_unique: name == "id" })))

pub const access = full_access(schema)

pub const field_names: List<Text> = ["count", "name", "weight", "is_new", "added"]

pub fn values_for(field: Str) -> List<Value> {
  match field {
    "count" => [Int.min_value(), 0, 1, 2, 3, Int.max_value()].map(n => Value.int(n))
    "name" => ["", "a", "ab", "b", "ba", "a\u{7f}", "¿", "é"].map(text => Value.text(text))
    "weight" => [Value.float(-0.0), Value.float(0.0), Value.float(1.5)]
    "is_new" => [Value.bool(false), Value.bool(true)]
    else => [0s, 1s, 2s].map(since => Value.time(Moment.epoch() + since))
  }
}

// Each field's values, so there are several of every kind.
pub fn all_values() -> List<Value> { field_names.flat_map(field => values_for(field)) }

pub fn pick<T: Copy + Owned>(edit rng: Rng, choices: [T]) -> T {
  rng.choice(choices) else panic("there's something to choose")
}

// Returns one test of each kind that suits `value`.
pub fn tests_with(value: Value, list: List<Value>) -> List<Test> {
  var tests: List<Test> = [:equal(value), :not_equal(value), :one_of(list), :not_one_of(list)]
  tests.extend([:less(value), :at_most(value), :greater(value), :at_least(value)])
  tests.extend([:is_missing, :is_present])
  if value is :text(text) {
    tests.extend([:starts_with(text), :not_starts_with(text), :contains(text), :not_contains(text)])
  }

  tests
}

pub fn random_filter(edit rng: Rng, depth: Int = 3) -> Filter {
  if depth == 0 or rng.below(4) == 0 {
    field = pick(edit rng, field_names[..1 + rng.below(field_names.size)])
    values = values_for(field)
    list = List.filled_by(rng.below(4), _ => pick(edit rng, values))
    tests = tests_with(pick(edit rng, values), list)
    return :field(field, pick(edit rng, tests))
  }

  if rng.below(4) == 0 { return :negation(random_filter(edit rng, depth - 1)) }
  parts = List.filled_by(pick(edit rng, [0, 1, 2, 2, 2, 2, 3, 3]), _ => {
    random_filter(edit rng, depth - 1)
  })

  if rng.below(2) == 0 { :all_of(parts) } else { :any_of(parts) }
}

pub fn random_sort(edit rng: Rng) -> List<SortKey> {
  List.filled_by(rng.below(4), _ => {
    SortKey { field: pick(edit rng, field_names + ["id"]), order: pick(edit rng, Order.all) }
  })
}

// A position that suits the keys, but that a client made up.
pub fn random_position(edit rng: Rng, keys: [SortKey]) -> List<Value?> {
  keys.map(key => random_entry(edit rng, key.field))
}

fn random_entry(edit rng: Rng, field: Str) -> Value? {
  if field == "id" { return :int(rng.below(30) - 1) }
  if rng.below(4) > 0 { pick(edit rng, values_for(field)) } else { none }
}

pub fn random_request(edit rng: Rng) -> Request {
  Request {
    filter: random_filter(edit rng, rng.below(4)),
    sort: random_sort(edit rng),
    limit: if rng.below(3) > 0 { rng.below(12) } else { none },
  }
}

// It's for the first page, or for one after a position that the client made up.
pub fn random_paged_request(edit rng: Rng) -> Request {
  var request = Request { ..random_request(edit rng), limit: 1 + rng.below(8), after: [] }
  if rng.below(4) > 0 {
    request.after = random_position(edit rng, model.full_sort(request.sort))
  }

  request
}

// Sources range from one that can do nothing to one that can do everything.
pub fn random_source(edit rng: Rng) -> Source {
  strength = rng.below(6)
  var columns = Map<Text, Column>()
  for field in field_names + ["id"] {
    if rng.below(3) > strength { continue }
    columns[field] = Column {
      operators: Operator.all.filter(_ => rng.below(5) < strength),
      orders: Order.all.filter(_ => rng.below(5) < strength),
    }
  }

  Source {
    columns,
    has_or: rng.below(2) == 0,
    has_limit: rng.below(4) > 0,
    max_sort_keys: rng.below(4),
  }
}

// Each record has its position as its "id", and lacks about a quarter of its other values.
pub fn random_records(edit rng: Rng, count: Size) -> List<Record> {
  List.filled_by(count, id => {
    var record = Record.of_pairs([("id", :int(id))])
    for field in field_names {
      if rng.below(4) > 0 { record[field] = pick(edit rng, values_for(field)) }
    }

    record
  })
}

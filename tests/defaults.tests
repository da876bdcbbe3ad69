// What a user gets by leaving something out. The proofs hold for any setting, so they can't tell
// that a default has changed.

import pushdown {
  Column, Depth, Field, Filter, Finite, LimitName, Limits, Plan, Request, SortKey, Source, Stage,
  Value,
}
import ./helpers { unable }
import ./samples { access, schema }

// This passes no limits, so it gets those that `plan` chooses.
fn plan(request: Request, source: Source = unable) -> Plan {
  pushdown.plan(request, schema, access, source)
}

const leaf: Filter = :field("count", :less(:int(3)))
const by_count = SortKey { field: "count" }

fn request_of_size(limit: LimitName, size: Size) -> Request {
  match limit {
    :max_depth => {
      var filter = leaf
      for _ in 1..size { filter = :negation(filter) }
      Request { filter }
    }
    :max_nodes => Request { filter: :all_of(List.filled(size - 1, leaf)) }
    :max_values => Request { filter: :field("count", :not_one_of(List.filled(size, Value.int(0)))) }
    :max_text_bytes => Request { filter: :field("name", :contains("a".repeat(size))) }
    :max_sort_keys => Request { sort: List.filled(size, by_count) }
  }
}

test "the default limits are those in README.md" {
  (limit, allowed) = each(
    (LimitName.max_depth, 16),
    (LimitName.max_nodes, 100),
    (LimitName.max_values, 1000),
    (LimitName.max_text_bytes, 1000),
    (LimitName.max_sort_keys, 8),
  )

  expect plan(request_of_size(limit, allowed)) succeeds
  expect plan(request_of_size(limit, allowed + 1)) fails refusal
    and refusal == :too_complex(limit, allowed)
}

expect Limits {} == Limits {
  max_depth: 16,
  max_nodes: 100,
  max_values: 1000,
  max_text_bytes: 1000,
  max_sort_keys: 8,
}

expect [0, 1, 256, 257].filter(depth => Depth.of(depth) is not none) == [1, 256]
expect [F64.infinity(), -F64.infinity(), 0.0 / 0.0].all(number => Finite.of(number) is none)

const plain_source = Source {
  columns: Map.of_pairs([
    ("count", Column { operators: [:less], orders: [:ascending_missing_last] }),
  ]),
}

test "a source that doesn't say that it has row limits gets none" {
  divided = plan(Request { filter: leaf, sort: [by_count], limit: 5 }, plain_source)
  expect divided.source.limit is none and divided.local == Stage { limit: 5 }
}

test "a source that doesn't say that it has `or` gets none" {
  small = Filter.all_of([leaf, :field("name", :is_missing)])
  divided = plan(Request { filter: :any_of([small, leaf]) }, plain_source)
  expect "{divided.source.filter}" == "count less(int(3))"
}

test "a source sorts by one key unless it says more" {
  expect plan(Request { sort: [by_count] }, plain_source).source.sort == [by_count]
  expect plan(Request { sort: [by_count, by_count] }, plain_source).source.sort.is_empty()
}

expect Column {}.operators.is_empty() and Column {}.orders.is_empty()
expect not Field { kind: :int }.is_required
expect not Field { kind: :int }.is_unique
expect by_count.order == :ascending_missing_last
expect Request {} == Request { filter: :all_of([]), sort: [], limit: none, after: none }
expect Stage {} == Stage { filter: :everything, sort: [], limit: none }

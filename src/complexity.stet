// Limits on how much work one request can cause.

import ./conditions { Test, operands }
import ./filters { Filter }
import ./refusals { Refusal }
import ./values { Value }

// Every walk of a filter recurses, and this many levels fit on the stack.
pub type Depth = Int where 1 <= it <= 256

pub data Limits {
  max_depth: Depth = 16,        // A lone test has a depth of 1.
  max_nodes: Size = 100,        // Each test, group and negation is a node.
  max_values: Size = 1000,      // This counts the operands of all the tests together.
  max_text_bytes: Size = 1000,  // This is for each operand.
  max_sort_keys: Size = 8,
}

pub spec fn is_within(filter: Filter, limits: Limits) -> Bool {
  fits_in_levels(filter, limits.max_depth)
    and node_count(filter) <= limits.max_nodes
    and value_count(filter) <= limits.max_values
    and texts_fit(filter, limits.max_text_bytes)
}

// Whether the refusal names a limit that the filter really passes, and gives that limit's value.
pub spec fn names_passed_limit(refusal: Refusal, filter: Filter, limits: Limits) -> Bool {
  names_overdraft(refusal, filter, limits, limits.max_depth, limits.max_nodes, limits.max_values)
}

// The same, for a part of a filter that has only so many levels, nodes and values left to it.
spec fn names_overdraft(
  refusal: Refusal,
  filter: Filter,
  limits: Limits,
  levels: Int,
  nodes: Int,
  values: Int,
) -> Bool {
  refusal is :too_complex(name, allowed) and match name {
    :max_depth => allowed == limits.max_depth and not fits_in_levels(filter, levels)
    :max_nodes => allowed == limits.max_nodes and node_count(filter) > nodes
    :max_values => allowed == limits.max_values and value_count(filter) > values
    :max_text_bytes => allowed == limits.max_text_bytes and not texts_fit(filter, allowed)
    :max_sort_keys => false
  }
}

spec fn fits_in_levels(filter: Filter, levels: Int) -> Bool {
  levels >= 1 and match filter {
    :field(_, _) => true
    :all_of(parts) | :any_of(parts) => every part in parts { fits_in_levels(part, levels - 1) }
    :negation(inner) => fits_in_levels(inner, levels - 1)
  }
}

spec fn texts_fit(filter: Filter, max_bytes: Int) -> Bool {
  match filter {
    :field(_, test) => operands_fit(test, max_bytes)
    :all_of(parts) | :any_of(parts) => every part in parts { texts_fit(part, max_bytes) }
    :negation(inner) => texts_fit(inner, max_bytes)
  }
}

spec fn operands_fit(test: Test, max_bytes: Int) -> Bool {
  every operand in operands(test) {
    if operand is :text(text) { text.size <= max_bytes }
  }
}

spec fn node_count(filter: Filter) -> Int {
  claim result >= 1

  match filter {
    :field(_, _) => 1
    :all_of(parts) | :any_of(parts) => 1 + parts.sum(part => node_count(part))
    :negation(inner) => 1 + node_count(inner)
  }
}

spec fn value_count(filter: Filter) -> Int {
  claim result >= 0

  match filter {
    :field(_, test) => operands(test).size
    :all_of(parts) | :any_of(parts) => parts.sum(part => value_count(part))
    :negation(inner) => value_count(inner)
  }
}

type Allowance { nodes: Size, values: Size }

// This stops at the first limit that's passed, so it's safe on a filter of any size.
pub fn check_complexity(filter: Filter, limits: Limits) fails Refusal {
  claim succeeds == is_within(filter, limits)
  claim if fails refusal { names_passed_limit(refusal, filter, limits) }

  var left = Allowance { nodes: limits.max_nodes, values: limits.max_values }
  spend(edit left, filter, limits.max_depth, limits)
}

fn spend(edit left: Allowance, filter: Filter, levels: Size, limits: Limits) fails Refusal {
  claim succeeds
    == (fits_in_levels(filter, levels)
      and texts_fit(filter, limits.max_text_bytes)
      and node_count(filter) <= old left.nodes
      and value_count(filter) <= old left.values)
  claim if succeeds { left.nodes == old left.nodes - node_count(filter) }
  claim if succeeds { left.values == old left.values - value_count(filter) }
  claim if fails refusal {
    names_overdraft(refusal, filter, limits, levels, old left.nodes, old left.values)
  }

  if levels == 0 { fail :too_complex(:max_depth, limits.max_depth) }
  if left.nodes == 0 { fail :too_complex(:max_nodes, limits.max_nodes) }
  left.nodes -= 1

  match filter {
    :field(_, test) => {
      left.values = Size.of(left.values - operand_count(test))
        else fail :too_complex(:max_values, limits.max_values)
      if not has_short_texts(test, limits.max_text_bytes) {
        fail :too_complex(:max_text_bytes, limits.max_text_bytes)
      }
    }
    :all_of(parts) | :any_of(parts) => for at, part in parts {
      invariant left.nodes == old left.nodes - 1 - parts[..at].sum(done => node_count(done))
      invariant left.values == old left.values - parts[..at].sum(done => value_count(done))

      proof counts_only_grow(parts, at)
      spend(edit left, part, levels - 1, limits)
    }
    :negation(inner) => spend(edit left, inner, levels - 1, limits)
  }
}

proof fn counts_only_grow(parts: [Filter], at: Int) {
  require 0 <= at < parts.size

  claim parts[..at].sum(p => node_count(p)) + node_count(parts[at]) <= parts.sum(p => node_count(p))
  claim parts[..at].sum(p => value_count(p)) + value_count(parts[at])
    <= parts.sum(p => value_count(p))
}

fn operand_count(test: Test) -> Size {
  claim result == operands(test).size

  match test {
    :one_of(list) | :not_one_of(list) => list.size
    :is_missing | :is_present => 0
    else => 1
  }
}

fn has_short_texts(test: Test, max_bytes: Size) -> Bool {
  claim result == operands_fit(test, max_bytes)

  match test {
    :equal(value) | :not_equal(value) | :less(value) => is_short(value, max_bytes)
    :at_most(value) | :greater(value) | :at_least(value) => is_short(value, max_bytes)
    :one_of(list) | :not_one_of(list) => list.all(value => is_short(value, max_bytes))
    :starts_with(text) | :not_starts_with(text) => text.size <= max_bytes
    :contains(text) | :not_contains(text) => text.size <= max_bytes
    :is_missing | :is_present => true
  }
}

fn is_short(value: Value, max_bytes: Size) -> Bool {
  if value is :text(text) { text.size <= max_bytes } else { true }
}

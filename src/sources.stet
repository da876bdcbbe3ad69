// What a source of records can do. Whatever isn't stated here, it's never asked for.

import ./conditions { Condition, Operator }
import ./predicates { Predicate }
import ./sorting { Order, SortKey }
import ./stages { Stage }

// List an operator or an order only if the source gives it this package's meaning.
pub data Column { operators: List<Operator> = [], orders: List<Order> = [] }

// Every source can join conditions with "and".
pub data Source {
  columns: Map<Text, Column>,
  has_or: Bool = false,
  has_limit: Bool = false,
  max_sort_keys: Size = 1,
}

// An empty list is never sent, since it's a syntax error in SQL and in many other languages.
pub fn Source.supports(self, condition: Condition) -> Bool {
  if condition.test is :one_of([]) | :not_one_of([]) { return false }
  @columns.get(condition.field) is some(column) and column.operators.has(condition.test.operator())
}

// Nor is an empty group.
pub spec fn can_filter(source: Source, predicate: Predicate) -> Bool {
  match predicate {
    :everything | :nothing => true
    :condition(condition) => source.supports(condition)
    :all_of(parts) => parts.size > 0 and every part in parts { can_filter(source, part) }
    :any_of(parts) => {
      source.has_or and parts.size > 0 and every part in parts { can_filter(source, part) }
    }
  }
}

pub fn Source.supports_key(self, key: SortKey) -> Bool {
  @columns.get(key.field) is some(column) and column.orders.has(key.order)
}

pub spec fn can_sort(source: Source, keys: [SortKey]) -> Bool {
  keys.size <= source.max_sort_keys and every key in keys { source.supports_key(key) }
}

pub spec fn can_run(source: Source, stage: Stage) -> Bool {
  can_filter(source, stage.filter)
    and can_sort(source, stage.sort)
    and (source.has_limit or stage.limit is none)
}

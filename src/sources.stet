// What a source of records can do. Whatever isn't stated here, it's never asked for.

import ./conditions { Condition, Operator, Test }
import ./predicates { Predicate }
import ./sorting { Order, SortKey }
import ./stages { Stage }

// List an operator or an order only if the source gives it this package's meaning.
pub data Column { operators: List<Operator> = [], orders: List<Order> = [] }

// Every source can join conditions with "and".
pub data Source {
  columns: Map<Text, Column>,
  has_or: Bool = false,
  has_limit: Bool = false,
  max_sort_keys: Size = 1,
}

pub fn Source.supports(self, condition: Condition) -> Bool {
  claim result == can_test(self, condition.field, condition.test)

  if condition.test is :one_of([]) | :not_one_of([]) { return false }
  @columns.get(condition.field) is some(column) and column.operators.has(condition.test.operator())
}

pub spec fn can_test(source: Source, field: Text, test: Test) -> Bool {
  source.columns.has(field) and is_listed(test, source.columns[field].operators)
}

// An empty list is never sent, since it's a syntax error in SQL and in many other languages.
spec fn is_listed(test: Test, operators: [Operator]) -> Bool {
  match test {
    :equal(_) => operators.has(:equal)
    :not_equal(_) => operators.has(:not_equal)
    :less(_) => operators.has(:less)
    :at_most(_) => operators.has(:at_most)
    :greater(_) => operators.has(:greater)
    :at_least(_) => operators.has(:at_least)
    :one_of(list) => operators.has(:one_of) and list.size > 0
    :not_one_of(list) => operators.has(:not_one_of) and list.size > 0
    :starts_with(_) => operators.has(:starts_with)
    :not_starts_with(_) => operators.has(:not_starts_with)
    :contains(_) => operators.has(:contains)
    :not_contains(_) => operators.has(:not_contains)
    :is_missing => operators.has(:is_missing)
    :is_present => operators.has(:is_present)
  }
}

// Nor is an empty group.
pub spec fn can_filter(source: Source, predicate: Predicate) -> Bool {
  match predicate {
    :everything | :nothing => true
    :condition(condition) => can_test(source, condition.field, condition.test)
    :all_of(parts) => parts.size > 0 and every part in parts { can_filter(source, part) }
    :any_of(parts) => {
      source.has_or and parts.size > 0 and every part in parts { can_filter(source, part) }
    }
  }
}

pub fn Source.supports_key(self, key: SortKey) -> Bool {
  claim result == can_sort_by(self, key)

  @columns.get(key.field) is some(column) and column.orders.has(key.order)
}

pub spec fn can_sort_by(source: Source, key: SortKey) -> Bool {
  source.columns.has(key.field) and source.columns[key.field].orders.has(key.order)
}

pub spec fn can_sort(source: Source, keys: [SortKey]) -> Bool {
  keys.size <= source.max_sort_keys and every key in keys { can_sort_by(source, key) }
}

pub spec fn can_run(source: Source, stage: Stage) -> Bool {
  can_filter(source, stage.filter)
    and can_sort(source, stage.sort)
    and (source.has_limit or stage.limit is none)
}

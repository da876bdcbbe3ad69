// Sort orders, with a stated place for missing values.

import ./values { Record, Value }

pub table Order            | is_descending: Bool | puts_missing_first: Bool {
  ascending_missing_last   | false               | false
  ascending_missing_first  | false               | true
  descending_missing_last  | true                | false
  descending_missing_first | true                | true
}

// The same direction, with missing values at the other end.
pub fn Order.with_missing_moved(self) -> Order {
  match self {
    :ascending_missing_last => :ascending_missing_first
    :ascending_missing_first => :ascending_missing_last
    :descending_missing_last => :descending_missing_first
    :descending_missing_first => :descending_missing_last
  }
}

pub data SortKey { field: Text, order: Order = :ascending_missing_last }

// The first key that tells two records apart decides which comes first.
pub spec fn precedes(keys: [SortKey], a: Record, b: Record) -> Bool {
  key = keys.first() else return false
  x = a.get(key.field)
  y = b.get(key.field)
  key.order.puts_before(x, y) or (not key.order.puts_before(y, x) and precedes(keys[1..], a, b))
}

pub spec fn is_in_order(records: [Record], keys: [SortKey]) -> Bool {
  records.sorted((a, b) => precedes(keys, a, b))
}

pub fn comes_before(keys: [SortKey], a: Record, b: Record) -> Bool {
  claim result == precedes(keys, a, b)

  for at, key in keys {
    invariant precedes(keys, a, b) == precedes(keys[at..], a, b)

    x = a.get(key.field)
    y = b.get(key.field)
    if key.order.puts_before(x, y) { return true }
    if key.order.puts_before(y, x) { return false }
  }

  false
}

internal fn Order.puts_before(self, a: read Value?, b: read Value?) -> Bool {
  claim if a is some(x) and b is some(y) and x.kind() == y.kind() {
    result == match self {
      :ascending_missing_last | :ascending_missing_first => x.is_less(y)
      :descending_missing_last | :descending_missing_first => y.is_less(x)
    }
  }

  claim if a is none or b is none {
    result == match self {
      :ascending_missing_first | :descending_missing_first => b is not none
      :ascending_missing_last | :descending_missing_last => a is not none
    }
  }

  x = a else return b is not none and @puts_missing_first
  y = b else return not @puts_missing_first
  if @is_descending { ranks_below(y, x) } else { ranks_below(x, y) }
}

// A field should hold just one kind. Ranking the kinds keeps a stray value from upsetting the rest.
fn ranks_below(a: Value, b: Value) -> Bool { Int(a.kind()) < Int(b.kind()) or a.is_less(b) }

// Records that tie stay in the order that they had.
pub fn sort_records(edit records: List<Record>, keys: [SortKey]) {
  claim is_permutation(records, old records) and is_in_order(records, keys)

  proof keys_give_an_order(keys)
  records.sort_with((a, b) => comes_before(keys, a, b))
}

pub proof fn keys_give_an_order(keys: [SortKey]) {
  claim every a: Record, b: Record { not (precedes(keys, a, b) and precedes(keys, b, a)) }
  claim every a: Record, b: Record, c: Record {
    if precedes(keys, a, c) { precedes(keys, a, b) or precedes(keys, b, c) }
  }

  if keys.size > 0 { keys_give_an_order(keys[1..]) }
}

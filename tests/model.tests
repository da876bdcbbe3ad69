// A plain version of what a request means. It calls none of the package's code.

import pushdown { Filter, Record, Request, SortKey, Test, Value }

// With the verdicts numbered like this, "and" is the minimum and "or" is the maximum.
const no = -1
const unknown = 0
const yes = 1

pub fn is_selected(filter: Filter, record: Record) -> Bool { judge(filter, record) == yes }

pub fn answer(request: Request, records: List<Record>) -> List<Record> {
  ordered = sorted(records.filter(record => is_selected(request.filter, record)), request.sort)
  ordered.first_items(request.limit else ordered.size)
}

// The full sort, where "id" is the only unique field.
pub fn full_sort(sort: List<SortKey>) -> List<SortKey> {
  if sort.any(key => key.field == "id") { return sort }
  if sort.last() is some(key) and key.order.name.starts_with("descending") {
    return sort + [SortKey { field: "id", order: :descending_missing_last }]
  }

  sort + [SortKey { field: "id" }]
}

// What a paged request gets on this page and all of the later ones.
pub fn still_due(request: Request, records: List<Record>) -> List<Record> {
  keys = full_sort(request.sort)
  position = request.after else panic("the request is paged")
  answer(Request { filter: request.filter, sort: keys }, records)
    .filter(record => position.is_empty() or is_after(record, position, keys))
}

// Sorts by one key at a time, from the last to the first, so that ties keep their order.
pub fn sorted(records: List<Record>, keys: [SortKey]) -> List<Record> {
  key = keys.first() else return records
  rest = sorted(records, keys[1..])
  missing = rest.filter(record => not record.has(key.field))
  var present = rest.filter(record => record.has(key.field))
  sign = if key.order.name.starts_with("ascending") { -1 } else { 1 }
  present.sort_with((a, b) => compare(a[key.field], b[key.field]) == sign)
  if key.order.name.ends_with("first") { missing + present } else { present + missing }
}

pub fn tie(a: Record, b: Record, keys: [SortKey]) -> Bool {
  keys.all(key => a.get(key.field) == b.get(key.field))
}

// The first key whose entry differs from the record's value decides.
pub fn is_after(record: Record, position: [Value?], keys: [SortKey]) -> Bool {
  for at, key in keys {
    if position[at] == record.get(key.field) { continue }
    entry = position[at] else return key.order.name.ends_with("first")
    value = record.get(key.field) else return key.order.name.ends_with("last")
    return compare(value, entry) == if key.order.name.starts_with("ascending") { 1 } else { -1 }
  }

  false
}

fn judge(filter: Filter, record: Record) -> Int {
  match filter {
    :field(name, test) => judge_test(test, record.get(name))
    :all_of(parts) => parts.map(part => judge(part, record)).min() else yes
    :any_of(parts) => parts.map(part => judge(part, record)).max() else no
    :negation(inner) => -judge(inner, record)
  }
}

fn judge_test(test: Test, found: Value?) -> Int {
  if test is :is_missing { return known(found is none) }
  if test is :is_present { return known(found is not none) }
  value = found else return unknown

  match test {
    :equal(other) => has_sign(value, other, 0)
    :not_equal(other) => -has_sign(value, other, 0)
    :less(other) => has_sign(value, other, -1)
    :at_least(other) => -has_sign(value, other, -1)
    :greater(other) => has_sign(value, other, 1)
    :at_most(other) => -has_sign(value, other, 1)
    :one_of(list) => list.map(other => has_sign(value, other, 0)).max() else no
    :not_one_of(list) => list.map(other => -has_sign(value, other, 0)).min() else yes
    :starts_with(part) => if value is :text(text) { known(text.starts_with(part)) } else { unknown }
    :contains(part) => if value is :text(text) { known(text.contains(part)) } else { unknown }
    :not_starts_with(part) => -judge_test(:starts_with(part), value)
    :not_contains(part) => -judge_test(:contains(part), value)
    :is_missing | :is_present => panic("these were judged above")
  }
}

fn known(is_true: Bool) -> Int {
  if is_true { yes } else { no }
}

fn has_sign(a: Value, b: Value, wanted: Int) -> Int {
  if compare(a, b) is some(sign) { known(sign == wanted) } else { unknown }
}

fn compare(a: Value, b: Value) -> Int? {
  match (a, b) {
    (:bool(x), :bool(y)) => sign_of(x < y, x > y)
    (:int(x), :int(y)) => sign_of(x < y, x > y)
    (:float(x), :float(y)) => sign_of(x < y, x > y)
    (:text(x), :text(y)) => sign_of(x < y, x > y)
    (:time(x), :time(y)) => sign_of(x < y, x > y)
    else => none
  }
}

fn sign_of(is_less: Bool, is_greater: Bool) -> Int {
  if is_less { -1 } else if is_greater { 1 } else { 0 }
}

// The field to suggest for a name, out of those that the client may use.
pub fn suggestion(name: Str, fields: List<Text>) -> Text? {
  typed = name.lower_ascii().char_list()
  ordered = fields.sorted()
  for field in ordered {
    if field.lower_ascii() == name.lower_ascii() { return field }
  }

  for field in ordered {
    wanted = field.lower_ascii().char_list()
    if typed.size >= 3 and slips(typed, wanted).has(wanted) { return field }
  }

  none
}

// All that one slip can make of a name, where any new character is one of `alphabet`.
fn slips(name: List<Char>, alphabet: [Char]) -> List<List<Char>> {
  var made = List<List<Char>>()
  for at in 0..=name.size {
    before = copy name[..at]
    for char in alphabet { made.push(before + [char] + name[at..]) }
    if at + 1 > name.size { continue }
    made.push(before + name[at + 1..])
    for char in alphabet { made.push(before + [char] + name[at + 1..]) }
    if at + 2 > name.size { continue }
    made.push(before + [name[at + 1], name[at]] + name[at + 2..])
  }

  made
}

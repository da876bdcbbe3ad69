// Pages through a few records, as a service and its client would.

import json
import pushdown {
  Column, Field, Filter, Limits, Page, Plan, Position, Record, Request, Schema, SchemaMismatch,
  SortKey, Source, Value,
}
import ./browser { through_doubles }
import ./helpers { able_for, allowing, full_access, ids, message, paging, serve, unable }

const unique = Field { kind: :int, is_unique: true }
const schema = Schema.of_pairs([("id", unique), ("price", Field { kind: :int })])
const access = full_access(schema)

fn item(id: Int, price: Int?) -> Record {
  var record = Record.of_pairs([("id", :int(id))])
  if price is some(amount) { record["price"] = :int(amount) }
  record
}

const items: List<Record> = [
  item(1, 10),
  item(2, none),
  item(3, 5),
  item(4, 10),
  item(5, none),
  item(6, 10),
  item(7, 20),
]

const able = able_for(schema, max_sort_keys: 2)
const by_price = paging("price", 3)

fn at(entries: [Int?]) -> Position { entries.map(entry => entry.map(n => Value.int(n))) }
fn plan(request: Request, source: Source) -> Plan { pushdown.plan(request, schema, access, source) }

fn bare(entry: Value?) -> Text {
  value = entry else return "null"
  if value is :int(n) { "{n}" } else { "{value}" }
}

// The page's ids, and then any next position, as in "3 1 4 [10, 4]".
fn shown(page: Page) -> Text {
  listed = ids(page.records).map(id => "{id}").join(" ")
  next = page.next else return listed
  "{listed} [{next.map(entry => bare(entry)).join(", ")}]"
}

// Follows the positions to the last page, and passes each through JSON.
fn follow(
  take request: Request,
  stored: List<Record>,
  plan_for: fn(Request) -> Plan,
) -> List<Page> {
  var pages = List<Page>()
  loop {
    page = serve(plan_for(request), stored)
    pages.push(page)
    next = page.next else return pages
    request.after = Request.from_json(`{"after": ` + json.encode(next) + "}").after
    expect request.after == next and pages.size < stored.size
  }
}

// Each of these sources gives the same pages, in whatever order it keeps the records.
fn pages_of(request: Request, stored: List<Record> = items) -> List<Text> {
  source = each(able, unable)
  kept = each(stored, stored.reversed(), stored[3..] + stored[..3])
  follow(request, kept, asked => plan(asked, source)).map(page => shown(page))
}

test "ties and missing values are paged through" {
  expect pages_of(by_price) == ["3 1 4 [10, 4]", "6 7 2 [null, 2]", "5"]
}

expect json.encode(at([none, 2])) == `[null,{"int":2}]`

const dearest_first = SortKey { field: "price", order: :descending_missing_first }

test "the added key descends with the client's last one" {
  expect pages_of(Request { sort: [dearest_first], limit: 2, after: [] })
    == ["5 2 [null, 2]", "7 6 [10, 6]", "4 1 [10, 1]", "3"]
}

test "nothing is added to a sort that has a unique key" {
  expect pages_of(Request { sort: [dearest_first, SortKey { field: "id" }], limit: 2, after: [] })
    == ["2 5 [null, 5]", "7 1 [10, 1]", "4 6 [10, 6]", "3"]
}

test "there's a next position if even one record follows" {
  expect pages_of(Request { limit: 6, after: [] }) == ["1 2 3 4 5 6 [6]", "7"]
}

test "a page that has the last record has no next position, even if it's full" {
  expect pages_of(Request { limit: each(7, Int.max_value()), after: [] }) == ["1 2 3 4 5 6 7"]
}

test "the page after the last record is empty" {
  expect pages_of(Request { limit: 6, after: at([7]) }) == [""]
}

test "records may come and go between pages, even the one at the position" {
  changed = items[..2] + items[4..] + [item(8, 10), item(9, 1)]
  expect pages_of(Request { ..by_price, after: at([10, 4]) }, changed) == ["6 8 7 [20, 7]", "2 5"]
}

test "a request with no `after` has no next position, and its ties stay in the source's order" {
  divided = plan(Request { ..by_price, after: none }, each(able, unable))
  expect shown(divided.page(divided.source.run(items.reversed()))) == "3 6 4"
}

fn comparing(has_or: Bool) -> Source {
  column = Column { operators: [:equal, :greater, :at_least], orders: [:ascending_missing_last] }
  Source { ..able, columns: Map.of(schema.keys(), name => (name, column)), has_or }
}

test "a source needs no test for missing values if the filter rules them out" {
  has_or = each(true, false)
  filter = Filter.field("price", :greater(:int(0)))
  request = Request { ..by_price, filter, limit: 1, after: at([10, 4]) }
  divided = plan(request, comparing(has_or))
  expect shown(serve(divided, items)) == "6 [10, 6]"
  if has_or {
    expect divided.local.filter is :everything and divided.local.sort.is_empty()
    expect divided.source.limit == 2
  } else {
    expect divided.source.limit is none and ids(divided.source.run(items)) == [1, 4, 6, 7]
  }
}

test "a source needs no `or` to page by a unique key alone" {
  divided = plan(Request { limit: 2, after: at([4]) }, comparing(has_or: false))
  expect "{divided.source.filter}" == "id greater(int(4))"
  expect divided.source.sort == [SortKey { field: "id" }] and divided.source.limit == 3
  expect shown(serve(divided, items)) == "5 6 [6]"
}

test "a client can't page by a field that it may only sort by" {
  var fields = schema, allowed = access
  fields["cost"] = Field { kind: :int }
  allowed.sortable.add("cost")
  request = Request { sort: [SortKey { field: "cost" }], limit: 3 }
  expect pushdown.plan(request, fields, allowed, able) succeeds
  expect message(Request { ..request, after: [] }, fields, allowed, able)
    == `can't filter by "cost"`
}

test "a forbidden unique field is like one that doesn't exist" {
  fields = each(schema, Schema.of_pairs([("price", Field { kind: :int })]))
  expect message(by_price, fields, allowing(["price"]), able) == "can't page through these records"
}

test "a forbidden unique field is passed over for the next by name" {
  var fields = schema
  for name in ["sku", "a", "code"] { fields[name] = unique }
  allowed = allowing(fields.keys().filter(name => name != "a"))
  divided = pushdown.plan(by_price, fields, allowed, unable)
  expect divided.local.sort.map(key => key.field) == ["price", "code"]
}

test "a position has to suit the full sort" {
  after: Position = each(at([10]), at([10, 4, 1]), [:text("10"), :int(4)], at([10, none]))
  expect message(Request { ..by_price, after }, schema, access, able)
    == "the position doesn't suit the sort"
}

const three_items: List<Record> = [item(1, 5), item(2, 7), item(3, 9)]

// It can sort by a key that's repeated, and by the added one.
const able_for_three_keys = able_for(schema, max_sort_keys: 3)

test "a key that's repeated has two entries in a position" {
  source = each(able_for_three_keys, unable)
  twice = Request { sort: by_price.sort + by_price.sort, limit: 2, after: [] }
  page = serve(plan(twice, source), three_items)
  expect ids(page.records) == [1, 2]
  expect page.next is some(next) and json.encode(next) == `[{"int":7},{"int":7},{"int":2}]`
  expect message(Request { ..twice, after: at([7, 2]) }, schema, access, source)
    == "the position doesn't suit the sort"
}

test "a position is accepted with any sort that it suits" {
  sort = [SortKey { field: "price", order: :descending_missing_last }]
  divided = plan(Request { sort, limit: 2, after: at([7, 2]) }, each(able, unable))
  expect shown(serve(divided, three_items)) == "1"
}

test "an empty `one_of` gets an empty last page, and asks the source for nothing" {
  request = Request { filter: :field("price", :one_of([])), limit: 2, after: [] }
  divided = plan(request, each(able, unable))
  expect divided.source.filter is :nothing
  expect serve(divided, three_items) == Page { records: [], next: none }
}

test "the row limit is checked before the position" {
  (limit, expected) = each(
    (some(0), "paging needs a row limit of at least 1"),
    (none, "paging needs a row limit of at least 1"),
    (some(-1), "the row limit can't be negative"),
  )

  expect message(Request { ..by_price, limit, after: at([10]) }, schema, access, able) == expected
}

fn time(micros: Int) -> Value {
  :time(Moment.checked_from_micros(micros) else panic("it's in range"))
}

test "a position comes back from JSON exactly, and doesn't count toward the limits" {
  rising: List<Value> = each(
    ["a", "b", "c"].map(last => Value.text("x".repeat(4999) + last)),
    [time(1_700_000_000_000_000), time(1_700_000_000_000_001), time(1_700_000_000_000_002)],
    [time(-(1 << 59)), time((1 << 59) - 1), time(1 << 59)],
    [:float(0.3), :float(0.30000000000000004), :float(1e300)],
    [:int(Int.min_value()), :int(Int.max_value() - 1), :int(Int.max_value())],
  )

  fields = Schema.of_pairs([("id", unique), ("price", Field { kind: rising[0].kind() })])
  stored = List.filled_by(3, i => Record.of_pairs([("id", :int(3 - i)), ("price", rising[i])]))
  tight = Limits { max_depth: 1, max_nodes: 1, max_values: 0, max_text_bytes: 0, max_sort_keys: 1 }
  (source, limits) = (each(able, unable), each(Limits {}, tight))
  pages = follow(Request { ..by_price, limit: 1 }, stored, asked => {
    pushdown.plan(asked, fields, access, source, limits)
  })

  expect pages.map(page => ids(page.records)) == [[3], [2], [1]]
}

const first_large_id = 1_800_000_000_000_000_000
const large_items: List<Record> = [1, 100, 200, 230, 250, 300].map(n => item(first_large_id + n, 1))

fn three_large_items(after: Str, source: Source) -> Page {
  serve(plan(Request.from_json(`{"limit": 3, "after": ` + after + "}"), source), large_items)
}

test "a browser gets every record, even if the ids have 19 digits" {
  source = each(able, unable)
  first = three_large_items("[]", source)
  expect ids(first.records) == ids(large_items[..3])

  next = first.next else panic("more records follow")
  second = three_large_items(through_doubles(json.encode(next)), source)
  expect ids(second.records) == ids(large_items[3..]) and second.next is none
}

test "a position with a large plain number is read exactly" {
  page = three_large_items(`[{"int":1800000000000000200}]`, each(able, unable))
  expect ids(page.records) == ids(large_items[3..]) and page.next is none
}

test "a filter takes a large id as text" {
  body = `{"filter": {"field": ["id", {"equal": {"big_int": "1800000000000000200"}}]}}`
  divided = plan(Request.from_json(through_doubles(body)), each(able, unable))
  expect ids(divided.local.run(divided.source.run(large_items))) == [1800000000000000200]
}

test "a selected record that can't have a position is reported, wherever it's sorted" {
  stray = Record.of_pairs([("id", :int(8)), ("price", each(Value.bool(true), Value.text("?")))])
  expect plan(by_price, unable).page(items + [stray]) fails SchemaMismatch { field: "price" }

  priced = Request { ..by_price, filter: :field("price", :greater(:int(0))) }
  expect shown(plan(priced, unable).page(items + [stray])) == "3 1 4 [10, 4]"
  expect plan(Request { ..by_price, after: none }, unable).page(items + [stray]) succeeds
}

test "a page fails if its unique field wasn't fetched" {
  expect plan(by_price, able).page([Record.of_pairs([("price", :int(5))])]) fails mismatch
    and "{mismatch}" == `a record's value for "id" isn't what the schema says`
}

const sharing_id: List<Record> = [item(1, 1), item(2, 5), item(2, 7), item(3, 1)]

fn page_sharing_id(limit: Int, after: Position?, source: Source) -> Page {
  divided = plan(Request { limit, after }, source)
  divided.page(divided.source.run(sharing_id))
}

test "a page fails if it would lose a record that shares a unique value" {
  source = each(able, unable)
  expect page_sharing_id(2, at([]), source) fails mismatch
    and "{mismatch}" == `a record's value for "id" isn't what the schema says`

  expect shown(page_sharing_id(1, at([]), source)) == "1 [1]"
  expect page_sharing_id(1, at([1]), source) fails SchemaMismatch { field: "id" }
}

test "a shared unique value that loses no record doesn't fail a page" {
  expect pages_of(Request { limit: 3, after: [] }, sharing_id) == ["1 2 2 [2]", "3"]
  expect shown(page_sharing_id(2, none, each(able, unable))) == "1 2"
}

test "two records that share a unique value only fail if they tie on every key" {
  divided = plan(Request { ..by_price, limit: 1 }, each(able, unable))
  price: Int? = each(some(5), none)
  expect serve(divided, [item(2, price), item(2, price)]) fails SchemaMismatch { field: "id" }
}

test "two records that share a unique value but differ by another key each get a page" {
  request = Request { ..by_price, limit: 1 }
  source = each(able, unable)
  pages = follow(request, [item(2, 7), item(2, 5)], asked => plan(asked, source))
  expect pages.map(page => page.records) == [[item(2, 5)], [item(2, 7)]]
}

test "a page that ends in a tie names the full sort's first unique field" {
  fields = Schema.of_pairs([("id", unique), ("sku", unique), ("price", Field { kind: :float })])
  sort = ["price", "sku", "id"].map(field => SortKey { field })
  divided =
    pushdown.plan(Request { sort, limit: 1, after: [] }, fields, full_access(fields), unable)

  // These two prices tie, though they're written differently.
  records = [0.0, -0.0].map(price => {
    Record.of_pairs([("id", :int(1)), ("sku", :int(1)), ("price", :float(price))])
  })

  expect divided.page(records) fails SchemaMismatch { field: "sku" }
}

test "a plan shows its full sort, and can be compared" {
  expect plan(by_price, able).paging?.keys == by_price.sort + [SortKey { field: "id" }]
  expect plan(by_price, able) == plan(by_price, able)
  expect plan(by_price, able) != plan(by_price, unable)
}

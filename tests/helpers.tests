// The helpers that test files share. Random inputs are in samples.tests, and AGENTS.md says where a
// test goes.

import pushdown {
  Access, Column, Operator, Order, Page, Plan, Record, Refusal, Request, Schema, SortKey, Source,
  Test,
}
import system { FakeLog }

// A client that may both filter and sort by these fields.
pub fn allowing(names: [Text]) -> Access {
  Access { filterable: Set.of(names), sortable: Set.of(names) }
}

pub fn full_access(schema: Schema) -> Access { allowing(schema.keys()) }

// A source that can't filter, sort or limit.
pub const unable = Source { columns: Map() }

// A source that can do everything with these fields.
pub fn able_for(schema: Schema, max_sort_keys: Size = 8) -> Source {
  column = Column { operators: Operator.all, orders: Order.all }
  columns = Map.of(schema.keys(), name => (name, column))
  Source { columns, has_or: true, has_limit: true, max_sort_keys }
}

pub fn filtering(name: Str, test: Test = :is_present) -> Request {
  Request { filter: :field(name, test) }
}

pub fn sorting(name: Str) -> Request { Request { sort: [SortKey { field: name }] } }

// The first page of `sorting(name)`.
pub fn paging(name: Str, limit: Int) -> Request { Request { ..sorting(name), limit, after: [] } }

// Each of these makes a request's body around one piece of JSON.
pub fn with_filter(filter: Str) -> Text { `{"filter": ` + filter + "}" }
pub fn with_test(test: Str) -> Text { with_filter(`{"field": ["x", ` + test + "]}") }
pub fn with_value(value: Str) -> Text { with_test(`{"equal": ` + value + "}") }

// The refusal for a request that should get one. With no `access`, every field is allowed.
pub fn refusal_of(
  request: Request,
  schema: Schema,
  access: Access? = none,
  source: Source = unable,
) -> Refusal {
  allowed = access else full_access(schema)
  _ = pushdown.plan(request, schema, allowed, source) catch refusal { return refusal }
  panic("the request should be refused")
}

// What the client is told.
pub fn message(
  request: Request,
  schema: Schema,
  access: Access? = none,
  source: Source = unable,
) -> Text {
  "{refusal_of(request, schema, access, source)}"
}

// What `Log.line` writes, which has to be one line.
pub fn logged(line: LogLine) -> Text {
  var log = FakeLog.new()
  with Log = edit log { Log.line(line) }
  expect log.lines.size == 1
  log.lines[0]
}

// Gets a page from a source that returns just the fields that it's told to.
pub fn serve(divided: Plan, stored: List<Record>) -> Page {
  needed = divided.local.fields()
  var fetched = divided.source.run(stored)
  for edit record in fetched { record.retain((name, _) => needed.has(name)) }
  divided.page(fetched)
}

pub fn ids(records: [Record]) -> List<Int> {
  records.map(record => {
    :int(id) = record["id"] else panic("an id is an int")
    id
  })
}

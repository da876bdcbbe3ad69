# pushdown
This package is for a service that lets its clients filter, sort and page through records, when its storage can only do some of that work. It checks a client's request, and either refuses it or returns a plan with two stages. Your storage, which is called the *source*, runs the first stage, and the package runs the second on the records that come back. It does no input or output itself.

It's proved that the two stages together give exactly the records that the client asked for, so long as you describe your fields and your source truly. It's also proved that the source gets no row limit while filtering or sorting remains, and that nobody can filter or sort by a forbidden field. Reading JSON and the wording of messages are only tested. [What's proved](#whats-proved) and [What's only tested](#whats-only-tested) have the details, and [Known limits](#known-limits) says what the package doesn't do.

## A first program
In your Stet project, run `stet add PATH_TO_THIS_FOLDER local/pushdown`. Then save this as src/main.stet, and run `stet run`. To try it in this folder instead, run `stet run example/main.stet`.

The `Schema` gives the fields' types, the `Access` says which of them this client may use, and the `Source` says what the store can do. `search` does the main job.

```stet
import json
import local/pushdown { Access, Column, Field, Record, Request, Schema, Source, Stage }

const schema = Schema.of_pairs([
  ("id", Field { kind: :int, is_unique: true }),
  ("title", Field { kind: :text, is_required: true }),
  ("price", Field { kind: :int }),
  ("cost", Field { kind: :int }),
])

// A field that isn't listed is forbidden, so a customer can't filter or sort by `cost`.
const customer = Access {
  filterable: Set.of(["id", "title", "price"]),
  sortable: Set.of(["id", "price"]),
}

// The store can compare and sort prices, but can't look inside titles.
const store = Source {
  columns: Map.of_pairs([
    ("price", Column { operators: [:at_least, :at_most], orders: [:ascending_missing_last] }),
  ]),
  has_limit: true,
}

fn book(id: Int, title: Str, price: Int) -> Record {
  Record.of_pairs([
    ("id", :int(id)),
    ("title", :text(title)),
    ("price", :int(price)),
    ("cost", :int(3)),
  ])
}

// A real service would turn the stage into a query for its store. This one returns whole records.
fn fetch(stage: Stage) -> List<Record> {
  Console.print("the store is asked for: {stage.filter}")
  stage.run([
    book(1, "The Sea Wolf", 12),
    book(2, "Emma", 6),
    book(3, "Toilers of the Sea", 9),
    book(4, "The Sea-Hawk", 25),
  ])
}

// The package leaves every field in a record, so we keep only those that a customer may see.
fn for_customer(records: List<Record>) -> List<Record> {
  var shown = copy records
  for edit record in shown { record.retain((name, _) => name is "id" | "title" | "price") }
  shown
}

fn search(body: [u8]) -> List<Record> {
  plan = pushdown.plan(Request.from_json(body), schema, customer, store)
  for_customer(plan.local.run(fetch(plan.source)))
}

fn main() {
  cheap = `{"field": ["price", {"less": {"int": 20}}]}`
  about_the_sea = `{"field": ["title", {"contains": "Sea"}]}`
  filter = `{"all_of": [` + cheap + ", " + about_the_sea + "]}"
  for record in search(`{"filter": ` + filter + `, "sort": [{"field": "price"}], "limit": 2}`) {
    Console.print(json.encode(record))
  }

  _ = search(`{"sort": [{"field": "cost"}]}`) catch error { Console.print("refused: {error}") }
}
```
It prints this:
```text
the store is asked for: price at_most(int(19))
{"id":{"int":3},"title":{"text":"Toilers of the Sea"},"price":{"int":9}}
{"id":{"int":1},"title":{"text":"The Sea Wolf"},"price":{"int":12}}
refused: can't sort by "cost"
```
The store has no `less`, so it's asked for `price <= 19`, sorted by price. It gets no row limit, since the title still has to be tested. The local stage tests the title and keeps the first two books.

The later examples add to this program. demo/main.stet is a longer one, which prints both stages of each plan and pages through its books.

## Requests
`Request.from_json` reads a request, and you can also build a `Request` from a syntax of your own. Each of its `filter`, `sort`, `limit` and `after` may be left out. This is the first program's request:
```json
{"filter": {"all_of": [{"field": ["price", {"less": {"int": 20}}]},
                       {"field": ["title", {"contains": "Sea"}]}]},
 "sort": [{"field": "price", "order": "ascending_missing_last"}],
 "limit": 2}
```
- A **filter** is a `field` with a test, or an `all_of`, `any_of` or `negation` of other filters.
- The **tests** are `equal`, `less`, `at_most`, `greater`, `at_least`, `one_of`, `starts_with`, `contains`, `not_equal`, `not_one_of`, `not_starts_with`, `not_contains`, `is_missing` and `is_present`.
- A **value** is a `bool`, `int`, finite `float`, `text` or `time`, and has to be of its field's kind, so an int won't do for a float field. Texts compare by their bytes. A time is a whole number of microseconds. Further digits in JSON are dropped, and are never rounded up or refused.
- **A large int is written as text,** as in `{"big_int": "1800000000000000200"}`, since a browser would round it as a number. That's how the package writes every int value beyond ±9007199254740991, in a position, a filter or a record. It's still an `int`, and both forms are accepted wherever an int value is, whatever its size. The text is decimal digits with an optional sign, and has to fit in 64 bits. A request's `limit` isn't a value, so it's always a plain number.
- **Missing values** work as in SQL. Neither `price < 5` nor its negation selects a record with no price. Each sort key says whether such records go first or last.
- A sort key's **order** is `ascending_missing_last`, `ascending_missing_first`, `descending_missing_last` or `descending_missing_first`.
- **Complexity** is limited by `plan`'s last argument. `Limits {}` allows 16 levels, 100 nodes, 1000 values, 1000 bytes in each text, and 8 sort keys. You can't allow more than 256 levels.

## Paging
A request is paged if it has `after`, a position. `[]` asks for the first page. `plan.page` takes what the source returned, and gives a `Page` with the `records` and the `next` position. There's a next position exactly when more records follow, and never for a request with no `after`.
```stet
import local/pushdown { Page }

// This is the service's side.
fn serve(body: [u8]) -> Page {
  plan = pushdown.plan(Request.from_json(body), schema, customer, store)
  page = plan.page(fetch(plan.source))
  Page { records: for_customer(page.records), next: page.next }
}

// Its client sends each position back until it's given none.
fn all_by_price() -> List<Record> {
  var records = List<Record>(), after = "[]"
  loop {
    page = serve(`{"sort": [{"field": "price"}], "limit": 50, "after": ` + after + "}")
    records.extend(page.records)
    next = page.next else return records
    after = json.encode(next)  // Such as [{"int":10},{"int":4}], or [null,{"int":2}].
  }
}
```
- A field with `is_unique` is required, and no two records have the same value for it.
- The **full sort** is the client's own, if one of its keys is unique. Otherwise a last key is added: of the unique fields that the client may both filter and sort by, the first by its name's bytes. It's descending if the client's last key is. `plan.paging` has the full sort's `keys`.
- A **position** has one entry for each key of the full sort, which is a value, or null for a missing one. A page has the first `limit` selected records that come strictly after it, and no record need be there. `"after": null` is a JSON error.
- Neither the position nor the added key counts toward `Limits`.

### What each page costs
"After `[10, 4]`" becomes the filter `price >= 10 and (price > 10 or id > 4)`, and the source gets as much of it as it would of any other. If records with no price are still to come, each test of the price also has `or price is_missing`, unless the client's filter needs a price. The added key counts toward the source's `max_sort_keys`, so that usually has to be at least 2.

| If the source | Then for each page it returns | Left to do |
|-|-|-|
| can do it all | at most `limit + 1` records. The extra one shows whether a page follows | nothing |
| has no row limits | every record after the position | keeping the first |
| has no `or`, but can test `price >= 10` | every record from that price on | dropping the ties that were already sent |
| can't test the position, as when it would need an `or` or an `is_missing` that it lacks | every record, as for the first page | dropping all that were already sent |
| can't do all of the client's filter | every record that passes the tests that it can do | the rest of the filter |
| can't do the full sort | the same, in any order | sorting all that are after the position |

In every row but the first, the source gets no row limit. So a page can cost as much as the whole result, and going through n records can read about n × n / `limit` of them. If `plan.local.sort` is empty, you can stop reading once `limit + 1` records have passed `plan.local.filter.matches`, and give those to `plan.page`.

## Refusals
`plan` fails with a `Refusal` if the request has one of these faults. Only the first is reported, in this order:
1. The request is too complex. The filter is measured first, and then the number of sort keys: `the request is too complex, since max_nodes is 100`.
2. The filter names a field that's unknown or forbidden: `can't filter by "cost"`. Or one of its tests doesn't suit the field's kind: `the test doesn't suit "price", whose type is int`. The tests are checked from left to right.
3. The sort names a field that's unknown or forbidden: `can't sort by "cost"`. Its keys are checked from left to right too.
4. The row limit is negative: `the row limit can't be negative`.

A paged request is then checked for paging's four faults:

5. The client may not filter by one of its sort keys, since a made-up position would act as a filter: `can't filter by "cost"`.
6. No key is unique, and none can be added: `can't page through these records`.
7. The row limit is absent or 0: `paging needs a row limit of at least 1`.
8. The position has the wrong number of entries, a value of the wrong kind, or null for a required field: `the position doesn't suit the sort`.

### Showing a refusal to the client
A `Refusal` prints as one line of at most 500 bytes for the client, which gives away nothing about a forbidden field. It shows a field's name in quotes, as in `can't filter by "a\"\u000d\u000ab"`:
- Only the first 64 characters (code points) are shown. If there were more, `...` follows them, inside the quotes.
- `"` is written as `\"`, and `\` as `\\`.
- U+0000 to U+001F, U+007F to U+009F, U+2028 to U+202E and U+2066 to U+2069 are written as `\u` and four lowercase hex digits. They break lines, drive terminals or reorder text.
- Every other character is left as it is, including `<` and `&`. So **a message still has to be escaped for a web page.**

The `Refusal` itself holds the whole name, just as the client wrote it, for your program to read.

### Bad JSON
`Request.from_json` refuses a body with a `json.Error`, which is marked as the client's fault. So a handler in the standard HTTP server needn't catch it, and the client gets 400 with the reason. It prints as one safe line of at most 500 bytes, which `Log.line("{error}")` logs as it is. If it would be longer, it shows only the end of the path to the mistake, and doesn't quote a long unknown name. Its `path` isn't shortened, and may have the client's own text. So may `public_message()` and the server's reply, which show the path, so don't log those.

### Logging a refusal
Log its `log_line()`, which is one safe line of at most 500 bytes, not counting what the log adds, such as the time:
```stet
fn logged_search(body: [u8]) -> List<Record> {
  search(body) catch Refusal(refusal) {
    Log.line(refusal.log_line())  // can't filter by "titel"; did you mean "title"?
    fail refusal
  }
}
```
For names of up to 64 ASCII letters, digits and underscores, it reads just as the client's message does. Any other name is cut after 64 bytes, and escaped once, in the log's own way, as in `"a\x22\x0ab"`. A suggestion is left out if it would take the line past 500 bytes.

**Any other way of logging a refusal can pass 500 bytes.** `Log.line("{refusal}")` quotes and escapes the client's message a second time, and a `main` that fails with a `Refusal` escapes some of its characters. A name that you take from a `Refusal` isn't cut at all.

### Suggestions
A client that misspells a field's name is still refused, but is pointed to the right spelling:
```text
can't filter by "titel"; did you mean "title"?
can't sort by "Price"; did you mean "price"?
```
Names are compared by characters (code points), with A to Z taken as a to z. A field is **near** the client's name if the two are then:
1. the same, or
2. one slip apart, where the client's name has at least three characters. A slip is one character added, dropped or replaced, or two neighbours swapped.

One field at most is suggested. The first kind is preferred to the second, and then the first by its name's bytes. A filter is only offered a field that the client may filter by, and a sort one that it may sort by, so a forbidden field is never suggested. Paging's four refusals have no suggestion.

The suggested name is quoted in the same way as the client's. If that would take the message past 500 bytes, the message leaves the suggestion out. The `Refusal` always holds its whole name, so a form can offer the correction:
```stet
import local/pushdown { Refusal }

fn correction(refusal: Refusal) -> Text? {
  match refusal {
    :cannot_filter(_, suggestion) | :cannot_sort(_, suggestion) => suggestion
    else => none
  }
}
```

## What the source is given
| If the request has | And the source has | The source gets | Left to do |
|-|-|-|-|
| `a and b` | only `a` | `a` | `b` |
| `(a and b) or c` | `a`, `c` and `or` | `a or c` | the whole filter |
| `(a and b) or (a and c)` | `a`, but no `or` | `a` | the whole filter |
| `x = 1 or x = 4` | `one_of`, but no `or` | `x one_of [1, 4]` | nothing |
| `x one_of [1, 4]` | `>=` and `<=`, but no `or` | `x >= 1 and x <= 4` | the whole filter |
| `name starts_with "ab"` | `>=` and `<` | `name >= "ab" and name < "ac"` | nothing |
| `weight < 1.5` | `<=` | `weight <= 1.5` | the whole filter |

Unless a `Source` says otherwise, it has no `or` and no row limits, and sorts by one key at most.

The source sorts if it supports all of the keys, and otherwise doesn't sort at all. Its place for missing values is ignored for a field that's required, or whose value the filter needs. It gets the row limit only if no filtering or sorting is left.

## Your part
- **List an operator or an order only if the source gives it this package's meaning.** A collation that ignores case doesn't, and nor does a `!=` that matches missing values. Send values as parameters, and escape the wildcards if you use `LIKE`.
- **Handle each case of `plan.source.filter`.** It has no negation, and no empty list or group. Groups may be nested, and a long list may become a few conditions for each of its values. If it's `nothing`, you needn't ask the source.
- **Fetch all of `plan.local.fields()`,** since a field that wasn't fetched looks like a missing value. For a paged request, they include the position's fields. The package doesn't remove forbidden fields from the records that it returns.
- **Limit the size of a request's body,** since the package doesn't.
- **To page by a field, keep its values as the schema says.** `plan.page` fails with a `SchemaMismatch` if a record on this page or a later one has a sort value of the wrong kind, or lacks a required one. It also fails if a page's last record and the next one tie on every key of the full sort, since the next would be lost, and then names that sort's first unique field. A shared value that loses no record isn't reported.
- **Put your own conditions, such as a tenant's id, in the source's query.** If you drop records after a limit, the page will be short.

To stream records, test each with `plan.local.filter.matches(record)`, and apply the local sort and limit yourself.

## Known limits
**Reading a request**
- The lenient `json.decode`, given a record that holds a `Request`, ignores an unknown name. So a misspelled `filter` selects every record. Read such a record with `json.decode_strict`.
- A handler in the standard HTTP server can't take a `Request` itself as its body. It can take a record that holds one, or pass the body's bytes to `Request.from_json`.
- `from_json` reads all of a body before `Limits` apply, and they don't cover a field's name or a position. Planning can take about 20 times a position's size in memory.

**Paging**
- A position isn't tied to a request, so it's accepted with any sort that it suits. If a new unique field changes the added key, an old position may still be accepted, and then repeats records.
- A time has only microseconds, so a source that compares nanoseconds can repeat records when it's paged by time.
- A record whose own sort values change between pages may be skipped or repeated.
- `plan.page` can only report a `SchemaMismatch` in the records that it sees, and a comparison with a position may drop such a record first.
- Unless the source can do it all, a page can cost as much as the whole result, as "What each page costs" shows.

**The source's share**
- A list of 1,000 values can become 1,000 conditions or more, which SQLite refuses. A `Source` can't limit how many it's sent, so list `one_of` and `not_one_of` if your store has them, or lower `max_values`.
- Where branches overlap, a source with `or` can be left with local work that one without it isn't. With only `starts_with`, that happens to `s one_of ["b"] or s starts_with "b"`.
- Tests aren't combined, so `x >= 1 and x <= 1` isn't sent as `x = 1`. Nor is a value made up, beyond the next int or the end of a prefix's range. So `starts_with "ab" or starts_with "ac"` isn't sent as `starts_with "a"`.
- A prefix that ends with U+10FFFF, the last character, doesn't become a range, and is tested locally.

**Raising `Limits`**
- If the source has no `or`, planning time can grow with the square of `max_values` and `max_nodes`. Lists of 15,000 ints in all take about 0.5 s, and 60,000 take 11 s.
- For a paged request, it grows with the square of `max_sort_keys` on any source. A position for 1,000 keys takes about 0.6 s.

**Refusals**
- A sort may be offered a field that the client may sort by but not filter by, even if the request is paged. Paging then refuses that field.
- Only a refusal's `log_line()` is sure to be logged in 500 bytes, as "Logging a refusal" explains.
- Nothing checks whether the time that a call takes gives away a forbidden field.

## What's proved
`plan`, `Plan.page` and `Stage.run` always end, and never panic unless they run out of stack or memory. The rules below are about the calls that finish. `stet prove` checks them, from the claims of `plan` in src/planning.stet, those in proved/, and those of the functions that are named here.

The proofs start from a `Request`, and not from its JSON. They assume that your `Schema`, `Access` and `Source` are true, and that your query does just what the source's stage says. So no record may lack a required field. For paging, a record's sort values have to be of their fields' kinds. They don't assume that a unique field's values differ.

**The records that you get**
- For a request that isn't paged, the two stages together select exactly the records that its filter does, even when values are missing.
- You get the first `limit` of those records, in the requested order, however the source breaks ties. `Plan.page` gives the same rows as the local stage, and no next position.
- The source gets no row limit while filtering or sorting is left, and only one of the stages sorts.
- `Stage.fields` lists exactly the fields of a stage's filter and sort, and those of the position. No other field affects whether the stage selects a record, or how it compares two.

**Paging**
- A page has the first `limit` selected records after the position, in the full sort that's described above. It has the last one's position exactly when more follow.
- Getting a page fails exactly when its last record and the next one tie on every key, and so never if the unique values differ. Which field the failure names is only tested.
- From one page to the next, no record is skipped or repeated, even if others are added or removed. That doesn't cover a record whose own sort values change.
- A position that was given out is never refused with the same request. What `json.encode` writes for it, `json.try_decode` reads back exactly. Reading it as part of a request's body is only tested.
- The client may both filter and sort by each field of a position, and the local stage lists them all.

**Refusals**
- A request is accepted exactly when it's within the limits, its fields exist and are permitted, each of its values is of its field's kind, its row limit isn't negative, and if it's paged, it has none of paging's four faults.
- A request that's too complex is told a limit that it really exceeds, and that limit's value. Any other refusal is for the first fault, in the order that's given under "Refusals".
- A suggestion is a real field that's near the client's name, and that the client may use in that place. It's the one that the rule above prefers. A `Refusal` of a field's name holds one whenever there is one, except that paging's four refusals never do.
- A printed `Refusal` is one line of at most 500 bytes, with none of the characters that are listed above as written with `\u`.
- A refusal's `log_line()` has at most 500 bytes.
- Every JSON error from `Request.from_json` is marked as the client's fault, and prints in at most 500 bytes. That the server then answers with 400 is only tested.

**Forbidden fields**
- A field that a client may not filter by has no effect on which records its filter selects. One that it may not sort by has no effect on how its sort compares them. That doesn't cover the source's own order for ties, or hide the field in the records that you return.
- A client is only told a field's type if it may filter by that field.
- Whether a request is refused, and which `Refusal` and suggestion it gets, doesn't depend on whether a forbidden field exists, on its type, or on whether it's required or unique. Nor does it depend on what the source can do.

**What the source is given**
- It's only asked for the operators and orders that it lists for each field, for no more sort keys than it allows, and for an `or` or a limit only if it has them. It gets no empty list or group.
- It drops at least the records that the client's filter would if every test that the source lacks were passed. A negated test counts as its opposite, such as `at_least` for `less`. A source with no `or` may let a whole `or` pass, but still enforces any test that it supports and that's written in every branch.
- If it supports the whole filter, no filtering is left, unless there's a position to test.
- If it supports the sort, which for a paged request is the full sort, no sorting is left.
- If it has row limits and nothing else is left, it gets the limit. For a paged request it gets one more, up to the largest int.

## What's only tested
These are checked by tests, which `stet test --scripts` runs, but aren't proved.
- The rewrites in the table, and others like them, are found. So is a source's order that will do for one that puts missing values elsewhere. Any that's used is proved to be safe, but the result isn't always the strongest filter that logic would allow.
- The source is only sent values of its fields' kinds, and neither stage names a forbidden field. An accepted request gets the same plan whether a forbidden field exists or not.
- The source is given as much of a position as "What each page costs" says, including the bound on the first key. It needs no test for missing values where there can't be any.
- A whole run from the first page to the last gives each record once, with each position sent back in a request's JSON. The proofs are about one page and the next.
- A position survives a client that holds JSON numbers as doubles, and just the large ints are written as text.
- Records that tie stay in the source's order, and a value of the wrong kind is sorted apart from the others.
- The defaults, the reading of JSON and the wording of refusals are as described above. That includes where a name is cut, how each character is written, and when a suggestion is printed.
- A refusal's `log_line()` is one safe line, and reads as the client's message does.
- A JSON error is one safe line that gives a reason, and is logged just as it prints.
- The deepest filter allowed fits on the stack, and planning ends promptly. The slowest requests that we found within the default limits, which hold a megabyte of texts, take about half a second, and a position with 8 MB of them takes less. Looking for a suggestion for a name of 5 MB, among 1,000 fields, takes some milliseconds. test/largest.stet runs them.

The tests also run random requests and sources against a plain model, in tests/model.tests.

## What's checked at run time
Your own code panics if it makes a `max_depth` outside 1 to 256, a float that isn't finite, a `Stage` with a negative limit, or a `Paging` with a limit below 1 or without a field for each key. Each walk of a filter also checks that there's room on the stack.

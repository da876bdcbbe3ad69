# pushdown
Checks a client's filter and sort request, and divides it into work for your storage and work to do afterward. You give it the fields' types, what this client may use, and what the source can do. It refuses the request, or returns a plan with two stages. It does no input or output.

Add it to a Stet project with `stet add PATH_TO_THIS_FOLDER local/pushdown`.

```stet
import local/pushdown { Access, Column, Field, Record, Request, Schema, Source, Stage }

const schema = Schema.of_pairs([
  ("title", Field { kind: :text, is_required: true }),
  ("price", Field { kind: :int }),
  ("cost", Field { kind: :int }),
])

// A field that isn't listed is forbidden.
const customer = Access { filterable: Set.of(["title", "price"]), sortable: Set.of(["price"]) }

const store = Source {
  columns: Map.of_pairs([
    ("price", Column { operators: [:at_least, :at_most], orders: [:ascending_missing_last] }),
  ]),
  has_limit: true,
}

// `fetch` turns a stage into a query for your store, and returns the records.
fn search(body: [u8], fetch: fn(Stage) -> List<Record>) -> List<Record> {
  plan = pushdown.plan(Request.from_json(body), schema, customer, store)
  plan.local.run(fetch(plan.source))
}
```
A client can now send this, or you can build the same `Request` from a syntax of your own:
```json
{"filter": {"all_of": [{"field": ["price", {"less": {"int": 20}}]},
                       {"field": ["title", {"contains": "Sea"}]}]},
 "sort": [{"field": "price", "order": "ascending_missing_last"}],
 "limit": 2}
```
The store is asked for `price <= 19`, sorted by price, with no limit. The local stage tests the title and keeps the first two. demo/main.stet is a whole program, which `stet run demo/main.stet` runs.

## Requests
- A **filter** is a `field` with a test, or an `all_of`, `any_of` or `negation` of other filters.
- The **tests** are `equal`, `less`, `at_most`, `greater`, `at_least`, `one_of`, `starts_with`, `contains`, `not_equal`, `not_one_of`, `not_starts_with`, `not_contains`, `is_missing` and `is_present`.
- A **value** is a `bool`, `int`, finite `float`, `text` or `time`, and has to be of its field's kind. Texts compare by their bytes. A time is a whole number of microseconds. Further digits in JSON are dropped, and are never rounded up or refused.
- **Missing values** work as in SQL. Neither `price < 5` nor its negation selects a record with no price. Each sort key says whether such records go first or last.
- **Complexity** is limited by `plan`'s last argument. `Limits {}` allows 16 levels, 100 nodes, 1000 values, 1000 bytes in each text, and 8 sort keys.

## Refusals
A `Refusal` prints as one line of at most 500 bytes, for your log or for the client, which gives away nothing about a forbidden field. It shows a field's name in quotes, as in `can't filter by "a\"\u000d\u000ab"`:
- Only the first 64 characters (code points) are shown. If there were more, `...` follows them, inside the quotes.
- `"` is written as `\"`, and `\` as `\\`.
- U+0000 to U+001F, U+007F to U+009F, U+2028 to U+202E and U+2066 to U+2069 are written as `\u` and four lowercase hex digits. They break lines, drive terminals or reorder text.
- Every other character is left as it is, including `<` and `&`. So **a message still has to be escaped for a web page.**

The `Refusal` itself holds the whole name, just as the client wrote it, for your program to read.

`Request.from_json` refuses a body with a `json.Error`, which also prints as one line of at most 500 bytes. If it would be longer, it shows only the end of the path to the mistake. Its `path` and `public_message()` aren't shortened, and may have the client's own text.

## What the source is given
| If the request has | And the source has | The source gets | Left to do |
|-|-|-|-|
| `a and b` | only `a` | `a` | `b` |
| `(a and b) or c` | `a`, `c` and `or` | `a or c` | the whole filter |
| `(a and b) or (a and c)` | `a`, but no `or` | `a` | the whole filter |
| `x = 1 or x = 4` | `one_of`, but no `or` | `x one_of [1, 4]` | nothing |
| `x one_of [1, 4]` | `>=` and `<=`, but no `or` | `x >= 1 and x <= 4` | the whole filter |
| `name starts_with "ab"` | `>=` and `<` | `name >= "ab" and name < "ac"` | nothing |
| `weight < 1.5` | `<=` | `weight <= 1.5` | the whole filter |

Unless a `Source` says otherwise, it has no `or` and no row limits, and sorts by one key at most.

The source sorts if it supports all of the keys, and otherwise doesn't sort at all. Its place for missing values is ignored for a field that's required, or whose value the filter needs. It gets the row limit only if no filtering or sorting is left.

## Your part
- **List an operator or an order only if the source gives it this package's meaning.** A collation that ignores case doesn't, and nor does a `!=` that matches missing values. Send values as parameters, and escape the wildcards if you use `LIKE`.
- **Handle each case of `plan.source.filter`.** It has no negation, and no empty list or group. Groups may be nested, and a long list may become a few conditions for each of its values. If it's `nothing`, you needn't ask the source.
- **Fetch all of `plan.local.fields()`,** since a field that wasn't fetched looks like a missing value. The package doesn't remove forbidden fields from the records that it returns.
- **Limit the size of a request's body.** `from_json` reads all of it before `Limits` apply, and they don't cover a field's name.
- **Raise `max_values` and `max_nodes` with care.** If the source has no `or`, planning time can grow with their square.
- **Put your own conditions, such as a tenant's id, in the source's query.** If you drop records after a limit, the page will be short.

To stream records, test each with `plan.local.filter.matches(record)`, and apply the local sort and limit yourself.

## What's proved
- `plan` and `Stage.run` always end, and never panic unless they run out of stack or memory. The rest of this list is about the calls that don't.
- The source's filter and the local one together select exactly the records that the request's filter does, with missing values or without.
- Running the local stage on the source's answer gives the first rows of those records in the requested order, however the source breaks ties. This assumes that the source does its stage correctly, and that no record lacks a required field.
- The source gets no row limit while filtering or sorting is left, and only one of the stages sorts.
- A request is accepted exactly when it's within the limits, its fields exist and are permitted, each of its values is of its field's kind, and its row limit isn't negative.
- A request that's too complex is refused with a limit that it really passes, and that limit's value. Any other refusal is for the first fault, in the order that NOTES.md gives.
- A field that a client may not filter by has no effect on which records its filter selects, and one that it may not sort by has no effect on how its sort compares them.
- Whether a request is refused, and which `Refusal` it gets, doesn't depend on whether a forbidden field exists, on its type, or on what the source can do.
- A printed `Refusal` has at most 500 bytes, and none of the characters that are listed above as written with `\u`, so it's one line.
- The source is only asked for the operators and orders that it lists for each field, for no more sort keys than it allows, and for an `or` or a limit only if it has them. It gets no empty list or group.
- Once negations are moved down to the tests, the source's filter is at least as strong as the request's with each unsupported test taken as true. For a source with no `or`, each `or` is taken as true as well, but the source still enforces any supported test that's written in every branch.
- If the source supports the whole filter, no filtering is left. It gets any sort that it supports, and the limit if it has limits and nothing else is left.
- `Stage.fields` lists exactly the fields that a stage's filter and sort name. A record's other fields have no effect on whether the stage selects it, or on how it compares with others.

The proofs start from a `Request` and end at a `Plan`, the rows that its local stage returns, or a printed `Refusal`. They can't tell whether your `Schema`, `Access` and `Source` are true, or whether your query does what its stage says.

## What's only tested
- That the rewrites in the table, and others like them, are found, and that a source's order stands in for one that puts missing values elsewhere. Any that's used is proved to be safe, but the result isn't always the strongest filter that logic would allow.
- That the source is only sent values of its fields' kinds, that neither stage names a forbidden field, and that an accepted request gets the same plan whether a forbidden field exists or not.
- That records which tie stay in the source's order, and that a value of the wrong kind is sorted apart from the others.
- The defaults, reading JSON, and the wording of refusals, including where a name is cut and how each character is written.
- That a JSON error prints as one short line.
- That the deepest filter allowed fits on the stack, and that planning ends promptly. The slowest requests that we found within the default limits, which hold a megabyte of texts, take about half a second. test/largest.stet runs them.

The tests also run random requests and sources against a plain model, in tests/model.tests. Nothing checks whether the time that a call takes gives away a forbidden field.

## What's checked at run time
Your own code panics if it makes a `max_depth` outside 1 to 256, a float that isn't finite, or a `Stage` with a negative limit. Each walk of a filter also checks that there's room on the stack.

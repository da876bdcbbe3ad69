// A bookshop's search. Its store can compare and sort prices, but can't look inside titles.

import json
import pushdown { Access, Column, Field, Record, Request, Schema, Source, Stage }

const schema = Schema.of_pairs([
  ("title", Field { kind: :text, is_unique: true }),
  ("price", Field { kind: :int }),
  ("cost", Field { kind: :int }),
])

// What the shop paid for a book is no business of a customer's.
const customer = Access {
  filterable: Set.of(["title", "price"]),
  sortable: Set.of(["title", "price"]),
}

const store = Source {
  columns: Map.of_pairs([
    ("price", Column { operators: [:at_least, :at_most], orders: [:ascending_missing_last] }),
  ]),
  has_limit: true,
}

fn book(title: Str, price: Int?) -> Record {
  var record = Record.of_pairs([("title", :text(title)), ("cost", :int(3))])
  if price is some(amount) { record["price"] = :int(amount) }
  record
}

// A real service would match on the stage's filter here, to write its store's own query.
fn ask_store(stage: Stage) -> List<Record> {
  stage.run([
    book("The Sea Wolf", 12),
    book("Emma", 6),
    book("The Sea-Hawk", none),
    book("Toilers of the Sea", 9),
    book("Middlemarch", 25),
    book("Persuasion", 7),
  ])
}

fn search(body: Str) {
  plan = pushdown.plan(Request.from_json(body), schema, customer, store)
  Console.print("  store: {describe(plan.source)}")
  Console.print("  here:  {describe(plan.local)}")
  for record in plan.local.run(ask_store(plan.source)) { print_title(record) }
}

// A client would send each position back in its next request, until it's given none.
fn list_by_price() {
  var after = "[]"
  loop {
    body = `{"sort": [{"field": "price"}], "limit": 2, "after": ` + after + "}"
    plan = pushdown.plan(Request.from_json(body), schema, customer, store)
    page = plan.page(ask_store(plan.source))
    for record in page.records { print_title(record) }
    after = json.encode(page.next else break)
    Console.print("  next:  {after}")
  }
}

fn print_title(record: Record) {
  if record.get("title") is some(:text(title)) { Console.print("  found: {title}") }
}

fn describe(stage: Stage) -> Text {
  var text = "{stage.filter}"
  for key in stage.sort { text.add(", by {key.field}") }
  if stage.limit is some(limit) { text.add(", first {limit}") }
  text
}

fn main() {
  cheap = `{"negation": {"field": ["price", {"at_least": {"int": 20}}]}}`
  about_the_sea = `{"field": ["title", {"contains": "Sea"}]}`
  first_two = `"sort": [{"field": "price"}], "limit": 2`
  searches: List<(Text, Text)> = [
    ("Under 20", `{"filter": ` + cheap + ", " + first_two + "}"),
    (
      "Under 20, about the sea",
      `{"filter": {"all_of": [` + cheap + ", " + about_the_sea + "]}, " + first_two + "}",
    ),
    ("By what the shop paid", `{"sort": [{"field": "cost"}]}`),
  ]

  for (name, body) in searches {
    Console.print(name)
    search(body) catch e { Console.print("  refused: {e}") }
  }

  Console.print("By price, two at a time")
  list_by_price() catch e { Console.print("  failed: {e}") }
}

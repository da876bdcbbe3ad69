import json
import pushdown { Access, Column, Field, Record, Request, Schema, Source, Stage }

const schema = Schema.of_pairs([
  ("id", Field { kind: :int, is_unique: true }),
  ("title", Field { kind: :text, is_required: true }),
  ("price", Field { kind: :int }),
  ("cost", Field { kind: :int }),
])

// A field that isn't listed is forbidden, so a customer can't filter or sort by `cost`.
const customer = Access {
  filterable: Set.of(["id", "title", "price"]),
  sortable: Set.of(["id", "price"]),
}

// The store can compare and sort prices, but can't look inside titles.
const store = Source {
  columns: Map.of_pairs([
    ("price", Column { operators: [:at_least, :at_most], orders: [:ascending_missing_last] }),
  ]),
  has_limit: true,
}

fn book(id: Int, title: Str, price: Int) -> Record {
  Record.of_pairs([
    ("id", :int(id)),
    ("title", :text(title)),
    ("price", :int(price)),
    ("cost", :int(3)),
  ])
}

// A real service would turn the stage into a query for its store. This one returns whole records.
fn fetch(stage: Stage) -> List<Record> {
  Console.print("the store is asked for: {stage.filter}")
  stage.run([
    book(1, "The Sea Wolf", 12),
    book(2, "Emma", 6),
    book(3, "Toilers of the Sea", 9),
    book(4, "The Sea-Hawk", 25),
  ])
}

// The package leaves every field in a record, so we keep only those that a customer may see.
fn for_customer(records: List<Record>) -> List<Record> {
  var shown = copy records
  for edit record in shown { record.retain((name, _) => name is "id" | "title" | "price") }
  shown
}

fn search(body: [u8]) -> List<Record> {
  plan = pushdown.plan(Request.from_json(body), schema, customer, store)
  for_customer(plan.local.run(fetch(plan.source)))
}

fn main() {
  cheap = `{"field": ["price", {"less": {"int": 20}}]}`
  about_the_sea = `{"field": ["title", {"contains": "Sea"}]}`
  filter = `{"all_of": [` + cheap + ", " + about_the_sea + "]}"
  for record in search(`{"filter": ` + filter + `, "sort": [{"field": "price"}], "limit": 2}`) {
    Console.print(json.encode(record))
  }

  _ = search(`{"sort": [{"field": "cost"}]}`) catch error { Console.print("refused: {error}") }
}

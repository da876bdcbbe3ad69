// What a client is told when it misspells a field's name.

import pushdown { Access, Field, Filter, Refusal, Request, Schema, SortKey, Source }

const schema = Schema.of_pairs([
  ("id", Field { kind: :int, is_unique: true }),
  ("price", Field { kind: :int }),
  ("prize", Field { kind: :int }),
  ("größe", Field { kind: :int }),
  ("title", Field { kind: :text }),
])

fn full_access(fields: Schema) -> Access {
  Access { filterable: Set.of(fields.keys()), sortable: Set.of(fields.keys()) }
}

fn on(name: Str) -> Filter { :field(name, :is_present) }
fn filtering(name: Str) -> Request { Request { filter: on(name) } }
fn sorting(name: Str) -> Request { Request { sort: [SortKey { field: name }] } }
fn paging(name: Str) -> Request { Request { ..sorting(name), limit: 3, after: [] } }

fn refusal_of(request: Request, fields: Schema = schema) -> Refusal {
  source = Source { columns: Map() }
  _ = pushdown.plan(request, fields, full_access(fields), source) catch refusal { return refusal }
  panic("the request should be refused")
}

fn message(request: Request, fields: Schema = schema) -> Text { "{refusal_of(request, fields)}" }

test "a misspelled name is refused, with the field that was meant" {
  expect message(filtering("titel")) == `can't filter by "titel"; did you mean "title"?`
  expect refusal_of(filtering("titel")) == :cannot_filter("titel", "title")
  for request in [sorting("titel"), paging("titel")] {
    expect message(request) == `can't sort by "titel"; did you mean "title"?`
    expect refusal_of(request) == :cannot_sort("titel", "title")
  }

  expect message(sorting("Price")) == `can't sort by "Price"; did you mean "price"?`
}

test "with nothing near, there's no suggestion" {
  expect message(filtering("ttiel")) == `can't filter by "ttiel"`
  expect refusal_of(filtering("ttiel")) == :cannot_filter("ttiel", none)
}

fn suggested(name: Str) -> Text? {
  :cannot_filter(_, suggestion) = refusal_of(filtering(name)) else panic("the name is unknown")
  suggestion
}

test suggested {
  "titl"   => "title"
  "titles" => "title"
  "tytle"  => "title"
  "ittle"  => "title"
  "TITLE"  => "title"
  "Titel"  => "title"
  "tit"    => none
  "eitlt"  => none
  "colour" => none
  "prise"  => "price"
  "PRIZE"  => "prize"
  "Id"     => "id"
  "ids"    => "id"
  "ix"     => none
  "di"     => none
  "i"      => none
  ""       => none
  "große"  => "größe"
  "GRößE"  => "größe"
  "GRÖßE"  => "größe"
  "grösse" => none
  "GRÖßEN" => none
}

test "only the first fault is reported, and a wrong type gets no suggestion" {
  request = Request { ..sorting("ids"), filter: :all_of([on("prcie"), on("titel")]) }
  expect message(request) == `can't filter by "prcie"; did you mean "price"?`
  expect message(Request { filter: :field("price", :equal(:text("5"))) })
    == `the test doesn't suit "price", whose type is int`
}

test "a suggestion is found among many fields, and none for a huge name" {
  var fields = schema
  for number in 0..1000 { fields["f{number}"] = Field { kind: :int } }
  expect refusal_of(filtering("f1000"), fields) == :cannot_filter("f1000", "f100")
  expect message(filtering("x".repeat(5_000_000)), fields)
    == `can't filter by "` + "x".repeat(64) + `..."`
}

// What a client is told when it misspells a field's name.

import pushdown { Field, Filter, Request, Schema }
import ./helpers { filtering, message, paging, refusal_of, sorting }

const schema = Schema.of_pairs([
  ("id", Field { kind: :int, is_unique: true }),
  ("price", Field { kind: :int }),
  ("prize", Field { kind: :int }),
  ("größe", Field { kind: :int }),
  ("title", Field { kind: :text }),
])

test "a misspelled name is refused, with the field that was meant" {
  expect message(filtering("titel"), schema) == `can't filter by "titel"; did you mean "title"?`
  expect refusal_of(filtering("titel"), schema) == :cannot_filter("titel", "title")
  for request in [sorting("titel"), paging("titel", 3)] {
    expect message(request, schema) == `can't sort by "titel"; did you mean "title"?`
    expect refusal_of(request, schema) == :cannot_sort("titel", "title")
  }

  expect message(sorting("Price"), schema) == `can't sort by "Price"; did you mean "price"?`
}

test "a name with no field near it gets no suggestion" {
  expect message(filtering("ttiel"), schema) == `can't filter by "ttiel"`
  expect refusal_of(filtering("ttiel"), schema) == :cannot_filter("ttiel", none)
}

fn suggested(name: Str) -> Text? {
  :cannot_filter(_, suggestion) =
    refusal_of(filtering(name), schema) else panic("the name is unknown")
  suggestion
}

test suggested {
  "titl"   => "title"
  "titles" => "title"
  "tytle"  => "title"
  "ittle"  => "title"
  "TITLE"  => "title"
  "Titel"  => "title"
  "tit"    => none
  "eitlt"  => none
  "colour" => none
  "prise"  => "price"
  "PRIZE"  => "prize"
  "Id"     => "id"
  "ids"    => "id"
  "ix"     => none
  "di"     => none
  "i"      => none
  ""       => none
  "große"  => "größe"
  "GRößE"  => "größe"
  "GRÖßE"  => "größe"
  "grösse" => none
  "GRÖßEN" => none
}

test "only the first fault is reported, and a wrong type gets no suggestion" {
  filter = Filter.all_of([:field("prcie", :is_present), :field("titel", :is_present)])
  request = Request { ..sorting("ids"), filter }
  expect message(request, schema) == `can't filter by "prcie"; did you mean "price"?`
  expect message(filtering("price", :equal(:text("5"))), schema)
    == `the test doesn't suit "price", whose type is int`
}

test "a suggestion is found among many fields, and none for a huge name" {
  var fields = schema
  for number in 0..1000 { fields["f{number}"] = Field { kind: :int } }
  expect refusal_of(filtering("f1000"), fields) == :cannot_filter("f1000", "f100")
  expect message(filtering("x".repeat(5_000_000)), fields)
    == `can't filter by "` + "x".repeat(64) + `..."`
}

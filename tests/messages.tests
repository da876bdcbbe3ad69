// The wording of refusals, as a service sends them back and as it logs them.

import json
import pushdown { Access, Field, Refusal, Schema, SchemaMismatch }
import ./helpers { filtering, logged, message, refusal_of, sorting, unable }

const long_name = "k".repeat(70)

const schema =
  Schema.of_pairs([(long_name, Field { kind: :int }), ("pay\trate", Field { kind: :int })])

const access = Access { filterable: Set.of([long_name]), sortable: Set() }

fn wording(refusal: Refusal) -> Text { "{refusal}" }

test wording {
  :cannot_filter("age", none)   => `can't filter by "age"`
  :cannot_sort("age", none)     => `can't sort by "age"`
  :wrong_type("age", :int)      => `the test doesn't suit "age", whose type is int`
  :negative_limit               => "the row limit can't be negative"
  :too_complex(:max_nodes, 100) => "the request is too complex, since max_nodes is 100"
  :cannot_page                  => "can't page through these records"
  :paging_needs_limit           => "paging needs a row limit of at least 1"
  :wrong_position               => "the position doesn't suit the sort"
}

test "a name can't end its quotes or its line, and the refusal still holds it" {
  request = filtering("a\"\r\nb")
  expect message(request, schema, access) == `can't filter by "a\"\u000d\u000ab"`
  expect refusal_of(request, schema, access) == :cannot_filter("a\"\r\nb", none)
}

test "a name can't drive a terminal or reorder text, but keeps its letters and its markup" {
  expect message(sorting("цена\\\u{1b}\u{85}\u{202e}<b>"), schema, access)
    == `can't sort by "цена\\\u001b\u0085\u202e<b>"`
}

expect message(filtering(""), schema, access) == `can't filter by ""`

expect message(filtering("x".repeat(64)), schema, access)
  == `can't filter by "` + "x".repeat(64) + `"`

test "a name of more than 64 characters is cut, and the refusal still holds it" {
  name = "x".repeat(each(65, 5_000_000))
  printed = message(filtering(name), schema, access)
  expect printed.size == 85
  expect printed == `can't filter by "` + "x".repeat(64) + `..."`
  expect refusal_of(filtering(name), schema, access) == :cannot_filter(name, none)
}

test "a name is cut by its characters, before they're escaped" {
  (char, shown) = each(("я", "я"), ("\n", `\u000a`))
  expect message(sorting(char.repeat(65)), schema, access)
    == `can't sort by "` + shown.repeat(64) + `..."`
}

test "a field is looked up by its whole name" {
  expect pushdown.plan(filtering(long_name, :less(:int(5))), schema, access, unable) succeeds
  expect message(filtering(long_name, :equal(:text("5"))), schema, access)
    == `the test doesn't suit "` + "k".repeat(64) + `...", whose type is int`
  expect refusal_of(filtering("k".repeat(71)), schema, access)
    == :cannot_filter("k".repeat(71), long_name)
}

test "a forbidden field's name is shown just as an unknown one's is" {
  fields = each(schema, Schema())
  expect message(filtering("pay\trate"), fields, access) == `can't filter by "pay\u0009rate"`
}

// A schema whose only field is the one to be suggested.
fn only(field: Str) -> Schema { Schema.of_pairs([(field, Field { kind: :int })]) }

test "a suggestion is escaped and cut just as the client's name is" {
  refusal = refusal_of(filtering("a\"b"), only("a\"\nb"))
  expect "{refusal}" == `can't filter by "a\"b"; did you mean "a\"\u000ab"?`
  expect refusal == :cannot_filter("a\"b", "a\"\nb")

  cut = `"` + "k".repeat(64) + `..."`
  expect message(filtering("k".repeat(71)), schema, access)
    == "can't filter by {cut}; did you mean {cut}?"
}

test "a suggestion is printed if the message then has 500 bytes, but not if it has 501" {
  (is_sort, start, padding) =
    each((false, "can't filter by ", "aaaa"), (true, "can't sort by ", "aaaaa"))
  name = "😀".repeat(57) + padding
  request = if is_sort { sorting(name) } else { filtering(name) }
  fitting = message(request, only(name[..name.size - 1] + "b"))
  expect fitting.size == 500 and fitting.ends_with(`ab"?`)
  expect message(request, only(name + "b")) == "{start}\"{name}\""
}

test "the refusal still holds a suggestion that's too long to print" {
  (char, shown) = each(("😀", "😀"), ("\n", `\u000a`))
  refusal = refusal_of(filtering(char.repeat(65)), only(char.repeat(66)))
  expect "{refusal}" == `can't filter by "` + shown.repeat(64) + `..."`
  expect refusal == :cannot_filter(char.repeat(65), char.repeat(66))
}

// Each refusal that has a name, with the words that go before and after it.
fn refusals_naming(name: Str) -> List<(Refusal, Text, Text)> {
  [
    (:cannot_filter(name, none), "can't filter by ", ""),
    (:cannot_sort(name, none), "can't sort by ", ""),
    (:wrong_type(name, :float), "the test doesn't suit ", ", whose type is float"),
  ]
}

// A name's escapes are all JSON's too, so a JSON reader can tell where it ends and what it says.
test "a shown name reads back as the start of the real one" (runs: List<(Char, u8)>) {
  chars = runs.flat_map(((char, count)) => List.filled(count, char))
  start = Text.from_chars(chars.first_items(64))
  for (refusal, before, after) in refusals_naming(Text.from_chars(chars)) {
    printed = "{refusal}"
    expect printed.starts_with(before) and printed.ends_with(after)
    shown = printed.trim_prefix(before).trim_suffix(after)
    expect json.try_decode<Text>(shown) == if chars.size > 64 { start + "..." } else { start }
  }
}

test "every character is shown as it is, apart from those that have to be escaped" {
  var changed = List<Int>()
  for code in 0..=0x10_ffff {
    char = Char.of(u32(code)) else continue
    printed = "{Refusal.cannot_sort("{char}", none)}"
    if printed == "can't sort by \"{char}\"" { continue }

    changed.push(code)
    escape = if char is '"' | '\\' { "{char}" } else { "u" + code.hex(4) }
    expect printed == `can't sort by "\` + escape + `"`
  }

  ranges = [(0, 0x1f), (0x22, 0x22), (0x5c, 0x5c), (0x7f, 0x9f), (0x2028, 0x202e), (0x2066, 0x2069)]
  expect changed
    == ranges.flat_map(((first, last)) => List.filled_by(last - first + 1, i => first + i))
}

// What a service logs, if it does as README.md shows.
fn in_log(refusal: Refusal) -> Text { logged(refusal.log_line()) }

expect in_log(refusal_of(filtering("titel"), only("title")))
  == `can't filter by "titel"; did you mean "title"?`

test "a name that's all escapes is logged in 500 bytes, and the client's message keeps its size" {
  (name, size) = each((`"`.repeat(64), 146), ("\n".repeat(65), 405), ("\u{200f}".repeat(65), 213))

  expect message(filtering(name), schema, access).size == size
  expect in_log(refusal_of(filtering(name), schema, access)).size <= 500
}

fn expect_short_safe_line(line: Str) {
  expect line.size <= 500
  expect line.char_list().all(char => not char.is_unsafe_to_print())
}

fn with_names(refusal: Refusal, name: Str, other: Str) -> Refusal {
  match refusal {
    :cannot_filter(_, suggestion) => :cannot_filter(name, suggestion.map(_ => Text(other)))
    :cannot_sort(_, suggestion) => :cannot_sort(name, suggestion.map(_ => Text(other)))
    :wrong_type(_, kind) => :wrong_type(name, kind)
    else => refusal
  }
}

test "any refusal is logged as one short, safe line" (refusal: Refusal, runs: List<(Char, u8)>) {
  name = Text.from_chars(runs.flat_map(((char, count)) => List.filled(count, char)))
  expect_short_safe_line(in_log(refusal))
  expect_short_safe_line(in_log(with_names(refusal, name, name)))
}

test "with plain names, the log reads as the client's message does" (refusal: Refusal, at: u8) {
  letters = "aZ_09".repeat(64)[at..]
  for size in 0..=64 {
    plain = with_names(refusal, letters[..size], letters[..max(size, 64 - size)])
    expect in_log(plain) == "{plain}"
  }
}

test "a logged name is escaped once, and says if it was cut" (runs: List<(Char, u8)>) {
  name = Text.from_chars(runs.flat_map(((char, count)) => List.filled(count, char)))
  line = in_log(:cannot_sort(name, none))
  start = name.first_bytes(64)
  shown = if start == name { name } else { start + "..." }
  quoted: LogLine = "{shown}"
  expect line == "can't sort by {quoted}"
}

test "the log cuts a name by its bytes, where the client's message goes by its characters" {
  refusal = refusal_of(sorting("я".repeat(33)), schema, access)
  expect "{refusal}" == `can't sort by "` + "я".repeat(33) + `"`
  expect in_log(refusal) == `can't sort by "` + "я".repeat(32) + `..."`
}

test "a suggestion is logged unless it would take the line past 500 bytes" {
  name = "\n".repeat(58)
  shown = `"` + `\x0a`.repeat(58) + `"`
  fitting = in_log(:cannot_filter(name, name))
  expect fitting == "can't filter by {shown}; did you mean {shown}?" and fitting.size == 500
  expect in_log(:cannot_filter(name, name + "a")) == "can't filter by {shown}"
}

test "a SchemaMismatch is logged as it prints" {
  mismatch = SchemaMismatch { field: "id" }
  expect logged("{mismatch}") == `a record's value for "id" isn't what the schema says`
}

// Finds the field that a client meant, when it has misspelled a name.

import ./schemas { Schema }

// A name's code points, with A to Z taken as a to z.
spec fn letters(name: Str) -> [Int] {
  utf8_chars(name).map(code => if 65 <= code <= 90 { code + 32 } else { code })
}

// Whether b is a with a character added, dropped or replaced at `at`, or swapped with the next.
spec fn is_slip_at(a: [Int], b: [Int], at: Int) -> Bool {
  (0 <= at < b.size and a == b.without(at))
    or (0 <= at < a.size and a.without(at) == b)
    or (0 <= at < min(a.size, b.size) and a.with_item_at(at, b[at]) == b)
    or (0 <= at < a.size - 1 and a.with_item_at(at, a[at + 1]).with_item_at(at + 1, a[at]) == b)
}

spec fn is_same(name: Str, field: Str) -> Bool { letters(name) == letters(field) }

pub spec fn is_near(name: Str, field: Str) -> Bool {
  is_same(name, field)
    or (letters(name).size >= 3 and any at: Int { is_slip_at(letters(name), letters(field), at) })
}

spec fn may_suggest(name: Str, field: Text, schema: Schema, allowed: Set<Text>) -> Bool {
  schema.has(field) and allowed.has(field) and is_near(name, field)
}

// Returns the field to suggest for `name`, if one is near it. `allowed` is the fields that the
// client may use in that place, since suggesting any other would give away a forbidden one.
pub fn suggest(name: Str, schema: Schema, allowed: Set<Text>) -> Text? {
  claim terminates
  claim never panics

  claim if result is some(chosen) { may_suggest(name, chosen, schema, allowed) }

  // No near field is missed. The same name is preferred to a slip, and then the first by its bytes.
  claim every other: Text {
    if may_suggest(name, other, schema, allowed) {
      result is some(chosen)
        and if is_same(name, chosen) == is_same(name, other) {
          chosen <= other
        } else {
          is_same(name, chosen)
        }
    }
  }

  // No limit covers a name, so it's only compared with the fields that are about as long.
  length = name.char_count()
  candidates = allowed.keys().filter(field => {
    schema.has(field) and (field.char_count() - length).abs() <= 1
  })

  same = candidates.filter(field => folded(name) == folded(field))
  if not same.is_empty() or length < min_chars_for_slip { return same.min() }
  candidates.filter(field => is_within_one_slip(folded(name), folded(field))).min()
}

// A shorter name is one slip from too many others.
const min_chars_for_slip = 3

fn folded(name: Str) -> List<Int> {
  claim result == letters(name)
  claim result.size == name.char_count()

  name.char_list().map(char => Int(char.lower_ascii()))
}

// If there's a slip, one can be found where the two first differ.
fn is_within_one_slip(a: [Int], b: [Int]) -> Bool {
  claim result == (a == b or any at: Int { is_slip_at(a, b, at) })

  at = a.common_prefix(b).size
  if at == min(a.size, b.size) { return (a.size - b.size).abs() <= 1 }
  if a.size < b.size { return a[at..] == b[at + 1..] }
  if a.size > b.size { return a[at + 1..] == b[at..] }

  a[at + 1..] == b[at + 1..]
    or (a[at] == b[at + 1] and a[at + 1] == b[at] and a[at + 2..] == b[at + 2..])
}

// Finds the field that a client meant, when it has misspelled a name.

import ./schemas { Schema }

// Returns the field to suggest for `name`, if one is near it. `allowed` is the fields that the
// client may use in that place, since suggesting any other would give away a forbidden one.
pub fn suggest(name: Str, schema: Schema, allowed: Set<Text>) -> Text? {
  // No limit covers a name, so a long one is only read this once.
  length = name.char_count()
  candidates = allowed.keys().filter(field => {
    schema.has(field) and (field.char_count() - length).abs() <= 1
  })

  same = candidates.filter(field => folded(name) == folded(field))
  if not same.is_empty() or length < min_chars_for_slip { return same.min() }
  candidates.filter(field => is_within_one_slip(folded(name), folded(field))).min()
}

// A shorter name is one slip from too many others.
const min_chars_for_slip = 3

fn folded(name: Str) -> List<Char> { name.char_list().map(char => char.lower_ascii()) }

// A slip is one character added, dropped or replaced, or two neighbours swapped.
fn is_within_one_slip(a: [Char], b: [Char]) -> Bool {
  at = a.common_prefix(b).size
  if at == min(a.size, b.size) { return (a.size - b.size).abs() <= 1 }
  if a.size < b.size { return a[at..] == b[at + 1..] }
  if a.size > b.size { return a[at + 1..] == b[at..] }

  a[at + 1..] == b[at + 1..]
    or (a[at] == b[at + 1] and a[at + 1] == b[at] and a[at + 2..] == b[at + 2..])
}

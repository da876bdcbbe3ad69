// The texts that start with a prefix are a range, since UTF-8 sorts as its code points do.

// Returns the first text after all of those that start with `prefix`, which is "ac" for "ab". It's
// none if the prefix is empty, or ends with the last character that there is.
pub fn range_end(prefix: Str) -> Text? {
  claim if result is some(end) {
    every text: Text { text.starts_with(prefix) == (prefix <= text and text < end) }
  }

  var stem: Text = prefix
  last = try stem.pop()
  next = try next_char(last)
  end = "{stem}{next}"
  prove prefix.bytes == stem.bytes + utf8_of(Int(last))
  prove every text: Text { text.starts_with(prefix) == (prefix <= text and text < end) } by {
    prefix_is_a_range(text.bytes, stem.bytes, Int(last), Int(next))
  }

  end
}

// The surrogates, from U+D800 to U+DFFF, aren't characters.
fn next_char(char: Char) -> Char? {
  Char.of(if Int(char) == 0xD7FF { 0xE000 } else { u32(char) + 1 })
}

spec fn is_char(code: Int) -> Bool { 0 <= code < 0xD800 or 0xE000 <= code < 0x11_0000 }

spec fn are_neighbors(last: Int, next: Int) -> Bool {
  is_char(last) and is_char(next) and next == if last == 0xD7FF { 0xE000 } else { last + 1 }
}

spec fn bounds_prefix(text: [u8], prefix: [u8], end: [u8]) -> Bool {
  prefix.is_prefix_of(text) == (not text.less(prefix) and text.less(end))
}

proof fn prefix_is_a_range(text: [u8], stem: [u8], last: Int, next: Int) {
  require is_utf8(text), is_utf8(stem), are_neighbors(last, next)

  claim bounds_prefix(text, stem + utf8_of(last), stem + utf8_of(next))

  if stem.is_prefix_of(text) {
    utf8_match(text, stem, 0)
    char_is_a_range(text[stem.size..], last, next)
  }

  stem_is_shared(text, stem, utf8_of(last), utf8_of(next))
}

proof fn stem_is_shared(text: [u8], stem: [u8], low: [u8], high: [u8]) {
  require not stem.is_prefix_of(text) or bounds_prefix(text[stem.size..], low, high)

  claim bounds_prefix(text, stem + low, stem + high)

  if stem.size > 0 and text.size > 0 and stem[0] == text[0] {
    stem_is_shared(text[1..], stem[1..], low, high)
  }
}

proof fn char_is_a_range(text: [u8], last: Int, next: Int) {
  require is_utf8(text), are_neighbors(last, next)

  claim bounds_prefix(text, utf8_of(last), utf8_of(next))
}

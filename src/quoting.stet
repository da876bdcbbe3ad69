// How a field's name, which may be a client's own text, is shown in a message and in the log.

const max_shown_chars = 64

// A field's name as a message shows it. It's cut before it's escaped, so no escape is cut in two.
pub fn quoted(name: Str) -> Text {
  claim is_plain_line(result)
  claim result.size <= 6 * max_shown_chars + `"..."`.size

  start = name.first_chars(max_shown_chars)
  var shown = "\""
  for at, char in start.char_list() {
    invariant is_plain_line(shown) and shown.size <= 1 + 6 * at

    add_escaped(edit shown, char)
  }

  if start.size < name.size { shown.add("...") }
  shown.push('"')
  shown
}

// `Char.is_unsafe_to_print` won't do here, since it covers more characters than we may change.
fn add_escaped(edit shown: Text, char: Char) {
  proved require is_plain_line(shown)

  claim is_plain_line(shown)
  claim shown.size <= old shown.size + 6

  match char {
    '"' | '\\' => shown.add("\\{char}")
    '\u{0}'..='\u{1f}' | '\u{7f}'..='\u{9f}' | '\u{2028}'..='\u{202e}' | '\u{2066}'..='\u{2069}' =>
      shown.add(`\u` + Int(char).hex(4))
    else => shown.push_char(char)
  }
}

const max_logged_bytes = 64

// A field's name as the log shows it. It's cut by its bytes, since the log may write each as four.
pub fn logged(name: Str) -> LogLine {
  claim result.size <= 4 * (max_logged_bytes + "...".size) + `""`.size

  start = name.first_bytes(max_logged_bytes)
  if start.size == name.size { return in_log_quotes(name) }
  shown = start + "..."

  proof log_writes_a_byte_as_four_at_most(shown)
  in_log_quotes(shown)
}

// The log leaves a plain word unquoted unless it begins a line. So this makes it a line of its own,
// which keeps its quotes when it's put inside another.
pub fn in_log_quotes(text: Str) -> LogLine { "{text}" }

// Whether no character of the text can break a line, drive a terminal or reorder what follows it.
pub spec fn is_plain_line(text: [u8]) -> Bool {
  every code in utf8_chars(text) {
    0x20 <= code < 0x7f or 0xa0 <= code < 0x2028 or 0x202e < code < 0x2066 or 0x2069 < code
  }
}

pub proof fn printable_ascii_is_plain(text: [u8]) {
  require every byte in text { 0x20 <= byte < 0x7f }

  claim is_plain_line(text)

  if text.size > 0 { printable_ascii_is_plain(text[1..]) }
}

proof fn log_writes_a_byte_as_four_at_most(text: [u8]) {
  require text.size <= 1000

  claim text.quoted_for_log().size <= 4 * text.size + 2

  if text.size >= 1 { log_writes_a_byte_as_four_at_most(text[1..]) }
  if text.size >= 2 { log_writes_a_byte_as_four_at_most(text[2..]) }
  if text.size >= 3 { log_writes_a_byte_as_four_at_most(text[3..]) }
  if text.size >= 4 { log_writes_a_byte_as_four_at_most(text[4..]) }
}

// Why a request was refused. A refusal tells the client nothing that's forbidden to it. A field's
// name in one is the client's own text, which is only cut and escaped when it's printed.

import ./values { Kind }

// A forbidden field gets the same refusal as one that doesn't exist, so a client can't probe for
// it. A suggestion is the whole name of a field that the client may have meant, and may use there.
pub type Refusal =
  | cannot_filter(field: Text, suggestion: Text?)
  | cannot_sort(field: Text, suggestion: Text?)
  | wrong_type(field: Text, expected: Kind)
  | negative_limit
  | too_complex(limit: LimitName, allowed: Size)
  | cannot_page
  | paging_needs_limit
  | wrong_position

// These are the fields of Limits.
pub type LimitName = max_depth | max_nodes | max_values | max_text_bytes | max_sort_keys

pub Refusal is Shown {
  fn text(self) -> Text {
    // Services print this, so a client mustn't be able to forge a line with it, or make it long.
    claim is_plain_line(result)
    claim result.size <= 500

    match self {
      :cannot_filter(field, suggestion) => suggesting("can't filter by {quoted(field)}", suggestion)
      :cannot_sort(field, suggestion) => suggesting("can't sort by {quoted(field)}", suggestion)
      :wrong_type(field, expected) => {
        proof printable_ascii_is_plain(expected.name)
        "the test doesn't suit {quoted(field)}, whose type is {expected.name}"
      }
      :negative_limit => "the row limit can't be negative"
      :too_complex(limit, allowed) => "the request is too complex, since {limit.name} is {allowed}"
      :cannot_page => "can't page through these records"
      :paging_needs_limit => "paging needs a row limit of at least 1"
      :wrong_position => "the position doesn't suit the sort"
    }
  }
}

pub const max_message_bytes = 500

// Two long names may not fit in one message, and then it goes without the suggestion.
fn suggesting(message: Str, suggestion: read Text?) -> Text {
  proved require is_plain_line(message)

  claim is_plain_line(result)
  claim result.size <= max(message.size, max_message_bytes)

  field = suggestion else return message
  question = "; did you mean {quoted(field)}?"
  prove is_plain_line(question)
  if message.size + question.size <= max_message_bytes { message + question } else { message }
}

const max_shown_chars = 64

// A field's name as a message shows it. It's cut before it's escaped, so no escape is cut in two.
fn quoted(name: Str) -> Text {
  claim is_plain_line(result)
  claim result.size <= 6 * max_shown_chars + `"..."`.size

  start = name.first_chars(max_shown_chars)
  var shown = ""
  for at, char in start.char_list() {
    invariant is_plain_line(shown) and shown.size <= 6 * at

    shown.add(escaped(char))
  }

  if start.size < name.size { shown.add("...") }
  "\"{shown}\""
}

// `Char.is_unsafe_to_print` won't do here, since it covers more characters than we may change.
fn escaped(char: Char) -> Text {
  claim is_plain_line(result)
  claim result.size <= 6

  match char {
    '"' | '\\' => "\\{char}"
    '\u{0}'..='\u{1f}' | '\u{7f}'..='\u{9f}' | '\u{2028}'..='\u{202e}' | '\u{2066}'..='\u{2069}' =>
      `\u` + Int(char).hex(4)
    else => "{char}"
  }
}

// The message for `Log.line`, which would quote and escape `text` a second time. It has the same
// words, but a name is escaped in the log's own way.
pub fn Refusal.log_line(self) -> LogLine {
  claim result.size <= 500

  match self {
    :cannot_filter(field, suggestion) =>
      suggesting_in_log("can't filter by {logged(field)}", suggestion)
    :cannot_sort(field, suggestion) =>
      suggesting_in_log("can't sort by {logged(field)}", suggestion)
    :wrong_type(field, expected) =>
      "the test doesn't suit {logged(field)}, whose type is {expected}"
    :negative_limit => "the row limit can't be negative"
    :too_complex(limit, allowed) => "the request is too complex, since {limit} is {allowed}"
    :cannot_page => "can't page through these records"
    :paging_needs_limit => "paging needs a row limit of at least 1"
    :wrong_position => "the position doesn't suit the sort"
  }
}

fn suggesting_in_log(message: LogLine, suggestion: read Text?) -> LogLine {
  claim result.size <= max(message.size, max_message_bytes)

  field = suggestion else return message
  whole: LogLine = "{message}; did you mean {logged(field)}?"
  if whole.size <= max_message_bytes { whole } else { message }
}

const max_logged_bytes = 64

// A field's name as the log shows it. It's cut by its bytes, since the log may write each as four.
fn logged(name: Str) -> LogLine {
  claim result.size <= 4 * (max_logged_bytes + "...".size) + `""`.size

  start = name.first_bytes(max_logged_bytes)
  shown = if start.size < name.size { start + "..." } else { Text(start) }

  proof log_writes_a_byte_as_four_at_most(shown)

  // The log quotes even a plain word if it begins a line.
  "{shown}"
}

proof fn log_writes_a_byte_as_four_at_most(text: [u8]) {
  require text.size <= 1000

  claim text.quoted_for_log().size <= 4 * text.size + 2

  if text.size >= 1 { log_writes_a_byte_as_four_at_most(text[1..]) }
  if text.size >= 2 { log_writes_a_byte_as_four_at_most(text[2..]) }
  if text.size >= 3 { log_writes_a_byte_as_four_at_most(text[3..]) }
  if text.size >= 4 { log_writes_a_byte_as_four_at_most(text[4..]) }
}

// Whether no character of the text can break a line, drive a terminal or reorder what follows it.
spec fn is_plain_line(text: [u8]) -> Bool {
  every code in utf8_chars(text) {
    0x20 <= code < 0x7f or 0xa0 <= code < 0x2028 or 0x202e < code < 0x2066 or 0x2069 < code
  }
}

proof fn printable_ascii_is_plain(text: [u8]) {
  require every byte in text { 0x20 <= byte < 0x7f }

  claim is_plain_line(text)

  if text.size > 0 { printable_ascii_is_plain(text[1..]) }
}

// Why a request was refused. A refusal tells the client nothing that's forbidden to it. A field's
// name in one is the client's own text, and isn't escaped.

import ./values { Kind }

// A forbidden field gets the same refusal as one that doesn't exist, so a client can't probe for
// it.
pub type Refusal =
  | cannot_filter(field: Text)
  | cannot_sort(field: Text)
  | wrong_type(field: Text, expected: Kind)
  | negative_limit
  | too_complex(limit: LimitName, allowed: Size)

// These are the fields of Limits.
pub type LimitName = max_depth | max_nodes | max_values | max_text_bytes | max_sort_keys

pub Refusal is Shown {
  fn text(self) -> Text {
    // Services log this, so a client mustn't be able to forge a line with it, or fill the log.
    claim is_plain_line(result)
    claim result.size <= 500

    match self {
      :cannot_filter(field) => "can't filter by \"{field}\""
      :cannot_sort(field) => "can't sort by \"{field}\""
      :wrong_type(field, expected) =>
        "the test doesn't suit \"{field}\", whose type is {expected.name}"
      :negative_limit => "the row limit can't be negative"
      :too_complex(limit, allowed) => "the request is too complex, since {limit.name} is {allowed}"
    }
  }
}

// Whether no character of the text can break a line, drive a terminal or reorder what follows it.
spec fn is_plain_line(text: [u8]) -> Bool {
  every code in utf8_chars(text) {
    0x20 <= code < 0x7f or 0xa0 <= code < 0x2028 or 0x202e < code < 0x2066 or 0x2069 < code
  }
}

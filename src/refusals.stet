// Why a request was refused. A refusal tells the client nothing that's forbidden to it. A field's
// name in one is the client's own text, which is only cut and escaped when it's printed.

import ./quoting { is_plain_line, logged, printable_ascii_is_plain, quoted }
import ./values { Kind }

// A forbidden field gets the same refusal as one that doesn't exist, so a client can't probe for
// it. A suggestion is the whole name of a field that the client may have meant, and may use there.
pub type Refusal =
  | cannot_filter(field: Text, suggestion: Text?)
  | cannot_sort(field: Text, suggestion: Text?)
  | wrong_type(field: Text, expected: Kind)
  | negative_limit
  | too_complex(limit: LimitName, allowed: Size)
  | cannot_page
  | paging_needs_limit
  | wrong_position

// These are the fields of Limits.
pub type LimitName = max_depth | max_nodes | max_values | max_text_bytes | max_sort_keys

pub const max_message_bytes = 500

// Some words of a message, which may have a field's name between them. The name is kept apart
// since the client and the log each quote it in their own way. The words are a LogLine since that
// can be read as text, while text can't be put in a LogLine without being quoted. The functions
// that make and use one are inline, so that it costs little more than writing each message out.
type Phrase = plain(LogLine) | naming(before: LogLine, field: Str, after: LogLine)

spec fn has_plain_words(phrase: Phrase) -> Bool {
  match phrase {
    :plain(words) => is_plain_line(words)
    :naming(before, _, after) => is_plain_line(before) and is_plain_line(after)
  }
}

// Why the request was refused.
inline fn Refusal.reason(self) -> Phrase {
  claim has_plain_words(result)

  match self {
    :cannot_filter(field, _) => :naming("can't filter by ", field, "")
    :cannot_sort(field, _) => :naming("can't sort by ", field, "")
    :wrong_type(field, expected) =>
      :naming("the test doesn't suit ", field, ", whose type is {expected}")
    :negative_limit => :plain("the row limit can't be negative")
    :too_complex(limit, allowed) => {
      proof printable_ascii_is_plain(limit.name)
      :plain("the request is too complex, since {limit} is {allowed}")
    }
    :cannot_page => :plain("can't page through these records")
    :paging_needs_limit => :plain("paging needs a row limit of at least 1")
    :wrong_position => :plain("the position doesn't suit the sort")
  }
}

// What follows the reason, if there's a field to suggest.
inline fn Refusal.question(self) -> Phrase? {
  match self {
    :cannot_filter(_, some(field)) | :cannot_sort(_, some(field)) =>
      :naming("; did you mean ", field, "?")
    else => none
  }
}

// Two long names may not fit in one message, and then it goes without the suggestion.
fn fit_together(reason: Str, question: Str) -> Bool {
  reason.size + question.size <= max_message_bytes
}

// The rest comes in pairs, for the client and for the log. A LogLine can only be built by a string
// literal of that type, so one function can't build both.

pub Refusal is Shown {
  fn text(self) -> Text {
    // Services print this, so a client mustn't be able to forge a line with it, or make it long.
    claim is_plain_line(result)
    claim result.size <= 500

    reason = @reason().for_client()
    question = @question()?.for_client() else return reason
    if fit_together(reason, question) { reason + question } else { reason }
  }
}

// The message for `Log.line`, which would quote and escape `text` a second time. It has the same
// words, but a name is escaped in the log's own way.
pub fn Refusal.log_line(self) -> LogLine {
  claim result.size <= 500

  reason = @reason().for_log()
  question = @question()?.for_log() else return reason
  if fit_together(reason, question) { "{reason}{question}" } else { reason }
}

inline fn Phrase.for_client(take self) -> Text {
  proved require has_plain_words(self)
  claim is_plain_line(result)

  match take self {
    :plain(words) => Text(words)
    :naming(before, field, after) => "{before}{quoted(field)}{after}"
  }
}

inline fn Phrase.for_log(take self) -> LogLine {
  match take self {
    :plain(words) => words
    :naming(before, field, after) => "{before}{logged(field)}{after}"
  }
}

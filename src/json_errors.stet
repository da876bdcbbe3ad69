// Shortens a JSON error's message, which is a path and then a reason, so that it's safe to log.

import json
import ./refusals { max_message_bytes }

// A client can make either part of an error's message long, so the reason gets half of it at most.
pub fn with_short_message(take error: json.Error) -> json.Error {
  claim "{result}".size <= max_message_bytes and result.from_request == old error.from_request

  if prints_within_limit(error) { return error }

  // Only the reason for an unknown name is ever this long, since it may quote the name.
  half = max_message_bytes / 2
  if error.reason.size > half { error.reason = "has a long name that isn't allowed here" }
  if prints_within_limit(error) { return error }

  // We keep the end of the path, which is nearest to the mistake. It's escaped as it's printed, so
  // we measure each try, and leave it out if none fits. An escape has four bytes, so a fifth of the
  // path's half still fits if every byte is escaped. A quarter would leave no room for the dots and
  // the quotes.
  for kept in [half, half / 5] {
    path = "..." + error.logged_path().last_bytes(kept)
    error = error.with_logged_path("{path}")
    if prints_within_limit(error) { return error }
  }

  error.with_logged_path("")
}

fn prints_within_limit(error: json.Error) -> Bool { "{error}".size <= max_message_bytes }

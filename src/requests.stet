// A client's request, and how it's read from JSON.

import json { Json }
import ./filters { Filter }
import ./json_errors { with_short_message }
import ./positions { Position }
import ./sorting { SortKey }

// A request is paged if it has `after`. An empty position asks for the first page.
pub data Request {
  filter: Filter = :all_of([]),
  sort: List<SortKey> = [],
  limit: Int? = none,
  after: Position? = none,
}

pub Request is Json

// In JSON, `limit` may be null but `after` may not. A client that sent back the last page's missing
// position would otherwise get the first page again.
data WrittenRequest {
  filter: Filter = :all_of([]),
  sort: List<SortKey> = [],
  limit: Int?? = none,
  after: Position? = none,
}

pub WrittenRequest is Json { null_is_none = false }

pub Request is StandIn {
  fn stand_in(self) -> WrittenRequest {
    var written = WrittenRequest { filter: @filter, sort: @sort, after: @after }
    if @limit is not none { written.limit = some(@limit) }
    written
  }

  fn from_stand_in(take written: WrittenRequest) -> Request? {
    WrittenRequest { filter, sort, limit, after } = take written
    Request { filter, sort, limit: limit else none, after }
  }
}

// An unknown name is refused, or a misspelled "filter" would select every record.
pub fn Request.from_json(body: [u8]) -> Request fails json.Error {
  // A body that can't be read is the client's fault, so a server answers it with 400.
  claim if fails error { error.from_request }

  // Services log the error, so a client mustn't be able to fill the log with it.
  claim if fails error { "{error}".size <= 500 }

  json.decode_strict<Request>(body) catch error {
    fail with_short_message(json.Error { ..error, from_request: true })
  }
}

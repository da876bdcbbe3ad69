// A client's request, and the checks that it has to pass.

import json { Json }
import ./complexity { Limits, check_complexity, is_within, names_passed_limit }
import ./filters { Filter }
import ./positions { Position }
import ./refusals { Refusal, max_message_bytes }
import ./schemas { Access, Schema, filterable_kind, has_operands_of, is_sortable, suits }
import ./sorting { SortKey }
import ./suggestions { is_near, suggest }

// A request is paged if it has `after`. An empty position asks for the first page.
pub data Request {
  filter: Filter = :all_of([]),
  sort: List<SortKey> = [],
  limit: Int? = none,
  after: Position? = none,
}

pub Request is Json

// In JSON, `limit` may be null but `after` may not. A client that sent back the last page's missing
// position would otherwise get the first page again.
data WrittenRequest {
  filter: Filter = :all_of([]),
  sort: List<SortKey> = [],
  limit: Int?? = none,
  after: Position? = none,
}

pub WrittenRequest is Json { null_is_none = false }

pub Request is StandIn {
  fn stand_in(self) -> WrittenRequest {
    var written = WrittenRequest { filter: @filter, sort: @sort, after: @after }
    if @limit is not none { written.limit = some(@limit) }
    written
  }

  fn from_stand_in(take written: WrittenRequest) -> Request? {
    WrittenRequest { filter, sort, limit, after } = take written
    Request { filter, sort, limit: limit else none, after }
  }
}

// An unknown name is refused, or a misspelled "filter" would select every record.
pub fn Request.from_json(body: [u8]) -> Request fails json.Error {
  // A body that can't be read is the client's fault, so a server answers it with 400.
  claim if fails error { error.from_request }

  // Services log the error, so a client mustn't be able to fill the log with it.
  claim if fails error { "{error}".size <= 500 }

  json.decode_strict<Request>(body) catch error {
    fail with_short_message(json.Error { ..error, from_request: true })
  }
}

// A client can make either part of an error's message long, so the reason gets half of it at most.
fn with_short_message(take error: json.Error) -> json.Error {
  claim "{result}".size <= max_message_bytes and result.from_request == old error.from_request

  if is_short(error) { return error }

  // Only the reason for an unknown name is ever this long, since it may quote the name.
  half = max_message_bytes / 2
  if error.reason.size > half { error.reason = "has a long name that isn't allowed here" }
  if is_short(error) { return error }

  // We keep the end of the path, which is nearest to the mistake. It's escaped as it's printed, so
  // we measure each try, and leave it out if none fits.
  for kept in [half, half / 5] {
    path = "..." + error.logged_path().last_bytes(kept)
    error = error.with_logged_path("{path}")
    if is_short(error) { return error }
  }

  error.with_logged_path("")
}

fn is_short(error: json.Error) -> Bool { "{error}".size <= max_message_bytes }

pub spec fn is_acceptable(
  request: Request,
  schema: Schema,
  access: Access,
  limits: Limits,
) -> Bool {
  is_within(request.filter, limits)
    and request.sort.size <= limits.max_sort_keys
    and is_permitted(request.filter, access)
    and is_well_typed(request.filter, schema)
    and (every key in request.sort { access.sortable.has(key.field) and schema.has(key.field) })
    and (request.limit else 0) >= 0
}

pub spec fn is_permitted(filter: Filter, access: Access) -> Bool {
  match filter {
    :field(name, _) => access.filterable.has(name)
    :all_of(parts) | :any_of(parts) => every part in parts { is_permitted(part, access) }
    :negation(inner) => is_permitted(inner, access)
  }
}

spec fn is_well_typed(filter: Filter, schema: Schema) -> Bool {
  match filter {
    :field(name, test) => schema.get(name) is some(field) and has_operands_of(test, field.kind)
    :all_of(parts) | :any_of(parts) => every part in parts { is_well_typed(part, schema) }
    :negation(inner) => is_well_typed(inner, schema)
  }
}

// The refusal for a request whose filter is within the limits. Only the first fault is reported.
pub spec fn first_fault(
  request: Request,
  schema: Schema,
  access: Access,
  limits: Limits,
) -> Refusal? {
  if request.sort.size > limits.max_sort_keys {
    return :too_complex(:max_sort_keys, limits.max_sort_keys)
  }

  if filter_fault(request.filter, schema, access) is some(fault) { return fault }
  if sort_fault(request.sort, schema, access) is some(fault) { return fault }
  if (request.limit else 0) < 0 { :negative_limit } else { none }
}

pub spec fn filter_fault(filter: Filter, schema: Schema, access: Access) -> Refusal? {
  match filter {
    :field(name, test) => {
      kind = filterable_kind(name, schema, access)
        else return :cannot_filter(name, suggest(name, schema, access.filterable))

      if has_operands_of(test, kind) { none } else { :wrong_type(name, kind) }
    }
    :all_of(parts) | :any_of(parts) =>
      leftmost(parts.map(part => filter_fault(part, schema, access)))
    :negation(inner) => filter_fault(inner, schema, access)
  }
}

spec fn leftmost(faults: [Refusal?]) -> Refusal? {
  if faults.size == 0 { none } else { faults[0] else leftmost(faults[1..]) }
}

pub spec fn sort_fault(keys: [SortKey], schema: Schema, access: Access) -> Refusal? {
  key = try keys.first()
  if not is_sortable(key.field, schema, access) {
    return :cannot_sort(key.field, suggest(key.field, schema, access.sortable))
  }

  sort_fault(keys[1..], schema, access)
}

// Whether any suggestion is a real field that's near the client's name, and that it may use there.
pub spec fn has_sound_suggestion(refusal: Refusal, schema: Schema, access: Access) -> Bool {
  match refusal {
    :cannot_filter(name, some(field)) =>
      filterable_kind(field, schema, access) is not none and is_near(name, field)
    :cannot_sort(name, some(field)) => is_sortable(field, schema, access) and is_near(name, field)
    else => true
  }
}

pub fn check_request(request: Request, schema: Schema, access: Access, limits: Limits)
    fails Refusal {
  claim succeeds == is_acceptable(request, schema, access, limits)
  claim if fails :wrong_type(field, _) { access.filterable.has(field) }
  claim if fails refusal { has_sound_suggestion(refusal, schema, access) }
  claim if check_complexity(request.filter, limits) fails refusal { fails refusal }
  claim if succeeds { first_fault(request, schema, access, limits) is none }
  claim if fails refusal {
    if is_within(request.filter, limits) {
      first_fault(request, schema, access, limits) == refusal
    } else {
      names_passed_limit(refusal, request.filter, limits)
    }
  }

  // This comes first, since the other checks recurse as deep as the filter goes.
  check_complexity(request.filter, limits)
  if request.sort.size > limits.max_sort_keys {
    fail :too_complex(:max_sort_keys, limits.max_sort_keys)
  }

  check_filter(request.filter, schema, access)
  for at, key in request.sort {
    invariant sort_fault(request.sort, schema, access)
      == sort_fault(request.sort[at..], schema, access)

    if not access.sortable.has(key.field) or not schema.has(key.field) {
      fail :cannot_sort(key.field, suggest(key.field, schema, access.sortable))
    }
  }

  if request.limit is some(limit) and limit < 0 { fail :negative_limit }
}

fn check_filter(filter: Filter, schema: Schema, access: Access) fails Refusal {
  claim succeeds == (is_permitted(filter, access) and is_well_typed(filter, schema))
  claim if fails :wrong_type(field, _) { access.filterable.has(field) }
  claim if fails refusal { has_sound_suggestion(refusal, schema, access) }
  claim if succeeds { filter_fault(filter, schema, access) is none }
  claim if fails refusal { filter_fault(filter, schema, access) == refusal }

  match filter {
    :field(name, test) => {
      // Access comes first, or the refusal would give away a forbidden field's type.
      if not access.filterable.has(name) or not schema.has(name) {
        fail :cannot_filter(name, suggest(name, schema, access.filterable))
      }

      kind = schema[name].kind
      if not suits(test, kind) { fail :wrong_type(name, kind) }
    }
    :all_of(parts) | :any_of(parts) => for part in parts { check_filter(part, schema, access) }
    :negation(inner) => check_filter(inner, schema, access)
  }
}

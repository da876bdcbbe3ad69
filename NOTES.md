# Notes

## Open questions
None.

## Rules that must always hold
1. I get exactly the records that my filter selects, in the order that I asked for, whatever the
   source can do, and even when values are missing.
2. My page is never short or wrong because the source cut it off early: the source gets no row limit
   while filtering or sorting remains to be done here.
3. The source is never asked for something that it can't do, and is given the strongest supported
   filter. That means at least every part that it supports, each supported test that every branch
   has, and the rewrites in README.md's table and in the tests.
4. Nobody can filter or sort by a field that's forbidden to them, or learn about it by trying. It gets
   exactly the message that it would get if it didn't exist. Paging tells a client nothing about it
   either, by a position, an order or a refusal.
5. A request is refused if it has one of the faults that README.md lists, and never otherwise.
6. A suggestion is always a real field that's near the name I typed, and that I may use in that
   place, so it never gives away a forbidden one. It corrects nothing for me: it never changes
   whether my request is refused, or the plan that it gets.
7. I get a next position exactly when more selected records follow, and following the positions from
   the first page gives me each selected record exactly once, in order, whatever the source can do.
   A position reads back exactly from JSON, even through a client that reads numbers as doubles, and
   is never refused with the same request, however long its texts are. Adding or removing records
   between pages never makes another record be skipped or repeated. This needs the sort's values to
   be as the schema says. Getting a page fails if it sees one that isn't, or if a shared unique value
   would lose a record.
8. No client can forge lines in my log, or fill it. Whatever it sends, a printed refusal is one line
   of at most 500 bytes, with none of the characters that README.md says are written with `\u`. So
   is what's logged for one refusal, if I log it as README.md shows, and what's printed or logged
   for one JSON error.
9. A body that can't be read is reported as the client's fault, and never as my service's.

## Other rules that a user would notice
- Every kind of value can be ordered, and false comes before true.
- A record's value of the wrong kind is present, but every comparison with it is unknown. A sort
  groups values by their kind.
- `one_of []` selects nothing. `not_one_of []` selects the records that have a value, unlike SQL's
  `NOT IN` with no rows. An empty `all_of` selects everything, and an empty `any_of` selects nothing.
- A sort key with no order is ascending, with missing values last. Unless the request is paged,
  records that tie stay in the source's order.
- Unless it's paged, a request with no row limit gets every record, and one with a limit of 0 gets
  none. There's no offset.
- A key that's repeated in the full sort, or that comes after a unique key, still has its own entry
  in a position.
- A position's bound on a bool is sent in any comparison that says the same, such as `equal true` for
  `at_least true`.
- A filter in JSON that's more than 256 levels deep is refused as it's read, with a JSON error.
- `Request.from_json` refuses an unknown or repeated name, and a null anywhere but in `limit` or as
  an entry of a position. So do `json.decode_strict`, and the standard server with its default
  settings when it reads a record that holds a `Request`. The lenient `json.decode` and
  `json.try_decode` refuse a repeated name, but skip an unknown one, and read a null `sort` as empty.
- A time in JSON needs a time zone. A leap second is read as the second after it.

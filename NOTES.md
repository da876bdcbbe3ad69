# Notes

## Open questions
None.

## Rules that must always hold
1. I get exactly the records that my filter selects, whatever the source can do, and even when
   values are missing.
2. My page is never short or wrong because the source cut it off early: the source gets no row limit
   while filtering or sorting remains to be done here.
3. My records come back in the order that I asked for.
4. Nobody can filter or sort by a field that's forbidden to them, or learn about it by trying. It gets
   exactly the message that it would get if it didn't exist. Paging tells a client nothing about it
   either, by a position, an order or a refusal. Nor does a suggestion: a filter is only offered a
   field that the client may filter by, and a sort one that it may sort by.
5. The source is never asked for something that it can't do, and is given the strongest supported
   filter. That means at least every part that it supports, each supported test that every branch
   has, and the rewrites that README.md lists. Any other rewrite that's found today has to be kept.
6. A request with a wrong type, or one that's too complex, is refused. So is a paged request with one
   of the four faults that README.md lists. No other request is, and a position that was given out is
   never refused with the same request, however long its texts are.
7. No client can forge lines in my log, or fill it. Whatever it sends, a printed refusal is one line
   of at most 500 bytes, with none of the characters that README.md says are written with `\u`. So
   is what's logged for one refusal, if I log it as README.md shows, and what's printed or logged
   for one JSON error.
8. Following the positions from the first page gives me each selected record exactly once, in order,
   whatever the source can do. Adding or removing records between pages never makes another record be
   skipped or repeated. This needs the sort's values to be as the schema says, and getting a page
   fails if it sees one that isn't. If a shared unique value would lose a record, getting that page
   fails.
9. I get a next position exactly when more selected records follow, and it reads back exactly from
   JSON, even through a client that reads numbers as doubles.
10. A suggestion is always a real field that's near the name I typed.
11. Nothing is corrected for me. A suggestion never changes whether my request is refused, or the plan
    that it gets.
12. A body that can't be read is reported as the client's fault, and never as my service's.

## Other rules that a user would notice
- Missing values follow SQL: a comparison with one is unknown, and so is its `not`. Unlike SQL's
  `NOT IN` with no rows, that goes for `not_one_of []` too.
- An int isn't accepted for a float field, or the reverse. Every kind can be ordered, and false comes
  before true.
- A record's value of the wrong kind is present, but every comparison with it is unknown. A sort
  groups values by their kind.
- `one_of []` selects nothing, and `not_one_of []` selects the records that have a value. An empty
  `all_of` selects everything, and an empty `any_of` selects nothing.
- A prefix that ends with U+10FFFF, the last character, doesn't become a range. It's tested locally.
- A sort key with no order is ascending, with missing values last. Unless the request is paged,
  records that tie stay in the source's order.
- Unless it's paged, a request with no row limit gets every record, and one with a limit of 0 gets
  none. There's no offset.
- A unique field is required, whether or not it's marked as that too.
- A position has an entry for every key of the full sort, even one that's repeated or that comes
  after a unique key. It isn't tied to a request, so it's accepted with any sort that it suits.
- A position's bound on a bool is sent in any comparison that says the same, such as `equal true` for
  `at_least true`.
- A record whose own sort values change between pages may be skipped or repeated.
- Only the first fault is reported. Complexity is checked first, then the filter's fields from left
  to right, then the sort, then the row limit, and then paging.
- A paged sort is offered any field that the client may sort by, even one that it may not filter by,
  and so can't page by.
- `max_depth` can't be set above 256. A filter in JSON that's deeper than that is refused as it's
  read, with a JSON error.
- JSON with an unknown or repeated name is refused, and so is a null anywhere but in `limit` or as an
  entry of a position.
- A request's `limit` isn't a value, so it's always a JSON number, however large it is.
- A time in JSON needs a time zone. A leap second is read as the second after it.
- A time is a whole number of microseconds, so in JSON `less` than `00:00:00.0000005Z` leaves out a
  record at `00:00:00Z`, and `equal` selects it.
- It's a known limit that tests aren't combined, so `x >= 1 and x <= 1` isn't sent as `x = 1`. Nor is
  a value made up, beyond the next int or the end of a prefix's range. So
  `starts_with "ab" or starts_with "ac"` isn't sent as `starts_with "a"`.
- It's a known limit that lists of tens of thousands of values can be slow to plan, if the source has
  no `or`. With `max_values` raised, 15,000 ints in all take about 0.5 s, and 60,000 take 11 s.
- It's a known limit that a position for a very long sort is slow to plan. With `max_sort_keys` raised,
  1,000 keys take about 0.6 s, and the time grows with their square.

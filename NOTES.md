# Notes

## Open questions
None.

## Rules that must always hold
1. I get exactly the records that my filter selects, whatever the source can do, and even when
   values are missing.
2. My page is never short or wrong because the source cut it off early: the source gets no row limit
   while filtering or sorting remains to be done here.
3. My records come back in the order that I asked for.
4. Nobody can filter or sort by a field that's forbidden to them, or learn about it by trying. It gets
   exactly the message that it would get if it didn't exist.
5. The source is never asked for something that it can't do, and is given the strongest supported
   filter. That means at least every part that it supports, each supported test that every branch
   has, and the rewrites that README.md lists. Any other rewrite that's found today has to be kept.
6. A request with a wrong type, or one that's too complex, is refused, and no other request is.
7. No client can forge lines in my log, or fill it. Whatever it sends, a printed refusal is one line
   of at most 500 bytes, with none of the characters that README.md says are written with `\u`. That
   goes for a body that's refused with a JSON error too.

## Other rules that a user would notice
- Missing values follow SQL: a comparison with one is unknown, and so is its `not`. Unlike SQL's
  `NOT IN` with no rows, that goes for `not_one_of []` too.
- An int isn't accepted for a float field, or the reverse. Every kind can be ordered, and false comes
  before true.
- A record's value of the wrong kind is present, but every comparison with it is unknown. A sort
  groups values by their kind.
- `one_of []` selects nothing, and `not_one_of []` selects the records that have a value. An empty
  `all_of` selects everything, and an empty `any_of` selects nothing.
- A prefix that ends with U+10FFFF, the last character, doesn't become a range. It's tested locally.
- A sort key with no order is ascending, with missing values last. Records that tie stay in the
  source's order, so add a unique last key if pages have to be repeatable.
- A request with no row limit gets every record, and one with a limit of 0 gets none. There's no
  offset.
- Only the first fault is reported. Complexity is checked first, then the filter's fields from left
  to right, then the sort, and then the row limit.
- `max_depth` can't be set above 256. A filter in JSON that's deeper than that is refused as it's
  read, with a JSON error.
- JSON with an unknown or repeated name is refused, and so is a null anywhere but in `limit`.
- A time in JSON needs a time zone. A leap second is read as the second after it.
- A time is a whole number of microseconds, so in JSON `less` than `00:00:00.0000005Z` leaves out a
  record at `00:00:00Z`, and `equal` selects it.
- It's a known limit that tests aren't combined, so `x >= 1 and x <= 1` isn't sent as `x = 1`. Nor is
  a value made up, beyond the next int or the end of a prefix's range. So
  `starts_with "ab" or starts_with "ac"` isn't sent as `starts_with "a"`.
- It's a known limit that lists of tens of thousands of values can be slow to plan, if the source has
  no `or`. With `max_values` raised, 15,000 ints in all take about 0.5 s, and 60,000 take 11 s.

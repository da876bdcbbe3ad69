# Notes

## Open questions
- **What does a filter say about a missing value?** SPEC.md only asks that the two stages agree with
  the original. We follow SQL: a comparison with a missing value is unknown, and so is its `not`. So
  neither `price < 5` nor `not (price < 5)` selects a record that has no price.
- **How strong is "the strongest supported filter it can"?** Often there is no strongest one: a
  source that only has `!=` could be sent ever longer lists for `price < 5`. We promise that the
  source gets at least every part that it supports, and go further where a short rewrite exists.

## Rules that must always hold
1. I get exactly the records that my filter selects, whatever the source can do, and even when
   values are missing.
2. My page is never short or wrong because the source cut it off early: the source gets no row limit
   while filtering or sorting remains to be done here.
3. My records come back in the order that I asked for.
4. Nobody can filter or sort by a field that's forbidden to them, or learn about it by trying.
5. The source is never asked for something that it can't do, and is given all that it can.
6. A request with a wrong type, or one that's too complex, is refused, and no other request is.

## Other rules that a user would notice
- An int isn't accepted for a float field, or the reverse. Every kind can be ordered, and false comes
  before true.
- A record's value of the wrong kind is present, but every comparison with it is unknown. A sort
  groups values by their kind.
- `one_of []` selects nothing, and `not_one_of []` selects the records that have a value. An empty
  `all_of` selects everything, and an empty `any_of` selects nothing.
- A prefix that ends with U+10FFFF, the last character, doesn't become a range. It's tested locally.
- A sort key with no order is ascending, with missing values last. Records that tie stay in the
  source's order, so add a unique last key if pages have to be repeatable.
- A request with no row limit gets every record, and one with a limit of 0 gets none. There's no
  offset.
- Only the first fault is reported. Complexity is checked first, then the filter's fields from left
  to right, then the sort, and then the row limit.
- `max_depth` can't be set above 256. A filter in JSON that's deeper than that is refused as it's
  read, with a JSON error.
- JSON with an unknown or repeated name is refused, and so is a null anywhere but in `limit`.
- A time in JSON needs a time zone, and its digits after the microseconds are dropped.

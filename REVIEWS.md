# Reviews

## 2027-01-09, of fb270fd
One small bug was found. No request got wrong records from data that was as its schema says.

### Bug: a JSON error can print more than 500 bytes
**Input.** A body of 295 bytes, with five negations whose name is written in JSON's `\u` escapes,
around a test that doesn't exist:
```stet
negation = `{"\u006e\u0065\u0067\u0061\u0074\u0069\u006f\u006e":`
body = `{"filter":` + negation.repeat(5) + `{"field":["i","x"]}` + "}".repeat(6)
_ = Request.from_json(body) catch error { Console.print("{"{error}".size}") }
```
**Right answer.** At most 500. Rule 7 in NOTES.md gives that limit whatever a client sends, and for
a JSON error too. So does README.md, under "Refusals".

**What it did.** It printed 511. With `field` escaped too, and `{"x":1}` as the test, it's 523,
which is the most that I found. The message is still one line, with no unsafe character.

### For the owner to decide
I saw each of these. All but the first are named in README.md or NOTES.md.
1. **Should a position survive a JavaScript client?** An int is written as a JSON number, so
   `JSON.parse` and `JSON.stringify` turn `[{"int":1800000000000000200}]` into
   `[{"int":1800000000000000300}]`, which is accepted. With ids that end in 001, 100, 200, 230, 250
   and 300, and a limit of 3, the second page is then empty, and three records are lost with no
   warning. Ids made from a timestamp are often this large. Nothing tells a client to keep a
   position's text as it is.
2. **Should `plan.page` fail when it sees two records share a unique value?** With ids 1, 2, 2 and 3,
   and a limit of 2, the pages are [1, 2] and [3]. One record is lost with no warning, though the
   first call was given both.
3. **Should the README's example remove forbidden fields?** If the store returns whole records, its
   `search` returns each one's `cost`, which the customer may not use. "Your part" says so, but
   callers copy the example.
4. **Should a paged sort be offered a field that paging refuses?** If `cost` may be sorted by but not
   filtered by, `cots` gets `did you mean "cost"?`, and `cost` then gets `can't filter by "cost"`.

The other named gaps that I tried are as described: a sort value of the wrong kind that a position's
test drops unseen (which the owner has settled), a missing required value that's sorted to the wrong
end, a suggestion that's too long to print, a prefix that ends with U+10FFFF, pages that each read
every record, the memory for a long position, and 60,000 values (8 s).

### What was tried
All of it went through another project that added this package, and isn't committed.
- 24,000 random requests, sources and sets of records, against a model written in Python. Paged ones
  were followed to the end through JSON, for 74,000 pages in all. They had many ties, missing values,
  the extreme ints and floats, -0.0, NUL, U+10FFFF, and years before 0 and after 9999. All agreed.
- About 110 odd JSON bodies by hand: numbers, times, nulls, repeated names and broken Unicode. Also
  28,000 generated mistakes, for the length and the characters of their messages.
- Each row of the README's table of rewrites, some of them inside an `or`, what a page costs on five
  sources, and the README's three examples as they're written.
- Suggestions for most of the ticket's names, and for forbidden fields and their near misses.
- Sizes. Filters made to be slow within the default limits took under 0.2 s to plan, 10 MB of bad
  JSON under 0.2 s to refuse, and a page of 300,000 records 1.3 s. A filter that's 2,000,000 deep was
  refused as too complex.

## 2027-01-09, of ecfe457
This looked where the review above didn't: in a real server, in its log, and with SQLite as the
source. Three bugs were found, all in how a refusal is reported. No request got wrong records from
data that was as its schema says. The code hasn't changed, so the bug above is still open.

### Bug 1: a server answers a client's bad JSON with 500
**Input.** A handler of `server/http` that reads its body as the README's examples do:
```stet
fn search(_: http.Anyone<http.NoLimit>, body: http.Body) -> Reply {
  answer(Request.from_json(body.bytes))  // `answer` plans it, and turns a Refusal into a 400.
}
```
Post `{"limit":"x"}`, `{"after":null}`, `{"fitler":1}` or `{` to it.

**Right answer.** 400, with the reason. `from_json` is for a client's body, and README.md says that
it refuses such a body. The same mistakes get 400 when the server itself reads a record that holds a
`Request`. The compiler makes a handler catch a `Refusal`, but lets this error through, and README.md
doesn't say that it has to be caught.

**What it did.** Each got 500 and `{"error":"it failed"}`, and was logged as the server's own failure.
The error's `from_request` is false, which says that it isn't the client's fault. So a client can't
learn what it got wrong, and anyone can set off the service's alarms.

### Bug 2: a JSON error prints 1,000 bytes of the client's own text
**Input.** A known name, padded with underscores. Hyphens do it too, and so do the names in a sort key.
```stet
body = `{"limit` + "_".repeat(1000) + `":1}`
_ = Request.from_json(body) catch error { Console.print("{"{error}".size}") }
```
**Right answer.** At most 500, by rule 7 in NOTES.md, and by README.md under "Refusals".

**What it did.** It printed 1060, for `"...": line 1: "limit____`, and so on. It's over the limit
from 446 underscores on, and the most that I found is 1,067. It's still one line, with no unsafe
character. Unlike the bug above, this needs no nesting and no escapes, and the path is empty.

### Bug 3: a logged refusal is garbled, and can be over 500 bytes
**Input.** `Log.line("{refusal}")`, for a filter on each of these names. The schema has `title`.

| The name | Bytes in the refusal's text | Bytes in the log's line |
|-|-|-|
| `titel` | 46 | 60 |
| 64 of `"` | 146 | 538 |
| 65 line feeds | 405 | 605 |
| 65 of U+200F | 213 | 797 |

**Right answer.** The message that README.md shows, in at most 500 bytes. It says that a `Refusal`
prints so "for your log", and rule 7 is about the log.

**What it did.** The line is quoted and escaped a second time, so even the first is logged as
`"can't filter by \x22titel\x22; did you mean \x22title\x22?"`. It's still one safe line. A JSON error
that's logged in the same way isn't quoted again.

### For the owner to decide
I saw each of these.
1. **Should a position be refused once its full sort has changed?** NOTES.md says that it isn't tied
   to a request, but the added key can change while the request stays the same. Take ids 1 to 6, all
   with price 10, and with `account` 100 minus the id. By price with a limit of 3, the first page is
   1, 2, 3. If `account` is then added as a unique field that the client may use, the next pages are
   6, 5, 4 and 3, 2, 1, with no warning. The id in the position is taken for an account.
2. **Should README.md warn about a source that keeps nanoseconds?** If four records' times each end
   in 500 ns, paging by time with a limit of 2 gives [1, 2], [2, 3] and [3, 4]. With a limit of 1, it
   gives record 1 again and again. "Your part" rules such a source out, but only by "this package's
   meaning".
3. **Should a misspelled `filter` be refused however a `Request` is read?** NOTES.md says that an
   unknown name is refused. `from_json` does that, and so did the server. But `json.decode` of a
   record that holds a `Request`, such as a saved search, reads `{"fitler": …}` as a request for every
   record.
4. **Should a source be able to limit how many conditions it's sent?** A `not_one_of` with 1,000
   values is within the default limits. If the source has only `not_equal`, it gets 1,000 conditions,
   and SQLite refuses them when they're joined with `and`: "Expression tree is too large". The most
   that I got from one list was 2,000.
5. **Should a source with `or` get at least what one without it does?** With only `starts_with`,
   `s one_of ["b"] or s starts_with "b"` leaves nothing to do if the source has no `or`. If it has
   one, the whole filter is left, so it can't be given a row limit. I only saw this where the branches
   overlap, and README.md doesn't promise the strongest filter that logic would allow.

### What was tried
All of it went through two other projects that added this package, and isn't committed.
- 20,000 random paged requests (92,000 pages), with each source stage run as SQL by SQLite, and ties
  shuffled. Only `plan.local.fields()` were fetched, and half of the runs stopped reading early, as
  README.md allows. All agreed with SQLite's own answer to the client's whole request. They had
  bools, ints, floats and texts, but no times.
- 60,000 pairs of sources that differ by one ability. One more operator never made the source's share
  worse. Only `or` did, as in question 5.
- 21,000 near misses of the JSON's own names, with control characters and padding, at several depths.
  They showed only bug 2.
- A server, with the deepest filter allowed and a position, which fits on a handler's stack. A handler
  that takes a `Request` itself as its body doesn't compile (`unmet-trait`, about `http.Query`), though
  one that takes a record that holds it does.
- The local stage on input that's made to be slow: 99 near misses of `contains` in a megabyte of text,
  and 200,000 records with a list of 1,000 values, or with eight sort keys and many ties. Each took
  under a second.

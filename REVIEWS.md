# Reviews

## 2027-01-09, of fb270fd
One small bug was found. No request got wrong records from data that was as its schema says.

### Bug: a JSON error can print more than 500 bytes
**Input.** A body of 295 bytes, with five negations whose name is written in JSON's `\u` escapes,
around a test that doesn't exist:
```stet
negation = `{"\u006e\u0065\u0067\u0061\u0074\u0069\u006f\u006e":`
body = `{"filter":` + negation.repeat(5) + `{"field":["i","x"]}` + "}".repeat(6)
_ = Request.from_json(body) catch error { Console.print("{"{error}".size}") }
```
**Right answer.** At most 500. Rule 7 in NOTES.md gives that limit whatever a client sends, and for
a JSON error too. So does README.md, under "Refusals".

**What it did.** It printed 511. With `field` escaped too, and `{"x":1}` as the test, it's 523,
which is the most that I found. The message is still one line, with no unsafe character.

### For the owner to decide
I saw each of these. All but the first are named in README.md or NOTES.md.
1. **Should a position survive a JavaScript client?** An int is written as a JSON number, so
   `JSON.parse` and `JSON.stringify` turn `[{"int":1800000000000000200}]` into
   `[{"int":1800000000000000300}]`, which is accepted. With ids that end in 001, 100, 200, 230, 250
   and 300, and a limit of 3, the second page is then empty, and three records are lost with no
   warning. Ids made from a timestamp are often this large. Nothing tells a client to keep a
   position's text as it is.
2. **Should `plan.page` fail when it sees two records share a unique value?** With ids 1, 2, 2 and 3,
   and a limit of 2, the pages are [1, 2] and [3]. One record is lost with no warning, though the
   first call was given both.
3. **Should the README's example remove forbidden fields?** If the store returns whole records, its
   `search` returns each one's `cost`, which the customer may not use. "Your part" says so, but
   callers copy the example.
4. **Should a paged sort be offered a field that paging refuses?** If `cost` may be sorted by but not
   filtered by, `cots` gets `did you mean "cost"?`, and `cost` then gets `can't filter by "cost"`.

The other named gaps that I tried are as described: a sort value of the wrong kind that a position's
test drops unseen (which the owner has settled), a missing required value that's sorted to the wrong
end, a suggestion that's too long to print, a prefix that ends with U+10FFFF, pages that each read
every record, the memory for a long position, and 60,000 values (8 s).

### What was tried
All of it went through another project that added this package, and isn't committed.
- 24,000 random requests, sources and sets of records, against a model written in Python. Paged ones
  were followed to the end through JSON, for 74,000 pages in all. They had many ties, missing values,
  the extreme ints and floats, -0.0, NUL, U+10FFFF, and years before 0 and after 9999. All agreed.
- About 110 odd JSON bodies by hand: numbers, times, nulls, repeated names and broken Unicode. Also
  28,000 generated mistakes, for the length and the characters of their messages.
- Each row of the README's table of rewrites, some of them inside an `or`, what a page costs on five
  sources, and the README's three examples as they're written.
- Suggestions for most of the ticket's names, and for forbidden fields and their near misses.
- Sizes. Filters made to be slow within the default limits took under 0.2 s to plan, 10 MB of bad
  JSON under 0.2 s to refuse, and a page of 300,000 records 1.3 s. A filter that's 2,000,000 deep was
  refused as too complex.

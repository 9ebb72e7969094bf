# Notes

## Open questions
- **Should one late excerpt be able to hold the tables?** Today it does, since a handle names a position in them. A 25 MB transcript that's cut into 5 million words, with only the last one kept, leaves a `size` of 4 but 200 MB of table, and each collection still takes 30 ms. The tables could be compacted, if every `get` and `cut` searched for its excerpt.
- **Should `add` drop a Text's spare capacity?** Today it doesn't. A hundred 4 MB texts, each truncated to 9 bytes and then added, have a `size` of 900 but hold 400 MB, and no collection sees anything to save. Stet can't say whether a Text has spare capacity, so `add` would have to copy every text, at about 300 ms for 500 MB.
- **What unit is the threshold in?** SPEC.md doesn't say. The caller may give a number of bytes, a percentage of the text, or both, and the saving has to reach both.
- **Does the threshold protect a text that no live excerpt covers at all?** Taken as no. Freeing it copies nothing, so it isn't trimming, and it always happens.
- **What makes an excerpt live?** SPEC.md speaks of marking, so the caller names its roots at each collection, and there is no call that releases one excerpt.

## Rules that must always hold
1. An excerpt that I keep reads exactly the same bytes after a collection.
2. Excerpts that overlapped still share their storage, so a collection never makes the heap larger.
3. A text is trimmed only when the saving reaches my threshold.
4. One quotation can't hold a whole transcript: once the saving reaches my threshold, only the bytes that live excerpts cover are kept.
5. The space that a collection says it recovered is exactly what the heap gave up.
6. An excerpt that was collected never reads anything again, least of all someone else's words.
7. A call that is refused changes nothing.
8. An excerpt reads its own words or nothing, whichever heap I give it to.

## Other rules that a user would notice
- The heap holds UTF-8 text. Even an empty cut is refused in the middle of a character.
- An empty excerpt keeps no text alive, and goes on reading "" for as long as it's a root.
- Cutting an excerpt doesn't keep its source alive, and cutting the same range twice gives two excerpts that are unequal and are collected separately.
- A root may be named more than once, and in any order.
- Nothing is collected or trimmed except by `collect`.
- Each text has to reach the threshold by itself, and a text with nothing to save is never copied. Once a text is trimmed, its pieces count as one text, and a later percentage is of their size.
- `size` and the `Report` count bytes of text. They leave out any spare capacity in a Text that was added, and the heap's tables, which take about 40 bytes for each excerpt and each text. Gaps in the tables are reused. Only those at the end are given back, once they're more than half of a table.

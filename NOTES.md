# Notes

## Open questions
1. Does rule 2's fixed amount have to cover the allocator's rounding? I took it to be about the memory that the heap asks for, as rule 9 is. A trim that saves just 16 bytes for each stretch can leave a text of 100 KB with about a tenth more resident memory, and avoiding that would mean refusing trims that rule 4 calls for.

## Rules that must always hold
1. An excerpt that I keep reads exactly the same bytes after a collection.
2. Excerpts that overlapped still share their storage, so a collection never makes the heap larger. Nor does trimming make it take more memory, apart from a small fixed amount for the text.
3. A text is trimmed only when the saving reaches my threshold, and is at least 16 bytes for each separate stretch that the trim adds.
4. One quotation can't hold a whole transcript: once the saving is enough for rule 3, only the bytes that live excerpts cover, with the margin that I gave that collection, are kept. With no threshold, the size after a collection is at most the roots' lengths, plus twice the margin and 16 bytes for each root.
5. The space that a collection says it recovered is exactly what the heap gave up.
6. An excerpt that was collected never reads anything again, least of all someone else's words.
7. A call that is refused changes nothing.
8. An excerpt reads its own words or nothing, whichever heap I give it to.
9. What I keep decides how much memory a heap holds after a collection, apart from texts below my threshold and spare capacity that I added. The allocator's pages are outside this rule.
10. An excerpt always reads exactly what stood between its origin's offsets in the text that I added. Words that were apart are never joined.
11. An excerpt's origin never changes while it's live.
12. Widening a root by no more than the margin reads the same words after that collection as before it.
13. Every match reads exactly the phrase.
14. A search changes no excerpt that I already have.
15. A search with a limit finds just the first places that it would find without one.

## Other rules that a user would notice
- The heap holds UTF-8 text. Even an empty cut is refused in the middle of a character.
- Live means named as a root. No call releases one excerpt.
- An empty excerpt keeps no text alive at any margin, and goes on reading "" for as long as it's a root. It has an origin but no context, so widening it gives another empty one at the same place.
- Cutting an excerpt doesn't keep its source alive, and cutting the same range twice gives two excerpts that are unequal and are collected separately.
- A root may be named more than once, and in any order.
- Nothing is collected or trimmed except by `collect`.
- A text that no root covers is always freed, whatever the threshold.
- Each text has to reach the threshold by itself, and a text with nothing to save is never copied. Once a text is trimmed, its pieces count as one text, and a later percentage is of their size.
- The stretches that a trim adds are those that the text would have afterward, less those that it has now. An untrimmed text has one. It's the whole text's saving that counts, and a text is trimmed to exactly its covered bytes or not at all.
- The uncovered bytes of a text that stays because of its stretches are reported as below the threshold, even with no threshold.
- `add` doesn't copy a text to drop its spare capacity.
- `size` and the `Report` count only bytes of text. They leave out spare capacity and the heap's tables.
- Short texts that survive among freed ones aren't moved.
- An origin's source is the handle that `add` returned, even once that's collected, and its offsets are in the text as it was added. An origin keeps nothing alive.
- Each side of a widening stops at its amount, at the end of the original text, at the first byte that has been trimmed away, and short of a character that wouldn't fit whole. It uses any bytes that the heap still holds, and getting less isn't a failure.
- With a margin, each root covers what widening it by the margin would read, in the saving, the threshold and the report. A margin applies to that collection alone.
- A negative amount fails with `:out_of_range`, even for an empty excerpt. A negative margin is the caller's mistake, which its type rules out, as a `Threshold`'s does.
- A search lists each place where the phrase stood and all its bytes are still held, once, by the order that the texts were added and then from first to last. Matches may overlap, and an empty phrase has none.
- Words that a trim has put side by side never match as one phrase, and nor do the end of one text and the start of the next.
- A match is a new excerpt like any other. It isn't a root until it's named as one.
- A search has no limit unless it's given one, from 0 up. It then makes only the matches that it returns, and stops once it has enough. A negative limit is ruled out as a negative margin is.

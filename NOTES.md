# Notes

## Open questions
- **Should a collection move short texts that survive among freed ones?** Taken as no. Each text is its own allocation, and the allocator can't return a page while a survivor is on it. Keeping every hundredth of 2 million short texts, whole, leaves a `size` of 350 KB and 70 MB resident. That space isn't the heap's, and later texts reuse it. Returning it would mean copying texts that have nothing to save.

## Rules that must always hold
1. An excerpt that I keep reads exactly the same bytes after a collection.
2. Excerpts that overlapped still share their storage, so a collection never makes the heap larger.
3. A text is trimmed only when the saving reaches my threshold.
4. One quotation can't hold a whole transcript: once the saving reaches my threshold, only the bytes that live excerpts cover are kept.
5. The space that a collection says it recovered is exactly what the heap gave up.
6. An excerpt that was collected never reads anything again, least of all someone else's words.
7. A call that is refused changes nothing.
8. An excerpt reads its own words or nothing, whichever heap I give it to.
9. What I keep decides how much memory a heap holds after a collection, apart from texts below my threshold and spare capacity that I added.

## Other rules that a user would notice
- The heap holds UTF-8 text. Even an empty cut is refused in the middle of a character.
- Live means named as a root. No call releases one excerpt.
- An empty excerpt keeps no text alive, and goes on reading "" for as long as it's a root.
- Cutting an excerpt doesn't keep its source alive, and cutting the same range twice gives two excerpts that are unequal and are collected separately.
- A root may be named more than once, and in any order.
- Nothing is collected or trimmed except by `collect`.
- A text that no root covers is always freed, whatever the threshold.
- Each text has to reach the threshold by itself, and a text with nothing to save is never copied. Once a text is trimmed, its pieces count as one text, and a later percentage is of their size.
- `add` doesn't copy a text to drop its spare capacity.
- `size` and the `Report` count only bytes of text. They leave out spare capacity and the heap's tables.

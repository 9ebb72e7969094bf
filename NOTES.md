# Notes

## Rules that must always hold
1. An excerpt that I keep never changes. After a collection, a search or any other call, it reads exactly the same bytes and has the same origin.
2. Excerpts that overlapped still share their storage, so a collection never makes the heap larger. Nor does trimming make the heap ask for more memory, apart from a small fixed amount for the text. The allocator's rounding is outside this rule.
3. A text is trimmed exactly when the saving reaches my threshold, and is at least 16 bytes for each separate stretch that the trim adds. It then keeps only the bytes that live excerpts cover, with the margin that I gave that collection. So one quotation can't hold a whole transcript: with no threshold, the size after a collection is at most the roots' lengths, plus twice the margin and 16 bytes for each root.
4. The space that a collection says it recovered is exactly what the heap gave up.
5. An excerpt reads its own words or nothing, whichever heap I give it to. Once it's collected, it never reads anything again.
6. A call that is refused changes nothing.
7. What I keep decides how much memory a heap holds after a collection, apart from texts below my threshold and spare capacity that I added. The allocator's pages are outside this rule.
8. An excerpt always reads exactly what stood between its origin's offsets in the text that I added. Words that were apart are never joined.
9. Widening a root by no more than the margin reads the same words after that collection as before it.
10. Every match reads exactly the phrase, and a search with a limit finds just the first places that it would find without one.

## Other rules that a user would notice
- Even an empty cut is refused in the middle of a character, and even an empty excerpt can't be widened by a negative amount.
- Cutting the same range twice gives two excerpts that are unequal and are collected separately.
- A root may be named more than once, and in any order.
- A text with nothing to save is never copied.
- Once a text is trimmed, its stretches count as one text, and a later percentage is of their size.

# Notes

## Open questions
- **What unit is the threshold in?** SPEC.md doesn't say. The caller may give a number of bytes, a percentage of the text, or both, and the saving has to reach both.
- **Does the threshold protect a text that no live excerpt covers at all?** Taken as no. Freeing it copies nothing, so it isn't trimming, and it always happens.
- **What makes an excerpt live?** SPEC.md speaks of marking, so the caller names its roots at each collection, and there is no call that releases one excerpt.

## Rules that must always hold
1. An excerpt that I keep reads exactly the same bytes after a collection.
2. Excerpts that overlapped still share their storage, so a collection never makes the heap larger.
3. A text is trimmed only when the saving reaches my threshold.
4. One quotation can't hold a whole transcript: once the saving reaches my threshold, only the bytes that live excerpts cover are kept.
5. The space that a collection says it recovered is exactly what the heap gave up.
6. An excerpt that was collected never reads anything again, least of all someone else's words.
7. A call that is refused changes nothing.

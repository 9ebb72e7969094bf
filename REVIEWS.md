# Reviews

## 2027-01-07, after searching was added (f2763d8)
**No bug found.**

### For the owner to decide
README.md names each of these gaps. I tried them, and they could hurt a user.

1. **Should a search have a limit on its matches?** Searching 100 MB of ordinary sentences for " " made 20.4 million excerpts. The process peaked at about 1.9 GB and held 1.1 GB until the next collection, while `size` still said 100 MB. One stray keystroke from a fact-checker could exhaust the filing tool's memory, and a caller can't count the matches first or ask for only some.
2. **Should a collection give back a text's spare capacity?** A 200 MB text that was truncated to 20 bytes, added and kept held 201 MB after a collection with no threshold. `size` was 20 and `bytes_below_threshold` was 0, so nothing shows it. That's one quotation holding a whole transcript, unless the caller remembers `shrink_to_fit`.
3. **Should short survivors be moved together?** Keeping every hundredth of 2 million texts left 70 MB resident for 0.6 MB of text when they had 30 bytes each, and 111 MB for 4 MB when they had 200. With texts of 20 KB or more, there was next to no excess.
4. **Is it enough that `Random` tells heaps apart?** With a fake that always gives the same bytes, one heap's "I deny it" read "I did it" in another. With the real one it read nothing.

### What I tried
- From a separate program that imports the package, 300,000 random calls matched a new model written from README.md and NOTES.md, in every excerpt's words and origin, `size`, each report and each refusal. They had empty and repetitive texts, characters of 1 to 4 bytes, NUL and CR, repeated and collected roots, thresholds up to 100% and 2^56 bytes, and the largest margins, amounts and offsets.
- Searches of 100 MB built to be slow (near misses, pairs of overlapping matches and Fibonacci words), with phrases of 8 bytes to 10 MB, took at most 1.7 s, and longer phrases didn't make the worst case grow.
- Collecting 4 million shuffled roots, in one text or in up to 2 million, took at most about 1 s at margins from 0 to the largest. A 4.6 GB text with 4 million equal roots gave the right words and origin after a search, a trim and a widening.
- Trimming 500 MB of 2 MB transcripts to one quotation each left 1 MB resident.
- README.md's three examples and the demo print what they should, and a program that imports the package can be released. An excerpt works as a Map's key, and can't be forged.

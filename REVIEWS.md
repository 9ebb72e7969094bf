# Reviews

## 2027-01-07, after searching was added (f2763d8)
**No bug found.**

### For the owner to decide
README.md names each of these gaps. I tried them, and they could hurt a user.

1. **Should a search have a limit on its matches?** Searching 100 MB of ordinary sentences for " " made 20.4 million excerpts. The process peaked at about 1.9 GB and held 1.1 GB until the next collection, while `size` still said 100 MB. One stray keystroke from a fact-checker could exhaust the filing tool's memory, and a caller can't count the matches first or ask for only some.
2. **Should a collection give back a text's spare capacity?** A 200 MB text that was truncated to 20 bytes, added and kept held 201 MB after a collection with no threshold. `size` was 20 and `bytes_below_threshold` was 0, so nothing shows it. That's one quotation holding a whole transcript, unless the caller remembers `shrink_to_fit`.
3. **Should short survivors be moved together?** Keeping every hundredth of 2 million texts left 70 MB resident for 0.6 MB of text when they had 30 bytes each, and 111 MB for 4 MB when they had 200. With texts of 20 KB or more, there was next to no excess.
4. **Is it enough that `Random` tells heaps apart?** With a fake that always gives the same bytes, one heap's "I deny it" read "I did it" in another. With the real one it read nothing.

### What I tried
- From a separate program that imports the package, 300,000 random calls matched a new model written from README.md and NOTES.md, in every excerpt's words and origin, `size`, each report and each refusal. They had empty and repetitive texts, characters of 1 to 4 bytes, NUL and CR, repeated and collected roots, thresholds up to 100% and 2^56 bytes, and the largest margins, amounts and offsets.
- Searches of 100 MB built to be slow (near misses, pairs of overlapping matches and Fibonacci words), with phrases of 8 bytes to 10 MB, took at most 1.7 s, and longer phrases didn't make the worst case grow.
- Collecting 4 million shuffled roots, in one text or in up to 2 million, took at most about 1 s at margins from 0 to the largest. A 4.6 GB text with 4 million equal roots gave the right words and origin after a search, a trim and a widening.
- Trimming 500 MB of 2 MB transcripts to one quotation each left 1 MB resident.
- README.md's three examples and the demo print what they should, and a program that imports the package can be released. An excerpt works as a Map's key, and can't be forged.

## 2027-01-07, a second review of the same code (ef1ddcb)
**No bug found.**

### For the owner to decide
1. **Should a trim go ahead when it costs more memory than it saves?** SPEC.md says that "trimming never makes the heap larger". That holds for `size`, but not for memory once the gaps between excerpts average under 16 bytes.
   - Add "Well, as I was saying, I never signed it.\n" repeated 2,000,000 times, cut each line without its line break, and collect with those and `Threshold { bytes: 1_000_000 }`. The report says that 2 MB were recovered, but resident memory rose from 233 MB to 263 MB. (The first figure is after a collection with the same roots that trimmed nothing.)
   - Add "the " repeated 5,000,000 times, and collect with the matches for "the" and README.md's `Threshold { bytes: 16, percent: 25 }`. It reports 5 MB recovered, and memory rose from 384 MB to 458 MB. Then keep one match, with a threshold of 20 MB. The report has 15 MB below the threshold, but those three bytes hold 96 MB, against 1 MB with no threshold.

   I don't count it as a bug, since the ticket on origins allows a fixed amount for each stretch, and the report is meant to count only text. But README.md only gives that amount in its bound on memory, and doesn't warn that a trim can be a net loss. Either a saving could allow for that cost, or README.md and rule 2 in NOTES.md could say that the promise is about text alone.

The owner has already decided questions 2 and 3 above, in earlier tickets (d8b719b and 5e853e1): spare capacity stays, and short survivors aren't moved.

### What I tried
These are all from a separate program that imports the package, apart from the last two.
- 600 heaps of three repetitive texts (one twice, and once doubled inside another) went through eight rounds of searching and trimming, with phrases up to 2 KB, up to 3,000 roots and changing margins. The 30 million matches, the sizes and the roots' words agreed with a model that flags each byte.
- Near misses among up to 5 million texts or stretches, with phrases shorter than, as long as and far longer than each, took under 0.8 s in 100 MB.
- Filing 100,000 transcripts through one heap, with 1,000 quotations kept at a time, stayed at 5 to 6 MB resident. With just over half of a million texts kept, which is the tables' worst case, memory was well within README.md's bound.
- 200 tasks shared one heap through a port, adding, searching and collecting, and 20 of them panicked between calls. The others all read their own words, and the final size was exact.
- A 92 MB file with a byte-order mark, CR LF, combining accents and emoji was searched and trimmed to one match, which left 2 MB resident.
- The compiler refused to copy a heap through an array, `List.filled`, `Frozen`, a record's `..` or `tasks.isolated`, and to use lent words after a collection.
- The 60 tests that can run as JavaScript and as Wasm pass as both.
- bench/main.stet, scattered.stet and context.stet take about as long as they did before searching was added, as its ticket asks.

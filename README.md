# excerpts

A string heap for Stet programs that cut small excerpts from large texts. An excerpt shares its text's bytes, and the collector keeps only the stretches that live excerpts still cover, so one quotation can't hold a whole transcript.

Add it to your project with `stet add PATH/TO/THIS/FOLDER newsroom/excerpts`, put `may use Random` below its entry in package.stet, and then:

```stet
import newsroom/excerpts { StringHeap, Threshold }

fn main() {
  var heap = StringHeap.new()
  transcript = heap.add("Well, as I was saying, I never signed it. Is that thing on?")
  quote = heap.cut(transcript, 23, 41)

  // Name every excerpt that you still need. The transcript isn't one of them.
  report = heap.collect([quote], Threshold { bytes: 16, percent: 25 })

  Console.print(heap.get(quote) else panic("the quote was a root"))  // I never signed it.
  Console.print("{report.bytes_recovered} recovered, {heap.size} held")  // 41 recovered, 18 held
}
```

| Call | What it does |
|-|-|
| `StringHeap.new()` | Makes an empty heap. It's the only call that needs `Random`, so a heap can't be a field's default. |
| `add(text)` | Takes over a text, and returns an `Excerpt` of all of it. |
| `cut(excerpt, start, end)` | Returns an excerpt of an excerpt, without copying. The offsets are in bytes, from the start of the source. It fails with `:wrong_heap`, `:collected`, `:out_of_range` or `:splits_character`. |
| `get(excerpt)` | Lends its words, or returns none if it has been collected or is another heap's. `has` just says which. |
| `origin(excerpt)` | Says where it stood, as an `Origin` with a `source`, a `start` and an `end`. It returns none when `get` does. |
| `widen(excerpt, before, after)` | Returns a new excerpt with up to that many bytes of context on each side, without copying. It fails with `:wrong_heap`, `:collected`, or `:out_of_range` for a negative amount, in that order. |
| `search(phrase, limit)` | Returns a list of new excerpts, one for each place where the phrase occurs in the text that's still held, without copying. If you give a `limit`, it returns only the first that many. It never fails. |
| `collect(roots, min_saving, margin = 0)` | Frees every excerpt that isn't in `roots` and every text that they don't cover, trims the texts that are worth it, and returns a `Report`. It fails with `:wrong_heap` if a root is another heap's, or else with `:collected` if one is already gone. |
| `size` | The bytes of text held, with shared bytes counted once. |

An `Excerpt` is a small handle that you can copy and store anywhere. It stays the same when its bytes move.

An excerpt belongs to the heap that made it, wherever that heap is moved, and excerpts of different heaps are unequal. In any other heap it reads nothing, and `:wrong_heap` comes before every other problem, even if the excerpt is empty or collected. A heap can't be copied. Heaps are told apart by a random id, so the chance that two given heaps are confused is 1 in 2^63 - 1, which is less than 1 in 2^60.

demo/main.stet files three quotations from a 4 MB transcript. Build and run it with `stet build demo/main.stet -o tmp/demo && tmp/demo`.

## When a text is trimmed
A text that no root covers is always freed. Any other is trimmed to exactly its covered bytes, or not at all. It's trimmed when the whole text's saving:
- reaches both of the `Threshold`'s numbers: `bytes`, and `percent` of the text's size. Each is 0 if you leave it out.
- and is at least **16 bytes for each separate stretch that the trim adds,** since that's what the heap takes to remember one. The number added is how many the text would have afterward, less how many it has now, and an untrimmed text has one.

So if you keep every line of a transcript without its line break, the transcript stays whole, even with no threshold. If you then keep every other line, it's trimmed.

The `Report` has `bytes_recovered`, `bytes_copied`, `bytes_below_threshold`, `texts_trimmed`, `texts_freed` and `excerpts_freed`. Like `size`, it counts only text. `bytes_below_threshold` is the uncovered bytes that stayed for either reason, and you can still widen into them and search them.

## Origins and context
```stet
  var heap = StringHeap.new()
  transcript = heap.add("Well, as I was saying, I never signed it. Is that thing on?")
  quote = heap.cut(transcript, 23, 41)
  _ = heap.collect([quote], Threshold {}, margin: 8)

  // Only the margin is left, so this gets 8 bytes on each side.
  context = heap.widen(quote, 100, 100)
  Console.print(heap.get(context) else panic("it's new"))  // saying, I never signed it. Is that
  origin = heap.origin(context) else panic("it's new")
  Console.print("{origin.source == transcript}, {origin.start} to {origin.end}")  // true, 15 to 49
```

An origin's `source` is the handle that `add` returned, even if that has been collected since, and it keeps nothing alive. Its offsets are in bytes of the text as it was added.

Each side of a widening stops at its amount, at the end of the original text, at the first byte that has been trimmed away, and short of a character that wouldn't fit whole. Getting less isn't a failure, and `origin` says what you got. It uses whatever the heap still holds, so give collections a margin if you need context to be there.

With a `margin`, each root covers what widening it by that much on both sides would read, in the saving, the threshold and the report. **A margin applies to that collection alone,** so a later one without it trims the context away, and nothing brings that back. A margin's type, `Margin`, is any Int from 0 up. A negative one panics, so check a number from outside with `Margin.of`.

An empty excerpt has an origin but no context. Widening it gives another empty one at the same place, and it keeps no text alive at any margin.

## Searching
```stet
  var heap = StringHeap.new()
  transcript = heap.add("Well, as I was saying, I never signed it. Is that thing on?")
  for found in heap.search("as") {
    origin = heap.origin(found) else panic("it's new")
    // true, 6 to 8, and then true, 12 to 14
    Console.print("{origin.source == transcript}, {origin.start} to {origin.end}")
  }
```

A search looks through whatever the heap holds, whether that's there for an excerpt or a margin, is below the threshold, or hasn't been collected yet. The match is exact, byte for byte, and matches that overlap all count. Words that a trim has put side by side never match as one phrase. An empty phrase, or one that isn't there, gives an empty list.

Each place is listed once, in the order that the texts were added and then from first to last. A match is an ordinary excerpt, so it's gone after the next collection unless you name it as a root. To search for words that `get` lent you from the same heap, pass `copy words`.

**If someone else types the phrase, give the search a limit,** as in `heap.search(phrase, limit: 100)`. It returns that many matches from the start of the list, or all of them if there are fewer. It makes no other excerpts and stops once it has enough, so the matches that it leaves out cost nothing. To learn whether there are more, ask for one extra. A limit's type, `Limit`, is any Int from 0 up. A negative one panics, so check a number from outside with `Limit.of`.

## Memory
After a collection, the heap's own memory, beyond its texts, is at most **200 bytes for each excerpt, 320 for each text and 24 for each separate stretch that it still holds, plus 700 bytes**. There are never more texts than excerpts then. It doesn't matter which ones survived, how many there once were, or how gradually they went. A later collection doesn't visit what's gone either.

A trim never leaves a text with more memory than it had, apart from a fixed **40 bytes**. These figures are what the heap asks the allocator for, which may round a block up.

## What to watch for
- **A text's spare capacity stays with it** until it's trimmed or freed, and `size` doesn't count that. If you've shortened a Text with `truncate`, call its `shrink_to_fit` before you add it.
- **Every match is an excerpt,** which takes about 50 bytes in the heap until it's collected, and about 100 while the search runs. So without a limit, a search of a gigabyte for one letter can take several gigabytes.
- **Short texts that survive among freed ones hold the allocator's pages.** If you keep every hundredth of 2 million short texts, whole, about 70 MB stays resident for later allocations to use.
- **A trim that only just pays for its stretches can lose a little to the allocator's rounding.** With every gap at exactly 16 bytes, texts of 1 KB and of 100 KB took about a tenth more resident memory afterward, and one of 114 MB took 4 KB more.

## How it works
Marking gathers the live ranges of each text that might be trimmed. They're sorted, and those that overlap merge into one piece. If the saving is enough, for the threshold and for the stretches, the pieces are copied end to end into one new allocation, the excerpts are pointed at it, and the old one is freed. So while a text is being trimmed, it and its kept pieces are both in memory. If its gaps are too small, that's remembered, so the same excerpts aren't sorted again.

A trimmed text lists the seams between its stretches, and `widen` finds the nearest two by binary search. Each excerpt carries its own origin. A collection with a margin widens its roots, collects as usual and narrows them again. It has to count each text's cover afresh, as does the first collection after it, or after a widening or a match in that text.

A text also remembers its source and how much was trimmed away before each stretch, so a match has an origin even where no excerpt is left. A search reads one stretch at a time, and takes time in proportion to the bytes held, however long the phrase is and however its matches overlap.

A collection also closes the gaps in the heap's tables of excerpts and texts, and gives a table's memory back once it has halved. A handle holds a serial number and not a position, and a small directory leads from that to a bucket of one or two excerpts on average. If the survivors are bunched together, a bucket is larger, and takes a binary search.

bench/main.stet, built like the demo, took about this long on one core:

| Texts, all dropped | Live excerpts | Left | Trimming | Collecting again |
|-|-|-|-|-|
| 100 of 10 MB | 10,000 of 200 bytes | 2 MB | 22 ms | 0.2 ms |
| One of 1 GB | 1,000,000 of 100 bytes | 95 MB | 210 ms | 18 ms |
| One of 10 MB | 1,000,000 of 1,000 bytes, overlapping | 10 MB | 110 ms | 18 ms |
| 1,000,000 of 200 bytes | 1,000,000 of 50 bytes | 50 MB | 140 ms | 45 ms |

Those excerpts are named in the order that they were made. In bench/scattered.stet, a million shuffled survivors take about 80 ms to collect again, and as long to `get`. In bench/context.stet, a million stretches of one text take about 80 ms to collect with a margin, and 90 ms to widen. In bench/search.stet, a search takes about 12 ms to find one match in 100 MB, and 60 ms to find a million in 5 MB. With a limit of 100, a search of 100 MB for a space takes about 2 microseconds.

## What's proved
These hold for every heap, whatever calls built it. The claims are on `StringHeap` and its calls, and meaning.stet defines their terms.

**Origins**
- A live excerpt reads exactly what stood between its origin's offsets in the text that its source was added with, so words that were apart are never joined. Any other excerpt has no origin.
- An excerpt's origin never changes while it's live.
- `add` makes a new source, whose origin is all of its own text. A cut's origin is that range of the origin that it was cut from.

**Widening**
- Each side reaches as far as it can within its amount, without splitting a character or crossing a byte that has been trimmed away. An empty excerpt gives another empty one at the same place.
- The result is a new excerpt of the same source, which includes the one that you widened and shares its bytes. `size` stays the same, and every other excerpt reads as before.
- `widen` succeeds exactly when the excerpt is the heap's own and live and neither amount is negative, and otherwise names the right problem and changes nothing. It always ends.
- Only a collection can change how far an excerpt widens.

**Searching**
- Every match is a new excerpt that reads exactly the phrase.
- With no limit, a place is listed exactly when the phrase stood there in the text that was added, and the heap still holds all of those bytes. So a phrase that can be read in a live excerpt is never missed. An empty phrase has none.
- With a limit, just the first of those places are listed: there are never more than the limit, and one is left out only if that many are listed before it. A search makes no excerpt that it doesn't return.
- The matches are in the order that their texts were added, and then from first to last, and no place is listed twice.
- Every other excerpt reads as before, has the same origin and widens as far. `size` stays the same, and a search always ends.

**A collection**, where each root covers what widening it by the margin would read
- `collect` succeeds exactly when all its roots are the heap's own and live, and otherwise names the right problem and changes nothing. It always ends, and never panics once it has a valid margin and threshold.
- Every root reads exactly the same bytes afterward.
- Widening a root by no more than the margin gives the same origin afterward, and so the same words.
- Any two roots share just the bytes that they shared before, and `size` never rises. Nor does it with 16 bytes counted for each seam between two stretches, for the heap or for any text that's trimmed.
- A text that the roots partly cover is trimmed exactly when its saving reaches both of the threshold's numbers and is at least 16 bytes for each stretch that the trim adds, and then keeps only the covered bytes, each once. A text that they don't cover is freed.
- So with `Threshold {}`, `size` is at most the roots' lengths added up, plus twice the margin and 16 bytes for each. The first root in each text doesn't need those 16.
- Every excerpt that isn't a root is gone. It stays gone through all later calls on that heap, even when another takes its place.
- The heap's tables shrink with the roots. Those of excerpts and of texts are each left with at most one entry for each root, and the directory with at most one more than that.
- Every number in the `Report` is exact, and `bytes_recovered` is how much `size` fell.

**The other calls**
- `size` is always the sum of the sizes of the texts that the heap holds.
- `add` returns a new excerpt that reads the text, and `size` grows by the text's size.
- `cut` succeeds exactly when its source is the heap's own and live, and the range is valid, and otherwise names the right problem and changes nothing. The new excerpt reads that range from the source's own bytes, and `size` stays the same.
- After an `add` or a `cut`, every other excerpt reads as before.
- `get` returns words exactly when `has` is true. Neither it nor `origin` ever panics.
- An excerpt reads nothing in another heap, as long as the two heaps have different ids. A heap's id never changes.

**Where the proofs stop.** They count bytes of text, seams and entries in tables, so a small `size` doesn't prove that a heap uses little memory. They say nothing about allocations, spare capacity, time or running out of memory. They rely on the claims of Stet's own libraries, such as its sort, its bit set and its search for bytes. That two heaps have different ids rests on `Random`, so a fake one that repeats itself can confuse them.

## What's checked at run time
`add`, `cut`, `widen` and `search` panic if a heap runs out of its 2^63 serial numbers, and `add` does if `size` would pass 2^56. `cut`, `widen` and `search` are proved to have no panic outside the helper that numbers and stores the new excerpt. Your own code panics if it passes a negative margin or limit, or builds a `Threshold` whose `bytes` is outside 0 to 2^56 or whose `percent` is outside 0 to 100.

## What's only tested
- Heaps get different ids, and only `new` needs `Random` (tests/two_heaps.tests). A program that copies a heap doesn't compile (test/no-copies.sh).
- The memory of a trimmed or freed text really leaves the process (test/gives-memory-back.sh). For texts of a few megabytes or less, Stet's allocator takes a second or two to return it.
- `add`, `cut`, `widen`, `search` and `get` copy no text, a trim allocates its kept bytes once, and a text below the threshold isn't copied (tests/memory.tests).
- A trim allocates at most 40 bytes more than the text had, and a text whose gaps are too small isn't sorted again for the same roots (tests/memory.tests). Millions of excerpts with small gaps leave their text whole, and one survivor then holds only that text (test/small-gaps.sh).
- A search's memory follows the matches that it returns (tests/memory.tests), and it stops once it has enough: a thousand searches with a limit take under a second, in 100 MB or among a million texts or stretches (test/large-searches.sh).
- A refusal's message names a mistake that the call really made (tests/messages.tests).
- A table's memory follows its number of entries, and a text has room for just its own seams, which gives the bound above (compact_list.tests and excerpts.tests). A few survivors of millions of excerpts leave under 10 MB resident (test/tables-shrink.sh), and a later collection allocates only in proportion to its roots (tests/memory.tests).
- `add`, and the helper that it shares with `cut`, `widen` and `search`, don't panic for any other reason.
- The sizes in the table above run to the right result (test/real-size.sh). No test checks their times.
- Widening doesn't scan the stretches: a million widenings among a million of them take under 5 seconds, and one survivor of those leaves under 10 MB resident (test/many-stretches.sh).
- A search takes under 5 seconds in 100 MB, among a million texts or stretches, and with a million matches, even if they're long and overlap. One survivor of a million matches leaves under 10 MB resident (test/large-searches.sh).

As a check on the claims themselves, tests/model.tests compares the heap with a separate model that flags each byte, over random histories, of one heap and of several that are given each other's excerpts.

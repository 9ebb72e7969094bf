# excerpts

This package is for Stet programs that keep small pieces of large texts, such as a newsroom's tool that files quotations from interview transcripts. An excerpt shares its text's bytes, so cutting one copies nothing. When you drop the text, a collection keeps only the stretches that your excerpts still cover, so one quotation can't hold a whole transcript.

It's proved that an excerpt you keep always reads the same words, that a collection never makes the heap's `size` larger, and that a text is trimmed only when the saving reaches your threshold. Speed and real memory use are only tested.

## Keeping a quotation
Add the package to your project with `stet add PATH/TO/THIS/FOLDER newsroom/excerpts`, and put `may use Random` below its entry in package.stet. Then save this as src/main.stet, and run it with `stet run src/main.stet`.

```stet
import newsroom/excerpts { StringHeap, Threshold }

fn main() {
  var heap = StringHeap.new()
  transcript = heap.add("Well, as I was saying, I never signed it. Is that thing on?")
  quote = heap.cut(transcript, 23, 41)

  // Name every excerpt that you still need. The transcript isn't one of them.
  report = heap.collect([quote], Threshold { bytes: 16, percent: 25 })

  Console.print(heap.get(quote) else panic("the quote was kept"))
  Console.print("{report.bytes_recovered} bytes recovered, {heap.size} held")
}
```
```text
I never signed it.
41 bytes recovered, 18 held
```

demo/main.stet does the same for three quotations from a 4 MB transcript.

## Finding a phrase and its context
```stet
import newsroom/excerpts { StringHeap, Threshold }

fn main() {
  var heap = StringHeap.new()
  _ = heap.add("Well, as I was saying, I never signed it. Is that thing on?")
  matches = heap.search("never signed", limit: 10)

  // The margin keeps 10 bytes on each side of a match, and that's all that widening can reach.
  _ = heap.collect(matches, Threshold {}, margin: 10)
  for found in matches {
    context = heap.widen(found, 100, 100)
    origin = heap.origin(context) else panic("it's new")
    Console.print("{origin.start} to {origin.end}: {heap.get(context) else panic("it's new")}")
  }
}
```
```text
15 to 47: saying, I never signed it. Is th
```

## The calls
Texts are UTF-8, and every offset and amount is in bytes. An `Excerpt` is a small handle that you can copy and store anywhere. A heap can be moved, but not copied.

| Call | What it does |
|-|-|
| `StringHeap.new()` | Makes an empty heap. It's the only call that needs `Random`, so a heap can't be a field's default. |
| `add(text)` | Takes over a text, and returns an excerpt of all of it. |
| `cut(excerpt, start, end)` | Returns a new excerpt of that range, which counts from the start of the given one. |
| `get(excerpt)` | Lends its words, or returns none if it has been collected or is another heap's. `has` just says which. |
| `origin(excerpt)` | Says where it stood, as a `source`, a `start` and an `end`. It returns none when `get` does. |
| `widen(excerpt, before, after)` | Returns a new excerpt with up to that much context on each side. |
| `search(phrase)` or `search(phrase, limit)` | Returns a new excerpt for each place where the phrase occurs. The limit is optional. |
| `collect(roots, min_saving)` or `collect(roots, min_saving, margin)` | Keeps the excerpts in `roots`, frees the rest, and returns a `Report`. The margin is 0 if you leave it out. |
| `size` | Gives the bytes of text that are held, with shared bytes counted once. |

`cut`, `widen` and `collect` can fail, and then change nothing. They name the first of these problems that applies:
1. `:wrong_heap` means that another heap made the excerpt, or one of the roots.
2. `:collected` means that it's gone.
3. `:out_of_range` means that a cut isn't within its excerpt, or that an amount to widen by is negative.
4. `:splits_character` means that a cut starts or ends in the middle of a character.

## The rules
**Collecting.** Only `collect` frees or trims anything. Every excerpt that isn't a root is gone for good, including a match and the excerpt that a root was cut from. Each root reads the same words as before, and roots that overlapped still share their bytes.

**Trimming.** A text that no root covers is always freed. Any other is trimmed to exactly its covered bytes if it has some to save, and that text's whole saving meets both of these conditions. Otherwise it's left as it is.
- The saving reaches both of the `Threshold`'s numbers, which are `bytes` and a `percent` of the text's size. Each is 0 if you leave it out.
- The saving is at least 16 bytes for each separate stretch that the trim adds, since that's the cost of remembering one. An untrimmed text has one stretch, and a stretch that goes makes up for one that's added.

So if you keep every line of a transcript without its line break, it stays whole. Even so, a collection with `Threshold {}` leaves a `size` of at most the roots' lengths, plus twice the margin and 16 bytes for each.

**The report.** It has exact counts of `bytes_recovered`, `bytes_copied`, `bytes_below_threshold`, `texts_trimmed`, `texts_freed` and `excerpts_freed`. Like `size`, its bytes are only those of text. `bytes_below_threshold` counts the uncovered bytes that stayed because of either condition.

**Origins.** An excerpt reads exactly what stood between its origin's offsets in the text that you added, and its origin never changes. The `source` is the handle that `add` returned, even if that has been collected since. An origin keeps nothing alive.

**Widening.** It can use any bytes that the heap still holds. Each side stops at its amount, at the end of the original text, at the first byte that has been trimmed away, and short of a character that wouldn't fit whole. Getting less than you asked for isn't a failure.

**Margins.** With a margin, each root covers what widening it by that much on both sides would read, and that widening reads the same afterward. A margin applies to that collection alone, so a later one without it can trim the context away for good.

**Empty excerpts.** One has an origin but no context, so widening it gives another empty one at the same place. It keeps no text alive at any margin.

**Searching.** A search lists each place where the phrase stood and all its bytes are still held, whether or not an excerpt covers them. So a match never joins words that were apart, or two texts. The bytes have to be exactly the same, matches may overlap, and an empty phrase has none. Each place is listed once, in the order that the texts were added and then from first to last. With a limit, you get just the first of those, and no other excerpts are made.

## What to watch for
- **If someone else types the phrase, give the search a limit.** Each match takes about 50 bytes until it's collected, and about 100 during the search, so searching a gigabyte for one letter can take several gigabytes. To learn whether there are more matches, ask for one extra.
- **To search for words that `get` lent you** from the same heap, pass `copy words`.
- **A negative margin or limit panics,** so check a number from outside with `Margin.of` or `Limit.of`. So does a `Threshold` whose `bytes` is outside 0 to 2^56, or whose `percent` is outside 0 to 100.
- **A text's spare capacity stays with it** until it's trimmed or freed. If you've shortened a Text with `truncate`, call its `shrink_to_fit` before you add it.
- **Short texts that survive among freed ones aren't moved,** so they hold the allocator's pages. If you keep every hundredth of 2 million short texts, about 70 MB stays resident for later allocations to use.
- **A trim that only just pays for its stretches can lose a little to the allocator's rounding.** With every gap at exactly 16 bytes, texts of 1 KB and of 100 KB took about a tenth more resident memory afterward, and one of 114 MB took 4 KB more.

## What's proved
What "The rules" says about the calls' results is proved for every heap, whatever calls built it. It's also proved which excerpt each call returns, when it fails and with which problem, and that a failure changes nothing. The claims are on `StringHeap` and its calls, and meaning.stet defines their terms. They also show that:
- `add`, `cut`, `widen` and `search` never change what another excerpt reads or how far it widens.
- `size` is always the sum of the sizes of the texts that are held, and only `add` and `collect` change it.
- A collection never raises `size`, even with 16 bytes counted for each stretch after a text's first. It leaves no more texts or excerpts in the heap's tables than there are roots.
- `get`, `origin` and `collect` never panic, given a valid margin and threshold. `cut`, `widen` and `search` can only panic in the helper that numbers and stores a new excerpt. `widen`, `search` and `collect` always end.
- An excerpt reads nothing in a heap with a different id, and a heap's id never changes.

The proofs count bytes of text, stretches and entries in tables, and say nothing about allocations or time. They rely on the claims of Stet's own libraries, such as its sort, its bit set and its search for bytes.

Two limits are checked at run time. A heap panics if it uses up its 2^63 serial numbers for excerpts, or if its `size` would pass 2^56.

## What's only tested
`stet test --scripts` runs the tests, and the programs in bench/ at real sizes. One test compares the heap with a separate model over random histories, as a check on the claims themselves.

- **Heaps have different ids.** They're drawn at random, so two given heaps are confused with a chance of 1 in 2^63 - 1, or more if a fake `Random` repeats itself. A program that copies a heap doesn't compile.
- **Only a trim copies text.** It allocates the kept bytes once, and briefly holds them beside the old text. It never leaves a text with more memory than it had, apart from a fixed 40 bytes.
- **Memory follows what you keep.** After a collection, the heap asks the allocator for at most 200 bytes for each excerpt, 320 for each text and 24 for each stretch, plus 700, beyond the texts themselves. The rest really leaves the process, though that can take a second or two. A few survivors of millions of excerpts leave under 10 MB resident.
- **Work isn't repeated.** A collection doesn't visit what earlier ones freed, or sort the same roots again for a text whose gaps were too small.
- **Widening and searching stay fast.** A million widenings among a million stretches take under 5 seconds. So does a search of 100 MB, or of a million texts or stretches, or one with a million long matches that overlap. A search reads no further once it reaches its limit, and its memory follows the matches that it returns.
- **A refusal's message names a mistake that the call really made,** and neither `add` nor the helper that stores an excerpt panics except at the two limits above.

These times are from bench/collector.stet on one core, and no test checks them.

| Texts, all dropped | Live excerpts | Left | Trimming | Collecting again |
|-|-|-|-|-|
| 100 of 10 MB | 10,000 of 200 bytes | 2 MB | 22 ms | 0.2 ms |
| One of 1 GB | 1,000,000 of 100 bytes | 95 MB | 210 ms | 18 ms |
| One of 10 MB | 1,000,000 of 1,000 bytes, overlapping | 10 MB | 110 ms | 18 ms |
| 1,000,000 of 200 bytes | 1,000,000 of 50 bytes | 50 MB | 140 ms | 45 ms |

Those roots are named in the order that they were made, and a million shuffled ones take about 90 ms to collect again. To work on the package, start with AGENTS.md, which says where everything is.

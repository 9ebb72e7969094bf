# excerpts

A string heap for Stet programs that cut small excerpts from large texts. An excerpt shares its text's bytes, and the collector keeps only the stretches that live excerpts still cover, so one quotation can't hold a whole transcript.

Add it to your project with `stet add PATH/TO/THIS/FOLDER newsroom/excerpts`, and then:

```stet
import newsroom/excerpts { StringHeap, Threshold }

fn main() {
  var heap = StringHeap.new()
  transcript = heap.add("Well, as I was saying, I never signed it. Is that thing on?")
  quote = heap.cut(transcript, 23, 41)

  // Name every excerpt that you still need. The transcript isn't one of them.
  report = heap.collect([quote], Threshold { bytes: 16, percent: 25 })

  Console.print(heap.get(quote) else panic("the quote was a root"))  // I never signed it.
  Console.print("{report.bytes_recovered} recovered, {heap.size} held")  // 41 recovered, 18 held
}
```

| Call | What it does |
|-|-|
| `add(text)` | Takes over a text, and returns an `Excerpt` of all of it. |
| `cut(excerpt, start, end)` | Returns an excerpt of an excerpt, without copying. The offsets are in bytes, from the start of the source. It fails with `:collected`, `:out_of_range` or `:splits_character`. |
| `get(excerpt)` | Lends its words, or returns none if it has been collected. `has` just says which. |
| `collect(roots, min_saving)` | Frees every excerpt that isn't in `roots` and every text that they don't cover, trims the texts that are worth it, and returns a `Report`. It fails with `:collected` if a root is already gone. |
| `size` | The bytes of text held, with shared bytes counted once. |

An `Excerpt` is a small handle that you can copy and store anywhere. It stays the same when its bytes move. Use it only with the heap that made it: in another heap it may name someone else's words.

A text is trimmed when the saving reaches both of the `Threshold`'s numbers: `bytes`, and `percent` of the text's size. Each is 0 if you leave it out. The `Report` has `bytes_recovered`, `bytes_copied`, `bytes_below_threshold` (what a lower threshold would still recover), `texts_trimmed`, `texts_freed` and `excerpts_freed`.

demo/main.stet files three quotations from a 4 MB transcript. Build and run it with `stet build demo/main.stet -o tmp/demo && tmp/demo`.

## How it works
Marking gathers the live ranges of each text that might be trimmed. They're sorted, and those that overlap merge into one piece. If the saving is enough, the pieces are copied end to end into one new allocation, the excerpts are pointed at it, and the old one is freed. So while a text is being trimmed, it and its kept pieces are both in memory.

bench/main.stet, built like the demo, took about this long on one core:

| Texts, all dropped | Live excerpts | Left | Trimming | Collecting again |
|-|-|-|-|-|
| 100 of 10 MB | 10,000 of 200 bytes | 2 MB | 30 ms | 0.3 ms |
| One of 1 GB | 1,000,000 of 100 bytes | 95 MB | 500 ms | 30 ms |
| One of 10 MB | 1,000,000 of 1,000 bytes, overlapping | 10 MB | 200 ms | 30 ms |
| 1,000,000 of 200 bytes | 1,000,000 of 50 bytes | 50 MB | 230 ms | 70 ms |

## What's proved
These hold for every call that returns. That the heap's calls never panic is only tested.
- `add` returns an excerpt that reads the text, and `size` grows by the text's size.
- `cut` succeeds exactly when its source is live and the range is valid. The new excerpt reads that range, every other one reads as before, and `size` stays the same.
- `collect` succeeds exactly when all its roots are live, and never raises `size`. A `cut` or a `collect` that fails changes nothing.
- The threshold's test passes exactly when something is saved and the saving reaches both numbers. Measuring the saving, and acting on the answer, are only tested.
- The kept pieces of a text are together never larger than the text.

## What's only tested
- Live excerpts read the same bytes after a collection or an `add`, and collected ones never read anything again.
- Excerpts that overlapped still share their bytes, and a trimmed text keeps only what they cover.
- A text is trimmed exactly when its saving reaches the threshold.
- `size` and the `Report` are exact.

The tests compare the heap with a model that flags each byte, over random histories. They also pack every choice of three ranges in six bytes, ask the allocator what was copied, and run the sizes in the table above.

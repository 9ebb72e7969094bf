// A filing tool cuts quotations from a long transcript, and then drops the transcript.
import excerpts { Excerpt, Report, StringHeap, Threshold }

// Trim a text only to save at least 4 KB, and at least a quarter of it.
const worth_copying = Threshold { bytes: 4096, percent: 25 }

fn interview() -> Text {
  small_talk = "Well, as I was saying, it's a long story. ".repeat(50_000)
  "{small_talk}We knew the bridge was unsafe, and we opened it anyway. {small_talk}I resign."
}

fn quote(edit heap: StringHeap, source: Excerpt, words: Str) -> Excerpt {
  start = heap.get(source)?.find_bytes(words) else panic("the source has these words")
  heap.cut(source, start, start + words.size)
}

fn print_collection(title: Str, report: Report, heap: StringHeap) {
  recovered = report.bytes_recovered.with_commas()
  Console.print("{title}: recovered {recovered} bytes, and {heap.size.with_commas()} remain.")
}

fn main() {
  var heap = StringHeap.new()
  transcript = heap.add(interview())

  // The first two overlap, so they share "was unsafe" before and after the trim.
  headline = quote(edit heap, transcript, "We knew the bridge was unsafe")
  caption = quote(edit heap, transcript, "was unsafe, and we opened it anyway.")
  ending = quote(edit heap, transcript, "I resign.")

  while_open = heap.collect([transcript, headline, caption, ending], worth_copying)
  print_collection("With the transcript", while_open, heap)

  once_filed = heap.collect([headline, caption, ending], worth_copying)
  print_collection("Without it", once_filed, heap)

  for excerpt in [headline, caption, ending, transcript] {
    Console.print("> {heap.get(excerpt) else "(collected)"}")
  }
}

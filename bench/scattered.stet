// Times finding excerpts when their serial numbers have gaps, and they're asked for in any order.
// The survivors in main.stet were all made one after another, which is the directory's best case.
import excerpts { Excerpt, StringHeap, Threshold }
import random

const word_count = 2_000_000

data Word { excerpt: Excerpt, number: Size }

fn run(edit heap: StringHeap, words: [Word]) {
  roots = words.map(word => word.excerpt)
  start = Clock.monotonic()
  _ = heap.collect(roots, Threshold {})
  collected = Clock.monotonic()
  if not roots.all(root => heap.get(root)?.size == 7) { panic("an excerpt was lost") }
  Console.print("  collect again {(collected - start).ms()} ms")
  Console.print("  get them all {(Clock.monotonic() - collected).ms()} ms")

  for word in words {
    if heap.get(word.excerpt) != word.number.zero_pad(7) { panic("an excerpt changed") }
  }
}

fn main() {
  var rng = random.new(1), heap = StringHeap.new(), words = List<Word>()
  transcript =
    heap.add(List.filled_by(word_count, number => number.zero_pad(7).pad_end(24)).join(""))
  for number in 0..word_count {
    excerpt = heap.cut(transcript, 24 * number, 24 * number + 7)
    if rng.chance(0.5) { words.push(Word { excerpt, number }) }
  }

  _ = heap.collect(words.map(word => word.excerpt), Threshold {})
  if heap.size != 7 * words.size { panic("the text wasn't trimmed to its words") }

  Console.print("a random half of two million words, in order")
  run(edit heap, words)

  rng.shuffle(edit words)
  Console.print("the same, shuffled")
  run(edit heap, words)
}

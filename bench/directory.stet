// Times finding excerpts when their serial numbers have gaps, and they're asked for in any order.
// The survivors in collector.stet were all made one after another, which is the directory's best
// case.
import excerpts { Excerpt, StringHeap, Threshold }
import random
import ./support/harness { check, timed }

const word_count = 2_000_000

data Word { excerpt: Excerpt, number: Size }

fn run(edit heap: StringHeap, words: [Word]) {
  roots = words.map(word => word.excerpt)
  _ = timed("collect again", () => heap.collect(roots, Threshold {}))
  are_found = timed("get them all", () => roots.all(root => heap.get(root)?.size == 7))
  check(are_found, "every excerpt to be found")

  for word in words {
    check(heap.get(word.excerpt) == word.number.zero_pad(7), "every excerpt to read the same")
  }
}

fn main() {
  var rng = random.new(1), heap = StringHeap.new(), words = List<Word>()
  transcript =
    heap.add(List.filled_by(word_count, number => number.zero_pad(7).pad_end(24)).join(""))
  for number in 0..word_count {
    excerpt = heap.cut(transcript, 24 * number, 24 * number + 7)
    if rng.chance(0.5) { words.push(Word { excerpt, number }) }
  }

  _ = heap.collect(words.map(word => word.excerpt), Threshold {})
  check(heap.size == 7 * words.size, "the text to be trimmed to its words")

  Console.print("a random half of two million words, in order")
  run(edit heap, words)

  rng.shuffle(edit words)
  Console.print("the same, shuffled")
  run(edit heap, words)
}

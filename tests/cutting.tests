// Adding texts, cutting excerpts and reading them.
import excerpts { Origin, StringHeap }
import ./fixtures { words_around }

test "an excerpt shares its text's bytes, and counts from the start of its source" {
  var heap = StringHeap.new()
  transcript = heap.add("Well, I never said that.")
  quote = heap.cut(transcript, 6, 23)
  word = heap.cut(quote, 2, 7)
  expect heap.get(transcript) == "Well, I never said that."
  expect heap.get(quote) == "I never said that" and heap.get(word) == "never"
  expect heap.size == 24
}

test "a cut can't reach outside its source, even where the text goes on" {
  var heap = StringHeap.new()
  quote = heap.cut(heap.add("off the record"), 4, 7)
  (start, end) = each((-1, 2), (0, 4), (2, 1), (4, 4), (Int.min_value(), Int.max_value()))
  expect heap.cut(quote, start, end) fails :out_of_range
}

test "a cut can't split a character" {
  var heap = StringHeap.new()
  word = heap.add("café!")
  expect heap.cut(word, 0, 4) fails :splits_character
  expect heap.cut(word, 4, 6) fails :splits_character
  expect heap.cut(word, 4, 4) fails :splits_character
  accent = heap.cut(word, 3, 5)
  expect heap.get(accent) == "é"
}

test "texts and excerpts can be empty" {
  var heap = StringHeap.new()
  nothing_said = heap.cut(heap.add(""), 0, 0)
  pause = heap.cut(heap.add("um"), 2, 2)
  expect heap.get(nothing_said) == "" and heap.get(pause) == ""
}

test "a combining accent is a character of its own, in cuts and in widening" {
  var heap = StringHeap.new()
  source = heap.add("cafe\u{301}")
  expect heap.size == 6
  expect heap.cut(source, 0, 5) fails :splits_character

  word = heap.cut(source, 0, 4)
  expect heap.get(word) == "cafe" and words_around(edit heap, word, 0, 1) == "cafe"
  wider = heap.widen(word, 0, 2)
  expect heap.origin(wider) == Origin { source, start: 0, end: 6 }
}

test "an excerpt shares its text's bytes, and counts from the start of its source" {
  var heap = StringHeap.new()
  transcript = heap.add("Well, I never said that.")
  quote = heap.cut(transcript, 6, 23)
  word = heap.cut(quote, 2, 7)
  expect heap.get(transcript) == "Well, I never said that."
  expect heap.get(quote) == "I never said that" and heap.get(word) == "never"
  expect heap.size == 24
}

test "a cut can't reach outside its source, even where the text goes on" {
  var heap = StringHeap.new()
  quote = heap.cut(heap.add("off the record"), 4, 7)
  (start, end) = each((-1, 2), (0, 4), (2, 1), (4, 4), (Int.min_value(), Int.max_value()))
  expect heap.cut(quote, start, end) fails :out_of_range
}

test "a cut can't split a character" {
  var heap = StringHeap.new()
  word = heap.add("café!")
  expect heap.cut(word, 0, 4) fails :splits_character
  expect heap.cut(word, 4, 6) fails :splits_character
  expect heap.cut(word, 4, 4) fails :splits_character
  accent = heap.cut(word, 3, 5)
  expect heap.get(accent) == "é"
}

test "texts and excerpts can be empty" {
  var heap = StringHeap.new()
  nothing_said = heap.cut(heap.add(""), 0, 0)
  pause = heap.cut(heap.add("um"), 2, 2)
  expect heap.get(nothing_said) == "" and heap.get(pause) == ""
}

test "a collection frees what its roots don't name" {
  var heap = StringHeap.new()
  kept = heap.add("on the record")
  dropped = heap.add("off the record")
  quote = heap.cut(dropped, 0, 3)
  report = heap.collect([kept, kept])
  expect report == Report { excerpts_freed: 2, texts_freed: 1, bytes_recovered: 14 }
  expect heap.size == 13 and heap.get(kept) == "on the record"
  expect not heap.has(dropped) and heap.get(quote) is none
  expect heap.cut(quote, 0, 1) fails :collected
}

test "a collected excerpt doesn't read the one that takes its slot" {
  var heap = StringHeap.new()
  denial = heap.add("I deny it")
  _ = heap.collect([])
  confession = heap.add("I did it")
  expect confession.slot == denial.slot and heap.get(denial) is none
}

test "a root that was already collected stops the collection before it frees anything" {
  var heap = StringHeap.new()
  gone = heap.add("gone")
  _ = heap.collect([])
  root = heap.add("root")
  unnamed = heap.add("unnamed")
  expect heap.collect([root, gone]) fails :collected
  expect heap.get(unnamed) == "unnamed" and heap.size == 11
}

test "an empty excerpt keeps no text alive, and outlives the one that it was cut from" {
  var heap = StringHeap.new()
  pause = heap.cut(heap.add("a long silence"), 7, 7)
  expect heap.collect([pause]).texts_freed == 1
  expect heap.size == 0 and heap.get(pause) == ""

  // This text takes the freed one's position, and is too short to have a byte 7.
  _ = heap.add("no")
  shorter_pause = heap.cut(pause, 0, 0)
  expect heap.collect([pause, shorter_pause]).bytes_recovered == 2
  expect heap.get(pause) == "" and heap.get(shorter_pause) == ""
}

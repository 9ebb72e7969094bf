import sim
import ./tests/fixtures { any_saving }

test "an excerpt shares its text's bytes, and counts from the start of its source" {
  var heap = StringHeap.new()
  transcript = heap.add("Well, I never said that.")
  quote = heap.cut(transcript, 6, 23)
  word = heap.cut(quote, 2, 7)
  expect heap.get(transcript) == "Well, I never said that."
  expect heap.get(quote) == "I never said that" and heap.get(word) == "never"
  expect heap.size == 24
}

test "a cut can't reach outside its source, even where the text goes on" {
  var heap = StringHeap.new()
  quote = heap.cut(heap.add("off the record"), 4, 7)
  (start, end) = each((-1, 2), (0, 4), (2, 1), (4, 4), (Int.min_value(), Int.max_value()))
  expect heap.cut(quote, start, end) fails :out_of_range
}

test "a cut can't split a character" {
  var heap = StringHeap.new()
  word = heap.add("café!")
  expect heap.cut(word, 0, 4) fails :splits_character
  expect heap.cut(word, 4, 6) fails :splits_character
  expect heap.cut(word, 4, 4) fails :splits_character
  accent = heap.cut(word, 3, 5)
  expect heap.get(accent) == "é"
}

test "texts and excerpts can be empty" {
  var heap = StringHeap.new()
  nothing_said = heap.cut(heap.add(""), 0, 0)
  pause = heap.cut(heap.add("um"), 2, 2)
  expect heap.get(nothing_said) == "" and heap.get(pause) == ""
}

test "a collection frees what its roots don't name" {
  var heap = StringHeap.new()
  kept = heap.add("on the record")
  dropped = heap.add("off the record")
  quote = heap.cut(dropped, 0, 3)
  report = heap.collect([kept, kept], any_saving)
  expect report == Report { excerpts_freed: 2, texts_freed: 1, bytes_recovered: 14 }
  expect heap.size == 13 and heap.get(kept) == "on the record"
  expect not heap.has(dropped) and heap.get(quote) is none
  expect heap.cut(quote, 0, 1) fails :collected
}

test "a collected excerpt doesn't read the one that takes its slot" {
  var heap = StringHeap.new()
  denial = heap.add("I deny it")
  _ = heap.collect([], any_saving)
  _ = heap.add("I did it")
  expect heap.slots.items.size == 1 and heap.get(denial) is none
}

test "a root that was already collected stops the collection before it frees anything" {
  var heap = StringHeap.new()
  gone = heap.add("gone")
  _ = heap.collect([], any_saving)
  root = heap.add("root")
  unnamed = heap.add("unnamed")
  expect heap.collect([root, gone], any_saving) fails :collected
  expect heap.get(unnamed) == "unnamed" and heap.size == 11
}

test "an empty excerpt keeps no text alive, and outlives the one that it was cut from" {
  var heap = StringHeap.new()
  pause = heap.cut(heap.add("a long silence"), 7, 7)
  expect heap.collect([pause], any_saving).texts_freed == 1
  expect heap.size == 0 and heap.get(pause) == ""

  // This text takes the freed one's position, and is too short to have a byte 7.
  _ = heap.add("no")
  shorter_pause = heap.cut(pause, 0, 0)
  expect heap.collect([pause, shorter_pause], any_saving).bytes_recovered == 2
  expect heap.get(pause) == "" and heap.get(shorter_pause) == ""
}

test "a quotation doesn't hold its transcript" {
  var heap = StringHeap.new()
  transcript = heap.add("um ".repeat(1000) + "I did it." + " er".repeat(1000))
  quote = heap.cut(transcript, 3000, 3009)
  expect heap.collect([transcript, quote], any_saving) == Report {}

  report = heap.collect([quote], any_saving)
  expect report
    == Report { excerpts_freed: 1, texts_trimmed: 1, bytes_recovered: 6000, bytes_copied: 9 }
  expect heap.size == 9 and heap.get(quote) == "I did it."
}

test "excerpts that overlapped still share their bytes" {
  var heap = StringHeap.new()
  transcript = heap.add("Well, I never said that, did I?")
  late = heap.cut(transcript, 8, 23)
  early = heap.cut(transcript, 6, 18)
  inner = heap.cut(transcript, 8, 13)
  _ = heap.collect([late, inner, early, late], any_saving)
  expect heap.size == "I never said that".size
  expect heap.get(early) == "I never said" and heap.get(late) == "never said that"
  expect heap.get(inner) == "never"
}

test "a saving one byte short of the threshold leaves the text alone" {
  var heap = StringHeap.new()
  quote = heap.cut(heap.add("0123456789"), 2, 8)
  report = heap.collect([quote], each(Threshold { bytes: 5 }, Threshold { percent: 41 }))
  expect report == Report { excerpts_freed: 1, bytes_below_threshold: 4 } and heap.size == 10

  expect heap.collect([quote], Threshold { bytes: 4, percent: 40 }).bytes_recovered == 4
  expect heap.size == 6 and heap.get(quote) == "234567"
}

test "each text has to reach the threshold by itself, but an unused one is always freed" {
  var heap = StringHeap.new()
  a = heap.cut(heap.add("aaaa"), 0, 1)
  b = heap.cut(heap.add("bbbb"), 0, 1)
  c = heap.cut(heap.add("cccccc"), 0, 1)
  _ = heap.add("d")
  report = heap.collect([a, b, c], Threshold { bytes: 5 })
  expect report.texts_trimmed == 1 and report.texts_freed == 1
  expect report.bytes_recovered == 6 and report.bytes_below_threshold == 6
}

test "a trimmed text can be cut and trimmed again" {
  var heap = StringHeap.new()
  transcript = heap.add("¿Sí? No, de ninguna manera. Quizá mañana.")
  first = heap.cut(transcript, 0, 6)
  last = heap.cut(transcript, 30, 45)
  expect heap.collect([first, last], any_saving).texts_trimmed == 1

  // The two pieces are neighbors now, but neither excerpt can reach into the other.
  expect heap.cut(first, 0, 7) fails :out_of_range
  word = heap.cut(last, 7, 14)
  _ = heap.collect([word], any_saving)
  expect heap.get(word) == "mañana" and heap.size == 7
}

test "a steady turnover of transcripts doesn't grow the tables" {
  var heap = StringHeap.new()
  for _ in 0..200 {
    quote = heap.cut(heap.add("the latest interview"), 4, 10)
    _ = heap.collect([quote], any_saving)
    expect heap.size == 6 and heap.slots.items.size == 1 and heap.texts.items.size == 1
  }
}

test "each problem says what went wrong" {
  expect Problem.all.map(problem => "{problem}") == [
    "the excerpt belongs to another heap",
    "the excerpt has been collected",
    "the range isn't within the excerpt, or an amount is negative",
    "the range starts or ends in the middle of a character",
  ]
}

test "excerpts are found across gaps of any size in their serial numbers" {
  var heap = StringHeap.new(), kept = List<Excerpt>(), gone = List<Excerpt>()
  gap = each(0, 1, 2, 1000, 1 << 62)
  for number in 0..40 {
    if number == 20 {
      // This stands for excerpts that were made and collected.
      heap.next_serial += gap
      heap.directory = Directory(heap.slots.items, heap.next_serial)
    }

    gone.push(heap.add("gone"))
    kept.push(heap.add("{number}"))
    if number % 7 == 0 { _ = heap.collect(kept, any_saving) }
  }

  _ = heap.collect(kept, any_saving)
  kept.push(heap.add("40"))
  for number, excerpt in kept { expect heap.get(excerpt) == "{number}" }
  expect not gone.any(excerpt => heap.has(excerpt))
}

// README.md's bound is four places in each table, as compact_list.tests checks, and one bucket.
test "a slot takes 48 bytes, a text 80, a seam 16 and a bucket 8" {
  var slots = List<Slot>(), texts = List<Stored>(), seams = List<Seam>(), starts = List<Size>()
  expect sim.bytes_allocated(() => slots.reserve(1000)) == 48_000
  expect sim.bytes_allocated(() => texts.reserve(1000)) == 80_000
  expect sim.bytes_allocated(() => seams.reserve(1000)) == 16_000
  expect sim.bytes_allocated(() => starts.reserve(1000)) == 8000
}

// Seams that were kept for stretches that are gone, or with room to spare, would break that bound.
test "a text has a place for each seam between the stretches that it holds, and no more" {
  var heap = StringHeap.new()
  transcript = heap.add("word".pad_end(20).repeat(100))
  words = List.filled_by(100, i => heap.cut(transcript, 20 * i, 20 * i + 4))
  _ = heap.collect(words, any_saving)

  kept = each(100, 34, 2, 1)
  _ = heap.collect(words[..kept], any_saving)
  expect heap.texts.at(0).seams.items().size == kept - 1
  if edit heap.texts.at(0).seams.boxed is some(seams) {
    expect kept > 1 and sim.bytes_allocated(() => seams.value.push(seams.value[0])) > 0
  }
}

test "a text knows where each of its stretches stood, even one that no excerpt covers" {
  var heap = StringHeap.new()
  _ = heap.add("No comment.")
  denial = heap.add("I did not, at any time, take the money")
  (did, money) = (heap.cut(denial, 2, 5), heap.cut(denial, 33, 38))
  _ = heap.collect([heap.cut(denial, 1, 9), heap.cut(denial, 29, 38), did, money], any_saving)
  expect heap.size == 17
  _ = heap.collect([did, money], any_saving)
  _ = heap.collect([each(did, money)], Threshold { bytes: 100 })

  stored = heap.texts.at(0)
  expect stored.text == "didmoney" and stored.source == denial.serial
  expect stored.stretch_at(2) == Stretch { start: 0, end: 3, dropped: 2 }
  expect stored.stretch_at(3) == Stretch { start: 3, end: 8, dropped: 30 }
}

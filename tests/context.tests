// Where a quotation stood, and what was said around it.
import excerpts { Origin, Report, StringHeap, Threshold }
import ./fixtures { any_saving, file_interview, interview, words_around }

const largest = Int.max_value()

test "an origin is in the text as it was added, through any cuts and trims" {
  var heap = StringHeap.new()
  (source, quote) = file_interview(edit heap)
  word = heap.cut(quote, 2, 7)
  expect heap.get(word) == "never" and heap.origin(word) == Origin { source, start: 25, end: 30 }
  expect heap.origin(source) == Origin { source, start: 0, end: 59 }

  _ = heap.collect([quote, word], any_saving)
  _ = heap.collect([word], any_saving)
  expect heap.size == 5 and heap.origin(word) == Origin { source, start: 25, end: 30 }
  expect heap.origin(quote) is none and heap.origin(source) is none

  ending = heap.cut(word, 1, 5)
  expect heap.get(ending) == "ever" and heap.origin(ending) == Origin { source, start: 26, end: 30 }

  again = heap.add(interview)
  expect heap.origin(again)?.source == again and again != source
}

test "an empty excerpt's origin outlives its text" {
  var heap = StringHeap.new()
  (source, quote) = file_interview(edit heap)
  _ = heap.collect([quote], any_saving)
  pause = heap.cut(quote, 18, 18)
  silence = heap.add("")
  _ = heap.collect([pause, silence], any_saving)
  _ = heap.add("This takes the freed text's place.")

  shorter_pause = heap.cut(pause, 0, 0)
  expect heap.origin(each(pause, shorter_pause)) == Origin { source, start: 41, end: 41 }
  expect heap.origin(silence) == Origin { source: silence, start: 0, end: 0 }
}

test "widening makes an ordinary excerpt of a quotation and its context" {
  var heap = StringHeap.new(), other = StringHeap.new()
  (source, quote) = file_interview(edit heap)
  wider = heap.widen(quote, 8, 3)
  expect heap.get(wider) == "saying, I never signed it. Is"
  expect heap.origin(wider) == Origin { source, start: 15, end: 44 }
  expect words_around(edit heap, quote, largest, largest) == interview

  same = heap.widen(quote, 0, 0)
  expect heap.get(same) == "I never signed it." and same != quote
  (before, after) = each((-1, 0), (0, -1), (Int.min_value(), largest))
  expect heap.widen(quote, before, after) fails :out_of_range
  expect heap.size == 59

  _ = heap.collect([wider], any_saving)
  expect heap.size == 29
  expect heap.widen(quote, before, after) fails :collected
  expect other.widen(quote, before, after) fails :wrong_heap
}

test "widening never joins words that were apart" {
  var heap = StringHeap.new()
  denial = heap.add("I did not, at any time, take the money")
  first = heap.cut(denial, 0, 6)
  last = heap.cut(denial, 24, 38)
  _ = heap.collect([first, last], any_saving)
  expect heap.size == 20
  expect words_around(edit heap, first, 100, 100) == "I did "
  expect words_around(edit heap, last, 100, 100) == "take the money"

  // The two touch where they're stored, and a second trim copies them as one piece.
  did = heap.cut(first, 2, 6)
  verb = heap.cut(last, 0, 4)
  _ = heap.collect([did, verb], any_saving)
  expect words_around(edit heap, did, 100, 100) == "did "
  expect words_around(edit heap, verb, 100, 100) == "take"
}

test "widening reaches into a neighbor that really was one" {
  var heap = StringHeap.new()
  denial = heap.add("I did not take the money")
  first = heap.cut(denial, 0, 6)
  _ = heap.collect([first, heap.cut(denial, 6, 10)], any_saving)
  expect words_around(edit heap, first, 100, 100) == "I did not "
}

test "widening stops short of a character that wouldn't fit whole" {
  var heap = StringHeap.new()
  source = heap.add("é€no🎙!")
  word = heap.cut(source, 5, 7)
  expect words_around(edit heap, word, 2, 3) == "no"

  wider = heap.widen(word, 4, 4)
  expect heap.get(wider) == "€no🎙" and heap.origin(wider) == Origin { source, start: 2, end: 11 }
}

test "an empty excerpt has no context" {
  var heap = StringHeap.new()
  source = heap.add(interview)
  pause = heap.cut(source, 23, 23)
  if each(false, true) { _ = heap.collect([pause], any_saving) }

  wider = heap.widen(pause, 10, 10)
  expect heap.get(wider) == "" and heap.origin(wider) == Origin { source, start: 23, end: 23 }
  expect heap.widen(pause, 0, -1) fails :out_of_range
}

test "bytes that were below the threshold count as covered once a widened root has them" {
  var heap = StringHeap.new()
  (_, quote) = file_interview(edit heap)
  expect heap.collect([quote], Threshold { bytes: 42 }).bytes_below_threshold == 41

  (amount, uncovered) = each((8, 25), (largest, 0))
  roots = [quote, heap.widen(quote, amount, amount)]
  expect heap.collect(roots, Threshold { bytes: 42 }) == Report { bytes_below_threshold: uncovered }
}

test "a margin keeps context, and contexts that overlap are stored once" {
  var heap = StringHeap.new()
  denial = heap.add("I did not, at any time, take the money")
  roots = [heap.cut(denial, 0, 6), heap.cut(denial, 24, 38)]
  margin = each(1, 9, 10, largest)
  report = heap.collect(roots, any_saving, margin)
  if margin == 1 {
    expect heap.size == 22 and words_around(edit heap, roots[0], 100, 100) == "I did n"
  } else {
    expect heap.size == 38 and report == Report { excerpts_freed: 1 }
  }
}

test "a smaller margin trims further, and a larger one brings nothing back" {
  var heap = StringHeap.new()
  (source, quote) = file_interview(edit heap)
  expect heap.collect([quote], any_saving, margin: 8)
    == Report { excerpts_freed: 1, texts_trimmed: 1, bytes_recovered: 25, bytes_copied: 34 }
  expect heap.size == 34
  expect heap.collect([quote], any_saving, margin: 8) == Report {}
  expect heap.collect([quote], any_saving, margin: 20) == Report {}
  expect heap.collect([quote], any_saving, margin: 3)
    == Report { texts_trimmed: 1, bytes_recovered: 10, bytes_copied: 24 }

  wider = heap.widen(quote, 100, 100)
  expect heap.get(wider) == "g, I never signed it. Is"
  expect heap.origin(wider) == Origin { source, start: 20, end: 44 }

  _ = heap.collect([quote], any_saving)
  expect heap.size == 18 and heap.get(quote) == "I never signed it."
  expect heap.origin(quote) == Origin { source, start: 23, end: 41 }
}

test "a margin counts toward the threshold" {
  var heap = StringHeap.new()
  (_, quote) = file_interview(edit heap)
  expect heap.collect([quote], Threshold { bytes: 26 }, margin: 8)
    == Report { excerpts_freed: 1, bytes_below_threshold: 25 }

  wider = heap.widen(quote, 8, 8)
  expect heap.get(wider) == "saying, I never signed it. Is that"
  expect heap.collect([quote, wider], Threshold { bytes: 26 })
    == Report { bytes_below_threshold: 25 }
  expect heap.collect([quote, wider], Threshold { bytes: 25 }).texts_trimmed == 1
  expect heap.size == 34
}

test "a margin applies to one collection, even if nothing else changes" {
  var heap = StringHeap.new()
  (_, quote) = file_interview(edit heap)
  for (margin, uncovered) in [(0, 41), (8, 25), (0, 41), (largest, 0), (0, 41)] {
    report = heap.collect([quote], Threshold { bytes: 42 }, margin)
    expect report.bytes_below_threshold == uncovered
  }
}

test "a margin keeps only whole characters" {
  var heap = StringHeap.new()
  word = heap.cut(heap.add("é€no🎙!"), 5, 7)
  _ = heap.collect([word], any_saving, margin: 4)
  expect heap.size == 9 and words_around(edit heap, word, 4, 4) == "€no🎙"
}

test "an empty excerpt keeps no text alive at any margin" {
  var heap = StringHeap.new()
  source = heap.add(interview)
  pause = heap.cut(source, 23, 23)
  expect heap.collect([pause], any_saving, each(10, largest)).texts_freed == 1
  expect heap.size == 0 and heap.origin(pause) == Origin { source, start: 23, end: 23 }
}

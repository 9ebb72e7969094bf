// When a text is trimmed: its saving has to reach the threshold, and be 16 bytes for each stretch
// that the trim adds.
import excerpts { Origin, Report, StringHeap, Threshold }
import ./fixtures { any_saving, file_interview, interview, words_around }

test "a saving one byte short of the threshold leaves the text alone" {
  var heap = StringHeap.new()
  quote = heap.cut(heap.add("0123456789"), 2, 8)
  report = heap.collect([quote], each(Threshold { bytes: 5 }, Threshold { percent: 41 }))
  expect report == Report { excerpts_freed: 1, bytes_below_threshold: 4 } and heap.size == 10

  expect heap.collect([quote], Threshold { bytes: 4, percent: 40 }).bytes_recovered == 4
  expect heap.size == 6 and heap.get(quote) == "234567"
}

test "each text has to reach the threshold by itself, but an unused one is always freed" {
  var heap = StringHeap.new()
  a = heap.cut(heap.add("aaaa"), 0, 1)
  b = heap.cut(heap.add("bbbb"), 0, 1)
  c = heap.cut(heap.add("cccccc"), 0, 1)
  _ = heap.add("d")
  report = heap.collect([a, b, c], Threshold { bytes: 5 })
  expect report.texts_trimmed == 1 and report.texts_freed == 1
  expect report.bytes_recovered == 6 and report.bytes_below_threshold == 6
}

test "a later percentage is of the trimmed text's size" {
  var heap = StringHeap.new()
  (source, quote) = file_interview(edit heap)
  _ = heap.collect([quote], any_saving)
  expect heap.size == 18

  words = heap.cut(quote, 2, 14)
  expect heap.collect([words], Threshold { percent: 34 })
    == Report { excerpts_freed: 1, bytes_below_threshold: 6 }
  expect heap.collect([words], Threshold { percent: 33 })
    == Report { texts_trimmed: 1, bytes_recovered: 6, bytes_copied: 12 }
  expect heap.size == 12 and heap.get(words) == "never signed"
  expect heap.origin(words) == Origin { source, start: 25, end: 37 }
}

test "a trimmed text can be cut and trimmed again" {
  var heap = StringHeap.new()
  transcript = heap.add("¿Sí? No, de ninguna manera. Quizá mañana.")
  first = heap.cut(transcript, 0, 6)
  last = heap.cut(transcript, 30, 45)
  expect heap.collect([first, last], any_saving).texts_trimmed == 1

  // The two pieces are neighbors now, but neither excerpt can reach into the other.
  expect heap.cut(first, 0, 7) fails :out_of_range
  word = heap.cut(last, 7, 14)
  _ = heap.collect([word], any_saving)
  expect heap.get(word) == "mañana" and heap.size == 7
}

// Keeps the interview's first 21 bytes, and those from `start` on.
fn recovered_and_left(start: Size, margin: Size) -> (Int, Int, Int) {
  var heap = StringHeap.new()
  source = heap.add(interview)
  report = heap.collect([heap.cut(source, 0, 21), heap.cut(source, start, 59)], any_saving, margin)
  (report.bytes_recovered, report.bytes_below_threshold, heap.size)
}

test "a second stretch has to save 16 bytes, after the margins" {
  expect recovered_and_left(37, 0) == (16, 0, 43)
  expect recovered_and_left(36, 0) == (0, 15, 59)
  expect recovered_and_left(37, 1) == (0, 14, 59)
}

test "a trim that leaves one stretch only has to save a byte" {
  var heap = StringHeap.new()
  quote = heap.cut(heap.add(interview), 0, 58)
  expect heap.collect([quote], any_saving).bytes_recovered == 1
}

test "the whole text's saving counts, and only the stretches that are added cost anything" {
  var heap = StringHeap.new()
  source = heap.add(interview)
  (i, word) = (heap.cut(source, 23, 24), heap.cut(source, 25, 30))
  _ = heap.collect([i, word], any_saving)
  wider = heap.widen(i, 100, 100)
  expect heap.size == 6 and heap.get(wider) == "I" and heap.search("Inever").is_empty()

  report = heap.collect([heap.cut(word, 0, 1), heap.cut(word, 2, 5)], any_saving)
  expect report.bytes_recovered == 2 and heap.size == 4
}

test "excerpts that touch across a seam are still two stretches" {
  var heap = StringHeap.new()
  source = heap.add(interview)
  (i, word) = (heap.cut(source, 23, 24), heap.cut(source, 25, 30))
  _ = heap.collect([i, word], any_saving)

  report = heap.collect([i, heap.cut(word, 0, 1), heap.cut(word, 2, 5)], any_saving)
  expect report == Report { excerpts_freed: 1, bytes_below_threshold: 1 }
}

test "a gap that's too small to trim can be widened into and searched" {
  var heap = StringHeap.new()
  denial = heap.add("I did not take the money")
  (first, last) = (heap.cut(denial, 0, 6), heap.cut(denial, 10, 24))
  expect heap.collect([first, last], any_saving)
    == Report { excerpts_freed: 1, bytes_below_threshold: 4 }
  expect heap.collect([first, last], any_saving) == Report { bytes_below_threshold: 4 }

  wider = heap.widen(first, 100, 100)
  expect heap.size == 24 and heap.get(wider) == "I did not take the money"
  expect heap.search("did not").size == 1
  expect heap.collect([last], any_saving).bytes_recovered == 10 and heap.size == 14
}

test "a text that was left for its small gaps is trimmed once they're filled" {
  var heap = StringHeap.new()
  denial = heap.add("I did not take the money")
  (first, last) = (heap.cut(denial, 0, 6), heap.cut(denial, 10, 18))
  expect heap.collect([first, last], any_saving).bytes_below_threshold == 10

  report = match each(0..3) {
    0 => heap.collect([first, last], any_saving, margin: 2)
    1 => heap.collect([first, last, heap.widen(first, 0, 4)], any_saving)
    else => heap.collect([first, last, heap.search("not ")[0]], any_saving)
  }

  expect report.texts_trimmed == 1 and report.bytes_below_threshold == 0
}

test "a third stretch has to save another 16 bytes" {
  var heap = StringHeap.new()
  source = heap.add(interview)
  (start, expected) = each((54, (32, 0, 27)), (53, (0, 31, 59)))
  roots = [heap.cut(source, 0, 4), heap.cut(source, 23, 41), heap.cut(source, start, 59)]
  report = heap.collect(roots, any_saving)
  expect (report.bytes_recovered, report.bytes_below_threshold, heap.size) == expected
}

test "a stretch that goes pays for one that's added" {
  var heap = StringHeap.new()
  source = heap.add(interview)
  (well, quote) = (heap.cut(source, 0, 4), heap.cut(source, 23, 41))
  expect heap.collect([well, quote, heap.cut(source, 54, 59)], any_saving).bytes_recovered == 32

  (i, rest) = (heap.cut(quote, 0, 1), heap.cut(quote, 2, 18))
  expect heap.collect([i, rest, well], any_saving).bytes_recovered == 6 and heap.size == 21
  expect words_around(edit heap, i, 100, 100) == "I"
  expect words_around(edit heap, rest, 100, 100) == "never signed it."
}

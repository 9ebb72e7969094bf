// Where a quotation stood, and what was said around it.
import excerpts { Excerpt, Origin, Report, StringHeap, Threshold }

const interview = "Well, as I was saying, I never signed it. Is that thing on?"
const any_saving = Threshold {}

// Returns the transcript, and "I never signed it."
fn file_interview(edit heap: StringHeap) -> (Excerpt, Excerpt) {
  transcript = heap.add(interview)
  (transcript, heap.cut(transcript, 23, 41))
}

test "an origin is in the text as it was added, through any cuts and trims" {
  var heap = StringHeap.new()
  (source, quote) = file_interview(edit heap)
  word = heap.cut(quote, 2, 7)
  expect heap.get(word) == "never" and heap.origin(word) == Origin { source, start: 25, end: 30 }
  expect heap.origin(source) == Origin { source, start: 0, end: 59 }

  _ = heap.collect([quote, word], any_saving)
  _ = heap.collect([word], any_saving)
  expect heap.size == 5 and heap.origin(word) == Origin { source, start: 25, end: 30 }
  expect heap.origin(quote) is none and heap.origin(source) is none

  ending = heap.cut(word, 1, 5)
  expect heap.get(ending) == "ever" and heap.origin(ending) == Origin { source, start: 26, end: 30 }

  again = heap.add(interview)
  expect heap.origin(again)?.source == again and again != source
}

test "an empty excerpt's origin outlives its text" {
  var heap = StringHeap.new()
  (source, quote) = file_interview(edit heap)
  _ = heap.collect([quote], any_saving)
  pause = heap.cut(quote, 18, 18)
  silence = heap.add("")
  _ = heap.collect([pause, silence], any_saving)
  _ = heap.add("This takes the freed text's place.")

  shorter_pause = heap.cut(pause, 0, 0)
  expect heap.origin(each(pause, shorter_pause)) == Origin { source, start: 41, end: 41 }
  expect heap.origin(silence) == Origin { source: silence, start: 0, end: 0 }
}

test "another heap's excerpt has no origin" {
  var a = StringHeap.new(), b = StringHeap.new()
  denial = a.add("I deny it")
  _ = b.add("I did it")
  expect b.origin(denial) is none
}

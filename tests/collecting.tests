// What a collection keeps and frees.
import excerpts { Origin, Report, StringHeap }
import ./fixtures { any_saving }

test "a collection frees what its roots don't name" {
  var heap = StringHeap.new()
  kept = heap.add("on the record")
  dropped = heap.add("off the record")
  quote = heap.cut(dropped, 0, 3)
  report = heap.collect([kept, kept], any_saving)
  expect report == Report { excerpts_freed: 2, texts_freed: 1, bytes_recovered: 14 }
  expect heap.size == 13 and heap.get(kept) == "on the record"
  expect not heap.has(dropped) and heap.get(quote) is none
  expect heap.cut(quote, 0, 1) fails :collected
}

test "a root that was already collected stops the collection before it frees anything" {
  var heap = StringHeap.new()
  gone = heap.add("gone")
  _ = heap.collect([], any_saving)
  root = heap.add("root")
  unnamed = heap.add("unnamed")
  expect heap.collect([root, gone], any_saving) fails :collected
  expect heap.get(unnamed) == "unnamed" and heap.size == 11
}

test "an empty excerpt keeps no text alive, and outlives the one that it was cut from" {
  var heap = StringHeap.new()
  pause = heap.cut(heap.add("a long silence"), 7, 7)
  expect heap.collect([pause], any_saving).texts_freed == 1
  expect heap.size == 0 and heap.get(pause) == ""

  // This text takes the freed one's position, and is too short to have a byte 7.
  _ = heap.add("no")
  shorter_pause = heap.cut(pause, 0, 0)
  expect heap.collect([pause, shorter_pause], any_saving).bytes_recovered == 2
  expect heap.get(pause) == "" and heap.get(shorter_pause) == ""
}

test "an empty text is freed even while it's a root, and is still its own source" {
  var heap = StringHeap.new()
  silence = heap.add("")
  expect heap.collect([silence], any_saving) == Report { texts_freed: 1 }
  expect heap.get(silence) == ""
  expect heap.origin(silence) == Origin { source: silence, start: 0, end: 0 }
  expect heap.collect([silence], any_saving) == Report {}
}

test "a quotation doesn't hold its transcript" {
  var heap = StringHeap.new()
  transcript = heap.add("um ".repeat(1000) + "I did it." + " er".repeat(1000))
  quote = heap.cut(transcript, 3000, 3009)
  expect heap.collect([transcript, quote], any_saving) == Report {}

  report = heap.collect([quote], any_saving)
  expect report
    == Report { excerpts_freed: 1, texts_trimmed: 1, bytes_recovered: 6000, bytes_copied: 9 }
  expect heap.size == 9 and heap.get(quote) == "I did it."
}

test "excerpts that overlapped still share their bytes" {
  var heap = StringHeap.new()
  transcript = heap.add("Well, I never said that, did I?")
  late = heap.cut(transcript, 8, 23)
  early = heap.cut(transcript, 6, 18)
  inner = heap.cut(transcript, 8, 13)
  _ = heap.collect([late, inner, early, late], any_saving)
  expect heap.size == "I never said that".size
  expect heap.get(early) == "I never said" and heap.get(late) == "never said that"
  expect heap.get(inner) == "never"
}

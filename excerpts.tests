// The heap's private tables and their layout. What a user can see is tested in tests/.
import sim
import ./tests/fixtures { any_saving }

test "a collected excerpt doesn't read the one that takes its slot" {
  var heap = StringHeap.new()
  denial = heap.add("I deny it")
  _ = heap.collect([], any_saving)
  _ = heap.add("I did it")
  expect heap.slots.items.size == 1 and heap.get(denial) is none
}

test "a steady turnover of transcripts doesn't grow the tables" {
  var heap = StringHeap.new()
  for _ in 0..200 {
    quote = heap.cut(heap.add("the latest interview"), 4, 10)
    _ = heap.collect([quote], any_saving)
    expect heap.size == 6 and heap.slots.items.size == 1 and heap.texts.items.size == 1
  }
}

test "excerpts are found across gaps of any size in their serial numbers" {
  var heap = StringHeap.new(), kept = List<Excerpt>(), gone = List<Excerpt>()
  gap = each(0, 1, 2, 1000, 1 << 62)
  for number in 0..40 {
    if number == 20 {
      // This stands for excerpts that were made and collected.
      heap.next_serial += gap
      heap.directory = Directory(heap.slots.items, heap.next_serial)
    }

    gone.push(heap.add("gone"))
    kept.push(heap.add("{number}"))
    if number % 7 == 0 { _ = heap.collect(kept, any_saving) }
  }

  _ = heap.collect(kept, any_saving)
  kept.push(heap.add("40"))
  for number, excerpt in kept { expect heap.get(excerpt) == "{number}" }
  expect not gone.any(excerpt => heap.has(excerpt))
}

// README.md's bound is four places in each table, as compact_list.tests checks, and one bucket.
test "a slot takes 48 bytes, a text 80, a seam 16 and a bucket 8" {
  var slots = List<Slot>(), texts = List<Stored>(), seams = List<Seam>(), starts = List<Size>()
  expect sim.bytes_allocated(() => slots.reserve(1000)) == 48_000
  expect sim.bytes_allocated(() => texts.reserve(1000)) == 80_000
  expect sim.bytes_allocated(() => seams.reserve(1000)) == 16_000
  expect sim.bytes_allocated(() => starts.reserve(1000)) == 8000
}

// Seams that were kept for stretches that are gone, or with room to spare, would break that bound.
test "a text has a place for each seam between the stretches that it holds, and no more" {
  var heap = StringHeap.new()
  transcript = heap.add("word".pad_end(20).repeat(100))
  words = List.filled_by(100, i => heap.cut(transcript, 20 * i, 20 * i + 4))
  _ = heap.collect(words, any_saving)

  kept = each(100, 34, 2, 1)
  _ = heap.collect(words[..kept], any_saving)
  expect heap.texts.at(0).seams.items().size == kept - 1
  if edit heap.texts.at(0).seams.boxed is some(seams) {
    expect kept > 1 and sim.bytes_allocated(() => seams.value.push(seams.value[0])) > 0
  }
}

test "a text knows where each of its stretches stood, even one that no excerpt covers" {
  var heap = StringHeap.new()
  _ = heap.add("No comment.")
  denial = heap.add("I did not, at any time, take the money")
  (did, money) = (heap.cut(denial, 2, 5), heap.cut(denial, 33, 38))
  _ = heap.collect([heap.cut(denial, 1, 9), heap.cut(denial, 29, 38), did, money], any_saving)
  expect heap.size == 17
  _ = heap.collect([did, money], any_saving)
  _ = heap.collect([each(did, money)], Threshold { bytes: 100 })

  stored = heap.texts.at(0)
  expect stored.text == "didmoney" and stored.source == denial.serial
  expect stored.stretch_at(2) == Stretch { start: 0, end: 3, dropped: 2 }
  expect stored.stretch_at(3) == Stretch { start: 3, end: 8, dropped: 30 }
}

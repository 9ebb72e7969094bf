// A heap's `size` is its own count, so these tests ask the allocator what was really copied.
import excerpts { Excerpt, StringHeap, Threshold }
import sim

const transcript_size = 1_000_000

// Enough for the tables and the marks of a few dozen excerpts.
const bookkeeping = 10_000

test "adding, cutting and reading copy no text" {
  var heap = StringHeap.new(), text = "x".repeat(transcript_size)
  allocated = sim.bytes_allocated(() => {
    quote = heap.cut(heap.add(replace(edit text, "")), 1, transcript_size)
    expect heap.get(quote)?.size == transcript_size - 1
  })

  expect allocated < bookkeeping
}

test "a trim copies overlapping excerpts once, and a refused one copies nothing" {
  var heap = StringHeap.new()
  transcript = heap.add("x".repeat(transcript_size))
  quotes = List.filled_by(21, i => heap.cut(transcript, i * 1000, i * 1000 + 280_000))

  expect bytes_allocated_to_collect(edit heap, quotes, Threshold { percent: 71 }) < bookkeeping
  allocated = bytes_allocated_to_collect(edit heap, quotes, Threshold { percent: 70 })
  expect 300_000 <= allocated < 300_000 + bookkeeping
  expect bytes_allocated_to_collect(edit heap, quotes, Threshold {}) < bookkeeping
}

fn bytes_allocated_to_collect(
  edit heap: StringHeap,
  roots: [Excerpt],
  min_saving: Threshold,
) -> Int {
  sim.bytes_allocated(() => { _ = heap.collect(roots, min_saving) })
}

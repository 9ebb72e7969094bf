// A heap's `size` is its own count, so these tests ask the allocator what was really copied.
import excerpts { Excerpt, StringHeap, Threshold }
import random
import sim
import ./fixtures { any_saving }

const transcript_size = 1_000_000

// Enough for the tables and the marks of a few dozen excerpts.
const bookkeeping = 10_000

const never_reached = Threshold { percent: 100 }

test "adding, cutting, widening and reading copy no text" {
  var heap = StringHeap.new(), text = "x".repeat(transcript_size)
  allocated = sim.bytes_allocated(() => {
    quote = heap.cut(heap.add(replace(edit text, "")), 1, transcript_size)
    expect heap.get(quote)?.size == transcript_size - 1
    wider = heap.widen(quote, 1, 1)
    expect heap.get(wider)?.size == transcript_size
  })

  expect allocated < bookkeeping
}

test "a search copies neither the text nor the phrase" {
  var heap = StringHeap.new()
  _ = heap.add("x".repeat(transcript_size))
  phrase = "x".repeat(transcript_size - 9)
  expect sim.bytes_allocated(() => { expect heap.search(phrase).size == 10 }) < bookkeeping
}

test "a page of the spaces in 100 MB takes under a megabyte" {
  var heap = StringHeap.new()
  _ = heap.add("Well, as I was saying, I never signed it.\n".repeat(2_400_000))
  expect sim.bytes_allocated(() => { expect heap.search(" ", limit: 100).size == 100 }) < 1_000_000
}

test "a search's memory follows its matches, and not its limit or what it leaves out" (seed: u32) {
  var rng = random.new(seed), heap = StringHeap.new()
  for _ in 0..1 + rng.below(3) { _ = heap.add("no, ".repeat(rng.below(1 << rng.below(13)))) }
  phrase = "no, ".repeat(1 + rng.below(3))
  limit = if rng.chance(0.2) { Int.max_value() } else { rng.below(1 << rng.below(10)) }

  var count = 0
  allocated = sim.bytes_allocated(() => { count = heap.search(phrase, limit).size })
  expect count <= limit and allocated <= 500 * count
}

test "a trim copies overlapping excerpts once, and a refused one copies nothing" {
  var heap = StringHeap.new()
  transcript = heap.add("x".repeat(transcript_size))
  quotes = List.filled_by(21, i => heap.cut(transcript, i * 1000, i * 1000 + 280_000))

  expect bytes_allocated_to_collect(edit heap, quotes, Threshold { percent: 71 }) < bookkeeping
  allocated = bytes_allocated_to_collect(edit heap, quotes, Threshold { percent: 70 })
  expect 300_000 <= allocated < 300_000 + bookkeeping
  expect bytes_allocated_to_collect(edit heap, quotes, any_saving) < bookkeeping
}

// Sorting its ranges again would take a list of them.
test "a text whose gaps are too small to trim isn't sorted again for the same roots" {
  var heap = StringHeap.new()
  _ = heap.add("the ".repeat(5000))
  words = heap.search("the")
  expect heap.collect(words, any_saving).bytes_below_threshold == 5000
  expect bytes_allocated_to_collect(edit heap, words, any_saving) < bookkeeping
}

// The box for a text's seams takes 24 bytes, and a Text's memory is rounded up to a multiple of 16.
const fixed_amount = 40

// All that a trim allocates stays with the text, in place of what the last trim allocated.
test "no trim leaves a text with more memory than it had, whatever its gaps" (seed: u32) {
  var rng = random.new(seed), heap = StringHeap.new(), held = 1 + rng.below(2000)
  var roots: List<Excerpt> = [heap.add("x".repeat(held))]
  for _ in 0..6 {
    widest_gap = rng.below(40)
    roots = roots.flat_map(root => cut_apart(edit heap, edit rng, root, widest_gap))
    _ = heap.collect(roots, never_reached)

    // Each of these has one excerpt to free, so they do the same work apart from the trim.
    _ = heap.cut(roots[0], 0, 1)
    marking = bytes_allocated_to_collect(edit heap, roots, never_reached)
    _ = heap.cut(roots[0], 0, 1)
    size = heap.size
    trimming = bytes_allocated_to_collect(edit heap, roots, any_saving) - marking
    if heap.size == size {
      expect trimming == 0
    } else {
      expect heap.size <= trimming <= held + fixed_amount
      held = trimming
    }
  }
}

// Returns at least one piece of the excerpt.
fn cut_apart(
  edit heap: StringHeap,
  edit rng: random.Rng,
  whole: Excerpt,
  widest_gap: Size,
) -> List<Excerpt> {
  size = heap.get(whole)?.size else panic("it's a root")
  var pieces = List<Excerpt>(), start = 0
  while start < size {
    end = start + 1 + rng.below(min(size - start, 100))
    pieces.push(heap.cut(whole, start, end))
    start = end + rng.below(widest_gap + 1)
  }

  pieces
}

// A collection's marks are as long as the tables that it walks, so this measures its work too.
test "a collection costs nothing for what's long gone, whichever excerpts survived" (seed: u32) {
  var rng = random.new(seed), heap = StringHeap.new(), roots = List<Excerpt>()
  for _ in 0..5 {
    for _ in 0..rng.below(300) {
      remark = heap.add("No comment.")
      roots.push(if rng.chance(0.5) { remark } else { heap.cut(remark, 0, rng.below(3)) })
    }

    rng.shuffle(edit roots)
    roots.truncate(roots.size >> rng.below(8))
    _ = heap.collect(roots, any_saving)
    expect bytes_allocated_to_collect(edit heap, roots, any_saving) <= 64 * (roots.size + 1)
  }
}

fn bytes_allocated_to_collect(
  edit heap: StringHeap,
  roots: [Excerpt],
  min_saving: Threshold,
) -> Int {
  sim.bytes_allocated(() => { _ = heap.collect(roots, min_saving) })
}

// Times margins and widening in a text of a million stretches, and checks that the seams between
// them leave the process when the stretches do.
import excerpts { Excerpt, Origin, StringHeap, Threshold }
import ./resident { wait_for_resident }

const cut_count = 1_000_000

// Scanning the stretches for each widening would take minutes.
const widening_limit = 5s

// Returns the last cut. The list of the others is dropped.
fn file_and_widen(edit heap: StringHeap, source: Excerpt) -> Excerpt {
  cuts = List.filled_by(cut_count, i => heap.cut(source, 25 * i, 25 * i + 4))
  for stage in ["trim with a margin", "collect again"] {
    start = Clock.monotonic()
    _ = heap.collect(cuts, Threshold {}, margin: 2)
    Console.print("  {stage} {(Clock.monotonic() - start).ms()} ms")
    if heap.size != 7_999_998 { panic("the margins weren't kept exactly") }
  }

  start = Clock.monotonic()
  for i, cut in cuts {
    wider = heap.widen(cut, 100, 100)
    words = if i == 0 { "word w" } else { "d word w" }
    origin = Origin { source, start: max(25 * i - 2, 0), end: 25 * i + 6 }
    if heap.get(wider) != words or heap.origin(wider) != origin { panic("a context is wrong") }
  }

  elapsed = Clock.monotonic() - start
  Console.print("  widen them all {elapsed.ms()} ms")
  if elapsed > widening_limit { panic("widening took too long") }
  cuts[cut_count - 1]
}

fn main() {
  var heap = StringHeap.new()
  source = heap.add("word ".repeat(5_000_000))
  last = file_and_widen(edit heap, source)

  _ = heap.collect([last], Threshold {})
  wait_for_resident("the last word", resident => resident < 10_000_000)
  origin = Origin { source, start: 24_999_975, end: 24_999_979 }
  if heap.size != 4 or heap.origin(last) != origin { panic("the last word changed") }
}

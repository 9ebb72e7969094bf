// Times margins and widening in a text of a million stretches, and checks that the seams between
// them leave the process when the stretches do.
import excerpts { Excerpt, Origin, StringHeap, Threshold }
import ./support/harness { check, timed, wait_for_resident }

const cut_count = 1_000_000

// Scanning the stretches for each widening would take minutes.
const widening_limit = 5s

fn check_contexts(edit heap: StringHeap, source: Excerpt, cuts: [Excerpt]) {
  for i, cut in cuts {
    wider = heap.widen(cut, 100, 100)
    words = if i == 0 { "word w" } else { "d word w" }
    origin = Origin { source, start: max(25 * i - 2, 0), end: 25 * i + 6 }
    check(
      heap.get(wider) == words and heap.origin(wider) == origin,
      "each context to stop at its margin",
    )
  }
}

// Returns the last cut. The list of the others is dropped.
fn file_and_widen(edit heap: StringHeap, source: Excerpt) -> Excerpt {
  cuts = List.filled_by(cut_count, i => heap.cut(source, 25 * i, 25 * i + 4))
  for stage in ["trim with a margin", "collect again"] {
    _ = timed(stage, () => heap.collect(cuts, Threshold {}, margin: 2))
    check(heap.size == 7_999_998, "just the margins to be kept")
  }

  timed("widen them all", () => check_contexts(edit heap, source, cuts), widening_limit)
  cuts[cut_count - 1]
}

fn main() {
  var heap = StringHeap.new()
  source = heap.add("word ".repeat(5_000_000))
  last = file_and_widen(edit heap, source)

  _ = heap.collect([last], Threshold {})
  wait_for_resident("the last word", resident => resident < 10_000_000)
  origin = Origin { source, start: 24_999_975, end: 24_999_979 }
  check(heap.size == 4 and heap.origin(last) == origin, "the last word to stay")
}

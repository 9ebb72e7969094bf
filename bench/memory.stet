// Checks that a dropped transcript's memory really leaves the process. A heap's `size` is its own
// count, and would fall even if a trimmed text kept its old allocation. So this measures the
// resident memory, while the heap and its quotations are still in use.
import excerpts { Excerpt, StringHeap, Threshold }
import ./support/harness { check, wait_for_resident }

const total_size = 200_000_000

// Enough for the program itself, and for the tables of 20,000 texts.
const overhead = 30_000_000

// Each transcript is held, trimmed to its second half, and then trimmed again or freed.
fn run(text_size: Int) {
  Console.print("texts of {text_size.with_commas()} bytes")
  var heap = StringHeap.new(), halves = List<Excerpt>(), quotes = List<Excerpt>()
  for number in 0..total_size / text_size {
    half = heap.cut(heap.add("I did it. ".repeat(text_size / 10)), text_size / 2, text_size)
    halves.push(half)
    if number % 2 == 0 { quotes.push(heap.cut(half, 0, 9)) }
  }

  _ = heap.collect(halves + quotes, Threshold { percent: 51 })
  wait_for_resident("below the threshold", resident => resident >= total_size)

  _ = heap.collect(halves + quotes, Threshold { percent: 50 })
  wait_for_resident("halved", resident => resident < total_size / 2 + overhead)

  _ = heap.collect(quotes, Threshold {})
  wait_for_resident("only quotations", resident => resident < overhead)

  check(quotes.all(quote => heap.get(quote) == "I did it."), "every excerpt to read the same")
}

// Each remark has a place in both of the heap's tables, and either table alone is well over
// `overhead`. No one collection frees as much as half of them.
fn run_gradual_release() {
  Console.print("two million remarks, dropped a third at a time")
  var heap = StringHeap.new()
  var remarks = List.filled_by(2_000_000, _ => heap.add("No comment."))
  wait_for_resident("all held", resident => resident >= 4 * overhead)

  while remarks.size > 1 {
    remarks = copy remarks[..remarks.size * 2 / 3]
    _ = heap.collect(remarks, Threshold {})
  }

  wait_for_resident("only the first", resident => resident < overhead)
  check(heap.get(remarks[0]) == "No comment.", "every excerpt to read the same")
}

fn main() {
  // The allocator treats huge, large and small blocks differently.
  for text_size in [100_000_000, 4_000_000, 10_000] { run(text_size) }
  run_gradual_release()
}

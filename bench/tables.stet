// Checks that the heap's tables follow what it still holds, whichever excerpts survive. Each case
// makes millions of excerpts, keeps a few, and measures the resident memory while they're in use.
import excerpts { Excerpt, Report, StringHeap, Threshold }
import ./support/harness { check, timed, wait_for_resident }

const word_count = 5_000_000
const remark_count = 2_000_000

// Enough for the program itself and a few thousand excerpts.
const limit = 10_000_000

// Cuts each four-letter word of a transcript in order, and returns those that `is_wanted` picks.
fn cut_words(edit heap: StringHeap, source: Excerpt, is_wanted: fn(Int) -> Bool) -> List<Excerpt> {
  var wanted = List<Excerpt>()
  for i in 0..word_count {
    word = heap.cut(source, 5 * i, 5 * i + 4)
    if is_wanted(i) { wanted.push(word) }
  }

  wanted
}

fn keep_last_word() {
  var heap = StringHeap.new()
  transcript = heap.add("word ".repeat(word_count))
  [first, second_to_last, last] = cut_words(
    edit heap,
    transcript,
    i => i == 0 or i >= word_count - 2,
  ) else panic("three words were picked")
  expected = Report {
    excerpts_freed: 5_000_000,
    texts_trimmed: 1,
    bytes_recovered: 24_999_996,
    bytes_copied: 4,
  }

  check(heap.collect([last], Threshold {}) == expected, "all but one word to be recovered")
  wait_for_resident("the last word", resident => resident < limit)
  check(heap.size == 4 and heap.get(last) == "word", "the last word to stay")

  _ = timed("collect again", () => heap.collect([last], Threshold {}))

  // New excerpts now fill every place that the old ones had.
  _ = cut_words(edit heap, heap.add("else ".repeat(word_count)), _ => false)
  for gone in [transcript, first, second_to_last] {
    check(heap.get(gone) is none, "a collected excerpt to read nothing")
    _ = heap.cut(gone, 0, 1) catch :collected { continue }
    panic("a collected excerpt was cut")
  }

  check(heap.get(last) == "word", "the last word to outlast a new transcript")
}

fn keep_every_thousandth_word() {
  var heap = StringHeap.new()
  words = cut_words(edit heap, heap.add("word ".repeat(word_count)), i => i % 1000 == 999)
  _ = heap.collect(words, Threshold {})
  wait_for_resident("every thousandth word", resident => resident < limit)
  check(
    heap.size == 20_000 and words.count(word => heap.get(word) == "word") == 5000,
    "5,000 words",
  )
}

fn keep_last_remark() {
  var heap = StringHeap.new()
  for _ in 1..remark_count { _ = heap.add("No comment.") }
  last = heap.add("No comment.")
  expected = Report {
    excerpts_freed: 1_999_999,
    texts_freed: 1_999_999,
    bytes_recovered: 21_999_989,
  }

  check(heap.collect([last], Threshold {}) == expected, "all but one remark to be freed")
  wait_for_resident("the last remark", resident => resident < limit)
  check(heap.size == 11 and heap.get(last) == "No comment.", "the last remark to stay")
}

fn drop_oldest_remarks_gradually() {
  var heap = StringHeap.new()
  var remarks = List.filled_by(remark_count, _ => heap.add("No comment."))
  while remarks.size > 1 {
    remarks = copy remarks[remarks.size.ceil_div(3)..]
    _ = heap.collect(remarks, Threshold {})
  }

  wait_for_resident("the last remark, a third at a time", resident => resident < limit)
  check(heap.size == 11 and heap.get(remarks[0]) == "No comment.", "the last remark to stay")
}

fn main() {
  keep_last_word()
  keep_every_thousandth_word()
  keep_last_remark()
  drop_oldest_remarks_gradually()
}

// Checks that memory really leaves the process: that of trimmed and freed texts, and that of the
// tables, whichever excerpts survive. It also checks that no text is trimmed at a loss. A heap's
// `size` is its own count, and would fall even if nothing were given back. So this measures the
// resident memory, while the survivors are in use.
import excerpts { Excerpt, Report, StringHeap, Threshold }
import ./support/harness { check, timed, wait_for_resident }

const word_count = 5_000_000
const remark_count = 2_000_000
const total_size = 200_000_000

// Enough for the program itself and a few thousand excerpts.
const overhead = 10_000_000

// Enough for the program itself, and for the tables of 20,000 texts.
const texts_overhead = 30_000_000

const line = "Well, as I was saying, I never signed it.\n"
const line_count = 2_000_000

// Millions of excerpts with small gaps between them mustn't have their text trimmed at a loss.
fn lines_without_breaks() {
  var heap = StringHeap.new()
  source = heap.add(line.repeat(line_count))
  lines = List.filled_by(line_count, i => heap.cut(source, 42 * i, 42 * i + 41))
  megabyte = Threshold { bytes: 1_000_000 }
  for (name, excerpts_freed) in [("every line", 1), ("collect again", 0)] {
    report = timed(name, () => heap.collect(lines, megabyte))
    check(
      report == (Report { excerpts_freed, bytes_below_threshold: 2_000_000 })
        and heap.size == 84_000_000,
      "the line breaks to stay",
    )
  }

  even_lines = List.filled_by(line_count / 2, i => lines[2 * i])
  report = timed("every other line", () => heap.collect(even_lines, megabyte))
  check(
    report.bytes_recovered == 43_000_000 and heap.size == 41_000_000,
    "the odd lines to be trimmed",
  )

  check(even_lines.all(cut => heap.get(cut) == line[..41]), "every line to read the same")
}

// Returns the first match. The list of the others is dropped.
fn keep_every_match(edit heap: StringHeap) -> Excerpt {
  matches = heap.search("the")
  report = timed("every match", () => heap.collect(matches, Threshold { bytes: 16, percent: 25 }))
  check(
    report == (Report { excerpts_freed: 1, bytes_below_threshold: 5_000_000 }),
    "the spaces to stay",
  )

  matches[0]
}

fn words_without_spaces() {
  var heap = StringHeap.new()
  _ = heap.add("the ".repeat(5_000_000))
  first = keep_every_match(edit heap)

  report = heap.collect([first], Threshold { bytes: 20_000_000 })
  check(report.bytes_below_threshold == 19_999_997, "the text to be left whole")
  wait_for_resident("the first match", resident => resident < 30_000_000)

  _ = heap.collect([first], Threshold {})
  check(heap.size == 3 and heap.get(first) == "the", "the first match not to hold its transcript")
}

// Cuts each four-letter word of a transcript in order, and returns those that `is_wanted` picks.
fn cut_words(edit heap: StringHeap, source: Excerpt, is_wanted: fn(Int) -> Bool) -> List<Excerpt> {
  var wanted = List<Excerpt>()
  for i in 0..word_count {
    word = heap.cut(source, 5 * i, 5 * i + 4)
    if is_wanted(i) { wanted.push(word) }
  }

  wanted
}

fn keep_last_word() {
  var heap = StringHeap.new()
  transcript = heap.add("word ".repeat(word_count))
  [first, second_to_last, last] = cut_words(
    edit heap,
    transcript,
    i => i == 0 or i >= word_count - 2,
  ) else panic("three words were picked")
  expected = Report {
    excerpts_freed: 5_000_000,
    texts_trimmed: 1,
    bytes_recovered: 24_999_996,
    bytes_copied: 4,
  }

  check(heap.collect([last], Threshold {}) == expected, "all but one word to be recovered")
  wait_for_resident("the last word", resident => resident < overhead)
  check(heap.size == 4 and heap.get(last) == "word", "the last word to stay")

  _ = timed("collect again", () => heap.collect([last], Threshold {}))

  // New excerpts now fill every place that the old ones had.
  _ = cut_words(edit heap, heap.add("else ".repeat(word_count)), _ => false)
  for gone in [transcript, first, second_to_last] {
    check(heap.get(gone) is none, "a collected excerpt to read nothing")
    _ = heap.cut(gone, 0, 1) catch :collected { continue }
    panic("a collected excerpt was cut")
  }

  check(heap.get(last) == "word", "the last word to outlast a new transcript")
}

fn keep_every_thousandth_word() {
  var heap = StringHeap.new()
  words = cut_words(edit heap, heap.add("word ".repeat(word_count)), i => i % 1000 == 999)
  _ = heap.collect(words, Threshold {})
  wait_for_resident("every thousandth word", resident => resident < overhead)
  check(
    heap.size == 20_000 and words.count(word => heap.get(word) == "word") == 5000,
    "5,000 words",
  )
}

fn keep_last_remark() {
  var heap = StringHeap.new()
  for _ in 1..remark_count { _ = heap.add("No comment.") }
  last = heap.add("No comment.")
  expected = Report {
    excerpts_freed: 1_999_999,
    texts_freed: 1_999_999,
    bytes_recovered: 21_999_989,
  }

  check(heap.collect([last], Threshold {}) == expected, "all but one remark to be freed")
  wait_for_resident("the last remark", resident => resident < overhead)
  check(heap.size == 11 and heap.get(last) == "No comment.", "the last remark to stay")
}

type End = first | last

// Each remark has a place in both of the heap's tables, and either table alone is well over
// `overhead`. No one collection frees as much as half of them.
fn drop_remarks_gradually(survivor: End) {
  var heap = StringHeap.new()
  var remarks = List.filled_by(remark_count, _ => heap.add("No comment."))
  wait_for_resident("every remark", resident => resident >= 120_000_000)

  while remarks.size > 1 {
    kept = remarks.size * 2 / 3
    remarks = match survivor {
      :first => copy remarks.first_items(kept)
      :last => copy remarks.last_items(kept)
    }

    _ = heap.collect(remarks, Threshold {})
  }

  wait_for_resident("the {survivor} remark, a third at a time", resident => resident < overhead)
  check(heap.size == 11 and heap.get(remarks[0]) == "No comment.", "the {survivor} remark to stay")
}

// Each transcript is held, trimmed to its second half, and then trimmed again or freed.
fn trim_and_free(text_size: Int) {
  Console.print("texts of {text_size.with_commas()} bytes")
  var heap = StringHeap.new(), halves = List<Excerpt>(), quotes = List<Excerpt>()
  for number in 0..total_size / text_size {
    half = heap.cut(heap.add("I did it. ".repeat(text_size / 10)), text_size / 2, text_size)
    halves.push(half)
    if number % 2 == 0 { quotes.push(heap.cut(half, 0, 9)) }
  }

  _ = heap.collect(halves + quotes, Threshold { percent: 51 })
  wait_for_resident("below the threshold", resident => resident >= total_size)

  _ = heap.collect(halves + quotes, Threshold { percent: 50 })
  wait_for_resident("halved", resident => resident < total_size / 2 + texts_overhead)

  _ = heap.collect(quotes, Threshold {})
  wait_for_resident("only quotations", resident => resident < texts_overhead)

  check(quotes.all(quote => heap.get(quote) == "I did it."), "every excerpt to read the same")
}

fn main() {
  lines_without_breaks()
  words_without_spaces()
  keep_last_word()
  keep_every_thousandth_word()
  keep_last_remark()
  for survivor in End.all { drop_remarks_gradually(survivor) }

  // The allocator treats huge, large and small blocks differently.
  for text_size in [100_000_000, 4_000_000, 10_000] { trim_and_free(text_size) }
}

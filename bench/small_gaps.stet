// Checks that millions of excerpts with small gaps between them don't have their text trimmed at a
// loss.
import excerpts { Excerpt, Report, StringHeap, Threshold }
import ./support/harness { check, timed, wait_for_resident }

const line = "Well, as I was saying, I never signed it.\n"
const line_count = 2_000_000

fn lines_without_breaks() {
  var heap = StringHeap.new()
  source = heap.add(line.repeat(line_count))
  lines = List.filled_by(line_count, i => heap.cut(source, 42 * i, 42 * i + 41))
  megabyte = Threshold { bytes: 1_000_000 }
  for (name, excerpts_freed) in [("every line", 1), ("collect again", 0)] {
    report = timed(name, () => heap.collect(lines, megabyte))
    check(
      report == (Report { excerpts_freed, bytes_below_threshold: 2_000_000 })
        and heap.size == 84_000_000,
      "the line breaks to stay",
    )
  }

  even_lines = List.filled_by(line_count / 2, i => lines[2 * i])
  report = timed("every other line", () => heap.collect(even_lines, megabyte))
  check(
    report.bytes_recovered == 43_000_000 and heap.size == 41_000_000,
    "the odd lines to be trimmed",
  )

  check(even_lines.all(cut => heap.get(cut) == line[..41]), "every line to read the same")
}

// Returns the first match. The list of the others is dropped.
fn keep_every_match(edit heap: StringHeap) -> Excerpt {
  matches = heap.search("the")
  report = timed("every match", () => heap.collect(matches, Threshold { bytes: 16, percent: 25 }))
  check(
    report == (Report { excerpts_freed: 1, bytes_below_threshold: 5_000_000 }),
    "the spaces to stay",
  )

  matches[0]
}

fn words_without_spaces() {
  var heap = StringHeap.new()
  _ = heap.add("the ".repeat(5_000_000))
  first = keep_every_match(edit heap)

  report = heap.collect([first], Threshold { bytes: 20_000_000 })
  check(report.bytes_below_threshold == 19_999_997, "the text to be left whole")
  wait_for_resident("the first match", resident => resident < 30_000_000)

  _ = heap.collect([first], Threshold {})
  check(heap.size == 3 and heap.get(first) == "the", "the first match not to hold its transcript")
}

fn main() {
  lines_without_breaks()
  words_without_spaces()
}

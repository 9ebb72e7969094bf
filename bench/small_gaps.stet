// Checks that millions of excerpts with small gaps between them don't have their text trimmed at a
// loss.
import excerpts { Excerpt, Report, StringHeap, Threshold }
import ./resident { wait_for_resident }

const line = "Well, as I was saying, I never signed it.\n"
const line_count = 2_000_000

fn timed_collect(
  edit heap: StringHeap,
  name: Str,
  roots: [Excerpt],
  min_saving: Threshold,
) -> Report {
  start = Clock.monotonic()
  report = heap.collect(roots, min_saving)
  Console.print("  {name} {(Clock.monotonic() - start).ms()} ms")
  report
}

fn lines_without_breaks() {
  var heap = StringHeap.new()
  source = heap.add(line.repeat(line_count))
  lines = List.filled_by(line_count, i => heap.cut(source, 42 * i, 42 * i + 41))
  megabyte = Threshold { bytes: 1_000_000 }
  for (name, excerpts_freed) in [("every line", 1), ("collect again", 0)] {
    report = timed_collect(edit heap, name, lines, megabyte)
    if report != (Report { excerpts_freed, bytes_below_threshold: 2_000_000 })
        or heap.size != 84_000_000 {
      panic("the line breaks were trimmed at a loss")
    }
  }

  even_lines = List.filled_by(line_count / 2, i => lines[2 * i])
  report = timed_collect(edit heap, "every other line", even_lines, megabyte)
  if report.bytes_recovered != 43_000_000 or heap.size != 41_000_000 {
    panic("the odd lines weren't trimmed")
  }

  if not even_lines.all(cut => heap.get(cut) == line[..41]) { panic("a line changed") }
}

// Returns the first match. The list of the others is dropped.
fn keep_every_match(edit heap: StringHeap) -> Excerpt {
  matches = heap.search("the")
  report = timed_collect(edit heap, "every match", matches, Threshold { bytes: 16, percent: 25 })
  if report != (Report { excerpts_freed: 1, bytes_below_threshold: 5_000_000 }) {
    panic("the spaces were trimmed at a loss")
  }

  matches[0]
}

fn words_without_spaces() {
  var heap = StringHeap.new()
  _ = heap.add("the ".repeat(5_000_000))
  first = keep_every_match(edit heap)

  report = heap.collect([first], Threshold { bytes: 20_000_000 })
  if report.bytes_below_threshold != 19_999_997 { panic("the text wasn't left whole") }
  wait_for_resident("the first match", resident => resident < 30_000_000)

  _ = heap.collect([first], Threshold {})
  if heap.size != 3 or heap.get(first) != "the" { panic("the first match holds its transcript") }
}

fn main() {
  lines_without_breaks()
  words_without_spaces()
}

// Times collections at a newsroom's sizes and beyond, and checks what they leave.
import excerpts { Excerpt, StringHeap, Threshold }
import random
import ./support/harness { check, timed }

// Each text gets excerpts at random places, and is then dropped. `bytes_left` is what they cover.
data Case {
  name: Text,
  texts: Int,
  text_size: Int,
  excerpts_each: Int,
  excerpt_size: Int,
  bytes_left: Int,
}

const cases: List<Case> = [
  Case {
    name: "a few quotations",
    texts: 100,
    text_size: 10_000_000,
    excerpts_each: 100,
    excerpt_size: 200,
    bytes_left: 1_998_346,
  },
  Case {
    name: "a million quotations",
    texts: 1,
    text_size: 1_000_000_000,
    excerpts_each: 1_000_000,
    excerpt_size: 100,
    bytes_left: 95_194_842,
  },
  Case {
    name: "heavy overlap",
    texts: 1,
    text_size: 10_000_000,
    excerpts_each: 1_000_000,
    excerpt_size: 1000,
    bytes_left: 9_999_992,
  },
  Case {
    name: "a million small texts",
    texts: 1_000_000,
    text_size: 200,
    excerpts_each: 1,
    excerpt_size: 50,
    bytes_left: 50_000_000,
  },
]

// This length is prime, so an excerpt that moved by a round number of bytes would read differently.
const pattern_size = 65_521

fn transcript(pattern: Str, size: Int) -> Text {
  var text = ""
  text.reserve(size)
  while text.size < size { text.add(pattern.first_bytes(size - text.size)) }
  text
}

fn run(case: Case) {
  var rng = random.new(1), heap = StringHeap.new()
  pattern = Text.from_chars(List.filled_by(pattern_size, _ => Char(u8('a' + rng.below(26)))))
  sources = List.filled_by(case.texts, _ => heap.add(transcript(pattern, case.text_size)))
  starts = List.filled_by(
    case.texts * case.excerpts_each,
    _ => rng.below(case.text_size - case.excerpt_size + 1),
  )

  Console.print(case.name)
  var quotes = List<Excerpt>()
  timed("cut", () => {
    for i, start in starts {
      quotes.push(heap.cut(sources[i % case.texts], start, start + case.excerpt_size))
    }
  })

  size_before = heap.size
  everything = quotes + sources
  _ = timed("all live", () => heap.collect(everything, Threshold {}))
  _ = timed("trim", () => heap.collect(quotes, Threshold {}))
  _ = timed("collect again", () => heap.collect(quotes, Threshold {}))
  Console.print("  {size_before.with_commas()} bytes became {heap.size.with_commas()}")
  check(size_before == case.texts * case.text_size, "every text to be held at first")
  check(heap.size == case.bytes_left, "just the covered bytes to be left")

  twice = pattern.repeat(2)
  for i, start in starts {
    check(
      heap.get(quotes[i]) == twice[start % pattern_size..][..case.excerpt_size],
      "every excerpt to read the same",
    )
  }
}

fn main() {
  for case in cases { run(case) }
}

// Times searches of large heaps, and checks what they find.
import excerpts { Excerpt, Origin, StringHeap, Threshold }
import ./support/harness { check, timed, wait_for_resident }

// Comparing a long phrase at every match, or scanning the tables for each, would take minutes.
const search_limit = 5s

// Searches, checks how many matches there are and where the last one stood, and returns that one.
fn check_search(
  edit heap: StringHeap,
  name: Str,
  phrase: Str,
  count: Int,
  last: Origin,
) -> Excerpt {
  size = heap.size
  matches = timed(name, () => heap.search(phrase), search_limit)
  check(matches.size == count and heap.size == size, "the right number of matches, and no copies")

  found = matches[count - 1]
  check(heap.get(found) == phrase and heap.origin(found) == last, "the last match to be right")
  found
}

fn one_match() {
  var heap = StringHeap.new()
  source = heap.add("word ".repeat(20_000_000) + "never")
  last = Origin { source, start: 100_000_000, end: 100_000_005 }
  _ = check_search(edit heap, "one match in 100 MB", "never", 1, last)

  // All but the end of this phrase matches at every word.
  phrase = "word ".repeat(200_000) + "never"
  _ = check_search(edit heap, "a 1 MB near miss", phrase, 1, Origin { ..last, start: 99_000_000 })
}

fn many_matches() {
  var heap = StringHeap.new()
  source = heap.add("word ".repeat(1_000_000))
  last = Origin { source, start: 4_999_995, end: 4_999_999 }
  word = check_search(edit heap, "a million matches", "word", 1_000_000, last)

  _ = heap.collect([word], Threshold {})
  wait_for_resident("the last match", resident => resident < 10_000_000)
  check(heap.size == 4 and heap.origin(word) == last, "the last match to stay")
}

fn overlapping_matches() {
  var heap = StringHeap.new()
  source = heap.add("no, ".repeat(2_000_000))
  last = Origin { source, start: 4_000_000, end: 8_000_000 }
  _ = check_search(
    edit heap,
    "a million overlaps of 4 MB",
    "no, ".repeat(1_000_000),
    1_000_001,
    last,
  )
}

fn many_stretches() {
  var heap = StringHeap.new()
  source = heap.add("word".pad_end(20).repeat(1_000_000))
  _ = heap.collect(heap.search("word"), Threshold {})
  check(heap.size == 4_000_000, "the text to be trimmed to its words")

  last = Origin { source, start: 19_999_981, end: 19_999_983 }
  _ = check_search(edit heap, "a million stretches", "or", 1_000_000, last)
  check(heap.search("dw").is_empty(), "words that were apart not to be joined")
}

fn many_texts() {
  var heap = StringHeap.new()
  for _ in 1..1_000_000 { _ = heap.add("No comment.") }
  last = Origin { source: heap.add("No comment."), start: 3, end: 10 }
  _ = check_search(edit heap, "a million texts", "comment", 1_000_000, last)
}

// Searches a thousand times, and checks where the first and the last match stood.
fn check_pages(
  edit heap: StringHeap,
  name: Str,
  phrase: Str,
  limit: Size,
  first: Origin,
  last: Origin,
) {
  timed("a thousand times {name}", () => {
    page = heap.search(phrase, limit)
    check(page.size == limit, "a full page of matches")
    check(
      heap.origin(page[0]) == first and heap.origin(page[limit - 1]) == last,
      "the first places",
    )
  }, limit: 1s, rounds: 1000)
}

fn first_page() {
  var heap = StringHeap.new()
  source = heap.add("Well, as I was saying, I never signed it.\n".repeat(2_400_000))
  (first, last) = (Origin { source, start: 5, end: 6 }, Origin { source, start: 518, end: 519 })
  check_pages(edit heap, "100 spaces of 100 MB", " ", 100, first, last)
}

// Nothing after the first word matches, so a search that looked for one more would read it all.
fn long_remainders() {
  var heap = StringHeap.new()
  source = heap.add("never " + "word ".repeat(20_000_000))
  for _ in 0..1_000_000 { _ = heap.add("No comment.") }
  first = Origin { source, start: 0, end: 5 }
  check_pages(edit heap, "the start of 100 MB and a million texts", "never", 1, first, first)

  var trimmed = StringHeap.new()
  words = trimmed.add("word".pad_end(20).repeat(1_000_000))
  _ = trimmed.collect(trimmed.search("word"), Threshold {})
  word = Origin { source: words, start: 0, end: 4 }
  check_pages(edit trimmed, "the start of a million stretches", "word", 1, word, word)
}

fn main() {
  one_match()
  many_matches()
  overlapping_matches()
  many_stretches()
  many_texts()
  first_page()
  long_remainders()
}

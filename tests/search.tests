// Which transcript a phrase came from.
import excerpts { Excerpt, Origin, Report, StringHeap, Threshold }
import ./fixtures { any_saving, interview, words_around }

// Searches, and checks that each match reads the phrase and that the heap's size stays the same.
fn origins_of(edit heap: StringHeap, phrase: Str, limit: Size? = none) -> List<Origin> {
  size = heap.size
  matches = if limit is some(most) { heap.search(phrase, most) } else { heap.search(phrase) }
  expect heap.size == size and matches.all(found => heap.get(found) == phrase)
  matches.map(found => heap.origin(found) else panic("a match is live"))
}

fn only_match(edit heap: StringHeap, phrase: Str) -> Excerpt {
  [found] = heap.search(phrase) else panic("there should be just one match")
  found
}

fn at(source: Excerpt, start: Size, end: Size) -> Origin { Origin { source, start, end } }

test "a match is a new, ordinary excerpt" {
  var heap = StringHeap.new()
  source = heap.add(interview)
  word = only_match(edit heap, "never")
  expect heap.origin(word) == at(source, 25, 30)

  wider = heap.widen(word, 2, 7)
  ending = heap.cut(word, 1, 5)
  expect heap.get(wider) == "I never signed" and heap.get(ending) == "ever"
  expect origins_of(edit heap, "as") == [at(source, 6, 8), at(source, 12, 14)]
  expect heap.search(each("Never", "", interview + " ")).is_empty()
  expect only_match(edit heap, "never") != word
  expect heap.size == 59 and heap.get(source) == interview and heap.get(word) == "never"
}

test "matches are in the order that their texts were added" {
  var heap = StringHeap.new(), empty = StringHeap.new()
  first = heap.add("I signed nothing.")
  second = heap.add(interview)
  third = heap.add("I signed nothing.")
  expect origins_of(edit heap, "signed") == [at(first, 2, 8), at(second, 31, 37), at(third, 2, 8)]
  expect empty.search("signed").is_empty()

  _ = heap.collect([second, third], any_saving)
  last = heap.add("signed")
  expect origins_of(edit heap, "signed") == [at(second, 31, 37), at(third, 2, 8), at(last, 0, 6)]
}

test "matches may overlap, and their offsets are in bytes" {
  var heap = StringHeap.new()
  denial = heap.add("no, no, no")
  expect origins_of(edit heap, "no, no") == [at(denial, 0, 6), at(denial, 4, 10)]

  accents = heap.add("é€no🎙é")
  expect origins_of(edit heap, "é") == [at(accents, 0, 2), at(accents, 11, 13)]
}

test "a search looks through a margin, and lists a place once however many excerpts cover it" {
  var heap = StringHeap.new()
  source = heap.add(interview)
  _ = heap.collect([heap.cut(source, 23, 41), heap.cut(source, 25, 30)], any_saving, margin: 8)
  expect heap.size == 34
  expect origins_of(edit heap, "never") == [at(source, 25, 30)]
  saying = only_match(edit heap, "saying")
  expect heap.origin(saying) == at(source, 15, 21)
  expect heap.search("Well").is_empty() and heap.search("that thing").is_empty()

  _ = heap.collect([saying], any_saving)
  expect heap.size == 6 and heap.get(saying) == "saying"
  expect heap.origin(saying) == at(source, 15, 21)
}

test "a search looks below the threshold, even in a stretch that has no excerpt left" {
  var heap = StringHeap.new()
  source = heap.add(interview)
  quote = heap.cut(source, 23, 41)
  high = Threshold { bytes: 42 }
  expect heap.collect([quote], high) == Report { excerpts_freed: 1, bytes_below_threshold: 41 }

  thing = only_match(edit heap, "thing")
  expect heap.origin(thing) == at(source, 50, 55)
  expect heap.collect([quote, thing], high) == Report { bytes_below_threshold: 36 }
  _ = heap.collect([quote, thing], any_saving)
  expect heap.size == 23

  _ = heap.collect([quote], high)
  expect origins_of(edit heap, "thing") == [at(source, 50, 55)]
}

test "a search never joins words that were apart" {
  var heap = StringHeap.new()
  denial = heap.add("I did not, at any time, take the money")
  roots = [heap.cut(denial, 0, 6), heap.cut(denial, 24, 32), heap.cut(denial, 32, 38)]
  expect heap.collect(roots, any_saving).texts_trimmed == 1
  _ = heap.add(" back")
  expect heap.search(each("I did take", "did not", "money back")).is_empty()

  // These two quotations really were neighbors.
  expect origins_of(edit heap, "the money") == [at(denial, 29, 38)]
}

test "words that only meet at a seam don't hide a match that overlaps them" {
  var heap = StringHeap.new()
  denial = heap.add("no, sir, certainly never, no, no")
  _ = heap.collect([heap.cut(denial, 0, 4), heap.cut(denial, 26, 32)], any_saving)
  expect heap.size == 10 and origins_of(edit heap, "no, no") == [at(denial, 26, 32)]
}

test "the phrase can be a copy of one of the heap's own excerpts" {
  var heap = StringHeap.new()
  source = heap.add(interview)
  word = heap.cut(source, 6, 8)
  phrase = heap.get(word) else panic("it's new")
  expect heap.search(copy phrase).size == 2
}

test "a limit gives the first matches, and makes no other excerpts" {
  var heap = StringHeap.new()
  (first, second) = (heap.add("no, no, no"), heap.add("I said no."))
  all = [at(first, 0, 2), at(first, 4, 6), at(first, 8, 10), at(second, 7, 9)]
  (limit, count) = each((0, 0), (2, 2), (3, 3), (4, 4), (5, 4), (Int.max_value(), 4))
  matches = heap.search("no", limit)
  expect matches.filter_map(found => heap.origin(found)) == all[..count] and matches.size == count
  expect heap.collect([], any_saving).excerpts_freed == 2 + count
}

test "a limit counts matches across stretches, and none at a seam" {
  var heap = StringHeap.new()
  denial = heap.add("no, sir, certainly never, no, no")
  _ = heap.collect([heap.cut(denial, 0, 4), heap.cut(denial, 26, 32)], any_saving)
  expect origins_of(edit heap, "no, no", limit: 1) == [at(denial, 26, 32)]
  expect origins_of(edit heap, "no", limit: 2) == [at(denial, 0, 2), at(denial, 26, 28)]
  expect heap.collect([], any_saving).excerpts_freed == 5
}

test "a match's margin keeps the matches that its limit left out" {
  var heap = StringHeap.new()
  source = heap.add(interview)
  first = heap.search("as", limit: 1)
  expect heap.collect(first, any_saving, margin: 6).bytes_recovered == 45 and heap.size == 14
  expect origins_of(edit heap, "as") == [at(source, 6, 8), at(source, 12, 14)]

  later = heap.search("as")[1]
  expect words_around(edit heap, later, 100, 100) == "Well, as I was"
}

test "a search finds nothing in a freed text, though its twin is held below the threshold" {
  var heap = StringHeap.new()
  _ = heap.add(interview)
  second = heap.add(interview)
  expect heap.collect([heap.cut(second, 23, 41)], Threshold { percent: 100 })
    == Report { excerpts_freed: 2, texts_freed: 1, bytes_recovered: 59, bytes_below_threshold: 41 }
  expect origins_of(edit heap, "Well") == [at(second, 0, 4)]
}

test "a search compares bytes, so a combining accent doesn't match a composed one" {
  var heap = StringHeap.new()
  source = heap.add("cafe\u{301}")
  expect heap.search("\u{E9}").is_empty()
  expect origins_of(edit heap, "e") == [at(source, 3, 4)]
}

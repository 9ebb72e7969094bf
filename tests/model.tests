// Compares the package, as a user sees it, with a slow model of the spec. The model never moves a
// byte: it keeps every original, with a flag for each byte that the heap should still hold.
import excerpts { Excerpt, Origin, Report, StringHeap, Threshold }
import random

data Original { handle: Excerpt, text: Text, is_held: List<Bool>, is_freed: Bool = false }

// `owner` is the number of the heap that made it.
data Quote {
  handle: Excerpt,
  owner: Size,
  original: Size,
  start: Size,
  end: Size,
  is_live: Bool = true,
}

type Model { originals: List<Original> = [], quotes: List<Quote> = [] }

fn Model.words(self, quote: Quote) -> Str? {
  if quote.is_live { @originals[quote.original].text[quote.start..quote.end] } else { none }
}

fn Model.origin(self, quote: Quote) -> Origin? {
  if not quote.is_live { return none }
  Origin { source: @originals[quote.original].handle, start: quote.start, end: quote.end }
}

fn Model.size(self) -> Int {
  @originals.sum(original => original.is_held.count(held => held))
}

// Steps outward a byte at a time, and remembers the last place that was between two characters.
fn Model.widened(self, quote: Quote, before: Int, after: Int) -> Quote {
  if quote.start == quote.end { return quote }

  original = @originals[quote.original]
  var wider = quote
  for at in reverse 0..quote.start {
    if quote.start - at > before or not original.is_held[at] { break }
    if original.text.is_boundary(at) { wider.start = at }
  }

  for at in quote.end..original.text.size {
    if at + 1 - quote.end > after or not original.is_held[at] { break }
    if original.text.is_boundary(at + 1) { wider.end = at + 1 }
  }

  wider
}

// Tries every offset of every original, and returns the number and offset of each that matches.
fn Model.places_of(self, phrase: Str) -> List<(Size, Size)> {
  var places = List<(Size, Size)>()
  if phrase.is_empty() { return places }

  for number, original in @originals {
    for start in 0..original.text.size {
      end = start + phrase.size
      if original.text.slice(start, end) != phrase { continue }
      if original.is_held[start..end].all(held => held) { places.push((number, start)) }
    }
  }

  places
}

fn Model.covered_bytes(self, original: Size, margin: Int) -> List<Bool> {
  var is_covered = List.filled(@originals[original].text.size, false)
  for quote in @quotes {
    if not quote.is_live or quote.original != original { continue }
    context = @widened(quote, margin, margin)
    for at in context.start..context.end { is_covered[at] = true }
  }

  is_covered
}

fn stretch_count(flags: [Bool]) -> Int { flags.chunks_by(flag => flag).count(run => run[0]) }

fn Model.collect(edit self, roots: [Excerpt], threshold: Threshold, margin: Int) -> Report {
  var report = Report {}
  root_set = Set.of(roots)
  for edit quote in @quotes {
    if quote.is_live and not root_set.has(quote.handle) {
      quote.is_live = false
      report.excerpts_freed += 1
    }
  }

  for number in 0..@originals.size {
    is_covered = @covered_bytes(number, margin)
    edit original = @originals[number]
    if original.is_freed { continue }

    held = original.is_held.count(flag => flag)
    covered = is_covered.count(flag => flag)
    saving = held - covered
    stretches_added = stretch_count(is_covered) - stretch_count(original.is_held)
    if covered == 0 {
      original.is_freed = true
      report.texts_freed += 1
    } else if saving > 0
        and saving >= threshold.bytes
        and saving * 100 / held >= threshold.percent
        and saving >= 16 * stretches_added {
      report.texts_trimmed += 1
      report.bytes_copied += covered
    } else {
      report.bytes_below_threshold += saving
      continue
    }

    original.is_held = is_covered
    report.bytes_recovered += saving
  }

  report
}

// A heap and its model, which take each step together.
type Pair { number: Size, heap: StringHeap, model: Model = Model {} }

fn Pair.add(edit self, text: Str) {
  handle = @heap.add(text)
  @model.quotes.push(Quote {
    handle,
    owner: @number,
    original: @model.originals.size,
    start: 0,
    end: text.size,
  })

  @model.originals.push(Original { handle, text, is_held: List.filled(text.size, true) })
}

// Adds a text with a blank tail, and returns the whole of it and the pieces that the tail is cut
// into. A collection that drops one saves enough for several new stretches, so the words can still
// be trimmed apart at gaps as small as a byte.
fn Pair.add_with_tail(edit self, words: Str) -> (Quote, List<Quote>) {
  (count, size) = (6, 64)
  @add(words + " ".repeat(count * size))
  whole = @model.quotes[@model.quotes.size - 1]
  for i in 0..count {
    @cut(whole, words.size + i * size, words.size + (i + 1) * size)
  }

  (whole, copy @model.quotes.last_items(count))
}

fn Pair.cut(edit self, source: Quote, start: Int, end: Int) {
  if source.owner != @number {
    expect @heap.cut(source.handle, start, end) fails :wrong_heap
  } else if not source.is_live {
    expect @heap.cut(source.handle, start, end) fails :collected
  } else if start < 0 or end < start or end > source.end - source.start {
    expect @heap.cut(source.handle, start, end) fails :out_of_range
  } else if @model.words(source)?.slice(start, end) is none {
    expect @heap.cut(source.handle, start, end) fails :splits_character
  } else {
    handle = @heap.cut(source.handle, start, end)
    @model.quotes.push(Quote {
      ..source,
      handle,
      start: source.start + start,
      end: source.start + end,
    })
  }
}

fn Pair.widen(edit self, quote: Quote, before: Int, after: Int) {
  if quote.owner != @number {
    expect @heap.widen(quote.handle, before, after) fails :wrong_heap
  } else if not quote.is_live {
    expect @heap.widen(quote.handle, before, after) fails :collected
  } else if before < 0 or after < 0 {
    expect @heap.widen(quote.handle, before, after) fails :out_of_range
  } else {
    handle = @heap.widen(quote.handle, before, after)
    expect @model.quotes.all(other => other.handle != handle)
    @model.quotes.push(Quote { ..@model.widened(quote, before, after), handle })
  }
}

fn Pair.search(edit self, phrase: Str, limit: Int? = none) {
  matches = if limit is some(most) { @heap.search(phrase, most) } else { @heap.search(phrase) }
  var places = @model.places_of(phrase)
  if limit is some(most) and most < places.size { places.truncate(most) }
  expect matches.size == places.size
  for i, (original, start) in places {
    handle = matches[i]
    expect @model.quotes.all(other => other.handle != handle)
    @model.quotes.push(Quote { handle, owner: @number, original, start, end: start + phrase.size })
  }
}

fn Pair.collect(edit self, roots: [Quote], threshold: Threshold, margin: Int) {
  handles = roots.map(root => root.handle)
  if roots.any(root => root.owner != @number) {
    expect @heap.collect(handles, threshold, margin) fails :wrong_heap
  } else if roots.all(root => root.is_live) {
    expect @heap.collect(handles, threshold, margin) == @model.collect(handles, threshold, margin)
  } else {
    expect @heap.collect(handles, threshold, margin) fails :collected
  }
}

fn Pair.expect_agreement(self, foreign: [Quote]) {
  expect @heap.size == @model.size()
  for quote in @model.quotes {
    expect @heap.get(quote.handle) == @model.words(quote)
    expect @heap.has(quote.handle) == quote.is_live
    expect @heap.origin(quote.handle) == @model.origin(quote)
  }

  for quote in foreign {
    expect @heap.get(quote.handle) is none and not @heap.has(quote.handle)
    expect @heap.origin(quote.handle) is none
    expect @model.quotes.all(own => own.handle != quote.handle)
  }
}

// No two characters in a row are alike, so an excerpt that moved by one would read differently.
fn random_text(edit rng: random.Rng, char_count: Size) -> Text {
  alphabet = "abcdefghijklmnopqrstuvwxyzéñ€🎙".char_list()
  var text = "", at = 0
  for _ in 0..char_count {
    at = (at + 1 + rng.below(alphabet.size - 1)) % alphabet.size
    text.push_char(alphabet[at])
  }

  text
}

// Takes a few characters of a text, either as it was added, or with what's still held of it end to
// end. So the phrase may have been trimmed away, or be made of words that were apart.
fn Model.random_phrase(self, edit rng: random.Rng) -> Text {
  original = rng.choice(@originals) else return ""
  is_as_added = rng.chance(0.5)
  var chars = List<Char>(), at = 0
  for char in original.text.trim_end().chars {
    if is_as_added or original.is_held[at] { chars.push(char) }
    at += char.utf8_size()
  }

  Text.from_chars(chars[rng.below(chars.size + 1)..].first_items(1 + rng.below(6)))
}

fn random_amount(edit rng: random.Rng) -> Int {
  if rng.chance(0.15) { Int.max_value() } else { rng.below(7) }
}

// `foreign` are the quotes of other heaps, live or not.
fn Pair.take_random_step(edit self, edit rng: random.Rng, foreign: [Quote]) {
  live = @model.quotes.filter(quote => quote.is_live)
  if live.is_empty() or rng.chance(0.1) {
    return @add(random_text(edit rng, rng.below(if rng.chance(0.3) { 30 } else { 150 })))
  }

  if rng.chance(0.1) { return @search(@model.random_phrase(edit rng)) }
  if rng.chance(0.05) {
    return @search(@model.random_phrase(edit rng), random_amount(edit rng))
  }

  // Now and then a step names an excerpt that may have been collected, or be another heap's.
  all = @model.quotes + foreign
  picked = rng.choice(if rng.chance(0.1) { all } else { live }) else never
  if rng.chance(0.7) {
    size = picked.end - picked.start
    start = rng.below(size + 2) - 1
    return @cut(picked, start, start + rng.below(size - start + 3) - 1)
  }

  if rng.chance(0.5) {
    before = if rng.chance(0.05) { -1 } else { random_amount(edit rng) }
    after = if rng.chance(0.05) { -1 } else { random_amount(edit rng) }
    return @widen(picked, before, after)
  }

  var roots = live.filter(_ => rng.chance(0.7))
  if rng.chance(0.5) { roots.push(picked) }
  if not foreign.is_empty() and rng.chance(0.3) {
    for _ in 0..2 { roots.push(rng.choice(all) else never) }
  }

  rng.shuffle(edit roots)
  bytes = if rng.chance(0.5) { rng.below(12) } else { 0 }
  percent = if rng.chance(0.5) { rng.below(101) } else { 0 }
  margin = if rng.chance(0.5) { random_amount(edit rng) } else { 0 }
  @collect(roots, Threshold { bytes, percent }, margin)
}

test "a heap agrees with the model after every step" (seed: u32) {
  var rng = random.new(seed), pair = Pair { number: 0, heap: StringHeap.new() }
  for _ in 0..100 {
    pair.take_random_step(edit rng, [])
    pair.expect_agreement([])
  }
}

test "heaps that are given each other's excerpts agree with their models" (seed: u32) {
  var rng = random.new(seed)
  var pairs = List.filled_by(3, number => Pair { number, heap: StringHeap.new() })
  for _ in 0..100 {
    number = rng.below(pairs.size)
    foreign = pairs.flat_map(pair => pair.model.quotes).filter(quote => quote.owner != number)
    pairs[number].take_random_step(edit rng, foreign)
    pairs[number].expect_agreement(foreign)
  }
}

// The histories above seldom leave a text in several stretches, and this one starts that way.
test "a text in many stretches agrees with the model" (seed: u32) {
  var rng = random.new(seed), pair = Pair { number: 0, heap: StringHeap.new() }
  words = random_text(edit rng, 80)
  (whole, tail) = pair.add_with_tail(words)
  for _ in 0..25 {
    start = rng.below(words.size)
    pair.cut(whole, start, min(start + rng.below(9), words.size))
  }

  // The whole text has to go, or there'd be nothing to trim. Half of the tail goes too, to pay for
  // this trim's seams, and the other half is left to pay for later ones.
  dropped = [whole] + tail[..tail.size / 2]
  roots = pair.model.quotes.filter(quote => not dropped.has(quote))
  pair.collect(roots, Threshold {}, rng.below(3))
  for _ in 0..40 {
    pair.take_random_step(edit rng, [])
    pair.expect_agreement([])
  }
}

// In the texts above a phrase seldom occurs twice, and here its matches overlap and meet at seams.
test "searches of texts that repeat themselves agree with the model" (seed: u32) {
  var rng = random.new(seed), pair = Pair { number: 0, heap: StringHeap.new() }
  for _ in 0..3 {
    _ = pair.add_with_tail(
      List.filled_by(20, _ => if rng.chance(0.7) { "no" } else { "é" }).join("")
    )
  }

  for _ in 0..10 {
    pair.search(pair.model.random_phrase(edit rng))
    pair.search(pair.model.random_phrase(edit rng), rng.below(1 << rng.below(7)))
    pair.expect_agreement([])

    // Keeping every excerpt shows whether the collection notices what the matches now cover.
    keeps_all = rng.chance(0.5)
    roots = pair.model.quotes.filter(quote => quote.is_live and (keeps_all or rng.chance(0.5)))
    margin = if rng.chance(0.3) { rng.below(4) } else { 0 }
    pair.collect(roots, Threshold { percent: rng.below(60) }, margin)
    pair.expect_agreement([])
  }
}

// A string heap whose excerpts share the bytes of the text that they were cut from. Its collector
// keeps only the stretches of a text that live excerpts still cover, so one quotation can't hold a
// whole transcript.

pub module

import bitset { BitSet }
import ./ranges { Range, covered_size, pack }
import ./slab { Slab }
import ./threshold

pub type Percent = threshold.Percent
pub type Threshold = threshold.Threshold

// Every excerpt of a heap has its own serial number, so a handle can't be mistaken for a later
// excerpt in the same slot.
type Serial = Int where it >= 1

// A handle for a whole text, or for a stretch of one. Nothing ties it to one heap, so use it only
// with the heap that it came from.
pub type Excerpt { slot: Size, serial: Serial }

Excerpt is Equal

// Where an excerpt's bytes are now. An empty excerpt needs no bytes, so its `text` is never used.
type Slot { serial: Serial, text: Size, start: Size, end: Size }

fn Slot.is_empty(self) -> Bool { @start == @end }

type Stored {
  text: Text,

  // The excerpts that point into the text, leaving out empty ones.
  excerpt_count: Size,

  // The bytes that those excerpts cover. A cut lies within its source, so this only changes when a
  // collection frees one of them.
  covered: Size,
}

pub type StringHeap {
  texts: Slab<Stored>,
  slots: Slab<Slot>,
  next_serial: Serial,

  // The bytes of text that the heap holds. A byte that several excerpts share counts once.
  pub readonly size: Size,
}
  tested claim @size == @texts.items().sum(stored => stored.text.size)
  tested claim every slot in @slots.items() {
    slot.serial < @next_serial and is_readable(slot, @texts)
  }

  tested claim every position in 0..@texts.end() {
    if @texts.get(position) is some(stored) { is_accounted_for(stored, position, @slots.items()) }
  }

// What one collection did.
pub data Report {
  excerpts_freed: Size = 0,

  // Texts that no live excerpt covered any of.
  texts_freed: Size = 0,

  // Texts that were cut down to the stretches that live excerpts cover.
  texts_trimmed: Size = 0,

  // How much the heap's `size` fell, by freeing and trimming together.
  bytes_recovered: Size = 0,

  // What the trims cost.
  bytes_copied: Size = 0,

  // Bytes that no live excerpt covers, but that stayed because their text's saving didn't reach the
  // threshold. A lower one would recover them.
  bytes_below_threshold: Size = 0,
}

// What marking found in one text. Its ranges are gathered only if it might be trimmed, and then
// they're the `excerpt_count` items of `Marks.ranges` that come before `ranges_end`.
type Tally { excerpt_count: Size = 0, longest: Size = 0, ranges_end: Size? = none }

// The tallies are in the order of the texts' positions.
type Marks { live_slots: BitSet, tallies: List<Tally>, ranges: List<Range> }

pub type Problem = collected | out_of_range | splits_character

Problem is Shown {
  fn text(self) -> Text {
    match self {
      :collected => "the excerpt has been collected"
      :out_of_range => "the range isn't within the excerpt"
      :splits_character => "the range starts or ends in the middle of a character"
    }
  }
}

pub fn StringHeap.new() -> StringHeap {
  claim result.size == 0
  claim every excerpt: Excerpt { not result.has(excerpt) }

  StringHeap { texts: Slab(), slots: Slab(), next_serial: 1, size: 0 }
}

// Takes over a text without copying it, and returns an excerpt of all of it.
pub fn StringHeap.add(edit self, take text: Text) -> Excerpt {
  claim @get(result) == old text
  claim @size == old @size + (old text).size

  end = text.size
  @size += end
  position = @texts.insert(Stored { text, excerpt_count: Int(end > 0), covered: end })
  new_excerpt(edit @slots, edit @next_serial, position, 0, end)
}

// Returns an excerpt that shares the source's bytes from `start` up to but not including `end`.
// Both count from the start of the source.
pub fn StringHeap.cut(edit self, source: Excerpt, start: Int, end: Int) -> Excerpt fails Problem {
  claim succeeds == ((old self).get(source)?.slice(start, end) is not none)
  claim if succeeds { @get(result) == (old self).get(source)?.slice(start, end) }
  claim if fails { identical(self, old self) }
  claim @size == old @size

  slot = @slot_of(source) else fail :collected
  words = @words_in(slot)
  if not 0 <= start <= end <= words.size { fail :out_of_range }
  if not (words.is_boundary(start) and words.is_boundary(end)) { fail :splits_character }

  if start < end { @texts.at(slot.text).excerpt_count += 1 }
  new_excerpt(edit @slots, edit @next_serial, slot.text, slot.start + start, slot.start + end)
}

// Lends an excerpt's words without copying them, or returns none if it has been collected.
pub fn StringHeap.get(self, excerpt: Excerpt) -> Str? { @words_in(try @slot_of(excerpt)) }

pub fn StringHeap.has(self, excerpt: Excerpt) -> Bool { @slot_of(excerpt) is not none }

// Keeps the excerpts in `roots`, which may repeat and be in any order, and frees all the others. An
// excerpt doesn't keep the one that it was cut from. A text that no root covers is freed, and one
// that they partly cover is trimmed if the saving reaches `min_saving`. The roots stay valid either
// way. If a root has already been collected, this fails and changes nothing.
pub fn StringHeap.collect(edit self, roots: [Excerpt], min_saving: Threshold) -> Report
    fails Problem {
  claim succeeds == roots.all(root => (old self).has(root))
  claim if fails { identical(self, old self) }
  claim @size <= old @size
  tested claim every root in roots { @get(root) == (old self).get(root) }
  tested claim if succeeds { @size == old @size - result.bytes_recovered }

  var marks = @mark(roots, min_saving), report = Report {}
  @slots.sweep((position, edit _slot) => {
    is_live = marks.live_slots.has(position)
    if not is_live { report.excerpts_freed += 1 }
    is_live
  })

  @texts.sweep((position, edit stored) => {
    tally = marks.tallies[position]
    if tally.excerpt_count == 0 {
      report.texts_freed += 1
      report.bytes_recovered += stored.text.size
      return false
    }

    stored.excerpt_count = tally.excerpt_count
    if tally.ranges_end is some(end) {
      edit ranges = marks.ranges[end - tally.excerpt_count..end]
      trim(edit stored, edit ranges, edit @slots, min_saving, edit report)
    }

    report.bytes_below_threshold += stored.text.size - stored.covered
    true
  })

  @size -= report.bytes_recovered
  report
}

fn StringHeap.mark(self, roots: [Excerpt], min_saving: Threshold) -> Marks fails Problem {
  var live_slots = BitSet.new(), tallies = List.filled(@texts.end(), Tally {})
  for root in roots {
    slot = @slot_of(root) else fail :collected
    if not live_slots.add(root.slot) or slot.is_empty() { continue }

    edit tally = tallies[slot.text]
    tally.excerpt_count += 1
    tally.longest = max(tally.longest, slot.end - slot.start)
  }

  ranges = @gather_ranges(live_slots, edit tallies, min_saving)
  Marks { live_slots, tallies, ranges }
}

// Lists the live ranges of the texts that might be trimmed, grouped by text with a counting sort.
fn StringHeap.gather_ranges(
  self,
  live_slots: BitSet,
  edit tallies: [Tally],
  min_saving: Threshold,
) -> List<Range> {
  var total = 0
  for position, edit tally in tallies {
    if tally.excerpt_count > 0 and @texts.at(position).might_be_trimmed(tally, min_saving) {
      tally.ranges_end = total
      total += tally.excerpt_count
    }
  }

  if total == 0 { return [] }

  var ranges = List.filled(total, Range { start: 0, end: 0, slot: 0 })
  for position in live_slots.iter() {
    slot = @slots.at(position)
    if not slot.is_empty() and edit tallies[slot.text].ranges_end is some(end) {
      ranges[end] = Range { start: slot.start, end: slot.end, slot: position }
      end += 1
    }
  }

  ranges
}

// Most texts in a long-lived heap are either still open or were dealt with by an earlier
// collection, and this spares them the sorting.
fn Stored.might_be_trimmed(self, tally: Tally, min_saving: Threshold) -> Bool {
  if tally.longest == @text.size { return false }
  tally.excerpt_count < @excerpt_count or min_saving.allows_trim(@text.size, @covered)
}

// Cuts a text down to its live ranges if that saves enough, and points their slots at the result.
fn trim(
  edit stored: Stored,
  edit ranges: [Range],
  edit slots: Slab<Slot>,
  min_saving: Threshold,
  edit report: Report,
) {
  ranges.sort_by_int(range => range.start)
  stored.covered = covered_size(ranges)
  if not min_saving.allows_trim(stored.text.size, stored.covered) { return }

  report.texts_trimmed += 1
  report.bytes_recovered += stored.text.size - stored.covered
  report.bytes_copied += stored.covered

  stored.text = pack(stored.text, edit ranges)
  for range in ranges {
    edit slot = slots.at(range.slot)
    slot.start = range.start
    slot.end = range.end
  }
}

fn StringHeap.slot_of(self, excerpt: Excerpt) -> Slot? {
  slot = try @slots.get(excerpt.slot)
  if slot.serial == excerpt.serial { slot } else { none }
}

fn StringHeap.words_in(self, slot: Slot) -> Str {
  if slot.is_empty() { "" } else { @texts.at(slot.text).text[slot.start..slot.end] }
}

fn new_excerpt(
  edit slots: Slab<Slot>,
  edit next_serial: Serial,
  text: Size,
  start: Size,
  end: Size,
) -> Excerpt {
  serial = next_serial
  next_serial += 1
  Excerpt { slot: slots.insert(Slot { serial, text, start, end }), serial }
}

spec fn is_readable(slot: Slot, texts: Slab<Stored>) -> Bool {
  slot.is_empty() or texts.get(slot.text)?.text.slice(slot.start, slot.end) is not none
}

spec fn is_accounted_for(stored: Stored, position: Int, slots: [Slot]) -> Bool {
  own = slots.filter(slot => slot.text == position and not slot.is_empty())
  stored.excerpt_count == own.size
    and stored.covered
      == range_list(0, stored.text.size).count(at => own.any(slot => slot.start <= at < slot.end))
}

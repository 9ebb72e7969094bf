// A string heap whose excerpts share the bytes of the text that they were cut from. Its collector
// keeps only the stretches of a text that live excerpts still cover, so one quotation can't hold a
// whole transcript.

pub module

import bitset { BitSet }
import ./ranges { Range, covered_size, pack }
import ./slab { Slab }
import ./threshold

pub type Percent = threshold.Percent
pub type Threshold = threshold.Threshold

// Every excerpt of a heap has its own serial number, so a handle can't be mistaken for a later
// excerpt in the same slot.
type Serial = Int where it >= 1

// A handle for a whole text, or for a stretch of one. Nothing ties it to one heap, so use it only
// with the heap that it came from.
pub type Excerpt { slot: Size, serial: Serial }

Excerpt is Equal

// Where an excerpt's bytes are now. An empty excerpt needs no bytes, so its `text` is never used.
type Slot { serial: Serial, text: Size, start: Size, end: Size }

pub type StringHeap {
  texts: Slab<Text>,
  slots: Slab<Slot>,
  next_serial: Serial,

  // The bytes of text that the heap holds. A byte that several excerpts share counts once.
  pub readonly size: Size,
}
  tested claim @size == @texts.items().sum(text => text.size)
  tested claim every slot in @slots.items() {
    slot.serial < @next_serial and is_readable(@texts, slot.text, slot.start, slot.end)
  }

// What one collection did.
pub data Report {
  excerpts_freed: Size = 0,

  // Texts that no live excerpt covered any of.
  texts_freed: Size = 0,

  // Texts that were cut down to the stretches that live excerpts cover.
  texts_trimmed: Size = 0,

  // How much the heap's `size` fell, by freeing and trimming together.
  bytes_recovered: Size = 0,

  // What the trims cost.
  bytes_copied: Size = 0,

  // Bytes that no live excerpt covers, but that stayed because their text's saving didn't reach the
  // threshold. A lower one would recover them.
  bytes_below_threshold: Size = 0,
}

// How much of one text the marked excerpts cover.
type Coverage = unused | parts(List<Range>) | whole

// The excerpts that are live, and the coverage of each text, by position.
type Marks { slots: BitSet, texts: List<Coverage> }

pub type Problem = collected | out_of_range | splits_character

Problem is Shown {
  fn text(self) -> Text {
    match self {
      :collected => "the excerpt has been collected"
      :out_of_range => "the range isn't within the excerpt"
      :splits_character => "the range starts or ends in the middle of a character"
    }
  }
}

pub fn StringHeap.new() -> StringHeap {
  claim result.size == 0
  claim every excerpt: Excerpt { not result.has(excerpt) }

  StringHeap { texts: Slab(), slots: Slab(), next_serial: 1, size: 0 }
}

// Takes over a text without copying it, and returns an excerpt of all of it.
pub fn StringHeap.add(edit self, take text: Text) -> Excerpt {
  claim @get(result) == old text
  claim @size == old @size + (old text).size

  end = text.size
  @size += end
  @new_excerpt(@texts.insert(text), 0, end)
}

// Returns an excerpt that shares the source's bytes from `start` up to but not including `end`.
// Both count from the start of the source.
pub fn StringHeap.cut(edit self, source: Excerpt, start: Int, end: Int) -> Excerpt fails Problem {
  claim succeeds == ((old self).get(source)?.slice(start, end) is not none)
  claim if succeeds { @get(result) == (old self).get(source)?.slice(start, end) }
  claim if fails { identical(self, old self) }
  claim @size == old @size

  slot = @slot_of(source) else fail :collected
  words = @words_in(slot)
  if not 0 <= start <= end <= words.size { fail :out_of_range }
  if not (words.is_boundary(start) and words.is_boundary(end)) { fail :splits_character }
  @new_excerpt(slot.text, slot.start + start, slot.start + end)
}

// Lends an excerpt's words without copying them, or returns none if it has been collected.
pub fn StringHeap.get(self, excerpt: Excerpt) -> Str? { @words_in(try @slot_of(excerpt)) }

pub fn StringHeap.has(self, excerpt: Excerpt) -> Bool { @slot_of(excerpt) is not none }

// Keeps the excerpts in `roots`, which may repeat and be in any order, and frees all the others. An
// excerpt doesn't keep the one that it was cut from. A text that no root covers is freed, and one
// that they partly cover is trimmed if the saving reaches `min_saving`. The roots stay valid either
// way. If a root has already been collected, this fails and changes nothing.
pub fn StringHeap.collect(edit self, roots: [Excerpt], min_saving: Threshold) -> Report
    fails Problem {
  claim succeeds == roots.all(root => (old self).has(root))
  claim if fails { identical(self, old self) }
  claim @size <= old @size
  tested claim every root in roots { @get(root) == (old self).get(root) }
  tested claim if succeeds { @size == old @size - result.bytes_recovered }

  var marks = @mark(roots), report = Report {}
  @slots.sweep((position, edit _slot) => {
    is_live = marks.slots.has(position)
    if not is_live { report.excerpts_freed += 1 }
    is_live
  })

  @texts.sweep((position, edit text) => {
    match edit marks.texts[position] {
      :whole => true
      :parts(ranges) => {
        trim(edit text, edit ranges, edit @slots, min_saving, edit report)
        true
      }
      :unused => {
        report.texts_freed += 1
        report.bytes_recovered += text.size
        false
      }
    }
  })

  @size -= report.bytes_recovered
  report
}

fn StringHeap.mark(self, roots: [Excerpt]) -> Marks fails Problem {
  var marks = Marks { slots: BitSet.new(), texts: List.filled(@texts.end(), Coverage.unused) }
  for root in roots {
    slot = @slot_of(root) else fail :collected
    if not marks.slots.add(root.slot) or slot.start == slot.end { continue }

    range = Range { start: slot.start, end: slot.end, slot: root.slot }
    marks.texts[slot.text].include(range, @texts.at(slot.text).size)
  }

  marks
}

// Once one excerpt covers a whole text there's nothing to save, so its other ranges aren't kept.
fn Coverage.include(edit self, range: Range, text_size: Size) {
  if range.end - range.start == text_size {
    self = :whole
    return
  }

  match edit self {
    :unused => self = :parts([range])
    :parts(ranges) => ranges.push(range)
    :whole => {}
  }
}

// Cuts a text down to its live ranges if that saves enough, and points their slots at the result.
fn trim(
  edit text: Text,
  edit ranges: [Range],
  edit slots: Slab<Slot>,
  min_saving: Threshold,
  edit report: Report,
) {
  ranges.sort_by_int(range => range.start)
  kept_size = covered_size(ranges)
  saving = text.size - kept_size
  if not min_saving.allows_trim(text.size, kept_size) {
    report.bytes_below_threshold += saving
    return
  }

  text = pack(text, edit ranges)
  for range in ranges {
    edit slot = slots.at(range.slot)
    slot.start = range.start
    slot.end = range.end
  }

  report.texts_trimmed += 1
  report.bytes_recovered += saving
  report.bytes_copied += kept_size
}

fn StringHeap.slot_of(self, excerpt: Excerpt) -> Slot? {
  slot = try @slots.get(excerpt.slot)
  if slot.serial == excerpt.serial { slot } else { none }
}

fn StringHeap.words_in(self, slot: Slot) -> Str {
  if slot.start == slot.end { "" } else { @texts.at(slot.text)[slot.start..slot.end] }
}

fn StringHeap.new_excerpt(edit self, text: Size, start: Size, end: Size) -> Excerpt {
  proved require is_readable(@texts, text, start, end)

  serial = @next_serial
  @next_serial += 1
  Excerpt { slot: @slots.insert(Slot { serial, text, start, end }), serial }
}

spec fn is_readable(texts: Slab<Text>, text: Int, start: Int, end: Int) -> Bool {
  start == end or texts.get(text)?.slice(start, end) is not none
}

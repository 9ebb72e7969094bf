// A string heap whose excerpts share the bytes of the text that they were cut from.

pub module

import bitset { BitSet }
import ./slab { Slab }

// Every excerpt of a heap has its own serial number, so a handle can't be mistaken for a later
// excerpt in the same slot.
type Serial = Int where it >= 1

// A handle for a whole text, or for a stretch of one. Nothing ties it to one heap, so use it only
// with the heap that it came from.
pub type Excerpt { slot: Size, serial: Serial }

Excerpt is Equal

// Where an excerpt's bytes are now. An empty excerpt needs no bytes, so its `text` is never used.
type Slot { serial: Serial, text: Size, start: Size, end: Size }

pub type StringHeap {
  texts: Slab<Text>,
  slots: Slab<Slot>,
  next_serial: Serial,

  // The bytes of text that the heap holds. A byte that several excerpts share counts once.
  pub readonly size: Size,
}
  tested claim @size == @texts.items().sum(text => text.size)
  tested claim every slot in @slots.items() {
    slot.serial < @next_serial and is_readable(@texts, slot.text, slot.start, slot.end)
  }

// What one collection did.
pub data Report {
  excerpts_freed: Size = 0,

  // Texts that no live excerpt covered any of.
  texts_freed: Size = 0,

  // How much the heap's `size` fell.
  bytes_recovered: Size = 0,
}

pub type Problem = collected | out_of_range | splits_character

Problem is Shown {
  fn text(self) -> Text {
    match self {
      :collected => "the excerpt has been collected"
      :out_of_range => "the range isn't within the excerpt"
      :splits_character => "the range starts or ends in the middle of a character"
    }
  }
}

pub fn StringHeap.new() -> StringHeap {
  claim result.size == 0
  claim every excerpt: Excerpt { not result.has(excerpt) }

  StringHeap { texts: Slab(), slots: Slab(), next_serial: 1, size: 0 }
}

// Takes over a text without copying it, and returns an excerpt of all of it.
pub fn StringHeap.add(edit self, take text: Text) -> Excerpt {
  claim @get(result) == old text
  claim @size == old @size + (old text).size

  end = text.size
  @size += end
  @new_excerpt(@texts.insert(text), 0, end)
}

// Returns an excerpt that shares the source's bytes from `start` up to but not including `end`.
// Both count from the start of the source.
pub fn StringHeap.cut(edit self, source: Excerpt, start: Int, end: Int) -> Excerpt fails Problem {
  claim succeeds == ((old self).get(source)?.slice(start, end) is not none)
  claim if succeeds { @get(result) == (old self).get(source)?.slice(start, end) }
  claim if fails { identical(self, old self) }
  claim @size == old @size

  slot = @slot_of(source) else fail :collected
  words = @words_in(slot)
  if not 0 <= start <= end <= words.size { fail :out_of_range }
  if not (words.is_boundary(start) and words.is_boundary(end)) { fail :splits_character }
  @new_excerpt(slot.text, slot.start + start, slot.start + end)
}

// Lends an excerpt's words without copying them, or returns none if it has been collected.
pub fn StringHeap.get(self, excerpt: Excerpt) -> Str? { @words_in(try @slot_of(excerpt)) }

pub fn StringHeap.has(self, excerpt: Excerpt) -> Bool { @slot_of(excerpt) is not none }

// Keeps the excerpts in `roots`, which may repeat and be in any order, and frees all the others. An
// excerpt doesn't keep the one that it was cut from. If a root has already been collected, this
// fails and changes nothing.
pub fn StringHeap.collect(edit self, roots: [Excerpt]) -> Report fails Problem {
  claim succeeds == roots.all(root => (old self).has(root))
  claim if fails { identical(self, old self) }
  tested claim every root in roots { @get(root) == (old self).get(root) }
  tested claim if succeeds { @size == old @size - result.bytes_recovered }

  var live_slots = BitSet.new(), live_texts = BitSet.new()
  for root in roots {
    slot = @slot_of(root) else fail :collected
    live_slots.add(root.slot)
    if slot.start < slot.end { live_texts.add(slot.text) }
  }

  var report = Report {}
  @slots.sweep((position, edit _slot) => {
    is_live = live_slots.has(position)
    if not is_live { report.excerpts_freed += 1 }
    is_live
  })

  @texts.sweep((position, edit text) => {
    if live_texts.has(position) { return true }
    report.texts_freed += 1
    report.bytes_recovered += text.size
    false
  })

  @size -= report.bytes_recovered
  report
}

fn StringHeap.slot_of(self, excerpt: Excerpt) -> Slot? {
  slot = try @slots.get(excerpt.slot)
  if slot.serial == excerpt.serial { slot } else { none }
}

fn StringHeap.words_in(self, slot: Slot) -> Str {
  if slot.start == slot.end { "" } else { @texts.at(slot.text)[slot.start..slot.end] }
}

fn StringHeap.new_excerpt(edit self, text: Size, start: Size, end: Size) -> Excerpt {
  proved require is_readable(@texts, text, start, end)

  serial = @next_serial
  @next_serial += 1
  Excerpt { slot: @slots.insert(Slot { serial, text, start, end }), serial }
}

spec fn is_readable(texts: Slab<Text>, text: Int, start: Int, end: Int) -> Bool {
  start == end or texts.get(text)?.slice(start, end) is not none
}

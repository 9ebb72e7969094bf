// A string heap whose excerpts share the bytes of the text that they were cut from. Its collector
// keeps only the stretches of a text that live excerpts still cover, so one quotation can't hold a
// whole transcript.

pub module

part directory
part seams
part collector
part marking
part sweeping
part trimming
part context
part search
part meaning
part proofs/marking
part proofs/sweeping
part proofs/compacting
part proofs/bounds
part proofs/seams
part proofs/stretches
part proofs/widening
part proofs/margins
part proofs/origins
part proofs/searching

import bitset { BitSet }
import clock { random_id }
import ./compact_list { CompactList, marking_is_filtering }
import ./cover { Cover, Extent }
import ./occurrences { occurrences }
import ./ranges { Range, covered_before, covered_size, covers, is_reach, is_sorted_by_start, pack }
import ./threshold

pub type Percent = threshold.Percent
pub type Threshold = threshold.Threshold

// How many bytes of context to reach for on one side of an excerpt.
pub type Margin = Int where it >= 0

// The most matches that a search may return.
pub type Limit = Int where it >= 0

// Every excerpt of a heap has its own serial number, which is never used again. A handle holds that
// and not a position, so that a collection can close the gaps in the tables.
type Serial = Int where it >= 1

// A handle for a whole text, or for part of one. Only the heap that made it accepts it.
pub type Excerpt { heap_id: Int, serial: Serial }

Excerpt is Equal

// Where an excerpt stood. `source` is the handle that `add` returned, which may have been collected
// since, and the offsets are in bytes of the text as it was added.
pub data Origin { source: Excerpt, start: Size, end: Size }

type Slot {
  serial: Serial,

  // Where its bytes are now. An empty excerpt needs no bytes, so `text_index` is never used.
  text_index: Size,
  start: Size,
  end: Size,

  // Where it stood. This isn't kept with the text, since an empty excerpt can outlive that.
  source: Serial,
  origin_start: Size,
}

fn Slot.is_empty(self) -> Bool { @start == @end }

fn Slot.size(self) -> Int { @end - @start }

// Moves both ends, and the origin with them. The offsets count from the slot's start.
fn Slot.spanning(self, start: Int, end: Int) -> Slot {
  Slot { ..self, start: @start + start, end: @start + end, origin_start: @origin_start + start }
}

type Stored {
  text: Text,

  // Where its bytes stood: the handle that it was added with, and where each stretch was in that.
  // The slots can't say, since a stretch may outlive its excerpts.
  source: Serial,
  seams: Seams = Seams {},

  // Every new excerpt that points into the text has to be added to this.
  cover: Cover,

  lineage: ProofOnly<Lineage>,
}
  claim @lineage.explains(@text), are_seams_of(@seams.items(), @lineage.dropped)
  claim @source == @lineage.source,
    @text.size == 0 or @lineage.dropped.get(0) == @seams.dropped_at_start
  claim @seams.items().size == max(stretches_in(@lineage.dropped) - 1, 0)

// A whole text, as it is when it's added with one excerpt of all of it.
fn Stored.new(take text: Text, source: Serial) -> Stored {
  size = text.size
  lineage: ProofOnly<Lineage> = proof_only(untrimmed(source, text))
  proof untrimmed_is_one_stretch(source, text)
  Stored { text, source, cover: Cover(Int(size > 0), :counted(size)), lineage }
}

// It's unique because a copy would have the same id, and give the same handles to other words.
pub unique type StringHeap {
  id: Int,
  texts: CompactList<Stored>,
  slots: CompactList<Slot>,
  directory: Directory,
  next_serial: Serial,

  // The bytes of text that the heap holds. A byte that several excerpts share counts once.
  pub readonly size: Size,

  // Every text that was ever added, by its handle's serial number.
  originals: ProofOnly<SpecMap<Int, List<u8>>> = proof_only(SpecMap<Int, List<u8>>()),
}
  claim @size == total_size(@texts.items)
  claim are_in_order(@slots.items), every slot in @slots.items { slot.serial < @next_serial }
  claim @directory.is_right_for(@slots.items, @next_serial)
  claim @directory.starts.size <= @slots.items.size + 1
  claim are_readable(@slots.items, @texts.items)
  claim are_accounted_for(@texts.items, @slots.items)
  claim are_from_originals(@slots.items, @texts.items, @originals)
  claim are_as_added(@texts.items, @originals)
  claim every serial: Int {
    if @originals.has(serial) { serial < @next_serial }
  }

  // A source always stands for the text that it was added with.
  claim every method {
    every source: Excerpt {
      if (old self).text_added(source) is some(text) { @text_added(source) == text }
    }
  }

  // An excerpt's origin never changes while it's live.
  claim every method {
    every excerpt: Excerpt {
      if (old self).has(excerpt) and @has(excerpt) {
        @origin(excerpt) == (old self).origin(excerpt)
      }
    }
  }

  // Only a collection can change how far an excerpt widens.
  claim every method except [collect] {
    every excerpt: Excerpt {
      if (old self).has(excerpt) { widens_alike(self, old self, excerpt, Int.max_value()) }
    }
  }

  // A heap never disowns its excerpts, or takes on another's.
  claim every method { @id == old @id }

  // A collected excerpt stays gone, even when another takes its place in the table.
  claim every method {
    every excerpt: Excerpt {
      if (old self).has_collected(excerpt) { @has_collected(excerpt) }
    }
  }

pub type Problem = wrong_heap | collected | out_of_range | splits_character

Problem is Shown {
  fn text(self) -> Text {
    match self {
      :wrong_heap => "the excerpt belongs to another heap"
      :collected => "the excerpt has been collected"
      :out_of_range => "the range isn't within the excerpt, or an amount is negative"
      :splits_character => "the range starts or ends in the middle of a character"
    }
  }
}

// Draws the heap's id at random. Two given heaps have the same one with a chance of 1 in 2^63 - 1.
pub fn StringHeap.new() -> StringHeap uses Random {
  claim result.size == 0
  claim every excerpt: Excerpt { not result.has(excerpt) }

  StringHeap {
    id: random_id(Int.max_value()),
    texts: CompactList(),
    slots: CompactList(),
    directory: Directory {},
    next_serial: 1,
    size: 0,
  }
}

// Takes over a text without copying it, and returns an excerpt of all of it. Any spare capacity
// comes with it, so call `shrink_to_fit` first on a text that has been truncated.
pub fn StringHeap.add(edit self, take text: Text) -> Excerpt {
  claim @owns(result) and @get(result) == old text
  claim @size == old @size + (old text).size
  claim not (old self).has(result)
  claim (old self).text_added(result) is none and @text_added(result) == (old text).bytes
  claim @origin(result) == Origin { source: result, start: 0, end: (old text).size }
  claim every other: Excerpt { other == result or @get(other) == (old self).get(other) }
  claim every source: Excerpt {
    if (old self).text_added(source) is not none { is_added_before(source, result) }
  }

  end = text.size
  @size += end
  position = @texts.items.size
  serial = @next_serial
  @originals = proof_only(@originals.with_entry(serial, text.bytes))
  @texts.push(Stored(text, serial))

  // A freed text's position is reused, but only empty excerpts can still name it.
  prove every slot in @slots.items { not points_into(slot, position) }
  whole = Slot { serial, text_index: position, start: 0, end, source: serial, origin_start: 0 }
  proof new_slot_keeps_covers(@texts.items, @slots.items, whole)
  proof slot_counts_fully(@slots.items + [whole], @slots.items.size, end)
  new_excerpt(@id, edit @slots, edit @next_serial, whole)
}

// Returns an excerpt that shares the source's bytes from `start` up to but not including `end`.
// Both count from the start of the source.
pub fn StringHeap.cut(edit self, source: Excerpt, start: Int, end: Int) -> Excerpt fails Problem {
  // Only running out of serial numbers could make it panic.
  claim never panics except [new_excerpt]

  claim succeeds == ((old self).get(source)?.slice(start, end) is not none)
  claim (fails :wrong_heap) == not @owns(source)
  claim (fails :collected) == (@owns(source) and not (old self).has(source))
  claim if (old self).get(source) is some(whole) {
    (fails :out_of_range) == not (0 <= start <= end <= whole.size)
  }

  claim if succeeds { @get(result) == (old self).get(source)?.slice(start, end) }
  claim if succeeds { @owns(result) and not (old self).has(result) }
  claim if succeeds {
    every other: Excerpt { other == result or @get(other) == (old self).get(other) }
  }

  claim if succeeds {
    @origin(source) is some(whole)
      and @origin(result) is some(piece)
      and piece.source == whole.source
      and piece.start == whole.start + start
      and piece.end == whole.start + end
  }

  // Each of its bytes is the source's own, and not a copy.
  claim if succeeds {
    every i in 0..end - start {
      is_same_byte(@slot_of(result), i, @slot_of(source), start + i)
    }
  }

  claim if fails { identical(self, old self) }
  claim @size == old @size

  if not @owns(source) { fail :wrong_heap }
  slot = @slot_of(source) else fail :collected
  words = @words_in(slot)
  if not 0 <= start <= end <= words.size { fail :out_of_range }
  if not (words.is_boundary(start) and words.is_boundary(end)) { fail :splits_character }

  if start < end { @texts.at(slot.text_index).cover.add_inner_excerpt() }
  narrower = slot.spanning(start, end)
  prove every text_index in 0..@texts.items.size {
    covers_nothing_new(narrower, @slots.items, text_index)
  }

  proof new_slot_keeps_covers(@texts.items, @slots.items, Slot { ..narrower, serial: @next_serial })
  new_excerpt(@id, edit @slots, edit @next_serial, narrower)
}

// Returns a new excerpt of this one with up to `before` and `after` bytes of its context, without
// copying. Each side stops early at the end of the original text, at a byte that has been trimmed
// away, and short of a character that wouldn't fit whole, so ask `origin` how far it got. An empty
// excerpt has no context.
pub fn StringHeap.widen(edit self, excerpt: Excerpt, before: Int, after: Int) -> Excerpt
    fails Problem {
  claim never panics except [new_excerpt]
  claim terminates

  claim succeeds == ((old self).has(excerpt) and before >= 0 and after >= 0)
  claim (fails :wrong_heap) == not @owns(excerpt)
  claim (fails :collected) == (@owns(excerpt) and not (old self).has(excerpt))
  claim (fails :out_of_range) == ((old self).has(excerpt) and (before < 0 or after < 0))

  // Each side reaches as far as it can.
  claim if succeeds and (old self).context_of(excerpt, before, after) is some(context) {
    is_origin_of(@origin(result), @id, context)
  }

  // It never loses any of the quotation or reads more than was asked, and the quotation's bytes
  // are shared and not copied.
  claim if succeeds {
    @origin(excerpt) is some(inner)
      and @origin(result) is some(outer)
      and outer.source == inner.source
      and 0 <= inner.start - outer.start <= before
      and 0 <= outer.end - inner.end <= after
      and every i in 0..inner.end - inner.start {
        is_same_byte(@slot_of(excerpt), i, @slot_of(result), inner.start - outer.start + i)
      }
  }

  claim if succeeds and @get(excerpt) == "" { @origin(result) == @origin(excerpt) }
  claim if succeeds { @has(result) and not (old self).has(result) }
  claim if succeeds {
    every other: Excerpt { other == result or @get(other) == (old self).get(other) }
  }

  claim if fails { identical(self, old self) }
  claim @size == old @size

  if not @owns(excerpt) { fail :wrong_heap }
  slot = @slot_of(excerpt) else fail :collected
  if before < 0 or after < 0 { fail :out_of_range }

  wider = with_context(@texts.items, slot, before, after)
  proof slot_reads_its_original(wider, @texts.items)
  if not slot.is_empty() { @texts.at(slot.text_index).cover.add_excerpt() }
  proof new_slot_keeps_covers(@texts.items, @slots.items, Slot { ..wider, serial: @next_serial })
  new_excerpt(@id, edit @slots, edit @next_serial, wider)
}

// Lends an excerpt's words without copying them, or returns none if it has been collected or is
// another heap's.
pub fn StringHeap.get(self, excerpt: Excerpt) -> Str? {
  claim never panics
  claim (result is not none) == @has(excerpt)

  // Nobody is quoted in another heap's words.
  claim if excerpt.heap_id != @id { result is none }

  @words_in(try @slot_of(excerpt))
}

// Says where an excerpt stood, or returns none if it has been collected or is another heap's.
pub fn StringHeap.origin(self, excerpt: Excerpt) -> Origin? {
  claim never panics
  claim (result is not none) == @has(excerpt)

  // An excerpt reads just what stood there in the text that was added, so words that were apart are
  // never joined.
  claim if result is some(origin) {
    @text_added(origin.source) is some(text)
      and origin.start <= origin.end <= text.size
      and @get(excerpt)?.bytes == text[origin.start..origin.end]
  }

  slot = try @slot_of(excerpt)
  proof slot_reads_its_original(slot, @texts.items)
  Origin {
    source: Excerpt { heap_id: @id, serial: slot.source },
    start: slot.origin_start,
    end: slot.origin_start + slot.size(),
  }
}

pub fn StringHeap.has(self, excerpt: Excerpt) -> Bool { @slot_of(excerpt) is not none }

fn StringHeap.owns(self, excerpt: Excerpt) -> Bool { excerpt.heap_id == @id }

fn StringHeap.slot_of(self, excerpt: Excerpt) -> Slot? {
  claim result == if @owns(excerpt) { slot_with(@slots.items, excerpt.serial) } else { none }

  if not @owns(excerpt) { return none }
  @slots.at(try @directory.find(@slots.items, excerpt.serial))
}

fn StringHeap.words_in(self, slot: Slot) -> Str {
  if slot.is_empty() { "" } else { @texts.at(slot.text_index).text[slot.start..slot.end] }
}

// Stores a copy of `slot` under a new serial number.
fn new_excerpt(
  heap_id: Int,
  edit slots: CompactList<Slot>,
  edit next_serial: Serial,
  slot: Slot,
) -> Excerpt {
  serial = next_serial
  next_serial += 1
  slots.push(Slot { ..slot, serial })
  Excerpt { heap_id, serial }
}

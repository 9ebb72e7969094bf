// The terms that the heap's claims use. They count one byte or one slot at a time, and share none
// of the collector's sorting, merging or skipping.

part of excerpts

// The largest `Size`.
const max_size = 1 << 56

spec fn total_size(texts: [Stored]) -> Int { texts.sum(stored => stored.text.size) }

// The memory that a trim can change: a text's bytes, and 16 for each seam that it lists.
spec fn footprint(stored: Stored) -> Int { stored.text.size + 16 * stored.seams.items().size }

spec fn total_footprint(texts: [Stored]) -> Int { texts.sum(stored => footprint(stored)) }

spec fn are_in_order(slots: [Slot]) -> Bool {
  every later, slot in slots {
    every earlier in 0..later { slots[earlier].serial < slot.serial }
  }
}

spec fn slot_with(slots: [Slot], serial: Int) -> Slot? {
  slots[try slots.find_where(slot => slot.serial == serial)]
}

// The bytes that a slot names, or none if its text doesn't have them.
spec fn words_at(texts: [Stored], slot: Slot) -> Str? {
  if slot.start == slot.end { return "" }
  if slot.text_index < texts.size {
    texts[slot.text_index].text.slice(slot.start, slot.end)
  } else {
    none
  }
}

// Where a text's bytes came from. For each byte that it still has, `dropped` counts those of the
// original that have been trimmed away before it. Bytes with the same count are one stretch.
spec data Lineage { source: Int, original: List<u8>, dropped: List<Int> }

spec fn untrimmed(source: Int, text: [u8]) -> Lineage {
  Lineage { source, original: text, dropped: text.map(_ => 0) }
}

spec fn stretches_in(dropped: [Int]) -> Int {
  claim min(dropped.size, 1) <= result <= dropped.size

  last = dropped.last() else return 0
  earlier = dropped[..dropped.size - 1]
  stretches_in(earlier) + Int(earlier.last() != last)
}

// The text is some of the original's characters, whole and in order.
spec fn Lineage.explains(self, text: [u8]) -> Bool {
  opaque
  @original.size <= max_size
    and @dropped.size == text.size
    and never_falls(@dropped)
    and every at in 0..text.size { @explains_byte(text, at) }
}

spec fn Lineage.explains_byte(self, text: [u8], at: Int) -> Bool {
  dropped = @dropped.get(at) else return false
  at < text.size
    and 0 <= dropped < @original.size - at
    and text[at] == @original[at + dropped]
    and text.is_boundary(at + 1) == @original.is_boundary(at + dropped + 1)
}

spec fn never_falls(counts: [Int]) -> Bool {
  every later, count in counts {
    every earlier in 0..later { counts[earlier] <= count }
  }
}

// There's a seam wherever something was trimmed away between two bytes, and nowhere else.
spec fn are_seams_of(seams: [Seam], dropped: [Int]) -> Bool {
  opaque
  are_rising(seams)
    and (every seam in seams {
      0 < seam.at < dropped.size and seam.dropped == dropped[seam.at]
    })
    and every at in 1..dropped.size { has_seam(seams, at) == (dropped[at - 1] != dropped[at]) }
}

spec fn are_rising(seams: [Seam]) -> Bool {
  every later, seam in seams {
    every earlier in 0..later { seams[earlier].at <= seam.at }
  }
}

spec fn has_seam(seams: [Seam], at: Int) -> Bool {
  any seam in seams { seam.at == at }
}

// A slot's bytes are in one stretch, and stood where its origin says.
spec fn is_in_place(slot: Slot, dropped: [Int]) -> Bool {
  slot.start < slot.end <= dropped.size
    and dropped[slot.start] == slot.origin_start - slot.start
    and dropped[slot.end - 1] == slot.origin_start - slot.start
}

spec fn is_readable(slot: Slot, texts: [Stored]) -> Bool {
  words_at(texts, slot) is not none
    and (slot.start == slot.end or is_in_place(slot, texts[slot.text_index].lineage.dropped))
}

spec fn are_readable(slots: [Slot], texts: [Stored]) -> Bool {
  every slot in slots { is_readable(slot, texts) }
}

// The original's byte at `offset` is still held, in the stretch that has this count.
spec fn Lineage.holds(self, dropped: Int, offset: Int) -> Bool {
  @dropped.get(offset - dropped) == dropped
}

spec fn Lineage.can_start_at(self, dropped: Int, offset: Int) -> Bool {
  0 <= dropped <= offset and @holds(dropped, offset) and @original.is_boundary(offset)
}

spec fn Lineage.can_end_at(self, dropped: Int, offset: Int) -> Bool {
  offset <= max_size and @holds(dropped, offset - 1) and @original.is_boundary(offset)
}

// The furthest that an excerpt's start can move back, going no further than `limit`.
spec fn Lineage.context_start(self, dropped: Int, start: Int, limit: Int) -> Int {
  decreases start - limit
  claim result == start or (limit <= result < start and @can_start_at(dropped, result))
  claim every offset in limit..result { not @can_start_at(dropped, offset) }

  if limit >= start { return start }
  if @can_start_at(dropped, limit) { limit } else { @context_start(dropped, start, limit + 1) }
}

spec fn Lineage.context_end(self, dropped: Int, end: Int, limit: Int) -> Int {
  decreases limit - end
  claim result == end or (end < result <= limit and @can_end_at(dropped, result))
  claim every offset in result + 1..=limit { not @can_end_at(dropped, offset) }

  if limit <= end { return end }
  if @can_end_at(dropped, limit) { limit } else { @context_end(dropped, end, limit - 1) }
}

spec fn origin_end(slot: Slot) -> Int { slot.origin_start + slot.end - slot.start }

// A slot with its context. It's worked out in the original, and knows nothing of the seams.
spec fn widened(texts: [Stored], slot: Slot, before: Int, after: Int) -> Slot {
  if slot.start >= slot.end or slot.text_index >= texts.size { return slot }

  lineage = texts[slot.text_index].lineage
  dropped = slot.origin_start - slot.start
  start = lineage.context_start(dropped, slot.origin_start, slot.origin_start - before)
  end = lineage.context_end(dropped, origin_end(slot), origin_end(slot) + after)
  Slot { ..slot, start: start - dropped, end: end - dropped, origin_start: start }
}

// Each slot's origin is within the text that its source was added with, and its bytes are that
// text's.
spec fn are_from_originals(
  slots: [Slot],
  texts: [Stored],
  originals: SpecMap<Int, List<u8>>,
) -> Bool {
  every slot in slots {
    originals.get(slot.source) is some(original)
      and origin_end(slot) <= original.size
      and (slot.start == slot.end or lineage_of(texts, slot).original == original)
      and (slot.start == slot.end or lineage_of(texts, slot).source == slot.source)
  }
}

// Each text is what's left of the one that its source was added with, and they're in that order.
spec fn are_as_added(texts: [Stored], originals: SpecMap<Int, List<u8>>) -> Bool {
  have_rising_sources(texts)
    and every stored in texts { originals.get(stored.source) == stored.lineage.original }
}

spec fn have_rising_sources(texts: [Stored]) -> Bool {
  every later, stored in texts {
    every earlier in 0..later { texts[earlier].source < stored.source }
  }
}

spec fn lineage_of(texts: [Stored], slot: Slot) -> Lineage {
  if slot.text_index < texts.size { texts[slot.text_index].lineage } else { untrimmed(0, []) }
}

spec fn StringHeap.text_added(self, source: Excerpt) -> [u8]? {
  if source.heap_id == @id { @originals.get(source.serial) } else { none }
}

spec fn is_origin_of(origin: Origin?, heap_id: Int, slot: Slot) -> Bool {
  origin is some(found)
    and found.source == (Excerpt { heap_id, serial: slot.source })
    and found.start == slot.origin_start
    and found.end == origin_end(slot)
}

spec fn is_added_before(a: Excerpt, b: Excerpt) -> Bool { a.serial < b.serial }

spec fn stands_before(a: Origin?, b: Origin?) -> Bool {
  a is some(first)
    and b is some(second)
    and (is_added_before(first.source, second.source)
      or (first.source == second.source and first.start < second.start))
}

spec fn stands_at(origin: Origin?, source: Excerpt, start: Int) -> Bool {
  origin is some(found) and found.source == source and found.start == start
}

spec fn stands_before_place(origin: Origin?, source: Excerpt, start: Int) -> Bool {
  origin is some(found)
    and (is_added_before(found.source, source) or (found.source == source and found.start < start))
}

// A search already had as many matches as its limit before it came to this place.
spec fn StringHeap.is_past_limit(
  self,
  matches: [Excerpt],
  limit: Int,
  source: Excerpt,
  start: Int,
) -> Bool {
  matches.size == limit
    and every found in matches { stands_before_place(@origin(found), source, start) }
}

// The original's byte at `offset` hasn't been trimmed away.
spec fn Lineage.has_byte(self, offset: Int) -> Bool {
  any at, count in @dropped { at + count == offset }
}

// The phrase stood at `start` in the text that was added, and the heap still holds each of its
// bytes. This knows nothing of the seams or the excerpts.
spec fn StringHeap.holds_phrase(self, phrase: [u8], source: Excerpt, start: Int) -> Bool {
  phrase.size > 0
    and @text_added(source) is some(text)
    and appears_at(text, phrase, start)
    and any stored in @texts.items {
      stored.source == source.serial
        and every offset in start..start + phrase.size { stored.lineage.has_byte(offset) }
    }
}

// What widening would make of an excerpt.
spec fn StringHeap.context_of(self, excerpt: Excerpt, before: Int, after: Int) -> Slot? {
  widened(@texts.items, try @slot_of(excerpt), before, after)
}

// Widening the excerpt by up to `margin` on each side gives the same origin in both heaps.
spec fn widens_alike(after: StringHeap, before: StringHeap, excerpt: Excerpt, margin: Int) -> Bool {
  after.slot_of(excerpt) is some(slot)
    and before.slot_of(excerpt) is some(was)
    and keeps_context(slot, after.texts.items, was, before.texts.items, margin)
}

spec fn keeps_context(
  slot: Slot,
  texts: [Stored],
  was: Slot,
  old_texts: [Stored],
  margin: Int,
) -> Bool {
  opaque
  every before in 0..=margin {
    every after in 0..=margin {
      is_same_origin(widened(texts, slot, before, after), widened(old_texts, was, before, after))
    }
  }
}

spec fn is_same_origin(a: Slot, b: Slot) -> Bool {
  a.source == b.source and a.origin_start == b.origin_start and origin_end(a) == origin_end(b)
}

spec fn points_into(slot: Slot, text_index: Int) -> Bool {
  slot.text_index == text_index and slot.start != slot.end
}

spec fn excerpts_in(slots: [Slot], text_index: Int) -> Int {
  slots.count(slot => points_into(slot, text_index))
}

spec fn is_covered(slots: [Slot], text_index: Int, at: Int) -> Bool {
  any slot in slots {
    slot.text_index == text_index and slot.start <= at < slot.end
  }
}

// How many of a text's bytes before `at` are in at least one excerpt.
spec fn covered_in(slots: [Slot], text_index: Int, at: Int) -> Int {
  claim 0 <= result <= max(at, 0)

  if at <= 0 {
    0
  } else {
    covered_in(slots, text_index, at - 1) + Int(is_covered(slots, text_index, at - 1))
  }
}

// What each text remembers about its cover is right.
spec fn are_accounted_for(texts: [Stored], slots: [Slot]) -> Bool {
  every text_index, stored in texts { is_cover_of(stored.cover, stored, text_index, slots) }
}

spec fn is_cover_of(cover: Cover, stored: Stored, text_index: Int, slots: [Slot]) -> Bool {
  covered = covered_in(slots, text_index, stored.text.size)
  cover.excerpt_count == excerpts_in(slots, text_index) and match cover.extent() {
    :uncounted => true
    :counted(bytes) => bytes == covered
    :too_scattered(bytes) => bytes == covered and trims_at_a_loss(stored, text_index, slots)
  }
}

// Trimming the text to these slots would save less than 16 bytes for each stretch that it adds.
spec fn trims_at_a_loss(stored: Stored, text_index: Int, slots: [Slot]) -> Bool {
  stored.text.size - covered_in(slots, text_index, stored.text.size)
    < 16 * stretches_gained(stored.lineage.dropped, slots, text_index)
}

// The heap has gone past this handle of its own, and doesn't have its excerpt.
spec fn StringHeap.has_collected(self, excerpt: Excerpt) -> Bool {
  @owns(excerpt) and excerpt.serial < @next_serial and not @has(excerpt)
}

spec fn StringHeap.length_of(self, excerpt: Excerpt) -> Int { @get(excerpt)?.size else 0 }

// Byte `i` of one excerpt and byte `j` of another are stored in the same place.
spec fn is_same_byte(a: Slot?, i: Int, b: Slot?, j: Int) -> Bool {
  a is some(first)
    and b is some(second)
    and first.text_index == second.text_index
    and first.start + i == second.start + j
    and first.start + i < min(first.end, second.end)
}

spec fn are_shared_alike(a: Slot?, b: Slot?, old_a: Slot?, old_b: Slot?) -> Bool {
  every i: Size {
    every j: Size { is_same_byte(a, i, b, j) == is_same_byte(old_a, i, old_b, j) }
  }
}

spec fn share_alike(after: StringHeap, before: StringHeap, a: Excerpt, b: Excerpt) -> Bool {
  are_shared_alike(after.slot_of(a), after.slot_of(b), before.slot_of(a), before.slot_of(b))
}

// What a collection has to do. `texts` are as they were before it, and `live` is the roots' slots,
// each widened by the margin. Its methods take the index that a text had before it.
spec data Plan { texts: List<Stored>, live: List<Slot>, min_saving: Threshold }

spec fn StringHeap.plan(self, roots: [Excerpt], min_saving: Threshold, margin: Margin) -> Plan {
  live = contexts_of(rooted(@slots.items, roots), @texts.items, margin)
  Plan { texts: @texts.items, live, min_saving }
}

spec fn contexts_of(slots: [Slot], texts: [Stored], margin: Int) -> [Slot] {
  slots.map(slot => widened(texts, slot, margin, margin))
}

spec fn is_root(slot: Slot, roots: [Excerpt]) -> Bool {
  any root in roots { root.serial == slot.serial }
}

spec fn rooted(slots: [Slot], roots: [Excerpt]) -> [Slot] {
  slots.filter(slot => is_root(slot, roots))
}

spec fn Plan.size(self, text_index: Int) -> Int {
  if 0 <= text_index < @texts.size { @texts[text_index].text.size } else { 0 }
}

spec fn Plan.covered(self, text_index: Int) -> Int {
  covered_in(@live, text_index, @size(text_index))
}

spec fn Plan.frees(self, text_index: Int) -> Bool {
  0 <= text_index < @texts.size and @covered(text_index) == 0
}

spec fn Plan.trims(self, text_index: Int) -> Bool {
  @covered(text_index) > 0
    and @min_saving.is_reached(@size(text_index), @covered(text_index))
    and not trims_at_a_loss(@texts[text_index], text_index, @live)
}

// How many stretches a text would have if it were trimmed to these slots, less how many it has now.
spec fn stretches_gained(dropped: [Int], slots: [Slot], text_index: Int) -> Int {
  stretches_in(dropped_after(dropped, slots, text_index, dropped.size)) - stretches_in(dropped)
}

// A trim moves each excerpt down by the uncovered bytes before it, and nothing else moves one.
spec fn Plan.moved(self, slot: Slot) -> Slot {
  if slot.start == slot.end or not @trims(slot.text_index) { return slot }
  Slot {
    ..slot,
    start: covered_in(@live, slot.text_index, slot.start),
    end: covered_in(@live, slot.text_index, slot.end),
  }
}

// A text that isn't freed is either left as it was, or cut down to the bytes that its excerpts
// read.
spec fn Plan.is_kept_as(self, text_index: Int, kept: Str) -> Bool {
  if not @trims(text_index) {
    return 0 <= text_index < @texts.size and kept == @texts[text_index].text
  }

  kept.size == @covered(text_index) and every slot in @live {
    if points_into(slot, text_index) {
      kept.slice(@moved(slot).start, @moved(slot).end) == words_at(@texts, slot)
    }
  }
}

spec fn Plan.lineage_after(self, text_index: Int) -> Lineage {
  was = @texts.get(text_index)?.lineage else return untrimmed(0, [])
  if not @trims(text_index) { return was }
  Lineage { ..was, dropped: dropped_after(was.dropped, @live, text_index, @size(text_index)) }
}

// The new counts of the covered bytes before `end`, once a trim has dropped the others too.
spec fn dropped_after(dropped: [Int], slots: [Slot], text_index: Int, end: Int) -> [Int] {
  claim result.size == covered_in(slots, text_index, end)

  if end <= 0 { return [] }
  at = end - 1
  earlier = dropped_after(dropped, slots, text_index, at)
  if not is_covered(slots, text_index, at) { return earlier }
  earlier + [(dropped.get(at) else 0) + at - earlier.size]
}

spec fn Plan.size_after(self, text_index: Int) -> Int {
  if @frees(text_index) or @trims(text_index) { @covered(text_index) } else { @size(text_index) }
}

// How many of the texts before `end` aren't freed.
spec fn Plan.texts_kept(self, end: Int) -> Int {
  range_list(0, end).count(text_index => not @frees(text_index))
}

// `texts` has just those that aren't freed, in order, and each has the right size.
spec fn Plan.has_sizes(self, texts: [Stored]) -> Bool {
  texts.size == @texts_kept(@texts.size) and every text_index in 0..@texts.size {
    @frees(text_index)
      or (@texts_kept(text_index) < texts.size
        and texts[@texts_kept(text_index)].text.size == @size_after(text_index))
  }
}

// The report is right about the texts before `end`.
spec fn Plan.is_reported(self, report: Report, end: Int) -> Bool {
  report.texts_freed == @texts_freed(end)
    and report.texts_trimmed == @texts_trimmed(end)
    and report.bytes_recovered == @bytes_recovered(end)
    and report.bytes_copied == @bytes_copied(end)
    and report.bytes_below_threshold == @bytes_left_uncovered(end)
}

spec fn Plan.texts_freed(self, end: Int) -> Int {
  range_list(0, end).count(text_index => @frees(text_index))
}

spec fn Plan.texts_trimmed(self, end: Int) -> Int {
  range_list(0, end).count(text_index => @trims(text_index))
}

spec fn Plan.bytes_recovered(self, end: Int) -> Int {
  range_list(0, end).sum(text_index => @size(text_index) - @size_after(text_index))
}

spec fn Plan.bytes_copied(self, end: Int) -> Int {
  range_list(0, end).sum(text_index => if @trims(text_index) { @covered(text_index) } else { 0 })
}

spec fn Plan.bytes_left_uncovered(self, end: Int) -> Int {
  range_list(0, end).sum(text_index => @size_after(text_index) - @covered(text_index))
}

// The terms that the heap's claims use. They count one byte or one slot at a time, and share none
// of the collector's sorting, merging or skipping.

part of excerpts

spec fn total_size(texts: [Stored]) -> Int { texts.sum(stored => stored.text.size) }

spec fn are_in_order(slots: [Slot]) -> Bool {
  every later, slot in slots {
    every earlier in 0..later { slots[earlier].serial < slot.serial }
  }
}

spec fn slot_with(slots: [Slot], serial: Int) -> Slot? {
  slots[try slots.find_where(slot => slot.serial == serial)]
}

// The bytes that a slot names, or none if its text doesn't have them.
spec fn words_at(texts: [Stored], slot: Slot) -> Str? {
  if slot.start == slot.end { return "" }
  if slot.text < texts.size { texts[slot.text].text.slice(slot.start, slot.end) } else { none }
}

spec fn are_readable(slots: [Slot], texts: [Stored]) -> Bool {
  every slot in slots { words_at(texts, slot) is not none }
}

spec fn points_into(slot: Slot, text: Int) -> Bool { slot.text == text and slot.start != slot.end }

spec fn excerpts_in(slots: [Slot], text: Int) -> Int {
  slots.count(slot => points_into(slot, text))
}

spec fn is_covered(slots: [Slot], text: Int, at: Int) -> Bool {
  any slot in slots { slot.text == text and slot.start <= at < slot.end }
}

// How many of a text's bytes before `at` are in at least one excerpt.
spec fn covered_in(slots: [Slot], text: Int, at: Int) -> Int {
  claim 0 <= result <= max(at, 0)

  if at <= 0 {
    0
  } else {
    covered_in(slots, text, at - 1) + Int(is_covered(slots, text, at - 1))
  }
}

// The counts that are cached beside each text are right.
spec fn are_accounted_for(texts: [Stored], slots: [Slot]) -> Bool {
  every text, stored in texts { is_accounted_for(stored, text, slots) }
}

spec fn is_accounted_for(stored: Stored, text: Int, slots: [Slot]) -> Bool {
  stored.excerpt_count == excerpts_in(slots, text)
    and (stored.covered == uncounted or stored.covered == covered_in(slots, text, stored.text.size))
}

// The heap has gone past this handle of its own, and doesn't have its excerpt.
spec fn StringHeap.has_collected(self, excerpt: Excerpt) -> Bool {
  @owns(excerpt) and excerpt.serial < @next_serial and not @has(excerpt)
}

spec fn StringHeap.length_of(self, excerpt: Excerpt) -> Int { @get(excerpt)?.size else 0 }

// Byte `i` of one excerpt and byte `j` of another are stored in the same place.
spec fn is_same_byte(a: Slot?, i: Int, b: Slot?, j: Int) -> Bool {
  a is some(first)
    and b is some(second)
    and first.text == second.text
    and first.start + i == second.start + j
    and first.start + i < min(first.end, second.end)
}

spec fn are_shared_alike(a: Slot?, b: Slot?, old_a: Slot?, old_b: Slot?) -> Bool {
  every i: Size {
    every j: Size { is_same_byte(a, i, b, j) == is_same_byte(old_a, i, old_b, j) }
  }
}

spec fn share_alike(after: StringHeap, before: StringHeap, a: Excerpt, b: Excerpt) -> Bool {
  are_shared_alike(after.slot_of(a), after.slot_of(b), before.slot_of(a), before.slot_of(b))
}

// What a collection has to do. `texts` are as they were before it, and `live` is the roots' slots,
// each widened by the margin. Its methods take the position that a text had before it.
spec data Plan { texts: List<Stored>, live: List<Slot>, min_saving: Threshold }

spec fn StringHeap.plan(self, roots: [Excerpt], min_saving: Threshold, margin: Margin) -> Plan {
  live = rooted(@slots.items, roots).map(slot => with_context(@texts.items, slot, margin, margin))
  Plan { texts: @texts.items, live, min_saving }
}

spec fn is_root(slot: Slot, roots: [Excerpt]) -> Bool {
  any root in roots { root.serial == slot.serial }
}

spec fn rooted(slots: [Slot], roots: [Excerpt]) -> [Slot] {
  slots.filter(slot => is_root(slot, roots))
}

spec fn Plan.size(self, text: Int) -> Int {
  if 0 <= text < @texts.size { @texts[text].text.size } else { 0 }
}

spec fn Plan.covered(self, text: Int) -> Int { covered_in(@live, text, @size(text)) }

spec fn Plan.frees(self, text: Int) -> Bool { 0 <= text < @texts.size and @covered(text) == 0 }

spec fn Plan.trims(self, text: Int) -> Bool {
  @covered(text) > 0 and @min_saving.is_reached(@size(text), @covered(text))
}

// A trim moves each excerpt down by the uncovered bytes before it, and nothing else moves one.
spec fn Plan.moved(self, slot: Slot) -> Slot {
  if slot.start == slot.end or not @trims(slot.text) { return slot }
  Slot {
    ..slot,
    start: covered_in(@live, slot.text, slot.start),
    end: covered_in(@live, slot.text, slot.end),
  }
}

// A text that isn't freed is either left as it was, or cut down to the bytes that its excerpts
// read.
spec fn Plan.is_kept_as(self, text: Int, kept: Str) -> Bool {
  if not @trims(text) { return 0 <= text < @texts.size and kept == @texts[text].text }

  kept.size == @covered(text) and every slot in @live {
    if points_into(slot, text) {
      kept.slice(@moved(slot).start, @moved(slot).end) == words_at(@texts, slot)
    }
  }
}

spec fn Plan.size_after(self, text: Int) -> Int {
  if @frees(text) or @trims(text) { @covered(text) } else { @size(text) }
}

// How many of the texts before `end` aren't freed.
spec fn Plan.texts_kept(self, end: Int) -> Int {
  range_list(0, end).count(text => not @frees(text))
}

// `texts` has just those that aren't freed, in order, and each has the right size.
spec fn Plan.has_sizes(self, texts: [Stored]) -> Bool {
  texts.size == @texts_kept(@texts.size) and every text in 0..@texts.size {
    @frees(text)
      or (@texts_kept(text) < texts.size
        and texts[@texts_kept(text)].text.size == @size_after(text))
  }
}

// The report is right about the texts before `end`.
spec fn Plan.is_reported(self, report: Report, end: Int) -> Bool {
  texts = range_list(0, end)
  report.texts_freed == texts.count(text => @frees(text))
    and report.texts_trimmed == @texts_trimmed(end)
    and report.bytes_recovered == @bytes_recovered(end)
    and report.bytes_copied == texts.sum(text => if @trims(text) { @covered(text) } else { 0 })
    and report.bytes_below_threshold == @bytes_left_uncovered(end)
}

spec fn Plan.texts_trimmed(self, end: Int) -> Int { range_list(0, end).count(text => @trims(text)) }

spec fn Plan.bytes_recovered(self, end: Int) -> Int {
  range_list(0, end).sum(text => @size(text) - @size_after(text))
}

spec fn Plan.bytes_left_uncovered(self, end: Int) -> Int {
  range_list(0, end).sum(text => @size_after(text) - @covered(text))
}

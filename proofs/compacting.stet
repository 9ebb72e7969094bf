// Why closing the gaps in the table of texts changes nothing that an excerpt reads or shares.

part of excerpts

spec fn has_bytes(stored: Stored) -> Bool { stored.text.size > 0 }

// How many texts before `end` stay. That's also the position that the one at `end` moves to.
spec fn kept_before(texts: [Stored], end: Int) -> Int {
  claim 0 <= result <= max(end, 0)

  if end <= 0 { return 0 }
  kept_before(texts, end - 1) + Int(end <= texts.size and has_bytes(texts[end - 1]))
}

spec fn renumbered(slot: Slot, texts: [Stored]) -> Slot {
  if slot.start == slot.end {
    slot
  } else {
    Slot { ..slot, text_index: kept_before(texts, slot.text_index) }
  }
}

spec fn are_renumbered(slots: [Slot], was: [Slot], texts: [Stored]) -> Bool {
  slots.size == was.size and every i, slot in slots { slot == renumbered(was[i], texts) }
}

spec fn kept_texts(texts: [Stored]) -> [Stored] { texts.filter(stored => has_bytes(stored)) }

proof fn texts_move_down(texts: [Stored], end: Int) {
  require 0 <= end <= texts.size

  spec kept = kept_texts(texts[..end])
  claim kept.size == kept_before(texts, end), total_size(kept) == total_size(texts[..end])
  claim total_footprint(kept) <= total_footprint(texts[..end])
  claim every text_index in 0..end {
    if has_bytes(texts[text_index]) {
      kept_before(texts, text_index) < kept.size
        and identical(kept[kept_before(texts, text_index)], texts[text_index])
    }
  }

  if end > 0 { texts_move_down(texts, end - 1) }
}

proof fn moved_texts_are_accounted_for(texts: [Stored], was: [Slot], slots: [Slot], end: Int) {
  require are_readable(was, texts), are_accounted_for(texts, was), are_renumbered(slots, was, texts)
  require 0 <= end <= texts.size
  claim are_accounted_for(kept_texts(texts[..end]), slots)

  if end <= 0 { return }
  text_index = end - 1
  moved_texts_are_accounted_for(texts, was, slots, text_index)
  texts_move_down(texts, text_index)
  stored = texts[text_index]
  if not has_bytes(stored) { return }

  new_index = kept_before(texts, text_index)
  prove every i, slot in slots {
    points_into(slot, new_index) == points_into(was[i], text_index)
  }

  same_excerpts(slots, new_index, was, text_index)
  same_cover(slots, new_index, was, text_index, stored.text.size, stored.lineage.dropped)
}

proof fn renumbering_keeps_rules(texts: [Stored], was: [Slot], slots: [Slot]) {
  require are_readable(was, texts), are_accounted_for(texts, was), are_renumbered(slots, was, texts)

  spec kept = kept_texts(texts)
  claim every i, slot in slots { words_at(kept, slot) == words_at(texts, was[i]) }
  claim are_readable(slots, kept), are_accounted_for(kept, slots)
  claim total_size(kept) == total_size(texts), total_footprint(kept) <= total_footprint(texts)

  texts_move_down(texts, texts.size)
  moved_texts_are_accounted_for(texts, was, slots, texts.size)
}

proof fn kept_as_planned(plan: Plan, texts: [Stored], end: Int) {
  require texts.size == plan.texts.size, 0 <= end <= texts.size
  require every text_index, stored in texts { stored.text.size == plan.size_after(text_index) }
  claim every text_index in 0..=end {
    kept_before(texts, text_index) == plan.texts_kept(text_index)
  }

  if end > 0 { kept_as_planned(plan, texts, end - 1) }
}

proof fn sizes_are_as_planned(plan: Plan, texts: [Stored]) {
  require texts.size == plan.texts.size
  require every text_index, stored in texts { stored.text.size == plan.size_after(text_index) }
  claim plan.has_sizes(kept_texts(texts))

  kept_as_planned(plan, texts, texts.size)
  texts_move_down(texts, texts.size)
}

proof fn renumbering_keeps_sharing(texts: [Stored], a: Slot, b: Slot) {
  require words_at(texts, a) is not none, words_at(texts, b) is not none
  claim are_shared_alike(renumbered(a, texts), renumbered(b, texts), a, b)
}

// A handle finds its slot's position again, however the slot was rewritten.
proof fn same_serials(a: [Slot], b: [Slot], serial: Int) {
  require a.size == b.size, every i, slot in a { slot.serial == b[i].serial }
  claim a.find_where(slot => slot.serial == serial) == b.find_where(slot => slot.serial == serial)
}

spec fn all_share_alike(slots: [Slot], was: [Slot]) -> Bool {
  opaque
  slots.size == was.size and every i, a in slots {
    every j, b in slots { are_shared_alike(a, b, was[i], was[j]) }
  }
}

proof fn slots_share_alike(plan: Plan, swept: [Stored], moved: [Slot], slots: [Slot]) {
  require are_readable(plan.live, plan.texts), plan.has_moved(moved)
  require are_readable(moved, swept), are_renumbered(slots, moved, swept)
  claim all_share_alike(slots, plan.live)

  prove every i, a in slots {
    every j, b in slots { are_shared_alike(a, b, plan.live[i], plan.live[j]) }
  } by {
    moving_keeps_sharing(plan, i, j)
    renumbering_keeps_sharing(swept, moved[i], moved[j])
  }
}

proof fn roots_share_alike(slots: [Slot], live: [Slot], a: Int, b: Int) {
  require slots.size == live.size, every i, slot in slots { slot.serial == live[i].serial }
  require all_share_alike(slots, live)
  claim are_shared_alike(
    slot_with(slots, a),
    slot_with(slots, b),
    slot_with(live, a),
    slot_with(live, b),
  )

  // Both handles find the positions that they had among the live slots.
  same_serials(slots, live, a)
  same_serials(slots, live, b)
  unfold all_share_alike(slots, live)
}

// It's the same excerpt, wherever its bytes are now.
spec fn is_kept(slot: Slot, texts: [Stored], was: Slot, old_texts: [Stored]) -> Bool {
  slot.serial == was.serial
    and is_same_origin(slot, was)
    and words_at(texts, slot) == words_at(old_texts, was)
    and (slot.start == slot.end
      or (lineage_of(texts, slot).original == lineage_of(old_texts, was).original
        and lineage_of(texts, slot).source == lineage_of(old_texts, was).source
        and gains_nothing(
          lineage_of(texts, slot),
          slot.origin_start - slot.start,
          lineage_of(old_texts, was),
          was.origin_start - was.start,
        )))
}

spec fn are_kept(slots: [Slot], texts: [Stored], was: [Slot], old_texts: [Stored]) -> Bool {
  slots.size == was.size and every i, slot in slots { is_kept(slot, texts, was[i], old_texts) }
}

proof fn slots_are_kept(plan: Plan, swept: [Stored], moved: [Slot], slots: [Slot]) {
  require are_readable(plan.live, plan.texts), plan.is_carried_out(swept, moved)
  require are_renumbered(slots, moved, swept)
  claim are_kept(slots, kept_texts(swept), plan.live, plan.texts)

  texts_move_down(swept, swept.size)
  prove every i, slot in slots { is_kept(slot, kept_texts(swept), plan.live[i], plan.texts) } by {
    slot_reads_the_same(plan, swept, i)
    if slot.start != slot.end { stretch_does_not_grow(plan, i) }
  }
}

// The texts that are left and the report are as planned.
spec fn Plan.is_met(self, texts: [Stored], report: Report) -> Bool {
  @has_sizes(texts)
    and @is_reported(report, @texts.size)
    and total_size(texts) == total_size(@texts) - report.bytes_recovered
    and total_footprint(texts) <= total_footprint(@texts)
}

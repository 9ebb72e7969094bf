// Lemmas about the bytes that slots cover, and why `add` and `cut` keep the cached counts right.

part of excerpts

proof fn same_cover(a: [Slot?], b: [Slot?], text: Int, end: Int) {
  require every at in 0..end { is_covered(a, text, at) == is_covered(b, text, at) }
  claim covered_in(a, text, end) == covered_in(b, text, end)

  if end > 0 { same_cover(a, b, text, end - 1) }
}

proof fn slot_counts_fully(slots: [Slot?], position: Int, slot: Slot, at: Int) {
  require 0 <= position < slots.size, slots[position] == slot, slot.start <= at <= slot.end
  claim covered_in(slots, slot.text, at)
    == covered_in(slots, slot.text, slot.start) + at - slot.start

  if at > slot.start {
    slot_counts_fully(slots, position, slot, at - 1)
    prove is_covered(slots, slot.text, at - 1)
  }
}

// A new slot adds one to its text's excerpts, and nothing to a cover that already had its bytes.
proof fn insert_within_cover(
  slots: [Slot?],
  now: [Slot?],
  position: Int,
  slot: Slot,
  text: Int,
  end: Int,
) {
  require is_inserted(now, slots, position, slot)
  claim excerpts_in(now, text) == excerpts_in(slots, text) + Int(points_into(slot, text))
  claim if slot.text != text or every at in slot.start..slot.end { is_covered(slots, text, at) } {
    covered_in(now, text, end) == covered_in(slots, text, end)
  }

  if slot.text != text or every at in slot.start..slot.end { is_covered(slots, text, at) } {
    prove every i, place in slots { place is none or now[i] == place }
    same_cover(now, slots, text, end)
  }
}

proof fn add_keeps_accounts(
  texts: [Stored?],
  slots: [Slot?],
  new_texts: [Stored?],
  new_slots: [Slot?],
  position: Int,
) {
  require are_readable(slots, texts), are_accounted_for(texts, slots)
  require 0 <= position < new_slots.size
  require new_slots[position] is some(slot)
    and is_inserted(new_slots, slots, position, slot)
    and slot.text < new_texts.size
    and new_texts[slot.text] is some(stored)
    and is_inserted(new_texts, texts, slot.text, stored)
    and slot.start == 0
    and slot.end == stored.text.size
    and stored.covered == slot.end
    and stored.excerpt_count == Int(slot.end > 0)
  claim are_accounted_for(new_texts, new_slots)

  if new_slots[position] is some(slot) {
    prove every place in slots { not points_into(place, slot.text) }
    prove excerpts_in(slots, slot.text) == 0
    slot_counts_fully(new_slots, position, slot, slot.end)
    prove every text, place in new_texts { is_accounted_for(place, text, new_slots) } by {
      insert_within_cover(slots, new_slots, position, slot, text, size_of(place))
    }
  }
}

proof fn cut_keeps_accounts(
  texts: [Stored?],
  slots: [Slot?],
  new_texts: [Stored?],
  new_slots: [Slot?],
  position: Int,
  source: Int,
) {
  require are_accounted_for(texts, slots), new_texts.size == texts.size
  require 0 <= position < new_slots.size, 0 <= source < slots.size
  require new_slots[position] is some(slot)
    and is_inserted(new_slots, slots, position, slot)
    and slots[source] is some(outer)
    and outer.text == slot.text
    and outer.start <= slot.start
    and slot.end <= outer.end
    and every text, place in new_texts {
      if place is some(now) {
        texts[text] is some(was)
          and now.text.size == was.text.size
          and now.covered == was.covered
          and now.excerpt_count == was.excerpt_count + Int(points_into(slot, text))
      }
    }

  claim are_accounted_for(new_texts, new_slots)

  if new_slots[position] is some(slot) {
    prove every at in slot.start..slot.end { is_covered(slots, slot.text, at) }
    prove every text, place in new_texts { is_accounted_for(place, text, new_slots) } by {
      insert_within_cover(slots, new_slots, position, slot, text, size_of(place))
    }
  }
}

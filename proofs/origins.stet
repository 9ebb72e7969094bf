// Why an excerpt reads what its origin says, and a margin keeps what widening would read.

part of excerpts

proof fn slot_reads_its_original(slot: Slot, texts: [Stored]) {
  require is_readable(slot, texts)

  spec original = lineage_of(texts, slot).original
  claim if slot.start != slot.end {
    origin_end(slot) <= original.size
      and texts[slot.text].text.bytes[slot.start..slot.end]
        == original[slot.origin_start..origin_end(slot)]
  }

  if slot.start == slot.end { return }
  stored = texts[slot.text]
  unfold stored.lineage.explains(stored.text)
  prove stored.lineage.explains_byte(stored.text, slot.end - 1)
  prove every i in 0..slot.end - slot.start {
    stored.text[slot.start + i] == original[slot.origin_start + i]
  } by {
    prove stored.lineage.explains_byte(stored.text, slot.start + i)
  }
}

proof fn kept_slots_keep_originals(
  slots: [Slot],
  texts: [Stored],
  was: [Slot],
  old_texts: [Stored],
  originals: SpecMap<Int, List<u8>>,
) {
  require are_kept(slots, texts, was, old_texts), are_from_originals(was, old_texts, originals)
  claim are_from_originals(slots, texts, originals)
}

proof fn only_roots_are_kept(
  heap: StringHeap,
  before: StringHeap,
  roots: [Excerpt],
  excerpt: Excerpt,
) {
  spec live = rooted(before.slots.items, roots)

  require heap.id == before.id, every root in roots { before.has(root) }
  require are_kept(heap.slots.items, heap.texts.items, live, before.texts.items)

  claim heap.has(excerpt) == roots.has(excerpt)
  claim if roots.has(excerpt) {
    heap.slot_of(excerpt) is some(slot)
      and before.slot_of(excerpt) is some(was)
      and is_kept(slot, heap.texts.items, was, before.texts.items)
  }

  claim if roots.has(excerpt) {
    heap.get(excerpt) == before.get(excerpt) and heap.origin(excerpt) == before.origin(excerpt)
  }

  roots_are_found(before.slots.items, roots, excerpt.serial)
  same_serials(heap.slots.items, live, excerpt.serial)
}

// Why an excerpt reads what its origin says, and a margin keeps what widening would read.

part of excerpts

proof fn slot_reads_its_original(slot: Slot, texts: [Stored]) {
  require is_readable(slot, texts)

  spec original = lineage_of(texts, slot).original
  claim if slot.start != slot.end {
    origin_end(slot) <= original.size
      and texts[slot.text_index].text.bytes[slot.start..slot.end]
        == original[slot.origin_start..origin_end(slot)]
  }
}

proof fn kept_slots_keep_originals(
  slots: [Slot],
  texts: [Stored],
  was: [Slot],
  old_texts: [Stored],
  originals: SpecMap<Int, List<u8>>,
) {
  require are_kept(slots, texts, was, old_texts), are_from_originals(was, old_texts, originals)
  claim are_from_originals(slots, texts, originals)
}

proof fn only_roots_are_kept(
  heap: StringHeap,
  before: StringHeap,
  roots: [Excerpt],
  excerpt: Excerpt,
) {
  spec live = rooted(before.slots.items, roots)

  require heap.id == before.id, every root in roots { before.has(root) }
  require are_kept(heap.slots.items, heap.texts.items, live, before.texts.items)

  claim heap.has(excerpt) == roots.has(excerpt)
  claim if roots.has(excerpt) {
    heap.slot_of(excerpt) is some(slot)
      and before.slot_of(excerpt) is some(was)
      and is_kept(slot, heap.texts.items, was, before.texts.items)
  }

  claim if roots.has(excerpt) {
    heap.get(excerpt) == before.get(excerpt) and heap.origin(excerpt) == before.origin(excerpt)
  }

  roots_are_found(before.slots.items, roots, excerpt.serial)
}

// A stretch has no byte that it didn't have. Each is named by its count of dropped bytes.
spec fn gains_nothing(lineage: Lineage, dropped: Int, was: Lineage, old_dropped: Int) -> Bool {
  opaque
  every at, count in lineage.dropped {
    if count == dropped { was.holds(old_dropped, at + count) }
  }
}

proof fn stretch_does_not_grow(plan: Plan, position: Int) {
  require are_readable(plan.live, plan.texts), 0 <= position < plan.live.size

  spec slot = plan.live[position]

  require slot.start != slot.end

  spec was = lineage_of(plan.texts, slot)
  spec after = plan.lineage_after(slot.text_index)
  spec dropped = slot.origin_start - plan.moved(slot).start
  claim gains_nothing(after, dropped, was, slot.origin_start - slot.start)

  if not plan.trims(slot.text_index) { return }
  prove every place, count in after.dropped {
    if count == dropped { was.holds(slot.origin_start - slot.start, place + count) }
  } by {
    at = byte_moved_to(plan.live, slot.text_index, was.dropped.size, place)
    byte_keeps_its_offset(was.dropped, plan.live, slot.text_index, was.dropped.size, at)
    cover_grows_slowly(plan.live, slot.text_index, min(at, slot.start), max(at, slot.start))
  }
}

spec fn keep_contexts(
  slots: [Slot],
  texts: [Stored],
  was: [Slot],
  old_texts: [Stored],
  margin: Int,
) -> Bool {
  slots.size == was.size
    and every i, slot in slots { keeps_context(slot, texts, was[i], old_texts, margin) }
}

// What a side reached before is still held, and anything that it reaches now was held before.
proof fn margin_keeps_context(
  slot: Slot,
  context: Slot,
  texts: [Stored],
  was: Slot,
  old_texts: [Stored],
  margin: Margin,
) {
  require is_readable(slot, texts), is_readable(context, texts), is_readable(was, old_texts)
  require is_kept(slot, texts, was, old_texts),
    is_same_origin(context, widened(old_texts, was, margin, margin))
  require context.text_index == slot.text_index,
    context.origin_start - context.start == slot.origin_start - slot.start
  claim keeps_context(slot, texts, was, old_texts, margin)

  if slot.start == slot.end { return }
  (now, old_lineage) = (lineage_of(texts, slot), lineage_of(old_texts, was))
  (dropped, old_dropped) = (slot.origin_start - slot.start, was.origin_start - was.start)
  (start, end) = (slot.origin_start, origin_end(slot))
  prove every before in 0..=margin {
    now.context_start(dropped, start, start - before)
      == old_lineage.context_start(old_dropped, start, start - before)
  } by {
    reaches = now.context_start(dropped, start, start - before)
    prove reaches == start or old_lineage.holds(old_dropped, reaches)
  }

  // The other side is the same.
  prove every after in 0..=margin {
    now.context_end(dropped, end, end + after)
      == old_lineage.context_end(old_dropped, end, end + after)
  }
}

proof fn root_widens_alike(
  heap: StringHeap,
  before: StringHeap,
  roots: [Excerpt],
  root: Excerpt,
  margin: Margin,
) {
  spec live = rooted(before.slots.items, roots)

  require heap.id == before.id, roots.has(root), before.has(root)
  require are_kept(heap.slots.items, heap.texts.items, live, before.texts.items)
  require keep_contexts(heap.slots.items, heap.texts.items, live, before.texts.items, margin)

  claim widens_alike(heap, before, root, margin)
}

spec fn is_same_original(stored: Stored, was: Stored) -> Bool {
  stored.source == was.source and stored.lineage.original == was.lineage.original
}

// Each text is what's left of an old one, and they're in the same order.
spec fn keep_sources(texts: [Stored], was: [Stored]) -> Bool {
  opaque
  (have_rising_sources(texts) or not have_rising_sources(was)) and every stored in texts {
    any earlier in was { is_same_original(stored, earlier) }
  }
}

proof fn kept_texts_keep_sources(swept: [Stored], was: [Stored], end: Int) {
  require swept.size == was.size, 0 <= end <= swept.size
  require every text_index, stored in swept {
    not has_bytes(stored) or is_same_original(stored, was[text_index])
  }

  claim keep_sources(kept_texts(swept[..end]), was[..end])

  if end > 0 { kept_texts_keep_sources(swept, was, end - 1) }
}

proof fn sources_ignore_caches(
  texts: [Stored],
  kept: [Stored],
  with_margins: [Stored],
  was: [Stored],
) {
  require have_same_bytes(texts, kept), keep_sources(kept, with_margins)
  require have_same_bytes(with_margins, was)
  claim keep_sources(texts, was)
}

proof fn texts_stay_as_added(texts: [Stored], was: [Stored], originals: SpecMap<Int, List<u8>>) {
  require keep_sources(texts, was), are_as_added(was, originals)
  claim are_as_added(texts, originals)
}

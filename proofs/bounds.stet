// Why a collection that follows its plan holds no more than its roots need, and copies nothing for
// too small a saving.

part of excerpts

spec fn Plan.bytes_covered(self, end: Int) -> Int { range_list(0, end).sum(text => @covered(text)) }

proof fn plan_adds_up(plan: Plan, end: Int) {
  require 0 <= end <= plan.texts.size
  claim total_size(plan.texts[..end])
    == plan.bytes_recovered(end) + plan.bytes_left_uncovered(end) + plan.bytes_covered(end)
  claim if plan.min_saving == (Threshold {}) { plan.bytes_left_uncovered(end) == 0 }
  claim plan.bytes_recovered(end) >= plan.texts_trimmed(end) * plan.min_saving.bytes

  if end > 0 { plan_adds_up(plan, end - 1) }
}

proof fn slot_adds_only_its_bytes(fewer: [Slot?], slots: [Slot?], slot: Slot, text: Int, end: Int) {
  require fewer.size == slots.size, every i, place in slots { place == fewer[i] or place == slot }

  spec own = if slot.text == text { max(min(slot.end, end) - slot.start, 0) } else { 0 }
  claim covered_in(slots, text, end) <= covered_in(fewer, text, end) + own

  if end > 0 { slot_adds_only_its_bytes(fewer, slots, slot, text, end - 1) }
}

proof fn slot_adds_to_one_text(fewer: Plan, plan: Plan, slot: Slot, end: Int) {
  require identical(fewer.texts, plan.texts),
    fewer.live.size == plan.live.size,
    slot.start <= slot.end
  require every i, place in plan.live { place == fewer.live[i] or place == slot }

  spec own = if slot.text < end { slot.end - slot.start } else { 0 }
  claim plan.bytes_covered(end) <= fewer.bytes_covered(end) + own

  if end > 0 {
    slot_adds_to_one_text(fewer, plan, slot, end - 1)
    slot_adds_only_its_bytes(fewer.live, plan.live, slot, end - 1, plan.size(end - 1))
  }
}

proof fn roots_bound_the_cover(heap: StringHeap, roots: [Excerpt], min_saving: Threshold) {
  require every root in roots { heap.has(root) }

  spec plan = heap.plan(roots, min_saving)
  claim plan.bytes_covered(plan.texts.size) <= roots.sum(root => heap.length_of(root))

  if roots.last() is some(last) and heap.slot_of(last) is some(slot) {
    others = roots[..roots.size - 1]
    roots_bound_the_cover(heap, others, min_saving)
    slot_adds_to_one_text(heap.plan(others, min_saving), plan, slot, plan.texts.size)
  } else {
    prove every text in 0..plan.texts.size { plan.covered(text) == 0 }
  }
}

// Why a collection that follows its plan holds no more than its roots need, and copies nothing for
// too small a saving.

part of excerpts

spec fn Plan.bytes_covered(self, end: Int) -> Int {
  range_list(0, end).sum(text_index => @covered(text_index))
}

proof fn plan_adds_up(plan: Plan, end: Int) {
  require 0 <= end <= plan.texts.size
  claim total_size(plan.texts[..end])
    == plan.bytes_recovered(end) + plan.bytes_left_uncovered(end) + plan.bytes_covered(end)
  claim plan.bytes_recovered(end) >= plan.texts_trimmed(end) * plan.min_saving.bytes

  if end > 0 { plan_adds_up(plan, end - 1) }
}

spec fn total_length(slots: [Slot]) -> Int { slots.sum(slot => slot.end - slot.start) }

proof fn last_slot_adds_only_its_bytes(slots: [Slot], text_index: Int, end: Int) {
  require slots.size > 0

  spec fewer = slots[..slots.size - 1]
  spec slot = slots[slots.size - 1]
  spec own = if slot.text_index == text_index { max(min(slot.end, end) - slot.start, 0) } else { 0 }
  claim covered_in(slots, text_index, end) <= covered_in(fewer, text_index, end) + own

  if end > 0 { last_slot_adds_only_its_bytes(slots, text_index, end - 1) }
}

proof fn last_slot_adds_to_one_text(plan: Plan, end: Int) {
  require plan.live.size > 0, every slot in plan.live { slot.start <= slot.end }

  spec fewer = Plan { ..plan, live: plan.live[..plan.live.size - 1] }
  spec slot = plan.live[plan.live.size - 1]
  spec own = if slot.text_index < end { slot.end - slot.start } else { 0 }
  claim plan.bytes_covered(end) <= fewer.bytes_covered(end) + own

  if end > 0 {
    last_slot_adds_to_one_text(plan, end - 1)
    last_slot_adds_only_its_bytes(plan.live, end - 1, plan.size(end - 1))
  }
}

proof fn slots_bound_the_cover(plan: Plan) {
  require every slot in plan.live { slot.start <= slot.end }
  decreases plan.live.size
  claim plan.bytes_covered(plan.texts.size) <= total_length(plan.live)

  if plan.live.size > 0 {
    slots_bound_the_cover(Plan { ..plan, live: plan.live[..plan.live.size - 1] })
    last_slot_adds_to_one_text(plan, plan.texts.size)
  } else {
    prove every text_index in 0..plan.texts.size { plan.covered(text_index) == 0 }
  }
}

// No two slots have the same serial number, so the last root adds at most its own.
proof fn last_root_adds_one_slot(slots: [Slot], roots: [Excerpt], length: Size) {
  require are_in_order(slots), roots.size > 0

  spec serial = roots[roots.size - 1].serial

  require every slot in slots { slot.serial != serial or slot.end - slot.start == length }
  decreases slots.size

  spec fewer = rooted(slots, roots[..roots.size - 1])
  spec is_there = any slot in slots { slot.serial == serial }
  claim rooted(slots, roots).size <= fewer.size + Int(is_there)
  claim total_length(rooted(slots, roots))
    <= total_length(fewer) + if is_there { length } else { 0 }

  if slots.size > 0 {
    last_root_adds_one_slot(slots[..slots.size - 1], roots, length)
  }
}

proof fn roots_bound_the_slots(heap: StringHeap, roots: [Excerpt]) {
  require every root in roots { heap.has(root) }

  spec live = rooted(heap.slots.items, roots)
  claim live.size <= roots.size, total_length(live) <= roots.sum(root => heap.length_of(root))

  if roots.last() is some(last) {
    roots_bound_the_slots(heap, roots[..roots.size - 1])
    last_root_adds_one_slot(heap.slots.items, roots, heap.length_of(last))
  }
}

// Each text that stays has an excerpt of its own.
proof fn slots_bound_the_texts(plan: Plan, end: Int) {
  require are_readable(plan.live, plan.texts), 0 <= end <= plan.texts.size
  claim plan.texts_kept(end) <= excerpts_before(plan.live, end)

  if end > 0 {
    slots_bound_the_texts(plan, end - 1)
    unused_text_is_uncovered(plan, end - 1)
  }
}

// With no threshold, a text only stays if it has over one excerpt for each 16 bytes of its gaps.
proof fn slots_bound_the_gaps(plan: Plan, end: Int) {
  require are_readable(plan.live, plan.texts), 0 <= end <= plan.texts.size
  claim if plan.min_saving == (Threshold {}) {
    plan.bytes_left_uncovered(end) <= 16 * (excerpts_before(plan.live, end) - plan.texts_kept(end))
  }

  if end <= 0 { return }
  text_index = end - 1
  slots_bound_the_gaps(plan, text_index)
  excerpts_add_up(plan.live, text_index)
  trim_leaves_covered_stretches(
    plan.texts[text_index].lineage.dropped,
    plan.live,
    text_index,
    plan.size(text_index),
  )
  excerpts_bound_the_stretches(plan, text_index, plan.size(text_index))
}

proof fn margins_bound_the_contexts(contexts: [Slot], slots: [Slot], margin: Margin, count: Int) {
  require are_contexts(contexts, slots, margin), slots.size <= count
  decreases slots.size
  claim total_length(contexts) <= total_length(slots) + 2 * margin * count

  if slots.size > 0 {
    fewer = slots.size - 1
    margins_bound_the_contexts(contexts[..fewer], slots[..fewer], margin, count - 1)
  }
}

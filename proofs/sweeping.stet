// Why trimming and sweeping carry out a collection's plan.

part of excerpts

proof fn list_has_same_cover(ranges: [Range], slots: [Slot], text_index: Int, end: Int) {
  require lists(ranges, 0, ranges.size, slots, text_index)
  claim every at in 0..=end {
    covered_before(ranges, at) == covered_in(slots, text_index, at)
  }

  if end > 0 { list_has_same_cover(ranges, slots, text_index, end - 1) }
}

// No byte is counted twice, which is why a report's numbers can't overflow.
spec fn bytes_counted(report: Report) -> Int {
  report.bytes_recovered + report.bytes_copied + report.bytes_below_threshold
}

// The cover has been counted, and is right for the text as it was before any trim.
spec fn Plan.is_measured_by(self, text_index: Int, cover: Cover) -> Bool {
  cover.extent() is not :uncounted
    and @texts.get(text_index) is some(was)
    and is_cover_of(cover, was, text_index, @live)
}

// A freed text keeps its position for now, with no bytes.
spec fn Plan.is_swept_to(self, text_index: Int, stored: Stored) -> Bool {
  (if @covered(text_index) == 0 {
    stored.text.size == 0
  } else {
    @is_kept_as(text_index, stored.text)
  })
    and (@covered(text_index) == 0 or identical(stored.lineage, @lineage_after(text_index)))
    and @is_measured_by(text_index, stored.cover)
    and @texts.get(text_index) is some(was)
    and footprint(stored) <= footprint(was)
}

// The text that these ranges are in.
spec fn Plan.text_of(self, ranges: [Range]) -> Size {
  first = ranges.first() else return 0
  @live.get(first.slot)?.text_index else 0
}

proof fn ranges_name_their_text(plan: Plan, ranges: [Range], text_index: Int) {
  require lists(ranges, 0, ranges.size, plan.live, text_index), ranges.size > 0
  claim plan.text_of(ranges) == text_index
}

// The sweep hasn't yet changed this text or its slots, and these are its ranges.
spec fn Plan.is_unswept(
  self,
  text_index: Int,
  stored: Stored,
  ranges: [Range],
  slots: [Slot],
) -> Bool {
  are_readable(@live, @texts)
    and identical(@texts.get(text_index), stored)
    and @covered(text_index) > 0
    and lists(ranges, 0, ranges.size, @live, text_index)
    and ranges.size == excerpts_in(@live, text_index)
    and @is_unmoved_in(text_index, slots)
}

spec fn Plan.is_unmoved_in(self, text_index: Int, slots: [Slot]) -> Bool {
  slots.size == @live.size and every i, slot in @live {
    if points_into(slot, text_index) { slots[i] == slot }
  }
}

// Each of the text's ranges has moved down by the uncovered bytes before it.
spec fn Plan.has_packed(self, text_index: Int, ranges: [Range], was: [Range]) -> Bool {
  ranges.size == was.size and every k, range in ranges {
    range.slot == was[k].slot
      and range.start == covered_in(@live, text_index, was[k].start)
      and range.end == covered_in(@live, text_index, was[k].end)
  }
}

// This text's slots have moved as planned, and no others have.
spec fn Plan.has_moved_in(self, text_index: Int, slots: [Slot], was: [Slot]) -> Bool {
  slots.size == @live.size and was.size == @live.size and every i, slot in slots {
    slot == if points_into(@live[i], text_index) { @moved(@live[i]) } else { was[i] }
  }
}

spec fn Plan.has_moved(self, slots: [Slot]) -> Bool {
  slots.size == @live.size and every i, slot in slots { slot == @moved(@live[i]) }
}

spec fn Plan.is_carried_out(self, texts: [Stored], slots: [Slot]) -> Bool {
  texts.size == @texts.size
    and (every text_index, stored in texts { @is_swept_to(text_index, stored) })
    and @has_moved(slots)
}

proof fn unused_text_is_uncovered(plan: Plan, text_index: Int) {
  require are_readable(plan.live, plan.texts)
  claim (excerpts_in(plan.live, text_index) == 0) == (plan.covered(text_index) == 0)

  if plan.live.find_where(slot => points_into(slot, text_index)) is some(i) {
    slot_is_within_cover(plan, i)
  }
}

proof fn group_is_list(
  group: [Range],
  ranges: [Range],
  from: Int,
  to: Int,
  slots: [Slot],
  text_index: Int,
) {
  require lists(ranges, from, to, slots, text_index),
    0 <= from <= to <= ranges.size,
    identical(group, ranges[from..to])
  claim lists(group, 0, group.size, slots, text_index)
}

// A trimmed text has no byte that its excerpts don't cover.
proof fn trim_leaves_no_gap(plan: Plan, slots: [Slot], text_index: Int, end: Int) {
  require plan.trims(text_index), plan.has_moved(slots)
  decreases max(end, 0)

  spec kept = covered_in(plan.live, text_index, end)
  claim covered_in(slots, text_index, kept) == kept
  claim every at in 0..kept { is_covered(slots, text_index, at) }

  if end <= 0 { return }
  trim_leaves_no_gap(plan, slots, text_index, end - 1)
  found =
    plan.live.find_where(each => each.text_index == text_index and each.start < end <= each.end)
  if found is some(i) { slot_counts_fully(plan.live, i, end) }
}

proof fn text_stays_accounted_for(plan: Plan, texts: [Stored], slots: [Slot], text_index: Int) {
  require are_readable(plan.live, plan.texts),
    plan.is_carried_out(texts, slots),
    0 <= text_index < texts.size
  claim is_cover_of(texts[text_index].cover, texts[text_index], text_index, slots)

  same_excerpts(slots, text_index, plan.live, text_index)
  if plan.trims(text_index) {
    trim_leaves_no_gap(plan, slots, text_index, plan.size(text_index))
  } else {
    same_cover(
      slots,
      text_index,
      plan.live,
      text_index,
      plan.size(text_index),
      plan.texts[text_index].lineage.dropped,
    )
  }
}

proof fn same_excerpts(a: [Slot], a_index: Int, b: [Slot], b_index: Int) {
  require a.size == b.size
  require every i, slot in a { points_into(slot, a_index) == points_into(b[i], b_index) }
  claim excerpts_in(a, a_index) == excerpts_in(b, b_index)
}

proof fn slot_reads_the_same(plan: Plan, texts: [Stored], position: Int) {
  require are_readable(plan.live, plan.texts), 0 <= position < plan.live.size
  require texts.size == plan.texts.size,
    every text_index, stored in texts { plan.is_swept_to(text_index, stored) }

  spec slot = plan.live[position]
  claim words_at(texts, plan.moved(slot)) == words_at(plan.texts, slot)
  claim is_readable(plan.moved(slot), texts)

  slot_is_within_cover(plan, position)
  if slot.start != slot.end { slot_stays_in_place(plan, position) }
}

proof fn plan_keeps_rules(plan: Plan, texts: [Stored], slots: [Slot]) {
  require are_readable(plan.live, plan.texts), plan.is_carried_out(texts, slots)
  claim every i, slot in slots { words_at(texts, slot) == words_at(plan.texts, plan.live[i]) }
  claim are_readable(slots, texts), are_accounted_for(texts, slots)

  prove every i, slot in slots {
    is_readable(slot, texts) and words_at(texts, slot) == words_at(plan.texts, plan.live[i])
  } by {
    slot_reads_the_same(plan, texts, i)
  }

  prove every text_index, stored in texts {
    is_cover_of(stored.cover, stored, text_index, slots)
  } by {
    text_stays_accounted_for(plan, texts, slots, text_index)
  }
}

proof fn savings_add_up(plan: Plan, texts: [Stored], end: Int) {
  require texts.size == plan.texts.size, 0 <= end <= texts.size
  require every text_index, stored in texts { stored.text.size == plan.size_after(text_index) }
  require every text_index, stored in texts {
    footprint(stored) <= footprint(plan.texts[text_index])
  }

  claim plan.bytes_recovered(end) == total_size(plan.texts[..end]) - total_size(texts[..end])
  claim total_footprint(texts[..end]) <= total_footprint(plan.texts[..end])

  if end > 0 { savings_add_up(plan, texts, end - 1) }
}

proof fn moving_keeps_sharing(plan: Plan, a: Int, b: Int) {
  require are_readable(plan.live, plan.texts), 0 <= a < plan.live.size, 0 <= b < plan.live.size

  spec (first, second) = (plan.live[a], plan.live[b])
  claim are_shared_alike(plan.moved(first), plan.moved(second), first, second)

  prove every i: Size {
    every j: Size {
      is_same_byte(plan.moved(first), i, plan.moved(second), j) == is_same_byte(first, i, second, j)
    }
  } by {
    byte_keeps_its_order(plan.live, a, first.start + i, second.start + j)
    byte_keeps_its_order(plan.live, b, second.start + j, first.start + i)
  }
}

// A trim moves an excerpt's bytes together, and never moves a later byte onto one of them.
proof fn byte_keeps_its_order(slots: [Slot], position: Int, at: Int, later: Int) {
  require 0 <= position < slots.size, slots[position].start <= min(at, slots[position].end)

  spec slot = slots[position]
  spec start = covered_in(slots, slot.text_index, slot.start)
  claim covered_in(slots, slot.text_index, slot.end) == start + slot.end - slot.start
  claim if at < slot.end {
    covered_in(slots, slot.text_index, at) == start + at - slot.start
  }

  claim if at < min(slot.end, later) {
    covered_in(slots, slot.text_index, at) < covered_in(slots, slot.text_index, later)
  }
}

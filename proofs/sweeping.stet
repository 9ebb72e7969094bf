// Why trimming and sweeping carry out a collection's plan.

part of excerpts

proof fn list_has_same_cover(ranges: [Range], slots: [Slot?], text: Int, end: Int) {
  require lists(ranges, 0, ranges.size, slots, text)
  claim every at in 0..=end { covered_before(ranges, at) == covered_in(slots, text, at) }

  if end > 0 { list_has_same_cover(ranges, slots, text, end - 1) }
}

// The largest `Size`.
const max_size = 1 << 56

// No byte is counted twice, which is why a report's numbers can't overflow.
spec fn bytes_counted(report: Report) -> Int {
  report.bytes_recovered + report.bytes_copied + report.bytes_below_threshold
}

spec fn counts_trim(now: Report, was: Report, saving: Int, copied: Int) -> Bool {
  now.texts_trimmed == was.texts_trimmed + 1
    and now.bytes_recovered == was.bytes_recovered + saving
    and now.bytes_copied == was.bytes_copied + copied
    and now.excerpts_freed == was.excerpts_freed
    and now.texts_freed == was.texts_freed
    and now.bytes_below_threshold == was.bytes_below_threshold
}

spec fn Plan.is_swept_to(self, text: Int, place: Stored?) -> Bool {
  stored = place else return @covered(text) == 0
  @covered(text) > 0
    and @is_kept_as(text, stored.text)
    and stored.covered == @covered(text)
    and stored.excerpt_count == excerpts_in(@live, text)
}

spec fn Plan.is_carried_out(self, texts: [Stored?], slots: [Slot?]) -> Bool {
  texts.size <= @texts.size
    and slots.size <= @live.size
    and (every text in 0..@texts.size { @is_swept_to(text, item_at(texts, text)) })
    and every i in 0..@live.size { item_at(slots, i) == @slot_after(i) }
}

proof fn unused_text_is_uncovered(plan: Plan, text: Int) {
  require are_readable(plan.live, plan.texts)
  claim (excerpts_in(plan.live, text) == 0) == (plan.covered(text) == 0)

  if plan.live.find_where(place => points_into(place, text)) is some(i)
      and plan.live[i] is some(slot) {
    slot_is_within_cover(plan, i, slot)
  }
}

proof fn stretch_is_list(
  stretch: [Range],
  ranges: [Range],
  from: Int,
  to: Int,
  slots: [Slot?],
  text: Int,
) {
  require lists(ranges, from, to, slots, text),
    0 <= from <= to <= ranges.size,
    identical(stretch, ranges[from..to])
  claim lists(stretch, 0, stretch.size, slots, text)
}

// A trimmed text has no byte that its excerpts don't cover.
proof fn trim_leaves_no_gap(plan: Plan, slots: [Slot?], text: Int, end: Int) {
  require plan.trims(text), every i in 0..plan.live.size { item_at(slots, i) == plan.slot_after(i) }
  decreases max(end, 0)

  spec kept = covered_in(plan.live, text, end)
  claim covered_in(slots, text, kept) == kept
  claim every at in 0..kept { is_covered(slots, text, at) }

  if end <= 0 { return }
  trim_leaves_no_gap(plan, slots, text, end - 1)
  found = plan.live.find_where(
    place => place is some(each) and each.text == text and each.start < end <= each.end
  )
  if found is some(i) and plan.live[i] is some(slot) {
    slot_counts_fully(plan.live, i, slot, end)
    slot_counts_fully(plan.live, i, slot, slot.end)
  }
}

proof fn text_stays_accounted_for(plan: Plan, texts: [Stored?], slots: [Slot?], text: Int) {
  require are_readable(plan.live, plan.texts),
    plan.is_carried_out(texts, slots),
    0 <= text < texts.size
  claim is_accounted_for(texts[text], text, slots)

  same_excerpts(slots, plan.live, text)
  if plan.trims(text) { trim_leaves_no_gap(plan, slots, text, plan.size(text)) }
}

proof fn same_excerpts(short: [Slot?], long: [Slot?], text: Int) {
  require short.size <= long.size
  require every i, place in long {
    points_into(item_at(short, i), text) == points_into(place, text)
  }

  claim excerpts_in(short, text) == excerpts_in(long, text)
}

proof fn plan_keeps_rules(plan: Plan, texts: [Stored?], slots: [Slot?]) {
  require are_readable(plan.live, plan.texts), plan.is_carried_out(texts, slots)
  claim every i, place in plan.live {
    if place is some(slot) {
      item_at(slots, i) is some(now) and words_at(texts, now) == words_at(plan.texts, slot)
    }
  }

  claim are_readable(slots, texts), are_accounted_for(texts, slots)

  prove every text, place in texts { is_accounted_for(place, text, slots) } by {
    text_stays_accounted_for(plan, texts, slots, text)
  }
}

proof fn savings_add_up(plan: Plan, texts: [Stored?], end: Int) {
  require texts.size <= plan.texts.size, 0 <= end <= plan.texts.size
  require every text in 0..plan.texts.size {
    size_of(item_at(texts, text)) == plan.size_after(text)
  }

  claim plan.bytes_recovered(end)
    == total_size(plan.texts[..end]) - total_size(texts[..min(end, texts.size)])

  if end > 0 { savings_add_up(plan, texts, end - 1) }
}

spec fn Plan.keeps_sharing(self, a: Int, b: Int) -> Bool {
  every i: Size {
    every j: Size { @keeps_sharing_at(a, i, b, j) }
  }
}

spec fn Plan.keeps_sharing_at(self, a: Int, i: Int, b: Int, j: Int) -> Bool {
  is_same_byte(@slot_after(a), i, @slot_after(b), j)
    == is_same_byte(item_at(@live, a), i, item_at(@live, b), j)
}

proof fn moving_keeps_sharing(plan: Plan, a: Int, b: Int) {
  require are_readable(plan.live, plan.texts)
  claim plan.keeps_sharing(a, b)

  prove every i: Size {
    every j: Size { plan.keeps_sharing_at(a, i, b, j) }
  } by {
    if item_at(plan.live, a) is some(first) and item_at(plan.live, b) is some(second) {
      byte_keeps_its_order(plan.live, a, first, first.start + i, second.start + j)
      byte_keeps_its_order(plan.live, b, second, second.start + j, first.start + i)
    }
  }
}

// A trim moves an excerpt's bytes together, and never moves a later byte onto one of them.
proof fn byte_keeps_its_order(slots: [Slot?], position: Int, slot: Slot, at: Int, later: Int) {
  require item_at(slots, position) == slot, slot.start <= min(at, slot.end)

  spec start = covered_in(slots, slot.text, slot.start)
  claim covered_in(slots, slot.text, slot.end) == start + slot.end - slot.start
  claim if at < slot.end { covered_in(slots, slot.text, at) == start + at - slot.start }
  claim if at < min(slot.end, later) {
    covered_in(slots, slot.text, at) < covered_in(slots, slot.text, later)
  }
}

// Why the collector counts just the stretches that a trim would leave, and that count stays right.

part of excerpts

// The byte is covered, and doesn't carry on a stretch from the one before it.
spec fn opens_stretch(dropped: [Int], slots: [Slot], text_index: Int, at: Int) -> Bool {
  is_covered(slots, text_index, at)
    and not (is_covered(slots, text_index, at - 1) and dropped.get(at - 1) == dropped.get(at))
}

// How many stretches the covered bytes before `end` are in.
spec fn stretches_covered(dropped: [Int], slots: [Slot], text_index: Int, end: Int) -> Int {
  claim 0 <= result <= max(end, 0)

  if end <= 0 { return 0 }
  stretches_covered(dropped, slots, text_index, end - 1)
    + Int(opens_stretch(dropped, slots, text_index, end - 1))
}

// A gap raises the next byte's count, so it always ends a stretch.
proof fn trim_leaves_covered_stretches(dropped: [Int], slots: [Slot], text_index: Int, end: Int) {
  require never_falls(dropped), 0 <= end <= dropped.size

  spec after = dropped_after(dropped, slots, text_index, end)
  claim stretches_in(after) == stretches_covered(dropped, slots, text_index, end)
  claim if after.last() is some(last) {
    last <= dropped[end - 1] + end - after.size
      and (last == dropped[end - 1] + end - after.size) == is_covered(slots, text_index, end - 1)
  }

  if end <= 0 { return }
  trim_leaves_covered_stretches(dropped, slots, text_index, end - 1)
}

proof fn none_opens_between(dropped: [Int], slots: [Slot], text_index: Int, from: Int, to: Int) {
  require 0 <= from <= to,
    every at in from..to { not opens_stretch(dropped, slots, text_index, at) }
  decreases to - from
  claim stretches_covered(dropped, slots, text_index, to)
    == stretches_covered(dropped, slots, text_index, from)

  if from < to { none_opens_between(dropped, slots, text_index, from, to - 1) }
}

// They're the ranges of a text's excerpts, in order, and each is in one stretch.
spec fn are_sorted_ranges(ranges: [Range], dropped: [Int], slots: [Slot], text_index: Int) -> Bool {
  lists(ranges, 0, ranges.size, slots, text_index)
    and is_sorted_by_start(ranges)
    and never_falls(dropped)
    and every range in ranges { is_range_in_place(range, slots, dropped) }
}

proof fn first_range_opens_a_stretch(
  ranges: [Range],
  dropped: [Int],
  slots: [Slot],
  text_index: Int,
) {
  require are_sorted_ranges(ranges, dropped, slots, text_index), ranges.size > 0

  spec first = ranges[0]
  claim stretches_covered(dropped, slots, text_index, first.end) == 1

  none_opens_between(dropped, slots, text_index, 0, first.start)
  none_opens_between(dropped, slots, text_index, first.start + 1, first.end)
}

proof fn next_range_may_open_one(
  ranges: [Range],
  dropped: [Int],
  slots: [Slot],
  text_index: Int,
  done: Int,
  reach: Int,
) {
  require are_sorted_ranges(ranges, dropped, slots, text_index),
    is_reach(ranges, done, reach),
    0 < done < ranges.size

  spec next = ranges[done]
  claim 0 < reach <= dropped.size, dropped[max(reach, next.end) - 1] == dropped[next.start]
  claim if next.start < reach { dropped[next.start] == dropped[reach - 1] }
  claim stretches_covered(dropped, slots, text_index, max(reach, next.end))
    == stretches_covered(dropped, slots, text_index, reach)
      + Int(next.start > reach or dropped[next.start] != dropped[reach - 1])

  // A range that starts sooner overlaps an earlier one, and so is in its stretch.
  if next.start >= reach {
    prove every at in reach..next.start { not is_covered(slots, text_index, at) }
    none_opens_between(dropped, slots, text_index, reach, next.start)
    none_opens_between(dropped, slots, text_index, next.start + 1, next.end)
  }
}

proof fn last_range_ends_the_count(
  ranges: [Range],
  dropped: [Int],
  slots: [Slot],
  text_index: Int,
  reach: Int,
) {
  require are_sorted_ranges(ranges, dropped, slots, text_index),
    is_reach(ranges, ranges.size, reach)
  claim stretches_in(dropped_after(dropped, slots, text_index, dropped.size))
    == stretches_covered(dropped, slots, text_index, reach)

  trim_leaves_covered_stretches(dropped, slots, text_index, dropped.size)
}

proof fn untrimmed_is_one_stretch(source: Int, text: [u8]) {
  claim stretches_in(untrimmed(source, text).dropped) == Int(text.size > 0)
}

proof fn excerpts_bound_the_stretches(plan: Plan, text_index: Int, end: Int) {
  require are_readable(plan.live, plan.texts),
    0 <= text_index < plan.texts.size,
    0 <= end <= plan.size(text_index)

  spec dropped = plan.texts[text_index].lineage.dropped
  claim stretches_covered(dropped, plan.live, text_index, end)
    <= excerpts_starting_before(plan.live, text_index, end)

  if end <= 0 { return }
  excerpts_bound_the_stretches(plan, text_index, end - 1)

  // An excerpt lies in one stretch, so a stretch can only open where one starts.
  if opens_stretch(dropped, plan.live, text_index, end - 1) {
    prove any slot in plan.live { points_into(slot, text_index) and slot.start == end - 1 }
  }
}

spec fn excerpts_starting_before(slots: [Slot], text_index: Int, end: Int) -> Int {
  slots.count(slot => points_into(slot, text_index) and slot.start < end)
}

// A trim depends only on which bytes are covered, and not on how excerpts divide them.
proof fn same_cover(a: [Slot], a_index: Int, b: [Slot], b_index: Int, end: Int, dropped: [Int]) {
  require every at in 0..end { is_covered(a, a_index, at) == is_covered(b, b_index, at) }
  claim covered_in(a, a_index, end) == covered_in(b, b_index, end)
  claim identical(dropped_after(dropped, a, a_index, end), dropped_after(dropped, b, b_index, end))

  if end > 0 { same_cover(a, a_index, b, b_index, end - 1, dropped) }
}

spec fn covers_nothing_new(slot: Slot, slots: [Slot], text_index: Int) -> Bool {
  not points_into(slot, text_index) or any outer in slots {
    outer.text_index == text_index and outer.start <= slot.start and slot.end <= outer.end
  }
}

// What's cached beside a text stays right when a new slot covers no new bytes of it.
proof fn new_slot_keeps_covers(texts: [Stored], slots: [Slot], slot: Slot) {
  claim every text_index, stored in texts {
    if covers_nothing_new(slot, slots, text_index) {
      cover_alike(stored, text_index, slots + [slot], slots)
    }
  }
}

spec fn cover_alike(stored: Stored, text_index: Int, a: [Slot], b: [Slot]) -> Bool {
  covered_in(a, text_index, stored.text.size) == covered_in(b, text_index, stored.text.size)
    and stretches_gained(stored.lineage.dropped, a, text_index)
      == stretches_gained(stored.lineage.dropped, b, text_index)
}

// Why a trim keeps each byte's place in the original, and finds exactly the seams.

part of excerpts

// The covered byte before `end` that a trim moves to `place`.
spec fn byte_moved_to(slots: [Slot], text_index: Int, end: Int, place: Int) -> Int {
  claim if 0 <= place < covered_in(slots, text_index, end) {
    0 <= result < end
      and is_covered(slots, text_index, result)
      and covered_in(slots, text_index, result) == place
  }

  if end <= 0 { return 0 }
  if covered_in(slots, text_index, end - 1) <= place {
    end - 1
  } else {
    byte_moved_to(slots, text_index, end - 1, place)
  }
}

proof fn cover_grows_slowly(slots: [Slot], text_index: Int, from: Int, to: Int) {
  require 0 <= from <= to
  decreases to - from
  claim 0 <= covered_in(slots, text_index, to) - covered_in(slots, text_index, from) <= to - from
  claim if from < to and is_covered(slots, text_index, from) {
    covered_in(slots, text_index, from) < covered_in(slots, text_index, to)
  }

  if from < to { cover_grows_slowly(slots, text_index, from, to - 1) }
}

proof fn byte_keeps_its_offset(dropped: [Int], slots: [Slot], text_index: Int, end: Int, at: Int) {
  require 0 <= at < end <= dropped.size, is_covered(slots, text_index, at)

  spec place = covered_in(slots, text_index, at)
  claim place < covered_in(slots, text_index, end)
  claim place + dropped_after(dropped, slots, text_index, end)[place] == at + dropped[at]

  if at < end - 1 {
    byte_keeps_its_offset(dropped, slots, text_index, end - 1, at)
  }
}

proof fn slot_stays_in_place(plan: Plan, position: Int) {
  require are_readable(plan.live, plan.texts), 0 <= position < plan.live.size

  spec slot = plan.live[position]

  require slot.start != slot.end

  claim is_in_place(plan.moved(slot), plan.lineage_after(slot.text_index).dropped)

  dropped = plan.texts[slot.text_index].lineage.dropped
  slot_counts_fully(plan.live, position, slot.end - 1)
  byte_keeps_its_offset(dropped, plan.live, slot.text_index, dropped.size, slot.start)
  byte_keeps_its_offset(dropped, plan.live, slot.text_index, dropped.size, slot.end - 1)
}

proof fn counts_stay_in_order(
  dropped: [Int],
  slots: [Slot],
  text_index: Int,
  first: Int,
  second: Int,
) {
  require never_falls(dropped), 0 <= first < second < covered_in(slots, text_index, dropped.size)

  spec after = dropped_after(dropped, slots, text_index, dropped.size)
  claim after[first] <= after[second]

  a = byte_moved_to(slots, text_index, dropped.size, first)
  b = byte_moved_to(slots, text_index, dropped.size, second)
  byte_keeps_its_offset(dropped, slots, text_index, dropped.size, a)
  byte_keeps_its_offset(dropped, slots, text_index, dropped.size, b)
  cover_grows_slowly(slots, text_index, min(a, b), max(a, b))
}

// A kept byte is inside an excerpt, which reads the same and ends between two characters.
proof fn kept_byte_is_explained(plan: Plan, text_index: Int, kept: Str, place: Int) {
  require are_readable(plan.live, plan.texts),
    plan.trims(text_index),
    plan.is_kept_as(text_index, kept)
  require 0 <= place < kept.size
  claim plan.lineage_after(text_index).explains_byte(kept, place)

  stored = plan.texts[text_index]
  at = byte_moved_to(plan.live, text_index, plan.size(text_index), place)
  prove stored.lineage.explains_byte(stored.text, at)
  byte_keeps_its_offset(stored.lineage.dropped, plan.live, text_index, plan.size(text_index), at)
  if plan.live.find_where(slot => slot.text_index == text_index and slot.start <= at < slot.end)
      is some(i) {
    slot_counts_fully(plan.live, i, at)
    slot_counts_fully(plan.live, i, plan.live[i].end)
  }
}

proof fn trim_keeps_lineage(plan: Plan, text_index: Int, kept: Str) {
  require are_readable(plan.live, plan.texts),
    plan.trims(text_index),
    plan.is_kept_as(text_index, kept)

  spec after = plan.lineage_after(text_index)
  claim after.explains(kept), never_falls(after.dropped), after.dropped.size == kept.size

  stored = plan.texts[text_index]
  prove every place in 0..kept.size { after.explains_byte(kept, place) } by {
    kept_byte_is_explained(plan, text_index, kept, place)
  }

  prove every later, count in after.dropped {
    every earlier in 0..later { after.dropped[earlier] <= count }
  } by {
    counts_stay_in_order(stored.lineage.dropped, plan.live, text_index, earlier, later)
  }
}

spec fn is_range_in_place(range: Range, slots: [Slot], dropped: [Int]) -> Bool {
  range.slot < slots.size
    and slots[range.slot].start == range.start
    and slots[range.slot].end == range.end
    and is_in_place(slots[range.slot], dropped)
}

// The ranges are in order, and cover every byte before `size`.
spec fn are_tiling(ranges: [Range], size: Int) -> Bool {
  opaque
  is_sorted_by_start(ranges) and every at in 0..size { covers(ranges, at) }
}

proof fn first_range_starts_the_text(ranges: [Range], size: Int) {
  require are_tiling(ranges, size), size > 0
  claim ranges.size > 0 and ranges[0].start == 0
}

proof fn trim_leaves_ranges_in_order(
  plan: Plan,
  text_index: Int,
  sorted: [Range],
  ranges: [Range],
) {
  require lists(sorted, 0, sorted.size, plan.live, text_index), is_sorted_by_start(sorted)
  require plan.has_packed(text_index, ranges, sorted)
  claim are_tiling(ranges, plan.covered(text_index))

  prove every place in 0..plan.covered(text_index) { covers(ranges, place) } by {
    at = byte_moved_to(plan.live, text_index, plan.size(text_index), place)
    if sorted.find_where(range => range.start <= at < range.end) is some(k) {
      cover_grows_slowly(plan.live, text_index, at, sorted[k].end)
    }
  }
}

spec fn are_seams_up_to(seams: [Seam], dropped: [Int], last: Int) -> Bool {
  0 <= last < dropped.size
    and are_rising(seams)
    and (every seam in seams { 0 < seam.at <= last and seam.dropped == dropped[seam.at] })
    and every at in 1..=last { has_seam(seams, at) == (dropped[at - 1] != dropped[at]) }
}

// The byte before a range belongs to an earlier one, which lies in one stretch.
proof fn no_seam_between_ranges(ranges: [Range], slots: [Slot], dropped: [Int], next: Int) {
  require are_tiling(ranges, dropped.size),
    never_falls(dropped),
    0 <= next <= ranges.size,
    ranges.size > 0
  require every range in ranges { is_range_in_place(range, slots, dropped) }

  spec from = ranges[max(next - 1, 0)].start
  spec to = if next < ranges.size { ranges[next].start } else { dropped.size }
  claim from <= to, every at in from..to { dropped[at] == dropped[from] }
  claim if next < ranges.size {
    stretches_in(dropped[..to + 1])
        == stretches_in(dropped[..from + 1]) + Int(dropped[to] != dropped[from])
      and stretches_in(dropped[..to + 1]) <= stretches_in(dropped)
  } else {
    stretches_in(dropped) == stretches_in(dropped[..from + 1])
  }
}

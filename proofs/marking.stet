// What marking finds, and the lemmas that prove it.

part of excerpts

spec fn is_subset(part: [Slot?], whole: [Slot?]) -> Bool {
  part.size == whole.size and every i, place in part { place is none or place == whole[i] }
}

spec fn is_range_of(range: Range, slots: [Slot?], text: Int) -> Bool {
  range.slot < slots.size
    and slots[range.slot] is some(slot)
    and slot.text == text
    and slot.start == range.start
    and slot.end == range.end
    and range.start < range.end
}

// `ranges[from..to]` has the range of each of the text's excerpts, and no other.
spec fn lists(ranges: [Range], from: Int, to: Int, slots: [Slot?], text: Int) -> Bool {
  opaque
  0 <= from <= to <= ranges.size
    and (every k in from..to { is_range_of(ranges[k], slots, text) })
    and every i, place in slots {
      if points_into(place, text) {
        any k in from..to { ranges[k].slot == i }
      }
    }
}

spec fn Plan.is_counted(self, text: Int, tally: Tally) -> Bool {
  tally.excerpt_count == excerpts_in(@live, text) and tally.longest <= @covered(text)
}

// The text needs no trim, and its cached cover is still right.
spec fn Plan.can_skip(self, text: Int) -> Bool {
  item_at(@texts, text) is some(stored) and stored.covered == @covered(text) and not @trims(text)
}

spec fn Plan.is_marked(self, tallies: [Tally], ranges: [Range]) -> Bool {
  tallies.size == @texts.size
    and (every text, tally in tallies { tally.excerpt_count == excerpts_in(@live, text) })
    and (every text, tally in tallies {
      if tally.ranges_end is some(end) {
        lists(ranges, end - tally.excerpt_count, end, @live, text)
      } else {
        tally.excerpt_count == 0 or @can_skip(text)
      }
    })
    and every later, tally in tallies {
      every earlier in 0..later {
        if tallies[earlier].ranges_end is some(used) and tally.ranges_end is some(end) {
          used <= end - tally.excerpt_count
        }
      }
    }
}

// Before any range is gathered, each text has a stretch of its own that starts at its `ranges_end`.
spec fn have_room(tallies: [Tally], total: Int) -> Bool {
  (every tally in tallies {
    if tally.ranges_end is some(start) { start + tally.excerpt_count <= total }
  })
    and every later, tally in tallies {
      every earlier in 0..later {
        if tallies[earlier].ranges_end is some(start) and tally.ranges_end is some(next) {
          start + tallies[earlier].excerpt_count <= next
        }
      }
    }
}

// The text's stretch, which was `empty`, now lists those of its excerpts that have been `seen`.
spec fn is_gathered(tally: Tally, empty: Tally, ranges: [Range], seen: [Slot?], text: Int) -> Bool {
  start = empty.ranges_end else return tally == empty
  tally.excerpt_count == empty.excerpt_count
    and tally.ranges_end is some(end)
    and end == start + excerpts_in(seen, text)
    and lists(ranges, start, end, seen, text)
}

proof fn subset_has_fewer(part: [Slot?], whole: [Slot?], text: Int) {
  require is_subset(part, whole)
  decreases part.size
  claim excerpts_in(part, text) <= excerpts_in(whole, text)
  claim (excerpts_in(part, text) == excerpts_in(whole, text)) == every i, place in whole {
    if points_into(place, text) { part[i] == place }
  }

  if part.size > 0 {
    last = part.size - 1
    subset_has_fewer(part[..last], whole[..last], text)
  }
}

proof fn slot_counts_fully(slots: [Slot?], position: Int, slot: Slot, at: Int) {
  require 0 <= position < slots.size, slots[position] == slot, slot.start <= at <= slot.end
  claim covered_in(slots, slot.text, at)
    == covered_in(slots, slot.text, slot.start) + at - slot.start

  if at > slot.start { slot_counts_fully(slots, position, slot, at - 1) }
}

proof fn slot_is_within_cover(plan: Plan, position: Int, slot: Slot) {
  require are_readable(plan.live, plan.texts), item_at(plan.live, position) == slot
  claim 0 <= slot.end - slot.start <= plan.covered(slot.text)

  if slot.start != slot.end { slot_counts_fully(plan.live, position, slot, slot.end) }
}

// `might_be_trimmed` never skips a text that should be trimmed, or whose cover has changed.
proof fn skipping_is_safe(plan: Plan, slots: [Slot?], text: Int, tally: Tally) {
  require is_subset(plan.live, slots),
    are_readable(slots, plan.texts),
    are_accounted_for(plan.texts, slots)
  require plan.is_counted(text, tally)
  claim if tally.excerpt_count > 0 {
    item_at(plan.texts, text) is some(stored)
      and (stored.might_be_trimmed(tally, plan.min_saving) or plan.can_skip(text))
  }

  subset_has_fewer(plan.live, slots, text)
}

proof fn list_is_untouched(
  ranges: [Range],
  new_ranges: [Range],
  from: Int,
  to: Int,
  slots: [Slot?],
  new_slots: [Slot?],
  text: Int,
) {
  require lists(ranges, from, to, slots, text),
    new_ranges.size == ranges.size,
    new_slots.size == slots.size
  require every k, range in new_ranges {
    if from <= k < to { range == ranges[k] }
  }

  require every i, place in new_slots {
    place == slots[i] or not (points_into(place, text) or points_into(slots[i], text))
  }

  claim lists(new_ranges, from, to, new_slots, text)
}

proof fn list_grows(ranges: [Range], from: Int, to: Int, seen: [Slot?], slot: Slot, range: Range) {
  require lists(ranges, from, to, seen, slot.text), 0 <= to < ranges.size
  require range.slot < seen.size, seen[range.slot] is none
  require range.start == slot.start, range.end == slot.end, slot.start < slot.end

  spec new_ranges = ranges.with_item_at(to, range)
  spec new_seen = seen.with_item_at(range.slot, slot)
  claim lists(new_ranges, from, to + 1, new_seen, slot.text)
}

spec fn excerpts_before(slots: [Slot?], text: Int) -> Int {
  slots.count(place => place is some(slot) and slot.text < text and slot.start != slot.end)
}

proof fn excerpts_add_up(slots: [Slot?], text: Int) {
  claim excerpts_before(slots, text + 1) == excerpts_before(slots, text) + excerpts_in(slots, text)
}

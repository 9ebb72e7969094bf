// What marking finds, and the lemmas that prove it.

part of excerpts

// The counts that are cached beside a text may be too high once slots have been freed. They're
// still right unless the text has lost an excerpt.
spec fn is_upper_count(stored: Stored, text_index: Int, live: [Slot]) -> Bool {
  excerpts_in(live, text_index) < stored.cover.excerpt_count
    or is_cover_of(stored.cover, stored, text_index, live)
}

spec fn are_upper_counts(texts: [Stored], live: [Slot]) -> Bool {
  every text_index, stored in texts { is_upper_count(stored, text_index, live) }
}

proof fn roots_stay_in_order(slots: [Slot], roots: [Excerpt]) {
  require are_in_order(slots)

  spec live = rooted(slots, roots)
  claim are_in_order(live), every slot in live { slots.has(slot) }
  claim if live.size == slots.size { identical(live, slots) }

  if slots.size > 0 { roots_stay_in_order(slots[..slots.size - 1], roots) }
}

proof fn roots_are_found(slots: [Slot], roots: [Excerpt], serial: Int) {
  claim slot_with(rooted(slots, roots), serial)
    == if roots.any(root => root.serial == serial) { slot_with(slots, serial) } else { none }

  if slots.size > 0 { roots_are_found(slots[..slots.size - 1], roots, serial) }
}

proof fn roots_keep_rules(slots: [Slot], roots: [Excerpt], texts: [Stored]) {
  require are_readable(slots, texts), are_accounted_for(texts, slots)

  spec live = rooted(slots, roots)
  claim are_readable(live, texts), are_upper_counts(texts, live)

  prove every text_index, stored in texts { is_upper_count(stored, text_index, live) } by {
    if excerpts_in(live, text_index) == excerpts_in(slots, text_index) {
      same_cover(live, text_index, slots, text_index, stored.text.size, stored.lineage.dropped)
    }
  }
}

spec fn is_range_of(range: Range, slots: [Slot], text_index: Int) -> Bool {
  range.slot < slots.size
    and slots[range.slot].text_index == text_index
    and slots[range.slot].start == range.start
    and slots[range.slot].end == range.end
    and range.start < range.end
}

// `ranges[from..to]` has the range of each of the text's excerpts, and no other.
spec fn lists(ranges: [Range], from: Int, to: Int, slots: [Slot], text_index: Int) -> Bool {
  opaque
  0 <= from <= to <= ranges.size
    and (every k in from..to { is_range_of(ranges[k], slots, text_index) })
    and every i, slot in slots {
      if points_into(slot, text_index) {
        any k in from..to { ranges[k].slot == i }
      }
    }
}

spec fn Plan.is_counted(self, text_index: Int, tally: Tally) -> Bool {
  tally.excerpt_count == excerpts_in(@live, text_index) and tally.longest <= @covered(text_index)
}

// The text needs no trim, and either one excerpt covers it all or its cached cover is still right.
spec fn Plan.can_skip(self, text_index: Int, tally: Tally) -> Bool {
  0 <= text_index < @texts.size
    and (tally.longest == @size(text_index)
      or @is_measured_by(text_index, @texts[text_index].cover))
    and not @trims(text_index)
}

spec fn Plan.is_marked(self, tallies: [Tally], ranges: [Range]) -> Bool {
  tallies.size == @texts.size
    and (every text_index, tally in tallies { @is_counted(text_index, tally) })
    and (every text_index, tally in tallies {
      if tally.ranges_end is some(end) {
        lists(ranges, end - tally.excerpt_count, end, @live, text_index)
      } else {
        tally.excerpt_count == 0 or @can_skip(text_index, tally)
      }
    })
    and every later, tally in tallies {
      every earlier in 0..later {
        if tallies[earlier].ranges_end is some(used) and tally.ranges_end is some(end) {
          used <= end - tally.excerpt_count
        }
      }
    }
}

// Before any range is gathered, each text has a group of its own that starts at its `ranges_end`.
spec fn have_room(tallies: [Tally], total: Int) -> Bool {
  (every tally in tallies {
    if tally.ranges_end is some(start) { start + tally.excerpt_count <= total }
  })
    and every later, tally in tallies {
      every earlier in 0..later {
        if tallies[earlier].ranges_end is some(start) and tally.ranges_end is some(next) {
          start + tallies[earlier].excerpt_count <= next
        }
      }
    }
}

// The text's group, which was `empty`, now lists those of its excerpts that have been `seen`.
spec fn is_gathered(
  tally: Tally,
  empty: Tally,
  ranges: [Range],
  seen: [Slot],
  text_index: Int,
) -> Bool {
  start = empty.ranges_end else return tally == empty
  tally.excerpt_count == empty.excerpt_count
    and tally.longest == empty.longest
    and tally.ranges_end is some(end)
    and end == start + excerpts_in(seen, text_index)
    and lists(ranges, start, end, seen, text_index)
}

proof fn front_has_fewer(slots: [Slot], position: Int, text_index: Int) {
  require 0 <= position < slots.size
  claim excerpts_in(slots[..position + 1], text_index)
    == excerpts_in(slots[..position], text_index) + Int(points_into(slots[position], text_index))
  claim excerpts_in(slots[..position + 1], text_index) <= excerpts_in(slots, text_index)
}

proof fn slot_counts_fully(slots: [Slot], position: Int, at: Int) {
  require 0 <= position < slots.size, slots[position].start <= at <= slots[position].end

  spec slot = slots[position]
  claim covered_in(slots, slot.text_index, at)
    == covered_in(slots, slot.text_index, slot.start) + at - slot.start

  if at > slot.start { slot_counts_fully(slots, position, at - 1) }
}

proof fn slot_is_within_cover(plan: Plan, position: Int) {
  require are_readable(plan.live, plan.texts), 0 <= position < plan.live.size

  spec slot = plan.live[position]
  claim 0 <= slot.end - slot.start <= plan.covered(slot.text_index)

  if slot.start != slot.end { slot_counts_fully(plan.live, position, slot.end) }
}

// `might_be_trimmed` never skips a text that should be trimmed, or whose cover has changed.
proof fn skipping_is_safe(plan: Plan, text_index: Int, tally: Tally) {
  require 0 <= text_index < plan.texts.size, are_upper_counts(plan.texts, plan.live)
  require plan.is_counted(text_index, tally)
  claim plan.texts[text_index].might_be_trimmed(tally, plan.min_saving)
    or plan.can_skip(text_index, tally)
}

proof fn list_is_untouched(
  ranges: [Range],
  new_ranges: [Range],
  from: Int,
  to: Int,
  slots: [Slot],
  position: Int,
  text_index: Int,
) {
  require 0 <= position < slots.size, not points_into(slots[position], text_index)
  require lists(ranges, from, to, slots[..position], text_index), new_ranges.size == ranges.size
  require every k, range in new_ranges {
    if from <= k < to { range == ranges[k] }
  }

  claim lists(new_ranges, from, to, slots[..position + 1], text_index)
}

proof fn list_grows(
  ranges: [Range],
  from: Int,
  to: Int,
  slots: [Slot],
  position: Int,
  range: Range,
) {
  require 0 <= position < slots.size, 0 <= to < ranges.size

  spec text_index = slots[position].text_index

  require lists(ranges, from, to, slots[..position], text_index)
  require range.slot == position, is_range_of(range, slots, text_index)

  claim lists(ranges.with_item_at(to, range), from, to + 1, slots[..position + 1], text_index)
}

spec fn excerpts_before(slots: [Slot], text_index: Int) -> Int {
  slots.count(slot => slot.text_index < text_index and slot.start != slot.end)
}

proof fn excerpts_add_up(slots: [Slot], text_index: Int) {
  claim excerpts_before(slots, text_index + 1)
    == excerpts_before(slots, text_index) + excerpts_in(slots, text_index)
}

// Finds what the live excerpts use of each text, and gathers the ranges of those that might be
// trimmed.

part of excerpts

// What marking found in one text. Its ranges are gathered only if it might be trimmed, and then
// its group is the `excerpt_count` items of `Marks.ranges` that come before `ranges_end`.
type Tally { excerpt_count: Size = 0, longest: Size = 0, ranges_end: Size? = none }

// The tallies are in the order of the texts' positions.
type Marks { tallies: List<Tally>, ranges: List<Range> }

// Finds what the live slots use of each text.
fn mark_texts(
  texts: [Stored],
  slots: [Slot],
  min_saving: Threshold,
  plan: ProofOnly<Plan>,
) -> Marks {
  proved require identical(plan.texts, texts), identical(plan.live, slots)
  proved require plan.min_saving == min_saving, are_readable(slots, texts)
  proved require are_upper_counts(texts, slots)
  claim never panics
  claim plan.is_marked(result.tallies, result.ranges)

  var tallies = List.filled(texts.size, Tally {})
  for done, slot in slots {
    invariant every text_index, tally in tallies {
      tally.excerpt_count == excerpts_in(slots[..done], text_index)
        and tally.longest <= plan.covered(text_index)
        and tally.ranges_end is none
    }

    proof slot_is_within_cover(plan, done)
    if slot.is_empty() { continue }

    edit tally = tallies[slot.text_index]
    tally.excerpt_count += 1
    tally.longest = max(tally.longest, slot.size())
  }

  ranges = gather_ranges(texts, slots, edit tallies, min_saving, plan)
  Marks { tallies, ranges }
}

// Lists the live ranges of the texts that might be trimmed, grouped by text with a counting sort.
fn gather_ranges(
  texts: [Stored],
  slots: [Slot],
  edit tallies: [Tally],
  min_saving: Threshold,
  plan: ProofOnly<Plan>,
) -> List<Range> {
  proved require identical(plan.texts, texts), identical(plan.live, slots)
  proved require plan.min_saving == min_saving, are_readable(slots, texts)
  proved require are_upper_counts(texts, slots), tallies.size == texts.size
  proved require every text_index, tally in tallies {
    plan.is_counted(text_index, tally) and tally.ranges_end is none
  }

  claim never panics
  claim plan.is_marked(tallies, result)

  var total = 0
  for position, edit tally in tallies {
    invariant have_room(tallies, total) and total <= excerpts_before(slots, position)
    invariant every text_index, each in tallies { plan.is_counted(text_index, each) }
    invariant every text_index, each in tallies {
      if each.ranges_end is none {
        text_index >= position or each.excerpt_count == 0 or plan.can_skip(text_index, each)
      } else {
        text_index < position and each.excerpt_count > 0
      }
    }

    proof excerpts_add_up(slots, position)
    proof skipping_is_safe(plan, position, tally)
    if tally.excerpt_count > 0 and texts[position].might_be_trimmed(tally, min_saving) {
      tally.ranges_end = total
      total += tally.excerpt_count
    }
  }

  if total == 0 { return [] }

  var ranges = List.filled(total, Range { start: 0, end: 0, slot: 0 })
  spec empty = tallies
  for position, slot in slots {
    invariant every text_index, tally in tallies {
      is_gathered(tally, empty[text_index], ranges, slots[..position], text_index)
    }

    spec (old_seen, old_ranges, old_tallies) = (slots[..position], ranges, tallies)
    spec seen = slots[..position + 1]
    proof front_has_fewer(slots, position, slot.text_index)
    if not slot.is_empty() and edit tallies[slot.text_index].ranges_end is some(end) {
      ranges[end] = Range { start: slot.start, end: slot.end, slot: position }
      end += 1
    }

    // No text outgrows its group, so the write can't have landed in another's.
    prove every text_index, tally in tallies {
      is_gathered(tally, empty[text_index], ranges, seen, text_index)
    } by {
      front_has_fewer(slots, position, text_index)
      if empty[text_index].ranges_end is some(from)
          and old_tallies[text_index].ranges_end is some(to) {
        if points_into(slot, text_index) {
          list_grows(old_ranges, from, to, slots, position, ranges[to])
        } else {
          list_is_untouched(old_ranges, ranges, from, to, slots, position, text_index)
        }
      }
    }
  }

  ranges
}

// Most texts in a long-lived heap are either still open or were dealt with by an earlier
// collection, and this spares them the sorting.
fn Stored.might_be_trimmed(self, tally: Tally, min_saving: Threshold) -> Bool {
  if tally.longest == @text.size { return false }
  match @cover.extent_of_survivors(tally.excerpt_count) {
    :uncounted => true
    :counted(bytes) => min_saving.allows_trim(@text.size, bytes)
    :too_scattered(_) => false
  }
}

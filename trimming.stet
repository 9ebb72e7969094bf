// Decides whether one text is worth trimming, and trims it. Each function here takes the ranges of
// all that text's live excerpts.

part of excerpts

// A text is either left, with what was learned of its cover, or trimmed to have this many seams.
type Verdict = leave(Extent) | trim(Size)

// Brings the text's cover up to date either way.
fn trim_if_worthwhile(
  edit stored: Stored,
  edit ranges: [Range],
  edit slots: CompactList<Slot>,
  min_saving: Threshold,
  plan: ProofOnly<Plan>,
) {
  spec text_index = plan.text_of(old ranges)

  proved require plan.min_saving == min_saving,
    plan.is_unswept(text_index, stored, ranges, slots.items)
  claim never panics
  claim plan.is_swept_to(text_index, stored),
    plan.has_moved_in(text_index, slots.items, old slots.items)

  // A text is either left alone, or shrinks by at least the threshold.
  claim stored.text == old stored.text
    or min_saving.allows_trim(old stored.text.size, stored.text.size)

  // Its seams never outweigh what it lost.
  claim footprint(stored) <= footprint(old stored)

  ranges.sort_by_int(range => range.start)
  prove plan.is_unswept(text_index, stored, ranges, slots.items)
  proof ranges_name_their_text(plan, ranges, text_index)
  match judge(stored, ranges, slots.items, min_saving, plan) {
    :leave(extent) => stored.cover = Cover(ranges.size, extent)
    :trim(seam_count) => trim(edit stored, edit ranges, edit slots, seam_count, plan)
  }
}

// A trim has to reach the threshold, and pay for the seams that it adds.
fn judge(
  stored: Stored,
  ranges: [Range],
  slots: [Slot],
  min_saving: Threshold,
  plan: ProofOnly<Plan>,
) -> Verdict {
  spec text_index = plan.text_of(ranges)

  proved require plan.min_saving == min_saving, plan.is_unswept(text_index, stored, ranges, slots)
  proved require is_sorted_by_start(ranges)
  claim never panics
  claim match result {
    :leave(extent) =>
      not plan.trims(text_index) and plan.is_measured_by(text_index, Cover(ranges.size, extent))
    :trim(seam_count) => plan.trims(text_index)
      and seam_count + 1 == stretches_in(plan.lineage_after(text_index).dropped)
  }

  proof list_has_same_cover(ranges, plan.live, text_index, plan.size(text_index))
  proof unfold lists(ranges, 0, ranges.size, plan.live, text_index)
  covered = covered_size(ranges)
  prove covered == plan.covered(text_index)
  if not min_saving.allows_trim(stored.text.size, covered) { return :leave(:counted(covered)) }

  prove never_falls(stored.lineage.dropped)
  prove every range in ranges { is_range_in_place(range, plan.live, stored.lineage.dropped) }
  seam_count = count_seams(ranges, slots, plan)
  seams_added = seam_count - stored.seams.items().size
  prove seams_added == stretches_gained(stored.lineage.dropped, plan.live, text_index)
  if stored.text.size - covered < seams_added * seam_size { return :leave(:too_scattered(covered)) }

  :trim(seam_count)
}

// Cuts a text down to its ranges, and points their slots at the result.
fn trim(
  edit stored: Stored,
  edit ranges: [Range],
  edit slots: CompactList<Slot>,
  seam_count: Size,
  plan: ProofOnly<Plan>,
) {
  spec sorted = old ranges
  spec text_index = plan.text_of(sorted)

  proved require plan.is_unswept(text_index, stored, ranges, slots.items),
    is_sorted_by_start(ranges)
  proved require plan.trims(text_index),
    seam_count + 1 == stretches_in(plan.lineage_after(text_index).dropped)
  claim never panics
  claim plan.is_swept_to(text_index, stored),
    plan.has_moved_in(text_index, slots.items, old slots.items)

  proof list_has_same_cover(sorted, plan.live, text_index, plan.size(text_index))
  proof unfold lists(sorted, 0, sorted.size, plan.live, text_index)
  prove every range in sorted { stored.text.slice(range.start, range.end) is not none }
  stored.text = pack(stored.text, edit ranges)
  stored.cover = Cover(ranges.size, :counted(stored.text.size))
  move_slots(edit slots, ranges, proof_only(sorted), plan)

  proof trim_keeps_lineage(plan, text_index, stored.text)
  stored.lineage = proof_only(plan.lineage_after(text_index))
  prove every k, range in ranges {
    is_range_in_place(range, slots.items, stored.lineage.dropped)
  } by {
    prove is_range_of(sorted[k], plan.live, text_index)
    slot_stays_in_place(plan, sorted[k].slot)
  }

  proof trim_leaves_ranges_in_order(plan, text_index, sorted, ranges)
  stored.seams = find_seams(ranges, slots.items, seam_count, proof_only(stored.lineage.dropped))
}

// Gives each range's slot the offsets that the range has been packed to.
fn move_slots(
  edit slots: CompactList<Slot>,
  ranges: [Range],
  unpacked: ProofOnly<List<Range>>,
  plan: ProofOnly<Plan>,
) {
  spec was = old slots.items
  spec text_index = plan.text_of(unpacked)

  proved require plan.trims(text_index), plan.is_unmoved_in(text_index, was)
  proved require lists(unpacked, 0, unpacked.size, plan.live, text_index),
    plan.has_packed(text_index, ranges, unpacked)
  claim never panics
  claim plan.has_moved_in(text_index, slots.items, was)

  for done, range in ranges {
    invariant every k in 0..done {
      slots.items[unpacked[k].slot] == plan.moved(plan.live[unpacked[k].slot])
    }

    invariant every i, each in slots.items {
      each == was[i] or (points_into(plan.live[i], text_index) and each == plan.moved(plan.live[i]))
    }

    edit slot = slots.at(range.slot)
    slot.start = range.start
    slot.end = range.end
  }
}

// Decides whether one text is worth trimming, and trims it.

part of excerpts

// Cuts a text down to its live ranges if that saves enough, and points their slots at the result.
// Only the proof uses `text`, which is the text's position.
fn trim(
  edit stored: Stored,
  edit ranges: [Range],
  edit slots: CompactList<Slot>,
  min_saving: Threshold,
  edit report: Report,
  plan: ProofOnly<Plan>,
  text: Size,
) {
  spec was = old slots.items
  spec saving = plan.size(text) - plan.covered(text)

  proved require plan.min_saving == min_saving, are_readable(plan.live, plan.texts)
  proved require text < plan.texts.size, plan.texts[text].text == stored.text
  proved require identical(stored.lineage, plan.texts[text].lineage)
  proved require lists(ranges, 0, ranges.size, plan.live, text), plan.covered(text) > 0
  proved require ranges.size == excerpts_in(plan.live, text)
  proved require was.size == plan.live.size,
    every i, slot in plan.live {
      if points_into(slot, text) { was[i] == slot }
    }

  proved require report.texts_trimmed < max_size,
    bytes_counted(report) + plan.size(text) <= max_size
  claim never panics
  claim plan.is_kept_as(text, stored.text), identical(stored.lineage, plan.lineage_after(text))
  claim plan.is_measured_by(text, stored.cover)
  claim slots.items.size == was.size
  claim every i, slot in slots.items {
    slot == if points_into(plan.live[i], text) { plan.moved(plan.live[i]) } else { was[i] }
  }

  claim if plan.trims(text) {
    counts_trim(report, old report, saving, plan.covered(text))
  } else {
    report == old report
  }

  // A text is either left alone, or shrinks by at least the threshold.
  claim stored.text == old stored.text
    or min_saving.allows_trim(old stored.text.size, stored.text.size)

  // Its seams never outweigh what it lost.
  claim footprint(stored) <= footprint(old stored)

  ranges.sort_by_int(range => range.start)
  spec sorted = ranges
  proof list_has_same_cover(sorted, plan.live, text, plan.size(text))
  proof unfold lists(sorted, 0, sorted.size, plan.live, text)
  prove every range in sorted { stored.text.slice(range.start, range.end) is not none }

  covered = covered_size(ranges)
  stored.cover = Cover(ranges.size, :counted(covered))
  prove covered == plan.covered(text)
  if not min_saving.allows_trim(stored.text.size, covered) { return }

  prove never_falls(stored.lineage.dropped)
  prove every range in sorted { is_range_in_place(range, plan.live, stored.lineage.dropped) }
  seam_count = count_seams(ranges, slots.items, plan, text)
  seams_added = seam_count - stored.seams.items().size
  prove seams_added == stretches_gained(stored.lineage.dropped, plan.live, text)
  if stored.text.size - covered < seams_added * seam_size {
    stored.cover = Cover(ranges.size, :too_scattered(covered))
    return
  }

  report.texts_trimmed += 1
  report.bytes_recovered += stored.text.size - covered
  report.bytes_copied += covered

  stored.text = pack(stored.text, edit ranges)
  for done, range in ranges {
    invariant every k in 0..done {
      slots.items[sorted[k].slot] == plan.moved(plan.live[sorted[k].slot])
    }

    invariant every i, each in slots.items {
      each == was[i] or (points_into(plan.live[i], text) and each == plan.moved(plan.live[i]))
    }

    prove is_range_of(sorted[done], plan.live, text)
    edit slot = slots.at(range.slot)
    slot.start = range.start
    slot.end = range.end
  }

  proof trim_keeps_lineage(plan, text, stored.text)
  stored.lineage = proof_only(plan.lineage_after(text))
  prove every k, range in ranges {
    is_range_in_place(range, slots.items, stored.lineage.dropped)
  } by {
    prove is_range_of(sorted[k], plan.live, text)
    slot_stays_in_place(plan, sorted[k].slot)
  }

  proof trim_leaves_ranges_in_order(plan, text, sorted, ranges)
  stored.seams = find_seams(ranges, slots.items, seam_count, proof_only(stored.lineage.dropped))
}

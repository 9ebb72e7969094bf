// Goes through the marked texts, frees or trims each as it needs, and closes the gaps in their
// table.

part of excerpts

// Frees the bytes of the texts that nothing covers, and trims those that are worth it.
fn sweep_texts(
  edit texts: CompactList<Stored>,
  edit slots: CompactList<Slot>,
  tallies: [Tally],
  edit ranges: [Range],
  min_saving: Threshold,
  plan: ProofOnly<Plan>,
) -> Report {
  spec gathered = old ranges

  proved require identical(plan.texts, texts.items), identical(plan.live, slots.items)
  proved require plan.min_saving == min_saving
  proved require are_readable(plan.live, plan.texts), plan.is_marked(tallies, ranges)
  proved require total_size(plan.texts) <= max_size
  claim never panics
  claim plan.is_carried_out(texts.items, slots.items)
  claim plan.is_reported(result, plan.texts.size)

  var report = Report {}

  // Each trim reorders only its own group of the ranges, so those from here on are as gathered.
  spec var sorted_to = 0
  for position, tally in tallies {
    invariant texts.items.size == plan.texts.size and slots.items.size == plan.live.size
    invariant every text_index, each in texts.items {
      if text_index < position {
        plan.is_swept_to(text_index, each)
      } else {
        identical(each, plan.texts[text_index])
      }
    }

    invariant every i, slot in plan.live {
      slots.items[i] == if slot.text_index < position { plan.moved(slot) } else { slot }
    }

    invariant sorted_to >= 0 and every k in sorted_to..ranges.size { ranges[k] == gathered[k] }
    invariant every text_index, each in tallies {
      if text_index >= position and each.ranges_end is some(end) {
        sorted_to <= end - each.excerpt_count
      }
    }

    invariant plan.is_reported(report, position)
    invariant bytes_counted(report) + total_size(plan.texts[position..]) <= max_size

    edit stored = texts.at(position)
    prove total_size(plan.texts[position..])
      == stored.text.size + total_size(plan.texts[position + 1..])
    proof unused_text_is_uncovered(plan, position)
    old_size = stored.text.size
    if tally.excerpt_count == 0 {
      report.texts_freed += 1
      report.bytes_recovered += old_size
      stored = Stored("", stored.source)
      continue
    }

    if tally.ranges_end is some(end) {
      start = end - tally.excerpt_count
      proof unfold lists(gathered, start, end, plan.live, position)
      proof group_is_list(ranges[start..end], gathered, start, end, plan.live, position)
      proof ranges_name_their_text(plan, ranges[start..end], position)
      trim_if_worthwhile(edit stored, edit ranges[start..end], edit slots, min_saving, plan)
      spec sorted_to = end
      if stored.text.size < old_size {
        report.texts_trimmed += 1
        report.bytes_recovered += old_size - stored.text.size
        report.bytes_copied += stored.text.size
        continue
      }
    } else if tally.longest == old_size {
      stored.cover = Cover(tally.excerpt_count, :counted(old_size))
      continue
    }

    report.bytes_below_threshold += old_size - (stored.cover.bytes() else never)
  }

  report
}

// Closes the gaps that freed texts leave in their table, and points the slots at the new positions.
fn remove_freed_texts(edit texts: CompactList<Stored>, edit slots: CompactList<Slot>) {
  spec was = old texts.items
  spec old_slots = old slots.items

  proved require are_readable(old_slots, was)
  claim never panics
  claim identical(texts.items, kept_texts(was))
  claim are_renumbered(slots.items, old_slots, was)

  if not texts.items.any(stored => stored.text.is_empty()) { return }

  var kept = BitSet.new(), kept_count = 0, new_positions = List<Size>()
  new_positions.reserve(texts.items.size)
  for position, stored in texts.items {
    invariant kept_count == kept_before(was, position) and new_positions.size == position
    invariant every text_index, each in new_positions { each == kept_before(was, text_index) }
    invariant every text_index, each in was {
      kept.has(text_index) == (text_index < position and has_bytes(each))
    }

    new_positions.push(kept_count)
    if stored.text.is_empty() { continue }
    kept.add(position)
    kept_count += 1
  }

  texts.keep_only(kept)
  proof marking_is_filtering(was, kept, stored => has_bytes(stored))
  for position in 0..slots.items.size {
    edit slot = slots.at(position)
    if not slot.is_empty() { slot.text_index = new_positions[slot.text_index] }
  }
}

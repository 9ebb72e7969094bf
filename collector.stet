// Marks the live excerpts, sweeps away the rest, and trims the texts that are worth it.

part of excerpts

// What one collection did.
pub data Report {
  excerpts_freed: Size = 0,

  // Texts that no live excerpt covered any of.
  texts_freed: Size = 0,

  // Texts that were cut down to the stretches that live excerpts cover.
  texts_trimmed: Size = 0,

  // How much the heap's `size` fell, by freeing and trimming together.
  bytes_recovered: Size = 0,

  // What the trims cost.
  bytes_copied: Size = 0,

  // Bytes that no live excerpt covers, but that stayed because their text's saving didn't reach the
  // threshold, or 16 bytes for each stretch that a trim would add.
  bytes_below_threshold: Size = 0,
}

// What marking found in one text. Its ranges are gathered only if it might be trimmed, and then
// they're the `excerpt_count` items of `Marks.ranges` that come before `ranges_end`.
type Tally { excerpt_count: Size = 0, longest: Size = 0, ranges_end: Size? = none }

// The tallies are in the order of the texts' positions.
type Marks { tallies: List<Tally>, ranges: List<Range> }

// Keeps the excerpts in `roots`, which may repeat and be in any order, and frees all the others. An
// excerpt doesn't keep the one that it was cut from. A text that no root covers is freed, and one
// that they partly cover is trimmed if the saving reaches `min_saving`, and is at least 16 bytes
// for each separate stretch that the trim adds. The roots stay valid either way. If a root is
// another heap's, or has already been collected, this fails and changes nothing.
//
// With a `margin`, each root covers what widening it by that on both sides would read, in this
// collection alone.
pub fn StringHeap.collect(
  edit self,
  roots: [Excerpt],
  min_saving: Threshold,
  margin: Margin = 0,
) -> Report fails Problem {
  spec plan = (old self).plan(roots, min_saving, margin)

  claim never panics
  claim terminates
  claim succeeds == roots.all(root => (old self).has(root))
  claim (fails :wrong_heap) == roots.any(root => not @owns(root))
  claim if fails {
    ((fails :wrong_heap) or (fails :collected)) and identical(self, old self)
  }

  // Each root reads the same bytes, and every other excerpt is gone.
  claim every root in roots { @get(root) == (old self).get(root) }
  claim if succeeds {
    every excerpt: Excerpt { @has(excerpt) == roots.has(excerpt) }
  }

  claim if succeeds {
    every excerpt: Excerpt {
      if (old self).has(excerpt) { roots.has(excerpt) or @has_collected(excerpt) }
    }
  }

  // Widening a root by no more than the margin reaches the same words as it did.
  claim if succeeds {
    every root in roots { widens_alike(self, old self, root, margin) }
  }

  // Any two roots share just the bytes that they shared before.
  claim every a in roots {
    every b in roots { share_alike(self, old self, a, b) }
  }

  // A text is freed exactly when it has no covered bytes, and shrinks to them exactly when the
  // saving is enough.
  claim if succeeds { plan.has_sizes(@texts.items) }

  // One quotation can't hold a whole transcript: with no threshold in the way, the heap is never
  // larger than a separate copy of each root and its margins would be, with 16 bytes for each.
  claim if succeeds {
    @size - result.bytes_below_threshold
      <= roots.sum(root => @length_of(root)) + 2 * margin * roots.size
  }

  claim if succeeds and min_saving == (Threshold {}) {
    @size <= roots.sum(root => @length_of(root)) + (2 * margin + 16) * roots.size
  }

  // The first root in each text doesn't even need those 16.
  claim if succeeds and min_saving == (Threshold {}) {
    result.bytes_below_threshold <= 16 * (@slots.items.size - @texts.items.size)
  }

  // Nor can it hold the tables: they have no more places than there are roots.
  claim if succeeds { @texts.items.size <= @slots.items.size <= roots.size }

  // No copying is done for less than the caller asked.
  claim if succeeds {
    result.bytes_recovered >= result.texts_trimmed * min_saving.bytes
  }

  // The heap never grows, even counting its seams, and the report is exact.
  claim @size <= old @size
  claim total_footprint(@texts.items) <= total_footprint(old @texts.items)
  claim if succeeds { @size == old @size - result.bytes_recovered }
  claim if succeeds { plan.is_reported(result, plan.texts.size) }
  claim if succeeds {
    result.excerpts_freed == old @slots.items.size - plan.live.size
  }

  if roots.any(root => not @owns(root)) { fail :wrong_heap }
  live_slots = @mark_slots(roots)

  spec before = @slots.items
  slot_count = @slots.items.size
  @slots.keep_only(live_slots)
  excerpts_freed = slot_count - @slots.items.size
  proof marking_is_filtering(before, live_slots, slot => is_root(slot, roots))
  proof roots_stay_in_order(before, roots)
  proof roots_keep_rules(before, roots, plan.texts)
  if excerpts_freed > 0 { @directory = Directory(@slots.items, @next_serial) }

  spec live = @slots.items
  report = collect_with_margin(edit @texts, edit @slots, min_saving, margin, proof_only(plan))
  @size -= report.bytes_recovered
  proof kept_slots_keep_originals(@slots.items, @texts.items, live, plan.texts, @originals)
  proof texts_stay_as_added(@texts.items, plan.texts, @originals)

  prove every excerpt: Excerpt {
    @get(excerpt) == (if roots.has(excerpt) { (old self).get(excerpt) } else { none })
      and @origin(excerpt) == if roots.has(excerpt) { (old self).origin(excerpt) } else { none }
  } by {
    only_roots_are_kept(self, old self, roots, excerpt)
  }

  prove every root in roots { widens_alike(self, old self, root, margin) } by {
    root_widens_alike(self, old self, roots, root, margin)
  }

  prove every a in roots {
    every b in roots { share_alike(self, old self, a, b) }
  } by {
    roots_are_found(before, roots, a.serial)
    roots_are_found(before, roots, b.serial)
    roots_share_alike(@slots.items, live, a.serial, b.serial)
  }

  proof roots_bound_the_slots(old self, roots)
  proof margins_bound_the_contexts(plan.live, live, margin, roots.size)
  proof slots_bound_the_texts(plan, plan.texts.size)
  proof slots_bound_the_cover(plan)
  proof sum_same(roots, root => @length_of(root), root => (old self).length_of(root))
  proof plan_adds_up(plan, plan.texts.size)
  proof slots_bound_the_gaps(plan, plan.texts.size)
  Report { ..report, excerpts_freed }
}

// Returns the positions of the roots' slots.
fn StringHeap.mark_slots(self, roots: [Excerpt]) -> BitSet fails Problem {
  proved require every root in roots { @owns(root) }
  claim never panics
  claim succeeds == roots.all(root => @has(root))
  claim if fails { fails :collected }
  claim if succeeds {
    every i, slot in @slots.items { result.has(i) == is_root(slot, roots) }
  }

  var live_slots = BitSet.new()
  for done, root in roots {
    invariant every k in 0..done { @has(roots[k]) }
    invariant every i, slot in @slots.items { live_slots.has(i) == is_root(slot, roots[..done]) }

    position = @directory.find(@slots.items, root.serial) else fail :collected
    live_slots.add(position)
  }

  live_slots
}

// Frees and trims the texts, once only the roots' slots are left.
fn collect_with_margin(
  edit texts: CompactList<Stored>,
  edit slots: CompactList<Slot>,
  min_saving: Threshold,
  margin: Margin,
  plan: ProofOnly<Plan>,
) -> Report {
  spec live = old slots.items

  proved require identical(plan.texts, texts.items), plan.min_saving == min_saving
  proved require identical(plan.live, contexts_of(live, plan.texts, margin))
  proved require are_readable(live, plan.texts), are_upper_counts(plan.texts, live)
  proved require total_size(plan.texts) <= max_size
  claim never panics
  claim terminates
  claim plan.is_met(texts.items, result)
  claim are_readable(plan.live, plan.texts), are_contexts(plan.live, live, margin)
  claim are_readable(slots.items, texts.items), are_accounted_for(texts.items, slots.items)
  claim are_kept(slots.items, texts.items, live, plan.texts), all_share_alike(slots.items, live)
  claim keep_contexts(slots.items, texts.items, live, plan.texts, margin)
  claim keep_sources(texts.items, plan.texts)

  spans = add_margins(edit texts, edit slots, margin)
  spec with_margins = Plan { ..plan, texts: texts.items }
  report = collect_texts(edit texts, edit slots, min_saving, proof_only(with_margins))

  spec (kept, contexts) = (texts.items, slots.items)
  remove_margins(edit texts, edit slots, spans)
  proof plan_ignores_caches(plan, with_margins, texts.items, kept, report)
  proof sources_ignore_caches(texts.items, kept, with_margins.texts, plan.texts)
  prove every i, slot in slots.items {
    is_readable(slot, texts.items) and is_kept(slot, texts.items, live[i], plan.texts)
  } by {
    prove is_kept(contexts[i], texts.items, plan.live[i], plan.texts)
    narrowing_keeps_slot(slot, contexts[i], texts.items, live[i], plan.live[i], plan.texts, margin)
  }

  prove every i, slot in slots.items {
    keeps_context(slot, texts.items, live[i], plan.texts, margin)
  } by {
    margin_keeps_context(slot, contexts[i], texts.items, live[i], plan.texts, margin)
  }

  proof narrowing_keeps_sharing(slots.items, contexts, live, plan.live)
  report
}

// Frees the texts that the slots don't cover, and trims those that are worth it.
fn collect_texts(
  edit texts: CompactList<Stored>,
  edit slots: CompactList<Slot>,
  min_saving: Threshold,
  plan: ProofOnly<Plan>,
) -> Report {
  proved require identical(plan.texts, texts.items), identical(plan.live, slots.items)
  proved require plan.min_saving == min_saving, total_size(plan.texts) <= max_size
  proved require are_readable(plan.live, plan.texts), are_upper_counts(plan.texts, plan.live)
  claim never panics
  claim terminates
  claim plan.is_met(texts.items, result)
  claim are_readable(slots.items, texts.items), are_accounted_for(texts.items, slots.items)
  claim are_kept(slots.items, texts.items, plan.live, plan.texts)
  claim all_share_alike(slots.items, plan.live), keep_sources(texts.items, plan.texts)

  var marks = mark_texts(texts.items, slots.items, min_saving, plan)
  report = sweep_texts(edit texts, edit slots, marks.tallies, edit marks.ranges, min_saving, plan)
  proof savings_add_up(plan, texts.items, plan.texts.size)
  proof plan_keeps_rules(plan, texts.items, slots.items)

  spec (swept, moved) = (texts.items, slots.items)
  remove_freed_texts(edit texts, edit slots)
  proof renumbering_keeps_rules(swept, moved, slots.items)
  proof sizes_are_as_planned(plan, swept)
  proof slots_share_alike(plan, swept, moved, slots.items)
  proof slots_are_kept(plan, swept, moved, slots.items)
  proof kept_texts_keep_sources(swept, plan.texts, swept.size)
  report
}

// Finds what the live slots use of each text.
fn mark_texts(
  texts: [Stored],
  slots: [Slot],
  min_saving: Threshold,
  plan: ProofOnly<Plan>,
) -> Marks {
  proved require identical(plan.texts, texts), identical(plan.live, slots)
  proved require plan.min_saving == min_saving, are_readable(slots, texts)
  proved require are_upper_counts(texts, slots)
  claim never panics
  claim plan.is_marked(result.tallies, result.ranges)

  var tallies = List.filled(texts.size, Tally {})
  for done, slot in slots {
    invariant every text, tally in tallies {
      tally.excerpt_count == excerpts_in(slots[..done], text)
        and tally.longest <= plan.covered(text)
        and tally.ranges_end is none
    }

    proof slot_is_within_cover(plan, done)
    if slot.is_empty() { continue }

    edit tally = tallies[slot.text]
    tally.excerpt_count += 1
    tally.longest = max(tally.longest, slot.size())
  }

  ranges = gather_ranges(texts, slots, edit tallies, min_saving, plan)
  Marks { tallies, ranges }
}

// Lists the live ranges of the texts that might be trimmed, grouped by text with a counting sort.
fn gather_ranges(
  texts: [Stored],
  slots: [Slot],
  edit tallies: [Tally],
  min_saving: Threshold,
  plan: ProofOnly<Plan>,
) -> List<Range> {
  proved require identical(plan.texts, texts), identical(plan.live, slots)
  proved require plan.min_saving == min_saving, are_readable(slots, texts)
  proved require are_upper_counts(texts, slots), tallies.size == texts.size
  proved require every text, tally in tallies {
    plan.is_counted(text, tally) and tally.ranges_end is none
  }

  claim never panics
  claim plan.is_marked(tallies, result)

  var total = 0
  for position, edit tally in tallies {
    invariant have_room(tallies, total) and total <= excerpts_before(slots, position)
    invariant every text, each in tallies { plan.is_counted(text, each) }
    invariant every text, each in tallies {
      if each.ranges_end is none {
        text >= position or each.excerpt_count == 0 or plan.can_skip(text, each)
      } else {
        text < position and each.excerpt_count > 0
      }
    }

    proof excerpts_add_up(slots, position)
    proof skipping_is_safe(plan, position, tally)
    if tally.excerpt_count > 0 and texts[position].might_be_trimmed(tally, min_saving) {
      tally.ranges_end = total
      total += tally.excerpt_count
    }
  }

  if total == 0 { return [] }

  var ranges = List.filled(total, Range { start: 0, end: 0, slot: 0 })
  spec empty = tallies
  for position, slot in slots {
    invariant every text, tally in tallies {
      is_gathered(tally, empty[text], ranges, slots[..position], text)
    }

    spec (old_seen, old_ranges, old_tallies) = (slots[..position], ranges, tallies)
    spec seen = slots[..position + 1]
    proof front_has_fewer(slots, position, slot.text)
    if not slot.is_empty() and edit tallies[slot.text].ranges_end is some(end) {
      ranges[end] = Range { start: slot.start, end: slot.end, slot: position }
      end += 1
    }

    // No text outgrows its stretch, so the write can't have landed in another's.
    prove every text, tally in tallies { is_gathered(tally, empty[text], ranges, seen, text) } by {
      front_has_fewer(slots, position, text)
      if empty[text].ranges_end is some(from) and old_tallies[text].ranges_end is some(to) {
        if points_into(slot, text) {
          list_grows(old_ranges, from, to, slots, position, ranges[to])
        } else {
          list_is_untouched(old_ranges, ranges, from, to, slots, position, text)
        }
      }
    }
  }

  ranges
}

// Most texts in a long-lived heap are either still open or were dealt with by an earlier
// collection, and this spares them the sorting.
fn Stored.might_be_trimmed(self, tally: Tally, min_saving: Threshold) -> Bool {
  if tally.longest == @text.size { return false }
  if @covered == uncounted or tally.excerpt_count < @excerpt_count { return true }
  not @is_too_scattered and min_saving.allows_trim(@text.size, @covered)
}

// Frees the bytes of the texts that nothing covers, and trims those that are worth it.
fn sweep_texts(
  edit texts: CompactList<Stored>,
  edit slots: CompactList<Slot>,
  tallies: [Tally],
  edit ranges: [Range],
  min_saving: Threshold,
  plan: ProofOnly<Plan>,
) -> Report {
  spec gathered = old ranges

  proved require identical(plan.texts, texts.items), identical(plan.live, slots.items)
  proved require plan.min_saving == min_saving
  proved require are_readable(plan.live, plan.texts), plan.is_marked(tallies, ranges)
  proved require total_size(plan.texts) <= max_size
  claim never panics
  claim plan.is_carried_out(texts.items, slots.items)
  claim plan.is_reported(result, plan.texts.size)

  var report = Report {}

  // Each trim reorders only its own stretch of the ranges, so those from here on are as gathered.
  spec var sorted_to = 0
  for position, tally in tallies {
    invariant texts.items.size == plan.texts.size and slots.items.size == plan.live.size
    invariant every text, each in texts.items {
      if text < position { plan.is_swept_to(text, each) } else { identical(each, plan.texts[text]) }
    }

    invariant every i, slot in plan.live {
      slots.items[i] == if slot.text < position { plan.moved(slot) } else { slot }
    }

    invariant sorted_to >= 0 and every k in sorted_to..ranges.size { ranges[k] == gathered[k] }
    invariant every text, each in tallies {
      if text >= position and each.ranges_end is some(end) { sorted_to <= end - each.excerpt_count }
    }

    invariant plan.is_reported(report, position)
    invariant bytes_counted(report) + total_size(plan.texts[position..]) <= max_size

    edit stored = texts.at(position)
    prove total_size(plan.texts[position..])
      == stored.text.size + total_size(plan.texts[position + 1..])
    proof unused_text_is_uncovered(plan, position)
    if tally.excerpt_count == 0 {
      report.texts_freed += 1
      report.bytes_recovered += stored.text.size
      stored = Stored("", stored.source)
      continue
    }

    stored.excerpt_count = tally.excerpt_count
    if tally.ranges_end is some(end) {
      start = end - tally.excerpt_count
      proof unfold lists(gathered, start, end, plan.live, position)
      proof stretch_is_list(ranges[start..end], gathered, start, end, plan.live, position)
      trim(
        edit stored,
        edit ranges[start..end],
        edit slots,
        min_saving,
        edit report,
        plan,
        position,
      )
      spec sorted_to = end
    } else if tally.longest == stored.text.size {
      stored.covered = tally.longest
      stored.is_too_scattered = false
    }

    report.bytes_below_threshold += stored.text.size - stored.covered
  }

  report
}

// Cuts a text down to its live ranges if that saves enough, and points their slots at the result.
// Only the proof uses `text`, which is the text's position.
fn trim(
  edit stored: Stored,
  edit ranges: [Range],
  edit slots: CompactList<Slot>,
  min_saving: Threshold,
  edit report: Report,
  plan: ProofOnly<Plan>,
  text: Size,
) {
  spec was = old slots.items
  spec saving = plan.size(text) - plan.covered(text)

  proved require plan.min_saving == min_saving, are_readable(plan.live, plan.texts)
  proved require text < plan.texts.size, plan.texts[text].text == stored.text
  proved require identical(stored.lineage, plan.texts[text].lineage)
  proved require lists(ranges, 0, ranges.size, plan.live, text), plan.covered(text) > 0
  proved require was.size == plan.live.size,
    every i, slot in plan.live {
      if points_into(slot, text) { was[i] == slot }
    }

  proved require report.texts_trimmed < max_size,
    bytes_counted(report) + plan.size(text) <= max_size
  claim never panics
  claim plan.is_kept_as(text, stored.text), identical(stored.lineage, plan.lineage_after(text))
  claim stored.covered == plan.covered(text), stored.excerpt_count == old stored.excerpt_count
  claim plan.explains_scatter(text, stored)
  claim slots.items.size == was.size
  claim every i, slot in slots.items {
    slot == if points_into(plan.live[i], text) { plan.moved(plan.live[i]) } else { was[i] }
  }

  claim if plan.trims(text) {
    counts_trim(report, old report, saving, plan.covered(text))
  } else {
    report == old report
  }

  // A text is either left alone, or shrinks by at least the threshold.
  claim stored.text == old stored.text
    or min_saving.allows_trim(old stored.text.size, stored.text.size)

  // Its seams never outweigh what it lost.
  claim footprint(stored) <= footprint(old stored)

  ranges.sort_by_int(range => range.start)
  spec sorted = ranges
  proof list_has_same_cover(sorted, plan.live, text, plan.size(text))
  proof unfold lists(sorted, 0, sorted.size, plan.live, text)
  prove every range in sorted { stored.text.slice(range.start, range.end) is not none }

  stored.covered = covered_size(ranges)
  stored.is_too_scattered = false
  prove stored.covered == plan.covered(text)
  if not min_saving.allows_trim(stored.text.size, stored.covered) { return }

  prove never_falls(stored.lineage.dropped)
  prove every range in sorted { is_range_in_place(range, plan.live, stored.lineage.dropped) }
  seam_count = count_seams(ranges, slots.items, plan, text)
  seams_added = seam_count - seams_in(stored.boxed_seams).size
  prove seams_added == plan.stretches_added(text)
  stored.is_too_scattered = stored.text.size - stored.covered < seams_added * seam_size
  if stored.is_too_scattered { return }

  report.texts_trimmed += 1
  report.bytes_recovered += stored.text.size - stored.covered
  report.bytes_copied += stored.covered

  stored.text = pack(stored.text, edit ranges)
  for done, range in ranges {
    invariant every k in 0..done {
      slots.items[sorted[k].slot] == plan.moved(plan.live[sorted[k].slot])
    }

    invariant every i, each in slots.items {
      each == was[i] or (points_into(plan.live[i], text) and each == plan.moved(plan.live[i]))
    }

    prove is_range_of(sorted[done], plan.live, text)
    edit slot = slots.at(range.slot)
    slot.start = range.start
    slot.end = range.end
  }

  proof trim_keeps_lineage(plan, text, stored.text)
  stored.lineage = proof_only(plan.lineage_after(text))
  prove every k, range in ranges {
    is_range_in_place(range, slots.items, stored.lineage.dropped)
  } by {
    prove is_range_of(sorted[k], plan.live, text)
    slot_stays_in_place(plan, sorted[k].slot)
  }

  proof trim_leaves_ranges_in_order(plan, text, sorted, ranges)
  proof first_range_starts_the_text(ranges, stored.text.size)
  stored.dropped_at_start = slots.at(ranges[0].slot).dropped_before()
  seams = find_seams(ranges, slots.items, seam_count, proof_only(stored.lineage.dropped))
  stored.boxed_seams = if seams.is_empty() { none } else { Box.of(seams) }
}

// Closes the gaps that freed texts leave in their table, and points the slots at the new positions.
fn remove_freed_texts(edit texts: CompactList<Stored>, edit slots: CompactList<Slot>) {
  spec was = old texts.items
  spec old_slots = old slots.items

  proved require are_readable(old_slots, was)
  claim never panics
  claim identical(texts.items, kept_texts(was))
  claim are_renumbered(slots.items, old_slots, was)

  if not texts.items.any(stored => stored.text.is_empty()) { return }

  var kept = BitSet.new(), kept_count = 0, new_positions = List<Size>()
  new_positions.reserve(texts.items.size)
  for position, stored in texts.items {
    invariant kept_count == kept_before(was, position) and new_positions.size == position
    invariant every text, each in new_positions { each == kept_before(was, text) }
    invariant every text, each in was { kept.has(text) == (text < position and has_bytes(each)) }

    new_positions.push(kept_count)
    if stored.text.is_empty() { continue }
    kept.add(position)
    kept_count += 1
  }

  texts.keep_only(kept)
  proof marking_is_filtering(was, kept, stored => has_bytes(stored))
  for position in 0..slots.items.size {
    edit slot = slots.at(position)
    if not slot.is_empty() { slot.text = new_positions[slot.text] }
  }
}

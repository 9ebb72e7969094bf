// Marks the live excerpts, sweeps away the rest, and trims the texts that are worth it.

part of excerpts

// What one collection did.
pub data Report {
  excerpts_freed: Size = 0,

  // Texts that no live excerpt covered any of.
  texts_freed: Size = 0,

  // Texts that were cut down to the stretches that live excerpts cover.
  texts_trimmed: Size = 0,

  // How much the heap's `size` fell, by freeing and trimming together.
  bytes_recovered: Size = 0,

  // What the trims cost.
  bytes_copied: Size = 0,

  // Bytes that no live excerpt covers, but that stayed because their text's saving didn't reach the
  // threshold. A lower one would recover them.
  bytes_below_threshold: Size = 0,
}

// What marking found in one text. Its ranges are gathered only if it might be trimmed, and then
// they're the `excerpt_count` items of `Marks.ranges` that come before `ranges_end`.
type Tally { excerpt_count: Size = 0, longest: Size = 0, ranges_end: Size? = none }

// The tallies are in the order of the texts' positions.
type Marks { live_slots: BitSet, tallies: List<Tally>, ranges: List<Range> }

// Keeps the excerpts in `roots`, which may repeat and be in any order, and frees all the others. An
// excerpt doesn't keep the one that it was cut from. A text that no root covers is freed, and one
// that they partly cover is trimmed if the saving reaches `min_saving`. The roots stay valid either
// way. If a root is another heap's, or has already been collected, this fails and changes nothing.
pub fn StringHeap.collect(edit self, roots: [Excerpt], min_saving: Threshold) -> Report
    fails Problem {
  spec plan = (old self).plan(roots, min_saving)

  claim never panics
  claim terminates
  claim succeeds == roots.all(root => (old self).has(root))
  claim (fails :wrong_heap) == roots.any(root => not @owns(root))
  claim if fails {
    ((fails :wrong_heap) or (fails :collected)) and identical(self, old self)
  }

  // Each root reads the same bytes, and every other excerpt is gone.
  claim every root in roots { @get(root) == (old self).get(root) }
  claim if succeeds {
    every excerpt: Excerpt { @has(excerpt) == roots.has(excerpt) }
  }

  claim if succeeds {
    every excerpt: Excerpt {
      if (old self).has(excerpt) { roots.has(excerpt) or @has_collected(excerpt) }
    }
  }

  // Any two roots share just the bytes that they shared before.
  claim every a in roots {
    every b in roots { share_alike(self, old self, a, b) }
  }

  // A text shrinks to its covered bytes exactly when it has none, or the saving is enough.
  claim if succeeds {
    every text: Size {
      size_of(item_at(@texts.places, text)) == plan.size_after(text)
    }
  }

  // One quotation can't hold a whole transcript: with no threshold in the way, the heap is never
  // larger than a separate copy of each root would be.
  claim if succeeds {
    @size - result.bytes_below_threshold <= roots.sum(root => @length_of(root))
  }

  claim if succeeds and min_saving == (Threshold {}) { result.bytes_below_threshold == 0 }

  // Nor can it hold the tables: they have no more places than there are roots.
  claim if succeeds { @texts.end() <= @slots.end() <= roots.size }

  // No copying is done for less than the caller asked.
  claim if succeeds {
    result.bytes_recovered >= result.texts_trimmed * min_saving.bytes
  }

  // The heap never grows, and the report is exact.
  claim @size <= old @size
  claim if succeeds { @size == old @size - result.bytes_recovered }
  claim if succeeds { plan.is_reported(result, plan.texts.size) }
  claim if succeeds {
    result.excerpts_freed == used_count(old @slots.places) - used_count(plan.live)
  }

  if roots.any(root => not @owns(root)) { fail :wrong_heap }
  var marks = @mark(roots, min_saving)
  excerpts_freed = sweep_slots(edit @slots, marks.live_slots, proof_only(plan))
  report = sweep_texts(
    edit @texts,
    edit @slots,
    marks.tallies,
    edit marks.ranges,
    min_saving,
    proof_only(plan),
  )
  proof savings_add_up(plan, @texts.places, plan.texts.size)
  @size -= report.bytes_recovered

  proof plan_keeps_rules(plan, @texts.places, @slots.places)
  prove every root in roots {
    (old self).slot_of(root) == item_at(plan.live, root.slot)
      and @slot_of(root) == plan.slot_after(root.slot)
  }

  prove every a in roots {
    every b in roots { plan.keeps_sharing(a.slot, b.slot) }
  } by {
    moving_keeps_sharing(plan, a.slot, b.slot)
  }

  proof roots_bound_the_cover(old self, roots, min_saving)
  proof sum_same(roots, root => @length_of(root), root => (old self).length_of(root))
  proof plan_adds_up(plan, plan.texts.size)
  Report { ..report, excerpts_freed }
}

// Frees the slots that weren't marked, and returns how many there were.
fn sweep_slots(edit slots: Slab<Slot>, live_slots: BitSet, plan: ProofOnly<Plan>) -> Size {
  spec was = old slots.places

  proved require is_subset(plan.live, was)
  proved require every i: Size { live_slots.has(i) == (item_at(plan.live, i) is not none) }
  claim never panics
  claim slots.places.size <= was.size,
    every i, place in plan.live { item_at(slots.places, i) == place }
  claim result == used_count(was) - used_count(plan.live)

  var freed = 0
  slots.sweep((position, edit _slot) => {
    invariant every i, place in slots.places {
      place == if i < position { plan.live[i] } else { was[i] }
    }

    invariant freed == used_count(was[..position]) - used_count(plan.live[..position])

    is_live = live_slots.has(position)
    if not is_live { freed += 1 }
    is_live
  })

  freed
}

// Frees the texts that nothing covers, and trims those that are worth it.
fn sweep_texts(
  edit texts: Slab<Stored>,
  edit slots: Slab<Slot>,
  tallies: [Tally],
  edit ranges: [Range],
  min_saving: Threshold,
  plan: ProofOnly<Plan>,
) -> Report {
  spec gathered = old ranges

  proved require identical(plan.texts, texts.places), plan.min_saving == min_saving
  proved require are_readable(plan.live, plan.texts), plan.is_marked(tallies, ranges)
  proved require slots.places.size <= plan.live.size,
    every i, place in plan.live { item_at(slots.places, i) == place }
  proved require total_size(plan.texts) <= max_size
  claim never panics
  claim plan.is_carried_out(texts.places, slots.places)
  claim plan.is_reported(result, plan.texts.size)

  var report = Report {}

  // Each trim reorders only its own stretch of the ranges, so those from here on are as gathered.
  spec var sorted_to = 0
  texts.sweep((position, edit stored) => {
    invariant texts.places.size == plan.texts.size and slots.places.size <= plan.live.size
    invariant every text, place in texts.places {
      if text < position {
        plan.is_swept_to(text, place)
      } else {
        identical(place, plan.texts[text])
      }
    }

    invariant every i, place in plan.live {
      item_at(slots.places, i)
        == if place is some(slot) and slot.text < position { plan.slot_after(i) } else { place }
    }

    invariant sorted_to >= 0 and every k in sorted_to..ranges.size { ranges[k] == gathered[k] }
    invariant every text, tally in tallies {
      if text >= position and tally.ranges_end is some(end) {
        sorted_to <= end - tally.excerpt_count
      }
    }

    invariant plan.is_reported(report, position)
    invariant bytes_counted(report) + total_size(plan.texts[position..]) <= max_size

    prove total_size(plan.texts[position..])
      == stored.text.size + total_size(plan.texts[position + 1..])
    tally = tallies[position]
    proof unused_text_is_uncovered(plan, position)
    if tally.excerpt_count == 0 {
      report.texts_freed += 1
      report.bytes_recovered += stored.text.size
      return false
    }

    stored.excerpt_count = tally.excerpt_count
    if tally.ranges_end is some(end) {
      start = end - tally.excerpt_count
      proof unfold lists(gathered, start, end, plan.live, position)
      proof stretch_is_list(ranges[start..end], gathered, start, end, plan.live, position)
      trim(
        edit stored,
        edit ranges[start..end],
        edit slots,
        min_saving,
        edit report,
        plan,
        position,
      )
      spec sorted_to = end
    }

    report.bytes_below_threshold += stored.text.size - stored.covered
    true
  })

  report
}

fn StringHeap.mark(self, roots: [Excerpt], min_saving: Threshold) -> Marks fails Problem {
  spec plan = @plan(roots, min_saving)

  claim never panics
  claim succeeds == roots.all(root => @has(root))
  claim if succeeds { plan.is_marked(result.tallies, result.ranges) }
  claim if succeeds {
    every i: Size {
      result.live_slots.has(i) == (item_at(plan.live, i) is not none)
    }
  }

  var live_slots = BitSet.new(), tallies = List.filled(@texts.end(), Tally {})

  // The table of slots, with only those that have been marked so far.
  spec var seen = rooted(@slots.places, [])
  for done, root in roots {
    invariant every k in 0..done { @has(roots[k]) and live_slots.has(roots[k].slot) }
    invariant is_subset(seen, plan.live)
    invariant every i: Size { live_slots.has(i) == (item_at(seen, i) is not none) }
    invariant every text, tally in tallies {
      tally.excerpt_count == excerpts_in(seen, text)
        and tally.longest <= plan.covered(text)
        and tally.ranges_end is none
    }

    slot = @slot_of(root) else fail :collected
    prove plan.live[root.slot] == slot
    proof slot_is_within_cover(plan, root.slot, slot)
    spec seen = seen.with_item_at(root.slot, slot)
    if not live_slots.add(root.slot) or slot.is_empty() { continue }

    edit tally = tallies[slot.text]
    tally.excerpt_count += 1
    tally.longest = max(tally.longest, slot.end - slot.start)
  }

  prove identical(seen, plan.live)
  ranges = @gather_ranges(live_slots, edit tallies, min_saving, proof_only(plan))
  Marks { live_slots, tallies, ranges }
}

// Lists the live ranges of the texts that might be trimmed, grouped by text with a counting sort.
fn StringHeap.gather_ranges(
  self,
  live_slots: BitSet,
  edit tallies: [Tally],
  min_saving: Threshold,
  plan: ProofOnly<Plan>,
) -> List<Range> {
  proved require identical(plan.texts, @texts.places), plan.min_saving == min_saving
  proved require is_subset(plan.live, @slots.places), tallies.size == plan.texts.size
  proved require every i: Size { live_slots.has(i) == (item_at(plan.live, i) is not none) }
  proved require every text, tally in tallies {
    plan.is_counted(text, tally) and tally.ranges_end is none
  }

  claim never panics
  claim plan.is_marked(tallies, result)

  var total = 0
  for position, edit tally in tallies {
    invariant have_room(tallies, total) and total <= excerpts_before(plan.live, position)
    invariant every text, each in tallies { plan.is_counted(text, each) }
    invariant every text, each in tallies {
      if each.ranges_end is none {
        text >= position or each.excerpt_count == 0 or plan.can_skip(text)
      } else {
        text < position and each.excerpt_count > 0
      }
    }

    proof excerpts_add_up(plan.live, position)
    proof skipping_is_safe(plan, @slots.places, position, tally)
    if tally.excerpt_count > 0 and @texts.at(position).might_be_trimmed(tally, min_saving) {
      tally.ranges_end = total
      total += tally.excerpt_count
    }
  }

  if total == 0 { return [] }

  var ranges = List.filled(total, Range { start: 0, end: 0, slot: 0 })
  spec empty = tallies
  spec var seen = rooted(plan.live, [])
  prove every text in 0..tallies.size { excerpts_in(seen, text) == 0 }
  for position in live_slots.iter() {
    invariant is_subset(seen, plan.live) and ranges.size == total
    invariant every i: Size { _rest.has(i) == (item_at(seen, i) != item_at(plan.live, i)) }
    invariant every text, tally in tallies { is_gathered(tally, empty[text], ranges, seen, text) }

    slot = @slots.at(position)
    spec (old_seen, old_ranges, old_tallies) = (seen, ranges, tallies)
    spec seen = seen.with_item_at(position, slot)
    prove is_subset(seen, plan.live) and old_seen[position] is none
    proof subset_has_fewer(seen, plan.live, slot.text)
    if not slot.is_empty() and edit tallies[slot.text].ranges_end is some(end) {
      ranges[end] = Range { start: slot.start, end: slot.end, slot: position }
      end += 1
    }

    // No text outgrows its stretch, so the write can't have landed in another's.
    prove every text, tally in tallies { is_gathered(tally, empty[text], ranges, seen, text) } by {
      subset_has_fewer(seen, plan.live, text)
      prove excerpts_in(seen, text) == excerpts_in(old_seen, text) + Int(points_into(slot, text))
      if empty[text].ranges_end is some(from) and old_tallies[text].ranges_end is some(to) {
        if points_into(slot, text) {
          list_grows(old_ranges, from, to, old_seen, slot, ranges[to])
        } else {
          list_is_untouched(old_ranges, ranges, from, to, old_seen, seen, text)
        }
      }
    }
  }

  prove identical(seen, plan.live)
  ranges
}

// Most texts in a long-lived heap are either still open or were dealt with by an earlier
// collection, and this spares them the sorting.
fn Stored.might_be_trimmed(self, tally: Tally, min_saving: Threshold) -> Bool {
  if tally.longest == @text.size { return false }
  tally.excerpt_count < @excerpt_count or min_saving.allows_trim(@text.size, @covered)
}

// Cuts a text down to its live ranges if that saves enough, and points their slots at the result.
// Only the proof uses `text`, which is the text's position.
fn trim(
  edit stored: Stored,
  edit ranges: [Range],
  edit slots: Slab<Slot>,
  min_saving: Threshold,
  edit report: Report,
  plan: ProofOnly<Plan>,
  text: Size,
) {
  spec was = old slots.places
  spec saving = plan.size(text) - plan.covered(text)

  proved require plan.min_saving == min_saving, are_readable(plan.live, plan.texts)
  proved require item_at(plan.texts, text) is some(planned) and planned.text == stored.text
  proved require lists(ranges, 0, ranges.size, plan.live, text), plan.covered(text) > 0
  proved require every i, place in plan.live {
    if points_into(place, text) { item_at(was, i) == place }
  }

  proved require report.texts_trimmed < max_size,
    bytes_counted(report) + plan.size(text) <= max_size
  claim never panics
  claim plan.is_kept_as(text, stored.text)
  claim stored.covered == plan.covered(text), stored.excerpt_count == old stored.excerpt_count
  claim slots.places.size == was.size
  claim every i, place in slots.places {
    place == if points_into(item_at(plan.live, i), text) { plan.slot_after(i) } else { was[i] }
  }

  claim if plan.trims(text) {
    counts_trim(report, old report, saving, plan.covered(text))
  } else {
    report == old report
  }

  // A text is either left alone, or shrinks by at least the threshold.
  claim stored.text == old stored.text
    or min_saving.allows_trim(old stored.text.size, stored.text.size)

  ranges.sort_by_int(range => range.start)
  spec sorted = ranges
  proof list_has_same_cover(sorted, plan.live, text, plan.size(text))
  proof unfold lists(sorted, 0, sorted.size, plan.live, text)
  prove every range in sorted { stored.text.slice(range.start, range.end) is not none }

  stored.covered = covered_size(ranges)
  prove stored.covered == plan.covered(text)
  if not min_saving.allows_trim(stored.text.size, stored.covered) { return }

  report.texts_trimmed += 1
  report.bytes_recovered += stored.text.size - stored.covered
  report.bytes_copied += stored.covered

  stored.text = pack(stored.text, edit ranges)
  for done, range in ranges {
    invariant every k in 0..done {
      item_at(slots.places, sorted[k].slot) == plan.slot_after(sorted[k].slot)
    }

    invariant every i, place in slots.places {
      place == was[i] or (points_into(item_at(plan.live, i), text) and place == plan.slot_after(i))
    }

    prove is_range_of(sorted[done], plan.live, text)
    edit slot = slots.at(range.slot)
    slot.start = range.start
    slot.end = range.end
  }
}

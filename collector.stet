// Runs a collection: it frees the excerpts that aren't roots, and then marks and sweeps the texts.

part of excerpts

// What one collection did.
pub data Report {
  excerpts_freed: Size = 0,

  // Texts that no live excerpt covered any of.
  texts_freed: Size = 0,

  // Texts that were cut down to the stretches that live excerpts cover.
  texts_trimmed: Size = 0,

  // How much the heap's `size` fell, by freeing and trimming together.
  bytes_recovered: Size = 0,

  // What the trims cost.
  bytes_copied: Size = 0,

  // Bytes that no live excerpt covers, but that stayed because their text's saving didn't reach the
  // threshold, or 16 bytes for each stretch that a trim would add.
  bytes_below_threshold: Size = 0,
}

// Keeps the excerpts in `roots`, which may repeat and be in any order, and frees all the others. An
// excerpt doesn't keep the one that it was cut from. A text that no root covers is freed, and one
// that they partly cover is trimmed if the saving reaches `min_saving`, and is at least 16 bytes
// for each separate stretch that the trim adds. The roots stay valid either way. If a root is
// another heap's, or has already been collected, this fails and changes nothing.
//
// With a `margin`, each root covers what widening it by that on both sides would read, in this
// collection alone.
pub fn StringHeap.collect(
  edit self,
  roots: [Excerpt],
  min_saving: Threshold,
  margin: Margin = 0,
) -> Report fails Problem {
  spec plan = (old self).plan(roots, min_saving, margin)

  claim never panics
  claim terminates
  claim succeeds == roots.all(root => (old self).has(root))
  claim (fails :wrong_heap) == roots.any(root => not @owns(root))
  claim if fails {
    ((fails :wrong_heap) or (fails :collected)) and identical(self, old self)
  }

  // Each root reads the same bytes, and every other excerpt is gone.
  claim every root in roots { @get(root) == (old self).get(root) }
  claim if succeeds {
    every excerpt: Excerpt { @has(excerpt) == roots.has(excerpt) }
  }

  claim if succeeds {
    every excerpt: Excerpt {
      if (old self).has(excerpt) { roots.has(excerpt) or @has_collected(excerpt) }
    }
  }

  // Widening a root by no more than the margin reaches the same words as it did.
  claim if succeeds {
    every root in roots { widens_alike(self, old self, root, margin) }
  }

  // Any two roots share just the bytes that they shared before.
  claim every a in roots {
    every b in roots { share_alike(self, old self, a, b) }
  }

  // A text is freed exactly when it has no covered bytes, and shrinks to them exactly when the
  // saving is enough.
  claim if succeeds { plan.has_sizes(@texts.items) }

  // One quotation can't hold a whole transcript: with no threshold in the way, the heap is never
  // larger than a separate copy of each root and its margins would be, with 16 bytes for each.
  claim if succeeds {
    @size - result.bytes_below_threshold
      <= roots.sum(root => @length_of(root)) + 2 * margin * roots.size
  }

  claim if succeeds and min_saving == (Threshold {}) {
    @size <= roots.sum(root => @length_of(root)) + (2 * margin + 16) * roots.size
  }

  // The first root in each text doesn't even need those 16.
  claim if succeeds and min_saving == (Threshold {}) {
    result.bytes_below_threshold <= 16 * (@slots.items.size - @texts.items.size)
  }

  // Nor can it hold the tables: they have no more places than there are roots.
  claim if succeeds { @texts.items.size <= @slots.items.size <= roots.size }

  // No copying is done for less than the caller asked.
  claim if succeeds {
    result.bytes_recovered >= result.texts_trimmed * min_saving.bytes
  }

  // The heap never grows, even counting its seams, and the report is exact.
  claim @size <= old @size
  claim total_footprint(@texts.items) <= total_footprint(old @texts.items)
  claim if succeeds { @size == old @size - result.bytes_recovered }
  claim if succeeds { plan.is_reported(result, plan.texts.size) }
  claim if succeeds {
    result.excerpts_freed == old @slots.items.size - plan.live.size
  }

  if roots.any(root => not @owns(root)) { fail :wrong_heap }
  live_slots = @mark_slots(roots)

  spec before = @slots.items
  slot_count = @slots.items.size
  @slots.keep_only(live_slots)
  excerpts_freed = slot_count - @slots.items.size
  proof marking_is_filtering(before, live_slots, slot => is_root(slot, roots))
  proof roots_stay_in_order(before, roots)
  proof roots_keep_rules(before, roots, plan.texts)
  if excerpts_freed > 0 { @directory = Directory(@slots.items, @next_serial) }

  spec live = @slots.items
  report = collect_with_margin(edit @texts, edit @slots, min_saving, margin, proof_only(plan))
  @size -= report.bytes_recovered
  proof kept_slots_keep_originals(@slots.items, @texts.items, live, plan.texts, @originals)
  proof texts_stay_as_added(@texts.items, plan.texts, @originals)

  prove every excerpt: Excerpt {
    @get(excerpt) == (if roots.has(excerpt) { (old self).get(excerpt) } else { none })
      and @origin(excerpt) == if roots.has(excerpt) { (old self).origin(excerpt) } else { none }
  } by {
    only_roots_are_kept(self, old self, roots, excerpt)
  }

  prove every root in roots { widens_alike(self, old self, root, margin) } by {
    root_widens_alike(self, old self, roots, root, margin)
  }

  prove every a in roots {
    every b in roots { share_alike(self, old self, a, b) }
  } by {
    roots_are_found(before, roots, a.serial)
    roots_are_found(before, roots, b.serial)
    roots_share_alike(@slots.items, live, a.serial, b.serial)
  }

  proof roots_bound_the_slots(old self, roots)
  proof margins_bound_the_contexts(plan.live, live, margin, roots.size)
  proof slots_bound_the_texts(plan, plan.texts.size)
  proof slots_bound_the_cover(plan)
  proof sum_same(roots, root => @length_of(root), root => (old self).length_of(root))
  proof plan_adds_up(plan, plan.texts.size)
  proof slots_bound_the_gaps(plan, plan.texts.size)
  Report { ..report, excerpts_freed }
}

// Returns the positions of the roots' slots.
fn StringHeap.mark_slots(self, roots: [Excerpt]) -> BitSet fails Problem {
  proved require every root in roots { @owns(root) }
  claim never panics
  claim succeeds == roots.all(root => @has(root))
  claim if fails { fails :collected }
  claim if succeeds {
    every i, slot in @slots.items { result.has(i) == is_root(slot, roots) }
  }

  var live_slots = BitSet.new()
  for done, root in roots {
    invariant every k in 0..done { @has(roots[k]) }
    invariant every i, slot in @slots.items { live_slots.has(i) == is_root(slot, roots[..done]) }

    position = @directory.find(@slots.items, root.serial) else fail :collected
    live_slots.add(position)
  }

  live_slots
}

// Frees and trims the texts, once only the roots' slots are left.
fn collect_with_margin(
  edit texts: CompactList<Stored>,
  edit slots: CompactList<Slot>,
  min_saving: Threshold,
  margin: Margin,
  plan: ProofOnly<Plan>,
) -> Report {
  spec live = old slots.items

  proved require identical(plan.texts, texts.items), plan.min_saving == min_saving
  proved require identical(plan.live, contexts_of(live, plan.texts, margin))
  proved require are_readable(live, plan.texts), are_upper_counts(plan.texts, live)
  proved require total_size(plan.texts) <= max_size
  claim never panics
  claim terminates
  claim plan.is_met(texts.items, result)
  claim are_readable(plan.live, plan.texts), are_contexts(plan.live, live, margin)
  claim are_readable(slots.items, texts.items), are_accounted_for(texts.items, slots.items)
  claim are_kept(slots.items, texts.items, live, plan.texts), all_share_alike(slots.items, live)
  claim keep_contexts(slots.items, texts.items, live, plan.texts, margin)
  claim keep_sources(texts.items, plan.texts)

  spans = add_margins(edit texts, edit slots, margin)
  spec with_margins = Plan { ..plan, texts: texts.items }
  report = collect_texts(edit texts, edit slots, min_saving, proof_only(with_margins))

  spec (kept, contexts) = (texts.items, slots.items)
  remove_margins(edit texts, edit slots, spans)
  proof plan_ignores_caches(plan, with_margins, texts.items, kept, report)
  proof sources_ignore_caches(texts.items, kept, with_margins.texts, plan.texts)
  prove every i, slot in slots.items {
    is_readable(slot, texts.items) and is_kept(slot, texts.items, live[i], plan.texts)
  } by {
    prove is_kept(contexts[i], texts.items, plan.live[i], plan.texts)
    narrowing_keeps_slot(slot, contexts[i], texts.items, live[i], plan.live[i], plan.texts, margin)
  }

  prove every i, slot in slots.items {
    keeps_context(slot, texts.items, live[i], plan.texts, margin)
  } by {
    margin_keeps_context(slot, contexts[i], texts.items, live[i], plan.texts, margin)
  }

  proof narrowing_keeps_sharing(slots.items, contexts, live, plan.live)
  report
}

// Frees the texts that the slots don't cover, and trims those that are worth it.
fn collect_texts(
  edit texts: CompactList<Stored>,
  edit slots: CompactList<Slot>,
  min_saving: Threshold,
  plan: ProofOnly<Plan>,
) -> Report {
  proved require identical(plan.texts, texts.items), identical(plan.live, slots.items)
  proved require plan.min_saving == min_saving, total_size(plan.texts) <= max_size
  proved require are_readable(plan.live, plan.texts), are_upper_counts(plan.texts, plan.live)
  claim never panics
  claim terminates
  claim plan.is_met(texts.items, result)
  claim are_readable(slots.items, texts.items), are_accounted_for(texts.items, slots.items)
  claim are_kept(slots.items, texts.items, plan.live, plan.texts)
  claim all_share_alike(slots.items, plan.live), keep_sources(texts.items, plan.texts)

  var marks = mark_texts(texts.items, slots.items, min_saving, plan)
  report = sweep_texts(edit texts, edit slots, marks.tallies, edit marks.ranges, min_saving, plan)
  proof savings_add_up(plan, texts.items, plan.texts.size)
  proof plan_keeps_rules(plan, texts.items, slots.items)

  spec (swept, moved) = (texts.items, slots.items)
  remove_freed_texts(edit texts, edit slots)
  proof renumbering_keeps_rules(swept, moved, slots.items)
  proof sizes_are_as_planned(plan, swept)
  proof slots_share_alike(plan, swept, moved, slots.items)
  proof slots_are_kept(plan, swept, moved, slots.items)
  proof kept_texts_keep_sources(swept, plan.texts, swept.size)
  report
}

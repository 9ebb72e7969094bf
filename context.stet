// Finds an excerpt's context. A trimmed text's stretches lie end to end, so the bytes beside an
// excerpt are only its context as far as the nearest seams.

part of excerpts

// Moves a slot's ends out by as much of each amount as its stretch has whole characters for.
fn with_context(texts: [Stored], slot: Slot, before: Margin, after: Margin) -> Slot {
  proved require is_readable(slot, texts)
  claim never panics
  claim terminates
  claim result == widened(texts, slot, before, after)
  claim is_readable(result, texts), is_context_of(result, slot, before, after)

  if slot.is_empty() { return slot }

  stored = texts[slot.text]
  Stretch { start: first, end: last, .. } = stored.stretch_at(slot.start)
  var start = slot.start - min(before, slot.start - first)
  var end = slot.end + min(after, last - slot.end)
  while not stored.text.is_boundary(start) {
    decreases slot.start - start

    start += 1
  }

  while not stored.text.is_boundary(end) {
    decreases end

    end -= 1
  }

  proof start_is_furthest(stored, slot, first, last, before, start)
  proof end_is_furthest(stored, slot, first, last, after, end)
  slot.spanning(start - slot.start, end - slot.start)
}

// Where a stretch is stored, and how many bytes of the original have been trimmed away before it.
data Stretch { start: Size, end: Size, dropped: Size }

// Returns the stretch that has this byte.
fn Stored.stretch_at(self, at: Size) -> Stretch {
  proved require at < @text.size
  claim never panics
  claim result.start <= at < result.end, is_stretch(@lineage.dropped, result.start, result.end, at)
  claim result.dropped == @lineage.dropped[at]

  seams = seams_in(@boxed_seams)
  next = seams.partition_point(seam => seam.at <= at)
  opening = if next == 0 { Seam { at: 0, dropped: @dropped_at_start } } else { seams[next - 1] }
  end = if next == seams.size { @text.size } else { seams[next].at }
  proof seams_bound_a_stretch(self, seams, opening.at, end, at)
  Stretch { start: opening.at, end, dropped: opening.dropped }
}

// Where a root lies within its context, from the context's start.
data Span { start: Size, end: Size }

// Widens every slot for the length of a collection, so that marking and trimming see the contexts
// as the excerpts. Returns the spans that undo this, of which there are none without a margin.
fn add_margins(
  edit texts: CompactList<Stored>,
  edit slots: CompactList<Slot>,
  margin: Margin,
) -> List<Span> {
  spec old_texts = old texts.items
  spec own = old slots.items

  proved require are_readable(own, old_texts), are_upper_counts(old_texts, own)
  claim never panics
  claim terminates
  claim have_same_bytes(texts.items, old_texts)
  claim identical(slots.items, contexts_of(own, old_texts, margin))
  claim are_contexts(slots.items, own, margin), are_spans_of(result, own, slots.items)
  claim are_readable(slots.items, old_texts), are_upper_counts(texts.items, slots.items)

  var spans = List<Span>()
  if margin == 0 { return spans }

  spans.reserve(slots.items.size)
  for position in 0..slots.items.size {
    invariant spans.size == position and slots.items.size == own.size
    invariant every i in 0..position {
      slots.items[i] == widened(old_texts, own[i], margin, margin)
        and is_readable(slots.items[i], old_texts)
        and is_context_of(slots.items[i], own[i], margin, margin)
        and is_span_of(spans[i], own[i], slots.items[i])
    }

    edit slot = slots.at(position)
    context = with_context(texts.items, slot, margin, margin)
    spans.push(Span { start: slot.start - context.start, end: slot.end - context.start })
    slot = context
  }

  forget_covers(edit texts)
  spans
}

fn remove_margins(edit texts: CompactList<Stored>, edit slots: CompactList<Slot>, spans: [Span]) {
  spec old_texts = old texts.items
  spec contexts = old slots.items

  proved require spans.size == 0 or spans.size == contexts.size
  proved require every i, span in spans { fits_in(span, contexts[i]) }
  proved require are_accounted_for(old_texts, contexts)
  claim never panics
  claim have_same_bytes(texts.items, old_texts), are_spans_of(spans, slots.items, contexts)
  claim are_accounted_for(texts.items, slots.items)

  if spans.is_empty() { return }

  for position, span in spans {
    edit slot = slots.at(position)
    slot = slot.spanning(span.start, span.end)
  }

  forget_covers(edit texts)
}

fn forget_covers(edit texts: CompactList<Stored>) {
  spec was = old texts.items

  claim never panics
  claim have_same_bytes(texts.items, was),
    every stored in texts.items { stored.covered == uncounted }

  for position in 0..texts.items.size { texts.at(position).covered = uncounted }
}

// Counts the seams that a text would have if it were trimmed to these ranges, which are sorted.
// There's one at each gap, and one where two ranges only touch because of an earlier trim.
fn count_seams(ranges: [Range], slots: [Slot], plan: ProofOnly<Plan>, text: Size) -> Size {
  proved require ranges.size > 0, text < plan.texts.size

  spec counts = plan.texts[text].lineage.dropped

  proved require are_sorted_ranges(ranges, counts, plan.live, text)
  proved require every range in ranges { is_range_in_place(range, slots, counts) }
  claim never panics
  claim result + 1 == stretches_in(dropped_after(counts, plan.live, text, counts.size))

  var count = 0, reach = ranges[0].end, dropped = slots[ranges[0].slot].dropped_before()
  proof first_range_opens_a_stretch(ranges, counts, plan.live, text)
  for done, range in ranges[1..] {
    invariant is_furthest_end(ranges, done + 1, reach), 0 < reach <= counts.size
    invariant dropped == counts[reach - 1]
    invariant count + 1 == stretches_covered(counts, plan.live, text, reach)

    proof next_range_may_open_one(ranges, counts, plan.live, text, done + 1, reach)
    if range.start >= reach {
      slot = slots[range.slot]
      if range.start > reach or slot.dropped_before() != dropped { count += 1 }
      dropped = slot.dropped_before()
    }

    reach = max(reach, range.end)
  }

  proof last_range_ends_the_count(ranges, counts, plan.live, text, reach)
  count
}

// Lists the seams of a text that has just been trimmed to these ranges, which are sorted. Two
// ranges are in the same stretch just when they've lost as many bytes before them, which finds the
// seams of earlier trims too.
fn find_seams(
  ranges: [Range],
  slots: [Slot],
  seam_count: Size,
  counts: ProofOnly<List<Int>>,
) -> List<Seam> {
  proved require ranges.size > 0, are_tiling(ranges, counts.size), never_falls(counts)
  proved require every range in ranges { is_range_in_place(range, slots, counts) }
  proved require seam_count + 1 == stretches_in(counts)
  claim never panics
  claim are_seams_of(result, counts), result.size == seam_count

  // `reserve` would leave a short list with room to spare.
  var seams = List.filled(seam_count, Seam { at: 0, dropped: 0 }), found = 0
  var dropped = slots[ranges[0].slot].dropped_before()
  for done, range in ranges {
    invariant dropped == counts[ranges[max(done - 1, 0)].start]
    invariant found + 1 == stretches_in(counts[..ranges[max(done - 1, 0)].start + 1])
    invariant are_seams_up_to(seams[..found], counts, ranges[max(done - 1, 0)].start)

    proof no_seam_between_ranges(ranges, slots, counts, done)
    slot = slots[range.slot]
    if slot.dropped_before() != dropped {
      dropped = slot.dropped_before()
      seams[found] = Seam { at: slot.start, dropped }
      found += 1
    }
  }

  proof no_seam_between_ranges(ranges, slots, counts, ranges.size)
  seams
}

// How many bytes of the original have been trimmed away before a slot that isn't empty.
fn Slot.dropped_before(self) -> Int { @origin_start - @start }

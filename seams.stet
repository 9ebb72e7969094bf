// A trimmed text's stretches lie end to end, and its seams say where one stops and the next starts.
// A trim counts and lists them, and widening and searching look them up so as never to cross one.

part of excerpts

// Where a trim has put two stretches end to end that were apart in the original. `dropped` counts
// all the bytes that have been trimmed away before the second one.
data Seam { at: Size, dropped: Size }

// A trim has to save this many bytes for each seam that it adds.
const seam_size = 16

type Seams {
  // How many bytes have been trimmed away before the first stretch.
  dropped_at_start: Size = 0,

  // Most texts have no seams, and the box keeps their entries small.
  boxed: Box<List<Seam>>? = none,
}

// They're in order.
fn Seams.items(self) -> [Seam] {
  if @boxed is some(seams) { seams.value } else { [] }
}

// Where a stretch is stored, and how many bytes of the original have been trimmed away before it.
data Stretch { start: Size, end: Size, dropped: Size }

// Returns the stretch that has this byte.
fn Stored.stretch_at(self, at: Size) -> Stretch {
  proved require at < @text.size
  claim never panics
  claim result.start <= at < result.end, is_stretch(@lineage.dropped, result.start, result.end, at)
  claim result.dropped == @lineage.dropped[at]

  seams = @seams.items()
  next = seams.partition_point(seam => seam.at <= at)
  opening = if next == 0 {
    Seam { at: 0, dropped: @seams.dropped_at_start }
  } else {
    seams[next - 1]
  }

  end = if next == seams.size { @text.size } else { seams[next].at }
  proof seams_bound_a_stretch(self, seams, opening.at, end, at)
  Stretch { start: opening.at, end, dropped: opening.dropped }
}

// Counts the seams that a text would have if it were trimmed to these ranges, which are sorted.
// There's one at each gap, and one where two ranges only touch because of an earlier trim.
fn count_seams(ranges: [Range], slots: [Slot], plan: ProofOnly<Plan>) -> Size {
  spec text_index = plan.text_of(ranges)

  proved require ranges.size > 0, text_index < plan.texts.size

  spec counts = plan.texts[text_index].lineage.dropped

  proved require are_sorted_ranges(ranges, counts, plan.live, text_index)
  proved require every range in ranges { is_range_in_place(range, slots, counts) }
  claim never panics
  claim result + 1 == stretches_in(dropped_after(counts, plan.live, text_index, counts.size))

  var count = 0, reach = ranges[0].end, dropped = slots[ranges[0].slot].dropped_before()
  proof first_range_opens_a_stretch(ranges, counts, plan.live, text_index)
  for done, range in ranges[1..] {
    // `reach` is the furthest end so far, and `dropped` is the count of the last byte before it.
    invariant is_reach(ranges, done + 1, reach), 0 < reach <= counts.size
    invariant dropped == counts[reach - 1]
    invariant count + 1 == stretches_covered(counts, plan.live, text_index, reach)

    proof next_range_may_open_one(ranges, counts, plan.live, text_index, done + 1, reach)
    if range.start >= reach {
      slot = slots[range.slot]
      if range.start > reach or slot.dropped_before() != dropped { count += 1 }
      dropped = slot.dropped_before()
    }

    reach = max(reach, range.end)
  }

  proof last_range_ends_the_count(ranges, counts, plan.live, text_index, reach)
  count
}

// Lists the seams of a text that has just been trimmed to these ranges, which are sorted. Two
// ranges are in the same stretch just when they've lost as many bytes before them, which finds the
// seams of earlier trims too.
fn find_seams(
  ranges: [Range],
  slots: [Slot],
  seam_count: Size,
  counts: ProofOnly<List<Int>>,
) -> Seams {
  proved require ranges.size > 0, are_tiling(ranges, counts.size), never_falls(counts)
  proved require every range in ranges { is_range_in_place(range, slots, counts) }
  proved require seam_count + 1 == stretches_in(counts)
  claim never panics
  claim are_seams_of(result.items(), counts), result.items().size == seam_count
  claim counts.get(0) == result.dropped_at_start

  // `reserve` would leave a short list with room to spare.
  var seams = List.filled(seam_count, Seam { at: 0, dropped: 0 }), found = 0
  proof first_range_starts_the_text(ranges, counts.size)
  dropped_at_start = slots[ranges[0].slot].dropped_before()
  var dropped = dropped_at_start
  for done, range in ranges {
    invariant dropped == counts[ranges[max(done - 1, 0)].start]
    invariant found + 1 == stretches_in(counts[..ranges[max(done - 1, 0)].start + 1])
    invariant are_seams_up_to(seams[..found], counts, ranges[max(done - 1, 0)].start)

    proof no_seam_between_ranges(ranges, slots, counts, done)
    slot = slots[range.slot]
    if slot.dropped_before() != dropped {
      dropped = slot.dropped_before()
      seams[found] = Seam { at: slot.start, dropped }
      found += 1
    }
  }

  proof no_seam_between_ranges(ranges, slots, counts, ranges.size)
  Seams { dropped_at_start, boxed: if seams.is_empty() { none } else { Box.of(seams) } }
}

// How many bytes of the original have been trimmed away before a slot that isn't empty.
fn Slot.dropped_before(self) -> Int { @origin_start - @start }

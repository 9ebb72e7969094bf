// Why the nearest seams and character boundaries give an excerpt's whole context, and no more.

part of excerpts

// Just the bytes from `start` to `end` are in the same stretch as the one at `at`.
spec fn is_stretch(dropped: [Int], start: Int, end: Int, at: Int) -> Bool {
  0 <= start <= at < end <= dropped.size
    and every i, count in dropped { (count == dropped[at]) == (start <= i < end) }
}

// It's the same excerpt, with no more than these amounts added on each side.
spec fn is_context_of(context: Slot, slot: Slot, before: Int, after: Int) -> Bool {
  if slot.start == slot.end { return context == slot }

  context.serial == slot.serial
    and context.source == slot.source
    and context.text_index == slot.text_index
    and context.origin_start - context.start == slot.origin_start - slot.start
    and slot.start - before
      <= context.start
      <= slot.start
      < slot.end
      <= context.end
      <= slot.end + after
}

proof fn level_without_seams(seams: [Seam], dropped: [Int], start: Int, last: Int) {
  require are_seams_of(seams, dropped), 0 <= start <= last < dropped.size
  require every seam in seams { seam.at <= start or seam.at > last }
  decreases last - start
  claim dropped[start] == dropped[last]

  if start < last { level_without_seams(seams, dropped, start, last - 1) }
}

proof fn seams_bound_a_stretch(stored: Stored, seams: [Seam], start: Int, end: Int, at: Int) {
  require are_seams_of(seams, stored.lineage.dropped)
  require 0 <= start <= at < end <= stored.text.size
  require start == 0 or has_seam(seams, start), end == stored.text.size or has_seam(seams, end)
  require every seam in seams { seam.at <= start or seam.at >= end }
  claim is_stretch(stored.lineage.dropped, start, end, at)

  dropped = stored.lineage.dropped
  level_without_seams(seams, dropped, start, end - 1)
}

proof fn start_is_furthest(
  stored: Stored,
  slot: Slot,
  first: Int,
  last: Int,
  before: Margin,
  start: Int,
) {
  spec lineage = stored.lineage
  spec dropped = slot.origin_start - slot.start

  require is_in_place(slot, lineage.dropped), is_stretch(lineage.dropped, first, last, slot.start)
  require max(first, slot.start - before) <= start <= slot.start, stored.text.is_boundary(start)
  require every at in max(first, slot.start - before)..start { not stored.text.is_boundary(at) }

  claim lineage.context_start(dropped, slot.origin_start, slot.origin_start - before)
    == start + dropped
  claim start + dropped >= 0
}

proof fn end_is_furthest(
  stored: Stored,
  slot: Slot,
  first: Int,
  last: Int,
  after: Margin,
  end: Int,
) {
  spec lineage = stored.lineage
  spec dropped = slot.origin_start - slot.start

  require is_in_place(slot, lineage.dropped), is_stretch(lineage.dropped, first, last, slot.start)
  require slot.end <= end <= min(last, slot.end + after), stored.text.is_boundary(end)
  require every at in end + 1..=min(last, slot.end + after) { not stored.text.is_boundary(at) }

  claim lineage.context_end(dropped, origin_end(slot), origin_end(slot) + after) == end + dropped
}

// Why trimming and sweeping carry out a collection's plan.

part of excerpts

proof fn sorting_keeps_list(sorted: [Range], ranges: [Range], slots: [Slot?], text: Int) {
  require is_permutation(sorted, ranges), lists(ranges, 0, ranges.size, slots, text)
  claim lists(sorted, 0, sorted.size, slots, text)

  permutation_has_same_items(sorted, ranges)
  unfold lists(ranges, 0, ranges.size, slots, text)
  unfold lists(sorted, 0, sorted.size, slots, text)
}

proof fn list_has_same_cover(ranges: [Range], slots: [Slot?], text: Int, end: Int) {
  require lists(ranges, 0, ranges.size, slots, text)
  claim every at in 0..=end { covered_before(ranges, at) == covered_in(slots, text, at) }

  if end > 0 {
    list_has_same_cover(ranges, slots, text, end - 1)
    unfold lists(ranges, 0, ranges.size, slots, text)
    prove covers(ranges, end - 1) == is_covered(slots, text, end - 1)
  }
}

spec fn counts_trim(now: Report, was: Report, saving: Int, copied: Int) -> Bool {
  now.texts_trimmed == was.texts_trimmed + 1
    and now.bytes_recovered == was.bytes_recovered + saving
    and now.bytes_copied == was.bytes_copied + copied
    and now.excerpts_freed == was.excerpts_freed
    and now.texts_freed == was.texts_freed
    and now.bytes_below_threshold == was.bytes_below_threshold
}

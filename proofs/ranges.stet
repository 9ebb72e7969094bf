// Lemmas about the bytes that ranges cover.

part of ranges

spec fn covers_all(ranges: [Range], from: Int, to: Int) -> Bool {
  every at in from..to { covers(ranges, at) }
}

spec fn covers_none(ranges: [Range], from: Int, to: Int) -> Bool {
  every at in from..to { not covers(ranges, at) }
}

// This is why the ranges are sorted: no later one can fill the gap before the next one.
proof fn next_range(ranges: [Range], done: Int, reach: Int) {
  require is_sorted_by_start(ranges), is_reach(ranges, done, reach), done < ranges.size

  spec next = ranges[done]
  claim covers_none(ranges, reach, next.start) and covers_all(ranges, next.start, next.end)
  claim is_reach(ranges, done + 1, max(reach, next.end))
  claim covered_before(ranges, max(reach, next.end))
    == covered_before(ranges, reach) + max(next.end - max(next.start, reach), 0)

  if next.end > reach {
    from = min(max(next.start, reach), next.end)
    piece_counts_fully(ranges, from, next.end)
  }
}

proof fn piece_counts_fully(ranges: [Range], from: Int, to: Int) {
  require 0 <= from <= to, covers_all(ranges, from, to)
  decreases to - from
  claim covered_before(ranges, to) == covered_before(ranges, from) + to - from

  if from < to { piece_counts_fully(ranges, from, to - 1) }
}

proof fn piece_is_kept(text: [u8], ranges: [Range], from: Int, to: Int) {
  require 0 <= from <= to <= text.size, covers_all(ranges, from, to)
  decreases to - from
  claim covered_bytes(text, ranges, to) == covered_bytes(text, ranges, from) + text[from..to]

  if from < to { piece_is_kept(text, ranges, from, to - 1) }
}

proof fn gap_is_dropped(text: [u8], ranges: [Range], from: Int, to: Int) {
  require 0 <= from <= to <= text.size, covers_none(ranges, from, to)
  decreases to - from
  claim covered_bytes(text, ranges, to) == covered_bytes(text, ranges, from)

  if from < to { gap_is_dropped(text, ranges, from, to - 1) }
}

proof fn kept_bytes_stay(text: [u8], ranges: [Range], from: Int, to: Int) {
  require 0 <= from <= to <= text.size
  decreases to - from
  claim covered_bytes(text, ranges, from).is_prefix_of(covered_bytes(text, ranges, to))

  if from < to { kept_bytes_stay(text, ranges, from, to - 1) }
}

proof fn reads_the_same(text: Str, kept: Str, ranges: [Range], i: Int) {
  require 0 <= i < ranges.size, kept == covered_bytes(text, ranges, text.size)
  require text.slice(ranges[i].start, ranges[i].end) is not none

  spec was = ranges[i]
  spec start = covered_before(ranges, was.start)
  spec end = covered_before(ranges, was.end)
  claim end - start == was.end - was.start
  claim start == end or kept.slice(start, end) == text.slice(was.start, was.end)

  piece_is_kept(text, ranges, was.start, was.end)
  kept_bytes_stay(text, ranges, was.end, text.size)
  prove kept[start..end] == text[was.start..was.end]
}

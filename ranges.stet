// Works out which stretches of one text its live excerpts cover, and copies just those.
//
// Its functions are `internal`, since every importer would prove the `proved require` of a `pub`
// one again.

part proofs/ranges

// The bytes that a live excerpt covers, and the slot to rewrite if they move.
pub data Range { start: Size, end: Size, slot: Size }

pub spec fn covers(ranges: [Range], at: Int) -> Bool {
  any range in ranges { range.start <= at < range.end }
}

// Counts the covered bytes before `at`, one by one. That's also where a trim moves byte `at` to.
pub spec fn covered_before(ranges: [Range], at: Int) -> Int {
  claim 0 <= result <= max(at, 0)

  if at <= 0 { 0 } else { covered_before(ranges, at - 1) + Int(covers(ranges, at - 1)) }
}

// The covered bytes before `at`, in order and each once.
spec fn covered_bytes(text: [u8], ranges: [Range], at: Int) -> [u8] {
  require at <= text.size
  claim result.size == covered_before(ranges, at)

  if at <= 0 { return [] }
  earlier = covered_bytes(text, ranges, at - 1)
  if covers(ranges, at - 1) { earlier + [text[at - 1]] } else { earlier }
}

pub spec fn is_sorted_by_start(ranges: [Range]) -> Bool {
  ranges.sorted((a, b) => a.start < b.start)
}

// `reach` is the furthest end of the first `done` ranges.
pub spec fn is_reach(ranges: [Range], done: Int, reach: Int) -> Bool {
  0 <= done <= ranges.size
    and (every i in 0..done { ranges[i].end <= reach })
    and (reach == 0 or any i in 0..done { ranges[i].end == reach })
}

// Counts the bytes that at least one range covers.
internal fn covered_size(ranges: [Range]) -> Size {
  proved require is_sorted_by_start(ranges)
  claim never panics
  claim every text_size: Size {
    if ranges.all(range => range.end <= text_size) { result == covered_before(ranges, text_size) }
  }

  var covered = 0, reach = 0
  for done, range in ranges {
    invariant covered == covered_before(ranges, reach)

    proof next_range(ranges, done, reach)
    covered += max(range.end - max(range.start, reach), 0)
    reach = max(reach, range.end)
  }

  covered
}

// Returns the stretches of `text` that the ranges cover, and moves each range to where its bytes
// are in the result.
//
// Ranges that overlap or touch merge into one piece. The pieces lie end to end in one allocation.
internal fn pack(text: Str, edit ranges: [Range]) -> Text {
  spec before = old ranges

  require ranges.all(range => text.slice(range.start, range.end) is not none)
  proved require is_sorted_by_start(ranges)
  claim never panics
  claim result == covered_bytes(text, before, text.size)
  claim is_packing_of(ranges, before)

  // No range reads anything else afterward, and overlapping ones don't make the text grow.
  claim every i, range in ranges {
    range.end - range.start == before[i].end - before[i].start
      and (range.start == range.end
        or result.slice(range.start, range.end) == text.slice(before[i].start, before[i].end))
  }

  claim result.size <= text.size

  var kept = ""
  kept.reserve(covered_size(ranges))

  var piece_start = 0, piece_end = 0, dropped = 0
  for done, edit range in ranges {
    invariant 0 <= piece_start <= piece_end <= text.size
    invariant text.is_boundary(piece_start) and text.is_boundary(piece_end)
    invariant every i in done..ranges.size { ranges[i] == before[i] }
    invariant every i in 0..done { is_moved(ranges[i], before[i], before) }
    invariant is_reach(before, done, piece_end)
    invariant done == ranges.size or piece_start <= before[done].start
    invariant covers_all(before, piece_start, piece_end)
    invariant kept == covered_bytes(text, before, piece_start)
    invariant dropped == piece_start - kept.size

    proof next_range(before, done, piece_end)
    if range.start > piece_end {
      proof piece_is_kept(text, before, piece_start, piece_end)
      proof gap_is_dropped(text, before, piece_end, range.start)
      kept.add(text[piece_start..piece_end])
      dropped += range.start - piece_end
      piece_start = range.start
    }

    piece_end = max(piece_end, range.end)
    prove covers_all(before, piece_start, piece_end)
    proof piece_counts_fully(before, piece_start, range.start)
    proof piece_counts_fully(before, piece_start, range.end)
    range.start -= dropped
    range.end -= dropped
  }

  proof piece_is_kept(text, before, piece_start, piece_end)
  proof gap_is_dropped(text, before, piece_end, text.size)
  kept.add(text[piece_start..piece_end])
  prove every i, range in ranges {
    range.end - range.start == before[i].end - before[i].start
      and (range.start == range.end
        or kept.slice(range.start, range.end) == text.slice(before[i].start, before[i].end))
  } by {
    reads_the_same(text, kept, before, i)
  }

  kept
}

// Each range has moved down by the number of uncovered bytes before it.
spec fn is_packing_of(after: [Range], before: [Range]) -> Bool {
  after.size == before.size and every i, range in after { is_moved(range, before[i], before) }
}

spec fn is_moved(now: Range, was: Range, all: [Range]) -> Bool {
  now.slot == was.slot
    and now.start == covered_before(all, was.start)
    and now.end == covered_before(all, was.end)
}

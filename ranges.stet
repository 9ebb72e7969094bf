// Works out which stretches of one text its live excerpts cover, and copies just those.

// The bytes that a live excerpt covers, and the slot to rewrite if they move.
pub data Range { start: Size, end: Size, slot: Size }

// Counts the bytes that at least one range covers. The ranges have to be sorted by their starts.
pub fn covered_size(ranges: [Range]) -> Size {
  var covered = 0, reach = 0
  for range in ranges {
    covered += max(range.end - max(range.start, reach), 0)
    reach = max(reach, range.end)
  }

  covered
}

// Returns the stretches of `text` that the ranges cover, and moves each range to where its bytes
// are in the result. The ranges have to be sorted by their starts.
//
// Ranges that overlap or touch merge into one piece. The pieces lie end to end in one allocation,
// so that a piece has no overhead that could outweigh the gap before it.
pub fn pack(text: Str, edit ranges: [Range]) -> Text {
  require ranges.all(range => text.slice(range.start, range.end) is not none)
  claim result.size <= text.size

  var kept = ""
  kept.reserve(covered_size(ranges))

  var piece_start = 0, piece_end = 0, dropped = 0
  for edit range in ranges {
    if range.start > piece_end {
      kept.add(text[piece_start..piece_end])
      dropped += range.start - piece_end
      piece_start = range.start
    }

    piece_end = max(piece_end, range.end)
    range.start -= dropped
    range.end -= dropped
  }

  kept.add(text[piece_start..piece_end])
  kept
}

fn ranges_of(bounds: [(Int, Int)]) -> List<Range> {
  bounds.map(((start, end)) => Range { start, end, slot: 0 })
}

fn packed(text: Str, bounds: [(Int, Int)]) -> Text {
  var ranges = ranges_of(bounds)
  pack(text, edit ranges)
}

test packed {
  "abcdefgh", []                       => ""
  "abcdefgh", [(0, 8)]                 => "abcdefgh"
  "abcdefgh", [(1, 3), (6, 8)]         => "bcgh"
  "abcdefgh", [(1, 4), (3, 6)]         => "bcdef"
  "abcdefgh", [(1, 3), (3, 5)]         => "bcde"
  "abcdefgh", [(1, 7), (2, 3), (5, 6)] => "bcdefg"
  "abcdefgh", [(2, 6), (2, 3), (2, 6)] => "cdef"
  "né à Sète", [(1, 3), (7, 10)]       => "éSè"
}

test "any three ranges of six bytes keep their bytes, and nothing else is kept" {
  text = "abcdef"
  var bounds = List<(Int, Int)>()
  for start in 0..text.size {
    for end in start + 1..=text.size { bounds.push((start, end)) }
  }

  for a in bounds {
    for b in bounds {
      for c in bounds {
        expect_exact_packing(text, ranges_of([a, b, c].sorted_by(x => x.0)))
      }
    }
  }
}

fn expect_exact_packing(text: Str, before: [Range]) {
  var covered = ""
  for at in 0..text.size {
    if before.any(range => range.start <= at < range.end) { covered.add(text[at..at + 1]) }
  }

  var after = copy before
  kept = pack(text, edit after)
  expect kept == covered and covered_size(before) == covered.size
  for i, range in before {
    expect kept[after[i].start..after[i].end] == text[range.start..range.end]
  }
}

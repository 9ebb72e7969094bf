// Finds every place where a phrase occurs in one run of bytes, in linear time even if they overlap.

// Returns the offsets at which the phrase starts, in order, and stops once it has `limit` of them.
internal fn occurrences(text: [u8], phrase: [u8], limit: Int) -> List<Size> {
  require phrase.size > 0, limit >= 0
  claim never panics
  claim terminates
  claim are_first_occurrences(result, text, phrase), result.size <= limit
  claim if result.size < limit {
    every at in 0..text.size { not appears_at(text, phrase, at) or result.has(at) }
  }

  var starts = List<Size>()
  while starts.size < limit and next_occurrence(text, phrase, starts) is some(start) {
    decreases text.size - searched_to(starts)

    starts.push(start)
  }

  starts
}

// Returns the first occurrence after those that have been found.
fn next_occurrence(text: [u8], phrase: [u8], found: [Size]) -> Size? {
  proved require phrase.size > 0, are_first_occurrences(found, text, phrase)
  claim never panics
  claim terminates
  claim if result is some(next) {
    next >= searched_to(found) and appears_at(text, phrase, next)
  }

  claim every at in searched_to(found)..(result else text.size) { not appears_at(text, phrase, at) }

  last = found.last() else return try text.find_bytes(phrase)

  // Searching again compares the whole phrase, which would take quadratic time in a text such as
  // "no, no, no, …". If the text goes on repeating, the next gap is the same as the last one.
  if found.size >= 2 {
    gap = last - found[found.size - 2]
    end = last + phrase.size
    if text[end..].starts_with(text[end - gap..end]) {
      proof gap_repeats(text, phrase, last - gap, gap)
      return last + gap
    }
  }

  last + 1 + try text[last + 1..].find_bytes(phrase)
}

spec fn searched_to(found: [Size]) -> Int {
  if found.last() is some(last) { last + 1 } else { 0 }
}

// They're in order, and none is missing before the last.
spec fn are_first_occurrences(starts: [Size], text: [u8], phrase: [u8]) -> Bool {
  (every start in starts { appears_at(text, phrase, start) })
    and (every later, start in starts {
      every earlier in 0..later { starts[earlier] < start }
    })
    and every at in 0..searched_to(starts) { not appears_at(text, phrase, at) or starts.has(at) }
}

// If the text goes on repeating after two neighboring occurrences, the third is as far off again.
proof fn gap_repeats(text: [u8], phrase: [u8], first: Int, gap: Int) {
  spec last = first + gap
  spec end = last + phrase.size

  require gap > 0, appears_at(text, phrase, first), appears_at(text, phrase, last)
  require every at in first + 1..last { not appears_at(text, phrase, at) }
  require end + gap <= text.size, every i in end..end + gap { text[i] == text[i - gap] }

  claim appears_at(text, phrase, last + gap)
  claim every at in last + 1..last + gap { not appears_at(text, phrase, at) }

  // Each byte equals the one a gap earlier, so a closer occurrence would have one a gap earlier
  // too.
  prove every i in last..end + gap { text[i] == text[i - gap] }
  prove every at in last + 1..last + gap { not appears_at(text, phrase, at) } by {
    prove not appears_at(text, phrase, at - gap)
  }
}

const no_limit = Int.max_value()

expect occurrences("no, no, no", "no, no", no_limit) == [0, 4]
expect occurrences("aaaaa", "aa", no_limit) == [0, 1, 2, 3]
expect occurrences("aaaaa", "aa", 3) == [0, 1, 2]
expect occurrences("aaaaa", "aa", 0) == []
expect occurrences("no", "no, no", no_limit) == []
expect occurrences("", "no", no_limit) == []

// The gap changes from 3 to 4, and back.
expect occurrences("aabaabaaabaabaa", "aabaa", no_limit) == [0, 3, 7, 10]

// Spells a number in binary without its leading 1, so that counting gives every short word.
fn word(number: Int) -> Text { number.to_radix(2, 0)[1..] }

// Two letters make overlaps of every kind.
test "every short phrase is found just where it is, in every short text" {
  for text in List.filled_by(2047, i => word(i + 1)) {
    for phrase in List.filled_by(62, i => word(i + 2)) {
      var expected = List<Size>()
      for at in 0..text.size {
        if text[at..].starts_with(phrase) { expected.push(at) }
      }

      expect occurrences(text, phrase, no_limit) == expected
    }
  }
}

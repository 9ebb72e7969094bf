expect occurrences("no, no, no", "no, no") == [0, 4]
expect occurrences("aaaaa", "aa") == [0, 1, 2, 3]
expect occurrences("no", "no, no") == []
expect occurrences("", "no") == []

// The gap changes from 3 to 4, and back.
expect occurrences("aabaabaaabaabaa", "aabaa") == [0, 3, 7, 10]

// Spells a number in binary without its leading 1, so that counting gives every short word.
fn word(number: Int) -> Text { number.to_radix(2, 0)[1..] }

// Two letters make overlaps of every kind.
test "every short phrase is found just where it is, in every short text" {
  for text in List.filled_by(2047, i => word(i + 1)) {
    for phrase in List.filled_by(62, i => word(i + 2)) {
      var expected = List<Size>()
      for at in 0..text.size {
        if text[at..].starts_with(phrase) { expected.push(at) }
      }

      expect occurrences(text, phrase) == expected
    }
  }
}

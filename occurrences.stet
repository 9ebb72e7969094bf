// Finds every place where a phrase occurs in one run of bytes, in linear time even if they overlap.

// Returns the offsets at which the phrase starts, in order.
internal fn occurrences(text: [u8], phrase: [u8]) -> List<Size> {
  require phrase.size > 0

  var starts = List<Size>()
  while next_occurrence(text, phrase, starts) is some(start) { starts.push(start) }
  starts
}

// Returns the first occurrence after those that have been found.
fn next_occurrence(text: [u8], phrase: [u8], found: [Size]) -> Size? {
  last = found.last() else return try text.find_bytes(phrase)

  // Searching again compares the whole phrase, which would take quadratic time in a text such as
  // "no, no, no, …". If the text goes on repeating, the next gap is the same as the last one.
  if found.size >= 2 {
    gap = last - found[found.size - 2]
    end = last + phrase.size
    if text[end..].starts_with(text[end - gap..end]) { return last + gap }
  }

  last + 1 + try text[last + 1..].find_bytes(phrase)
}

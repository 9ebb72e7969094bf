// Searches the text that the heap still holds. It takes one stretch at a time, since the words on
// the two sides of a seam were apart.

part of excerpts

// Where a match starts, in a stored text and in its original.
data Place { text: Size, start: Size, origin_start: Size }

// Returns a new excerpt for each place where `phrase` occurs in the text that's still held, whether
// or not an excerpt covers it. They're in the order that the texts were added, and then from first
// to last. The bytes have to be the same, matches may overlap, and an empty phrase has none.
pub fn StringHeap.search(edit self, phrase: Str) -> List<Excerpt> {
  if phrase.is_empty() { return [] }

  places = find_places(@texts.items, phrase)
  var matches = List<Excerpt>()
  matches.reserve(places.size)
  for place in places { matches.push(@add_match(place, phrase.size)) }
  matches
}

fn find_places(texts: [Stored], phrase: Str) -> List<Place> {
  var places = List<Place>()
  for text, stored in texts {
    var at = 0
    while at < stored.text.size {
      stretch = stored.stretch_at(at)
      for offset in occurrences(stored.text.bytes[at..stretch.end], phrase) {
        start = at + offset
        places.push(Place { text, start, origin_start: start + stretch.dropped })
      }

      at = stretch.end
    }
  }

  places
}

fn StringHeap.add_match(edit self, place: Place, size: Size) -> Excerpt {
  Place { text, start, origin_start } = place
  edit stored = @texts.at(text)
  stored.excerpt_count += 1

  // A match may cover bytes that no other excerpt does.
  stored.covered = uncounted

  source = stored.source
  slot = Slot { serial: @next_serial, text, start, end: start + size, source, origin_start }
  new_excerpt(@id, edit @slots, edit @next_serial, slot)
}

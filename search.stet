// Searches the text that the heap still holds. It takes one stretch at a time, since the words on
// the two sides of a seam were apart.

part of excerpts

// Where a match starts, in a stored text and in its original.
data Place { text: Size, start: Size, origin_start: Size }

// Returns a new excerpt for each place where `phrase` occurs in the text that's still held, whether
// or not an excerpt covers it. They're in the order that the texts were added, and then from first
// to last. The bytes have to be the same, matches may overlap, and an empty phrase has none.
pub fn StringHeap.search(edit self, phrase: Str) -> List<Excerpt> {
  claim never panics except [new_excerpt]
  claim terminates

  // Every match is new, and reads exactly the phrase.
  claim every found in result { @get(found) == phrase and not (old self).has(found) }

  // No other excerpt changes, and nothing is copied.
  claim every other: Excerpt { result.has(other) or @get(other) == (old self).get(other) }
  claim @size == old @size

  if phrase.is_empty() { return [] }

  places = find_places(@texts.items, phrase)
  var matches = List<Excerpt>()
  matches.reserve(places.size)
  for done, place in places {
    invariant is_extension_of(self, old self),
      are_new_matches(matches, self, old self, places[..done], phrase.size)

    matches.push(@add_match(place, phrase.size))
  }

  prove every i, found in matches { @get(found) == phrase and not (old self).has(found) } by {
    match_is_found(self, old self, matches, places, phrase, i)
  }

  prove every other: Excerpt {
    matches.has(other) or @slot_of(other) == (old self).slot_of(other)
  } by {
    other_slot_stays(self, old self, matches, places, phrase.size, other)
  }

  prove every other: Excerpt {
    if (old self).has(other) { widens_alike(self, old self, other, Int.max_value()) }
  }

  matches
}

fn find_places(texts: [Stored], phrase: Str) -> List<Place> {
  proved require phrase.size > 0
  claim never panics
  claim terminates
  claim every place in result { is_match(place, texts, phrase) }

  var places = List<Place>()
  for text, stored in texts {
    invariant every place in places { is_match(place, texts, phrase) }

    var at = 0
    while at < stored.text.size {
      invariant at >= 0, every place in places { is_match(place, texts, phrase) }
      decreases stored.text.size - at

      stretch = stored.stretch_at(at)
      for offset in occurrences(stored.text.bytes[at..stretch.end], phrase) {
        invariant every place in places { is_match(place, texts, phrase) }

        start = at + offset
        proof boundaries_are_original(stored, start)
        proof utf8_match(stored.text, phrase, start)
        places.push(Place { text, start, origin_start: start + stretch.dropped })
      }

      at = stretch.end
    }
  }

  places
}

fn StringHeap.add_match(edit self, place: Place, size: Size) -> Excerpt {
  proved require size > 0, is_held_at(place, @texts.items, size)
  claim never panics except [new_excerpt]
  claim is_extension_of(self, old self), @slots.items.size == old @slots.items.size + 1
  claim result == Excerpt { heap_id: @id, serial: old @next_serial }
  claim is_slot_at(@slots.items[@slots.items.size - 1], result.serial, place, @texts.items, size)

  Place { text, start, origin_start } = place
  proof boundaries_are_original(@texts.items[text], start + size - 1)
  edit stored = @texts.at(text)
  stored.excerpt_count += 1

  // A match may cover bytes that no other excerpt does.
  stored.covered = uncounted

  source = stored.source
  slot = Slot { serial: @next_serial, text, start, end: start + size, source, origin_start }
  new_excerpt(@id, edit @slots, edit @next_serial, slot)
}

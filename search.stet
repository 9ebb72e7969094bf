// Searches the text that the heap still holds. It takes one stretch at a time, since the words on
// the two sides of a seam were apart.

part of excerpts

// Where a match starts, in a stored text and in its original.
data Place { text_index: Size, start: Size, origin_start: Size }

// Returns a new excerpt for each place where `phrase` occurs in the text that's still held, whether
// or not an excerpt covers it. They're in the order that the texts were added, and then from first
// to last. The bytes have to be the same, matches may overlap, and an empty phrase has none.
//
// With a `limit`, it returns only that many from the start of that list, and looks no further.
pub fn StringHeap.search(edit self, phrase: Str, limit: Limit = Int.max_value()) -> List<Excerpt> {
  claim never panics except [new_excerpt]
  claim terminates

  // Every match is new, and reads exactly the phrase.
  claim every found in result { @get(found) == phrase and not (old self).has(found) }

  // It makes no more excerpts than the caller allowed, whether or not it returns them.
  claim result.size <= limit, @slots.items.size == old @slots.items.size + result.size

  // There's a match just where the phrase stood and is still held, until the limit is reached.
  claim every source: Excerpt {
    every start: Size {
      ((old self).holds_phrase(phrase, source, start)
          and not @is_past_limit(result, limit, source, start))
        == any found in result { stands_at(@origin(found), source, start) }
    }
  }

  // A phrase that can be read in a live excerpt is never missed before then.
  claim every excerpt: Excerpt {
    if not phrase.is_empty()
        and (old self).get(excerpt) is some(words)
        and (old self).origin(excerpt) is some(origin) {
      every at in 0..words.size {
        if appears_at(words, phrase, at)
            and not @is_past_limit(result, limit, origin.source, origin.start + at) {
          any found in result { stands_at(@origin(found), origin.source, origin.start + at) }
        }
      }
    }
  }

  // They're in order, so no place is listed twice.
  claim every later, found in result {
    every earlier in 0..later { stands_before(@origin(result[earlier]), @origin(found)) }
  }

  // No other excerpt changes, and nothing is copied.
  claim every other: Excerpt { result.has(other) or @get(other) == (old self).get(other) }
  claim @size == old @size

  if phrase.is_empty() or limit == 0 { return [] }

  places = find_places(@texts.items, phrase, limit)
  var matches = List<Excerpt>()
  matches.reserve(places.size)
  for done, place in places {
    invariant is_extension_of(self, old self),
      are_new_matches(matches, self, old self, places[..done], phrase.size)

    matches.push(@add_match(place, phrase.size))
  }

  prove every i, found in matches { @get(found) == phrase and not (old self).has(found) } by {
    match_is_found(self, old self, matches, places, phrase, i)
  }

  proof matches_are_in_order(self, old self, matches, places, phrase, limit)
  prove every source: Excerpt {
    every start: Size {
      ((old self).holds_phrase(phrase, source, start)
          and not @is_past_limit(matches, limit, source, start))
        == any found in matches { stands_at(@origin(found), source, start) }
    }
  } by {
    matches_are_just_the_places(self, old self, matches, places, phrase, limit, source, start)
  }

  prove every excerpt: Excerpt {
    if (old self).get(excerpt) is some(words) and (old self).origin(excerpt) is some(origin) {
      every at in 0..words.size {
        if appears_at(words, phrase, at) {
          (old self).holds_phrase(phrase, origin.source, origin.start + at)
        }
      }
    }
  } by {
    excerpt_holds_its_phrases(old self, excerpt, phrase)
  }

  prove every other: Excerpt {
    matches.has(other) or @slot_of(other) == (old self).slot_of(other)
  } by {
    other_slot_stays(self, old self, matches, places, phrase.size, other)
  }

  prove every other: Excerpt {
    if (old self).has(other) { widens_alike(self, old self, other, Int.max_value()) }
  }

  matches
}

fn find_places(texts: [Stored], phrase: Str, limit: Limit) -> List<Place> {
  proved require phrase.size > 0, limit > 0
  claim never panics
  claim terminates
  claim are_first_places(result, texts, phrase, limit)

  var places = List<Place>()
  for text_index, stored in texts {
    invariant places.size < limit, are_places_before(places, texts, phrase, text_index, 0)

    var at = 0
    while at < stored.text.size {
      invariant 0 <= at <= stored.text.size,
        are_places_before(places, texts, phrase, text_index, at)
      decreases stored.text.size - at

      stretch = stored.stretch_at(at)
      offsets = occurrences(stored.text.bytes[at..stretch.end], phrase, limit - places.size)
      spec var from = at
      for done, offset in offsets {
        // Every match before `from` is listed, and that's just past the start of the last one.
        invariant from == if done == 0 { at } else { at + offsets[done - 1] + 1 }
        invariant are_places_before(places, texts, phrase, text_index, from)

        start = at + offset
        proof utf8_match(stored.text, phrase, start)
        proof skip_to(places, texts, phrase, text_index, at, stretch.end, offsets, from, start)
        places.push(Place { text_index, start, origin_start: start + stretch.dropped })
        spec from = start + 1
      }

      if places.size == limit { return places }

      proof skip_to(places, texts, phrase, text_index, at, stretch.end, offsets, from, stretch.end)
      at = stretch.end
    }
  }

  places
}

fn StringHeap.add_match(edit self, place: Place, size: Size) -> Excerpt {
  proved require size > 0, is_held_at(place, @texts.items, size)
  claim never panics except [new_excerpt]
  claim is_extension_of(self, old self), @slots.items.size == old @slots.items.size + 1
  claim result == Excerpt { heap_id: @id, serial: old @next_serial }
  claim is_slot_at(@slots.items[@slots.items.size - 1], result.serial, place, @texts.items, size)

  Place { text_index, start, origin_start } = place
  edit stored = @texts.at(text_index)
  stored.cover.add_excerpt()

  source = stored.source
  slot = Slot { serial: @next_serial, text_index, start, end: start + size, source, origin_start }
  proof new_slot_keeps_covers(@texts.items, @slots.items, slot)
  new_excerpt(@id, edit @slots, edit @next_serial, slot)
}

// Why a search's matches are just the places that have the phrase, and leave the other excerpts
// alone.

part of excerpts

// So many bytes from this place on are whole characters, in one stretch that stood where it says.
spec fn is_held_at(place: Place, texts: [Stored], size: Int) -> Bool {
  stored = texts.get(place.text_index) else return false
  place.start + size <= stored.text.size
    and stored.text.is_boundary(place.start)
    and stored.text.is_boundary(place.start + size)
    and stored.lineage.dropped.get(place.start) == place.origin_start - place.start
    and stored.lineage.dropped.get(place.start + size - 1) == place.origin_start - place.start
}

spec fn is_match(place: Place, texts: [Stored], phrase: [u8]) -> Bool {
  is_held_at(place, texts, phrase.size)
    and appears_at(texts[place.text_index].text, phrase, place.start)
}

spec fn is_slot_at(slot: Slot, serial: Int, place: Place, texts: [Stored], size: Int) -> Bool {
  slot.serial == serial
    and slot.text_index == place.text_index
    and slot.start == place.start
    and slot.end == place.start + size
    and slot.origin_start == place.origin_start
    and texts.get(place.text_index)?.source == slot.source
}

// The heap has the same texts and slots as it had, and perhaps more slots after them.
spec fn is_extension_of(heap: StringHeap, was: StringHeap) -> Bool {
  heap.id == was.id
    and heap.size == was.size
    and identical(heap.originals, was.originals)
    and heap.next_serial - was.next_serial == heap.slots.items.size - was.slots.items.size
    and heap.slots.items.size >= was.slots.items.size
    and (every i, slot in was.slots.items { heap.slots.items[i] == slot })
    and heap.texts.items.size == was.texts.items.size
    and every text_index, stored in heap.texts.items {
      stored.text == was.texts.items[text_index].text
        and identical(stored.lineage, was.texts.items[text_index].lineage)
    }
}

// The heap's new slots are at these places, and the matches are their handles.
spec fn are_new_matches(
  matches: [Excerpt],
  heap: StringHeap,
  was: StringHeap,
  places: [Place],
  size: Int,
) -> Bool {
  matches.size == places.size
    and heap.slots.items.size == was.slots.items.size + places.size
    and every i, found in matches {
      found.heap_id == was.id
        and found.serial == was.next_serial + i
        and is_slot_at(
          heap.slots.items[was.slots.items.size + i],
          found.serial,
          places[i],
          was.texts.items,
          size,
        )
    }
}

proof fn match_is_found(
  heap: StringHeap,
  was: StringHeap,
  matches: [Excerpt],
  places: [Place],
  phrase: Str,
  i: Int,
) {
  require is_extension_of(heap, was), are_new_matches(matches, heap, was, places, phrase.size)
  require phrase.size > 0, 0 <= i < places.size, is_match(places[i], was.texts.items, phrase)
  claim heap.slot_of(matches[i]) == heap.slots.items[was.slots.items.size + i]
  claim heap.get(matches[i]) == phrase, not was.has(matches[i])
}

proof fn other_slot_stays(
  heap: StringHeap,
  was: StringHeap,
  matches: [Excerpt],
  places: [Place],
  size: Int,
  other: Excerpt,
) {
  require is_extension_of(heap, was), are_new_matches(matches, heap, was, places, size)
  claim matches.has(other) or heap.slot_of(other) == was.slot_of(other)
}

// The phrase is stored here, with no seam inside it.
spec fn Stored.has_phrase_at(self, phrase: [u8], start: Int) -> Bool {
  appears_at(@text, phrase, start)
    and @lineage.dropped.get(start) == @lineage.dropped.get(start + phrase.size - 1)
}

spec fn is_before(text_index: Int, start: Int, other_index: Int, other_start: Int) -> Bool {
  text_index < other_index or (text_index == other_index and start < other_start)
}

spec fn has_place(places: [Place], text_index: Int, start: Int) -> Bool {
  any place in places { place.text_index == text_index and place.start == start }
}

// They're all the matches that start before byte `end` of this text, in order.
spec fn are_places_before(
  places: [Place],
  texts: [Stored],
  phrase: [u8],
  text_index: Int,
  end: Int,
) -> Bool {
  opaque
  (every place in places {
    is_match(place, texts, phrase) and is_before(place.text_index, place.start, text_index, end)
  })
    and (every later, place in places {
      every earlier in 0..later {
        is_before(places[earlier].text_index, places[earlier].start, place.text_index, place.start)
      }
    })
    and every position, stored in texts {
      every start in 0..stored.text.size {
        if is_before(position, start, text_index, end) and stored.has_phrase_at(phrase, start) {
          has_place(places, position, start)
        }
      }
    }
}

// They're all the matches, or else `limit` of them with none missing before the last.
spec fn are_first_places(places: [Place], texts: [Stored], phrase: [u8], limit: Int) -> Bool {
  if places.size < limit {
    return are_places_before(places, texts, phrase, texts.size, 0)
  }

  places.size == limit
    and places.last() is some(last)
    and are_places_before(places, texts, phrase, last.text_index, last.start + 1)
}

// `offsets` are the occurrences in the stretch from `at` to `end`, at least as far as `to`, and
// none is in `from..to`.
proof fn skip_to(
  places: [Place],
  texts: [Stored],
  phrase: [u8],
  text_index: Int,
  at: Int,
  end: Int,
  offsets: [Size],
  from: Int,
  to: Int,
) {
  require 0 <= text_index < texts.size,
    phrase.size > 0,
    0 <= at <= from <= to <= end <= texts[text_index].text.size

  spec stored = texts[text_index]
  spec rest = stored.text.bytes[at..end]

  require are_places_before(places, texts, phrase, text_index, from)
  require every i, count in stored.lineage.dropped {
    i < at or (count == stored.lineage.dropped[at]) == (i < end)
  }

  require every i in 0..to - at { not appears_at(rest, phrase, i) or offsets.has(i) }
  require every offset in offsets { not from <= at + offset < to }

  claim are_places_before(places, texts, phrase, text_index, to)

  prove every start in from..to { not stored.has_phrase_at(phrase, start) } by {
    prove not appears_at(rest, phrase, start - at)
  }
}

// Bytes that were neighbors in the original, and are both still held, are in one stretch.
proof fn held_bytes_are_together(stored: Stored, at: Int, size: Int) {
  spec dropped = stored.lineage.dropped

  require 0 <= at < dropped.size, size > 0
  require every offset in at + dropped[at]..at + dropped[at] + size {
    stored.lineage.has_byte(offset)
  }

  decreases size

  claim at + size <= dropped.size, every i in at..at + size { dropped[i] == dropped[at] }

  if size == 1 { return }
  held_bytes_are_together(stored, at, size - 1)
}

// A stored phrase stood in the original, and each of its bytes is held.
proof fn stored_phrase_is_held(heap: StringHeap, phrase: [u8], text_index: Int, start: Int) {
  require 0 <= text_index < heap.texts.items.size, phrase.size > 0

  spec stored = heap.texts.items[text_index]

  require stored.has_phrase_at(phrase, start)

  spec count = stored.lineage.dropped.get(start) else 0
  claim heap.holds_phrase(
    phrase,
    Excerpt { heap_id: heap.id, serial: stored.source },
    start + count,
  )
}

spec fn stood_before(place: Place, texts: [Stored], source: Excerpt, start: Int) -> Bool {
  texts.get(place.text_index) is some(stored)
    and is_before(stored.source, place.origin_start, source.serial, start)
}

// A held phrase has a place, unless the limit was reached before it.
proof fn held_phrase_has_a_place(
  heap: StringHeap,
  places: [Place],
  phrase: [u8],
  limit: Int,
  source: Excerpt,
  start: Int,
) {
  spec texts = heap.texts.items

  require heap.holds_phrase(phrase, source, start), are_first_places(places, texts, phrase, limit)

  claim (any place in places {
    place.origin_start == start and texts.get(place.text_index)?.source == source.serial
  })
    or (places.size == limit
      and every place in places { stood_before(place, texts, source, start) })

  text_index = texts.find_where(stored => stored.source == source.serial) else never
  stored = texts[text_index]
  prove stored.lineage.has_byte(start)
  dropped = stored.lineage.dropped
  at = range_list(0, dropped.size).find_where(i => i + dropped[i] == start) else never
  held_bytes_are_together(stored, at, phrase.size)
  prove stored.has_phrase_at(phrase, at)
  if has_place(places, text_index, at) { return }
}

proof fn matches_are_just_the_places(
  heap: StringHeap,
  was: StringHeap,
  matches: [Excerpt],
  places: [Place],
  phrase: Str,
  limit: Int,
  source: Excerpt,
  start: Int,
) {
  spec texts = was.texts.items

  require is_extension_of(heap, was), are_new_matches(matches, heap, was, places, phrase.size)
  require phrase.size > 0, are_first_places(places, texts, phrase, limit)

  claim (was.holds_phrase(phrase, source, start)
      and not heap.is_past_limit(matches, limit, source, start))
    == any found in matches { stands_at(heap.origin(found), source, start) }

  if was.holds_phrase(phrase, source, start) {
    held_phrase_has_a_place(was, places, phrase, limit, source, start)
    listed = places.find_where(
      place => place.origin_start == start and texts.get(place.text_index)?.source == source.serial
    )
    if listed is some(i) {
      match_is_found(heap, was, matches, places, phrase, i)
    } else {
      prove every i, found in matches { stands_before_place(heap.origin(found), source, start) }
    }
  } else if matches.find_where(found => stands_at(heap.origin(found), source, start)) is some(i) {
    match_is_found(heap, was, matches, places, phrase, i)
    stored_phrase_is_held(was, phrase, places[i].text_index, places[i].start)
  }
}

proof fn matches_are_in_order(
  heap: StringHeap,
  was: StringHeap,
  matches: [Excerpt],
  places: [Place],
  phrase: Str,
  limit: Int,
) {
  spec texts = was.texts.items

  require is_extension_of(heap, was), are_new_matches(matches, heap, was, places, phrase.size)
  require phrase.size > 0, are_first_places(places, texts, phrase, limit)

  claim every later, found in matches {
    every earlier in 0..later {
      stands_before(heap.origin(matches[earlier]), heap.origin(found))
    }
  }

  prove every later, found in matches {
    every earlier in 0..later {
      stands_before(heap.origin(matches[earlier]), heap.origin(found))
    }
  } by {
    match_is_found(heap, was, matches, places, phrase, later)
    prove never_falls(texts[places[later].text_index].lineage.dropped)
  }
}

proof fn excerpt_holds_its_phrases(heap: StringHeap, excerpt: Excerpt, phrase: [u8]) {
  require phrase.size > 0
  claim if heap.get(excerpt) is some(words) and heap.origin(excerpt) is some(origin) {
    every at in 0..words.size {
      if appears_at(words, phrase, at) {
        heap.holds_phrase(phrase, origin.source, origin.start + at)
      }
    }
  }
}

// Why a search's matches read the phrase, and leave the other excerpts alone.

part of excerpts

// So many bytes from this place on are whole characters, in one stretch that stood where it says.
spec fn is_held_at(place: Place, texts: [Stored], size: Int) -> Bool {
  stored = texts.get(place.text) else return false
  place.start + size <= stored.text.size
    and stored.text.is_boundary(place.start)
    and stored.text.is_boundary(place.start + size)
    and stored.lineage.dropped.get(place.start) == place.origin_start - place.start
    and stored.lineage.dropped.get(place.start + size - 1) == place.origin_start - place.start
}

spec fn is_match(place: Place, texts: [Stored], phrase: [u8]) -> Bool {
  is_held_at(place, texts, phrase.size) and appears_at(texts[place.text].text, phrase, place.start)
}

spec fn is_slot_at(slot: Slot, serial: Int, place: Place, texts: [Stored], size: Int) -> Bool {
  slot.serial == serial
    and slot.text == place.text
    and slot.start == place.start
    and slot.end == place.start + size
    and slot.origin_start == place.origin_start
    and texts.get(place.text)?.source == slot.source
}

// The heap has the same texts and slots as it had, and perhaps more slots after them.
spec fn is_extension_of(heap: StringHeap, was: StringHeap) -> Bool {
  heap.id == was.id
    and heap.size == was.size
    and identical(heap.originals, was.originals)
    and heap.next_serial - was.next_serial == heap.slots.items.size - was.slots.items.size
    and heap.slots.items.size >= was.slots.items.size
    and (every i, slot in was.slots.items { heap.slots.items[i] == slot })
    and heap.texts.items.size == was.texts.items.size
    and every text, stored in heap.texts.items {
      stored.text == was.texts.items[text].text
        and identical(stored.lineage, was.texts.items[text].lineage)
    }
}

// The heap's new slots are at these places, and the matches are their handles.
spec fn are_new_matches(
  matches: [Excerpt],
  heap: StringHeap,
  was: StringHeap,
  places: [Place],
  size: Int,
) -> Bool {
  matches.size == places.size
    and heap.slots.items.size == was.slots.items.size + places.size
    and every i, found in matches {
      found.heap_id == was.id
        and found.serial == was.next_serial + i
        and is_slot_at(
          heap.slots.items[was.slots.items.size + i],
          found.serial,
          places[i],
          was.texts.items,
          size,
        )
    }
}

proof fn match_is_found(
  heap: StringHeap,
  was: StringHeap,
  matches: [Excerpt],
  places: [Place],
  phrase: Str,
  i: Int,
) {
  require is_extension_of(heap, was), are_new_matches(matches, heap, was, places, phrase.size)
  require phrase.size > 0, 0 <= i < places.size, is_match(places[i], was.texts.items, phrase)
  claim heap.slot_of(matches[i]) == heap.slots.items[was.slots.items.size + i]
  claim heap.get(matches[i]) == phrase, not was.has(matches[i])
}

proof fn other_slot_stays(
  heap: StringHeap,
  was: StringHeap,
  matches: [Excerpt],
  places: [Place],
  size: Int,
  other: Excerpt,
) {
  require is_extension_of(heap, was), are_new_matches(matches, heap, was, places, size)
  claim matches.has(other) or heap.slot_of(other) == was.slot_of(other)

  if heap.owns(other) and was.next_serial <= other.serial < heap.next_serial {
    prove matches[other.serial - was.next_serial] == other
  }
}

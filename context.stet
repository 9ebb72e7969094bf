// Finds an excerpt's context. A trimmed text's stretches lie end to end, so the bytes beside an
// excerpt are only its context as far as the nearest seams.

part of excerpts

// Moves a slot's ends out by as much of each amount as its stretch has whole characters for.
fn with_context(texts: [Stored], slot: Slot, before: Margin, after: Margin) -> Slot {
  proved require is_readable(slot, texts)
  claim never panics
  claim terminates
  claim result == widened(texts, slot, before, after)
  claim is_readable(result, texts), is_context_of(result, slot, before, after)

  if slot.is_empty() { return slot }

  stored = texts[slot.text_index]
  Stretch { start: first, end: last, .. } = stored.stretch_at(slot.start)
  var start = slot.start - min(before, slot.start - first)
  var end = slot.end + min(after, last - slot.end)
  while not stored.text.is_boundary(start) {
    decreases slot.start - start

    start += 1
  }

  while not stored.text.is_boundary(end) {
    decreases end

    end -= 1
  }

  proof start_is_furthest(stored, slot, first, last, before, start)
  proof end_is_furthest(stored, slot, first, last, after, end)
  slot.spanning(start - slot.start, end - slot.start)
}

// Where a root lies within its context, from the context's start.
data Span { start: Size, end: Size }

// Widens every slot for the length of a collection, so that marking and trimming see the contexts
// as the excerpts. Returns the spans that undo this, of which there are none without a margin.
fn add_margins(
  edit texts: CompactList<Stored>,
  edit slots: CompactList<Slot>,
  margin: Margin,
) -> List<Span> {
  spec old_texts = old texts.items
  spec own = old slots.items

  proved require are_readable(own, old_texts), are_upper_counts(old_texts, own)
  claim never panics
  claim terminates
  claim have_same_bytes(texts.items, old_texts)
  claim identical(slots.items, contexts_of(own, old_texts, margin))
  claim are_contexts(slots.items, own, margin), are_spans_of(result, own, slots.items)
  claim are_readable(slots.items, old_texts), are_upper_counts(texts.items, slots.items)

  var spans = List<Span>()
  if margin == 0 { return spans }

  spans.reserve(slots.items.size)
  for position in 0..slots.items.size {
    invariant spans.size == position and slots.items.size == own.size
    invariant every i in 0..position {
      slots.items[i] == widened(old_texts, own[i], margin, margin)
        and is_readable(slots.items[i], old_texts)
        and is_context_of(slots.items[i], own[i], margin, margin)
        and is_span_of(spans[i], own[i], slots.items[i])
    }

    edit slot = slots.at(position)
    context = with_context(texts.items, slot, margin, margin)
    spans.push(Span { start: slot.start - context.start, end: slot.end - context.start })
    slot = context
  }

  forget_extents(edit texts)
  spans
}

fn remove_margins(edit texts: CompactList<Stored>, edit slots: CompactList<Slot>, spans: [Span]) {
  spec old_texts = old texts.items
  spec contexts = old slots.items

  proved require spans.size == 0 or spans.size == contexts.size
  proved require every i, span in spans { fits_in(span, contexts[i]) }
  proved require are_accounted_for(old_texts, contexts)
  claim never panics
  claim have_same_bytes(texts.items, old_texts), are_spans_of(spans, slots.items, contexts)
  claim are_accounted_for(texts.items, slots.items)

  if spans.is_empty() { return }

  for position, span in spans {
    edit slot = slots.at(position)
    slot = slot.spanning(span.start, span.end)
  }

  forget_extents(edit texts)
}

fn forget_extents(edit texts: CompactList<Stored>) {
  spec was = old texts.items

  claim never panics
  claim have_same_bytes(texts.items, was),
    every stored in texts.items { stored.cover.extent() is :uncounted }

  for position in 0..texts.items.size { texts.at(position).cover.forget_extent() }
}

// Why collecting the roots' contexts, and then narrowing them again, keeps the roots themselves.

part of excerpts

// The texts differ at most in their cached covers.
spec fn have_same_bytes(texts: [Stored], was: [Stored]) -> Bool {
  texts.size == was.size and every text_index, stored in texts {
    stored.text == was[text_index].text
      and stored.cover.excerpt_count == was[text_index].cover.excerpt_count
      and identical(stored.lineage, was[text_index].lineage)
  }
}

spec fn are_contexts(contexts: [Slot], slots: [Slot], margin: Int) -> Bool {
  contexts.size == slots.size
    and every i, context in contexts { is_context_of(context, slots[i], margin, margin) }
}

// Narrowing the context to this span leaves it empty only if it was.
spec fn fits_in(span: Span, context: Slot) -> Bool {
  span.start <= span.end <= context.end - context.start
    and (span.start == span.end) == (context.start == context.end)
    and context.origin_start + span.start <= max_size
}

spec fn is_span_of(span: Span, slot: Slot, context: Slot) -> Bool {
  fits_in(span, context)
    and slot.serial == context.serial
    and slot.source == context.source
    and slot.text_index == context.text_index
    and slot.start == context.start + span.start
    and slot.end == context.start + span.end
    and slot.origin_start == context.origin_start + span.start
}

spec fn are_spans_of(spans: [Span], slots: [Slot], contexts: [Slot]) -> Bool {
  if spans.size == 0 { return identical(slots, contexts) }

  spans.size == slots.size
    and spans.size == contexts.size
    and every i, span in spans { is_span_of(span, slots[i], contexts[i]) }
}

proof fn same_bytes_same_size(texts: [Stored], was: [Stored]) {
  require have_same_bytes(texts, was)
  claim total_size(texts) == total_size(was), total_footprint(texts) == total_footprint(was)
}

proof fn same_counts(plan: Plan, other: Plan, end: Int) {
  require identical(plan.live, other.live), plan.min_saving == other.min_saving
  require have_same_bytes(other.texts, plan.texts), 0 <= end <= plan.texts.size
  claim plan.texts_kept(end) == other.texts_kept(end)
  claim plan.texts_trimmed(end) == other.texts_trimmed(end)
  claim plan.bytes_recovered(end) == other.bytes_recovered(end)
  claim plan.bytes_left_uncovered(end) == other.bytes_left_uncovered(end)
  claim plan.texts_freed(end) == other.texts_freed(end)
  claim plan.bytes_copied(end) == other.bytes_copied(end)

  if end > 0 { same_counts(plan, other, end - 1) }
}

proof fn plan_ignores_caches(
  plan: Plan,
  other: Plan,
  texts: [Stored],
  was: [Stored],
  report: Report,
) {
  require identical(plan.live, other.live), plan.min_saving == other.min_saving
  require have_same_bytes(other.texts, plan.texts), have_same_bytes(texts, was)
  require other.is_met(was, report)
  claim plan.is_met(texts, report)

  same_bytes_same_size(texts, was)
  same_bytes_same_size(other.texts, plan.texts)
  same_counts(plan, other, plan.texts.size)
  prove every text_index in 0..plan.texts.size {
    plan.texts_kept(text_index) == other.texts_kept(text_index)
  }
}

// Each slot lies at the same place within its context, and they're in the same text.
spec fn lie_alike(slot: Slot, context: Slot, was: Slot, old_context: Slot) -> Bool {
  slot.text_index == context.text_index
    and was.text_index == old_context.text_index
    and context.start <= slot.start <= slot.end <= context.end
    and slot.start - context.start == was.start - old_context.start
    and slot.end - context.start == was.end - old_context.start
    and context.end - context.start == old_context.end - old_context.start
}

proof fn narrowing_keeps_slot(
  slot: Slot,
  context: Slot,
  texts: [Stored],
  was: Slot,
  old_context: Slot,
  old_texts: [Stored],
  margin: Int,
) {
  require is_readable(was, old_texts),
    is_readable(old_context, old_texts),
    is_readable(context, texts)
  require is_context_of(old_context, was, margin, margin),
    is_kept(context, texts, old_context, old_texts)
  require lie_alike(slot, context, was, old_context)
  require slot.serial == was.serial,
    slot.source == was.source,
    slot.origin_start == was.origin_start
  claim is_readable(slot, texts), is_kept(slot, texts, was, old_texts)
}

proof fn narrowing_keeps_sharing(
  slots: [Slot],
  contexts: [Slot],
  was: [Slot],
  old_contexts: [Slot],
) {
  require slots.size == contexts.size, slots.size == was.size, slots.size == old_contexts.size
  require all_share_alike(contexts, old_contexts)
  require every i, slot in slots { lie_alike(slot, contexts[i], was[i], old_contexts[i]) }
  claim all_share_alike(slots, was)

  prove every i, a in slots {
    every j, b in slots { are_shared_alike(a, b, was[i], was[j]) }
  } by {
    parts_share_alike(
      a,
      contexts[i],
      was[i],
      old_contexts[i],
      b,
      contexts[j],
      was[j],
      old_contexts[j],
    )
  }
}

proof fn parts_share_alike(
  a: Slot,
  a_context: Slot,
  old_a: Slot,
  old_a_context: Slot,
  b: Slot,
  b_context: Slot,
  old_b: Slot,
  old_b_context: Slot,
) {
  require lie_alike(a, a_context, old_a, old_a_context),
    lie_alike(b, b_context, old_b, old_b_context)
  require are_shared_alike(a_context, b_context, old_a_context, old_b_context)
  claim are_shared_alike(a, b, old_a, old_b)

  prove every i: Size {
    every j: Size { is_same_byte(a, i, b, j) == is_same_byte(old_a, i, old_b, j) }
  } by {
    (in_a, in_b) = (a.start - a_context.start + i, b.start - b_context.start + j)
    prove is_same_byte(a_context, in_a, b_context, in_b)
      == is_same_byte(old_a_context, in_a, old_b_context, in_b)
  }
}

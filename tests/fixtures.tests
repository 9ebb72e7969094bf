// What several files of tests share.
import excerpts { Excerpt, StringHeap, Threshold }

pub const interview = "Well, as I was saying, I never signed it. Is that thing on?"
pub const any_saving = Threshold {}

// Returns the transcript, and "I never signed it."
pub fn file_interview(edit heap: StringHeap) -> (Excerpt, Excerpt) {
  transcript = heap.add(interview)
  (transcript, heap.cut(transcript, 23, 41))
}

// Widens the excerpt, and returns what that reads.
pub fn words_around(edit heap: StringHeap, excerpt: Excerpt, before: Int, after: Int) -> Text {
  wider = heap.widen(excerpt, before, after)
  heap.get(wider) else panic("a new excerpt is live")
}

// What a user is shown when a call is refused.
import excerpts { StringHeap }

fn message_of(call: fn() fails excerpts.Problem) -> Text? {
  call() catch problem { return "{problem}" }
  none
}

test "a negative amount and a bad range are shown as the same problem" {
  var heap = StringHeap.new()
  source = heap.add("Well, as I was saying, I never signed it. Is that thing on?")
  expect heap.widen(source, -1, 0) fails :out_of_range
  expect heap.cut(source, 0, 60) fails :out_of_range

  message = "the range isn't within the excerpt, or an amount is negative"
  expect message_of(() => { _ = heap.widen(source, -1, 0) }) == message
  expect message_of(() => { _ = heap.cut(source, 0, 60) }) == message
}

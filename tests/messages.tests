// What a user is shown when a call is refused.
import excerpts { Problem, StringHeap }
import ./fixtures { any_saving, interview }

fn message_of(call: fn() fails Problem) -> Text? {
  call() catch problem { return "{problem}" }
  none
}

test "each problem says what went wrong" {
  expect Problem.all.map(problem => "{problem}") == [
    "the excerpt belongs to another heap",
    "the excerpt has been collected",
    "the range isn't within the excerpt, or an amount is negative",
    "the range starts or ends in the middle of a character",
  ]
}

test "a negative amount and a bad range are shown as the same problem" {
  var heap = StringHeap.new()
  source = heap.add(interview)
  expect heap.widen(source, -1, 0) fails :out_of_range
  expect heap.cut(source, 0, 60) fails :out_of_range

  message = "the range isn't within the excerpt, or an amount is negative"
  expect message_of(() => { _ = heap.widen(source, -1, 0) }) == message
  expect message_of(() => { _ = heap.cut(source, 0, 60) }) == message
}

test "every refusal names a mistake that the call really made" {
  var heap = StringHeap.new(), other = StringHeap.new()
  (live, gone) = (heap.add("né"), heap.add("né"))
  _ = heap.collect([live], any_saving)
  excerpt = each(live, gone, other.add("né"))
  (a, b) = (each(-1..5), each(-1..5))

  var mistakes = List<Text>()
  if excerpt == gone { mistakes.push("been collected") }
  if excerpt != gone and excerpt != live { mistakes.push("another heap") }
  message = match each(0..3) {
    0 => {
      if not 0 <= a <= b <= 3 { mistakes.push("range isn't within") }
      if a == 2 or b == 2 { mistakes.push("middle of a character") }
      message_of(() => { _ = heap.cut(excerpt, a, b) })
    }
    1 => {
      if a < 0 or b < 0 { mistakes.push("amount is negative") }
      message_of(() => { _ = heap.widen(excerpt, a, b) })
    }
    else => message_of(() => { _ = heap.collect([excerpt], any_saving) })
  }

  expect (message is none) == mistakes.is_empty()
  if message is some(shown) { expect mistakes.any(mistake => shown.contains(mistake)) }
}

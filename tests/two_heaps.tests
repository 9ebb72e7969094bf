// An excerpt belongs to the heap that made it.
import excerpts { StringHeap }

test "an excerpt reads nothing in another heap, wherever the heaps are moved" {
  var a = StringHeap.new(), b = StringHeap.new()
  denial = a.add("I deny it")
  confession = b.add("I did it")
  expect b.get(denial) is none and not b.has(denial)
  expect denial != confession
  expect a.get(denial) == "I deny it" and b.get(confession) == "I did it"

  heaps: List<StringHeap> = [a, b]
  expect heaps[0].get(denial) == "I deny it" and heaps[1].get(confession) == "I did it"
  expect heaps[1].get(denial) is none and heaps[0].get(confession) is none
}

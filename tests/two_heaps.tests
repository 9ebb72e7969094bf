// An excerpt belongs to the heap that made it.
import excerpts { StringHeap }
import ./fixtures { any_saving }

test "an excerpt reads nothing in another heap, wherever the heaps are moved" {
  var a = StringHeap.new(), b = StringHeap.new()
  denial = a.add("I deny it")
  confession = b.add("I did it")
  expect b.get(denial) is none and not b.has(denial)
  expect denial != confession
  expect a.get(denial) == "I deny it" and b.get(confession) == "I did it"

  heaps: List<StringHeap> = [a, b]
  expect heaps[0].get(denial) == "I deny it" and heaps[1].get(confession) == "I did it"
  expect heaps[1].get(denial) is none and heaps[0].get(confession) is none
}

test "another heap's excerpt has no origin" {
  var a = StringHeap.new(), b = StringHeap.new()
  denial = a.add("I deny it")
  _ = b.add("I did it")
  expect b.origin(denial) is none
}

test "another heap's excerpt can't be cut, whatever else is wrong with the cut" {
  var a = StringHeap.new(), b = StringHeap.new(), unused = StringHeap.new()
  denial = a.add("I deny it")
  _ = b.add("I did it")
  end = each(1, 99)
  expect b.cut(denial, 0, end) fails :wrong_heap
  expect unused.cut(denial, 0, end) fails :wrong_heap

  _ = a.collect([], any_saving)
  expect b.cut(denial, 0, end) fails :wrong_heap
  expect a.cut(denial, 0, end) fails :collected
}

test "even an empty excerpt belongs to its heap" {
  var a = StringHeap.new(), b = StringHeap.new()
  pause = a.cut(a.add("I deny it"), 1, 1)
  _ = b.cut(b.add("I did it"), 1, 1)
  expect a.get(pause) == "" and b.get(pause) is none
  expect b.cut(pause, 0, 0) fails :wrong_heap
  expect b.collect([pause], any_saving) fails :wrong_heap
}

test "another heap's root stops a collection, and is named before a collected one" {
  var a = StringHeap.new(), b = StringHeap.new()
  denial = a.add("I deny it")
  confession = b.add("I did it")
  gone = b.add("Off the record")
  _ = b.collect([confession], any_saving)
  remark = b.add("No comment.")
  expect b.size == 19

  for roots in [[confession, denial], [gone, denial], [denial, gone]] {
    expect b.collect(roots, any_saving) fails :wrong_heap
  }

  expect b.collect([confession, gone], any_saving) fails :collected
  expect b.size == 19 and b.get(remark) == "No comment."
}

// This only compiles while the calls use no port.
fn file_quotation(edit heap: StringHeap) -> Bool uses nothing {
  quote = heap.cut(heap.add("I deny it"), 2, 6)
  _ = heap.collect([quote], any_saving)
  _ = heap.origin(heap.widen(quote, 1, 1))
  _ = heap.search("en")
  heap.has(quote) and heap.get(quote) == "deny"
}

test "only making a heap needs Random" {
  var heap = StringHeap.new()
  expect file_quotation(edit heap)
}

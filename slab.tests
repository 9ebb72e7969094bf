test "a sweep leaves items where they are, and its gaps are filled from the front" {
  var slab = Slab<Text>.new()
  for word in ["a", "b", "c", "d"] { _ = slab.insert(word) }
  slab.sweep((position, edit _word) => position % 2 == 1)
  expect slab.get(0) is none and slab.get(1) == "b" and slab.get(3) == "d"
  expect slab.insert("e") == 0
  expect slab.insert("f") == 2
  expect slab.insert("g") == 4
}

test "a sweep can change items, and gives up the gaps at the end" {
  var slab = Slab<Int>.new()
  for n in 0..100 { _ = slab.insert(n) }
  slab.sweep((_, edit n) => {
    n *= 2
    n < 10
  })

  expect slab.end() == 5 and slab.get(4) == 8 and slab.get(5) is none and slab.get(-1) is none
}

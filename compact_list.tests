import sim

// The bytes that an `Int` takes in a list.
const item_size = 8

test "the marked items move down in order, and new ones follow them" {
  var list = CompactList<Text>.new()
  for word in ["a", "b", "c", "d", "e"] { list.push(word) }
  list.keep_only(BitSet.of([0, 2, 3, 99]))
  list.push("f")
  expect list.items == ["a", "c", "d", "f"]

  list.at(1).add("!")
  list.keep_only(BitSet.of([1]))
  expect list.items == ["c!"]

  list.keep_only(BitSet.new())
  expect list.items.is_empty()
}

// A list can't be asked how much memory it holds, so this fills it until it asks for more.
fn places_held(edit list: CompactList<Int>) -> Size {
  loop {
    size = list.items.size
    if sim.bytes_allocated(() => list.push(0)) > 0 { return size }
  }
}

// Some items are pushed, and then several sweeps each keep a share of the list, from anywhere in
// it.
data Round {
  pushes: u8,
  kept_percent: Int where 0 <= it <= 100,
  kept_from: u8,
  sweeps: Int where 1 <= it <= 20,
}

test "a list's memory follows its size down, by steps of any size" (rounds: List<Round>) {
  var list = CompactList<Int>.new(), pushes = 0, allocated = 0
  for round in rounds {
    allocated += sim.bytes_allocated(() => {
      for _ in 0..round.pushes { list.push(0) }
    })

    pushes += round.pushes
    for _ in 0..round.sweeps {
      size = list.items.size
      var marked = BitSet.new()
      for i in 0..size * round.kept_percent / 100 { marked.add((i + round.kept_from) % size) }
      allocated += sim.bytes_allocated(() => list.keep_only(marked))
    }
  }

  // It doesn't get there by copying itself in every sweep.
  expect allocated <= pushes * 8 * item_size

  // A list doubles as it grows, and may then halve before it gives anything back.
  in_use = list.items.size
  expect places_held(edit list) <= 4 * (in_use + 1)
}

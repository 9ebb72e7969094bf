import sim

// The bytes that an `Int?` takes in a list.
const place_size = 16

test "a sweep leaves items where they are, and its gaps are filled from the front" {
  var slab = Slab<Text>.new()
  for word in ["a", "b", "c", "d"] { _ = slab.insert(word) }
  slab.sweep((position, edit _word) => position % 2 == 1)
  expect slab.get(0) is none and slab.get(1) == "b" and slab.get(3) == "d"
  expect slab.insert("e") == 0
  expect slab.insert("f") == 2
  expect slab.insert("g") == 4
}

test "a sweep can change items, and gives up the gaps at the end" {
  var slab = Slab<Int>.new()
  for n in 0..100 { _ = slab.insert(n) }
  slab.sweep((_, edit n) => {
    n *= 2
    n < 10
  })

  expect slab.end() == 5 and slab.get(4) == 8 and slab.get(5) is none and slab.get(-1) is none
}

// A slab can't be asked how much memory it holds, so this fills it until it asks for more.
fn places_held(edit slab: Slab<Int>) -> Size {
  loop {
    end = slab.end()
    if sim.bytes_allocated(() => { _ = slab.insert(0) }) > 0 { return end }
  }
}

// Some items are inserted, and then several sweeps each keep only the front of the table.
data Round { inserts: u8, kept_percent: Int where 0 <= it <= 100, sweeps: Int where 1 <= it <= 20 }

test "a slab's memory follows its last item down, by steps of any size" (rounds: List<Round>) {
  var slab = Slab<Int>.new(), inserts = 0
  allocated = sim.bytes_allocated(() => {
    for round in rounds {
      for _ in 0..round.inserts { _ = slab.insert(0) }
      inserts += round.inserts
      for _ in 0..round.sweeps {
        kept = slab.end() * round.kept_percent / 100
        slab.sweep((position, edit _item) => position < kept)
      }
    }
  })

  // It doesn't get there by copying itself in every sweep.
  expect allocated <= inserts * 8 * place_size

  // A table doubles as it grows, and may then halve before it gives anything back.
  in_use = slab.end()
  expect places_held(edit slab) <= 4 * (in_use + 1)
}

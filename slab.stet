// A table whose items keep their positions, and whose gaps are filled again by later items.

// Items are only removed in sweeps, which visit the whole table anyway. So a search that moves
// forward between sweeps finds the gaps as cheaply as a free list would, and takes no memory.
pub type Slab<T: Owned> {
  pub readonly places: List<T?>,
  search_from: Size,

  // The longest that a sweep has found the table since it last gave memory back. A list keeps its
  // memory when it's truncated, and can't be asked how much that is.
  peak_size: Size,
} where search_from <= places.size

pub fn Slab.new() -> Slab<T> { Slab { places: [], search_from: 0, peak_size: 0 } }

// Every item's position is less than this.
pub fn Slab.end(self) -> Size { @places.size }

pub fn Slab.get(self, position: Int) -> edit T? { try (try @places.get(position)) }

// For a position that's known to be in use.
pub fn Slab.at(self, position: Int) -> edit T {
  @get(position) else panic("a position is only kept while its item is")
}

// Stores an item in the first gap, and returns its position.
pub fn Slab.insert(edit self, take item: T) -> Size {
  claim is_inserted(@places, old @places, result, old item)

  var position = @search_from
  while position < @places.size and @places[position] is not none { position += 1 }
  if position == @places.size { @places.push(item) } else { @places[position] = item }
  @search_from = position + 1
  position
}

// Lets `keep` change each item, in order of position, and removes those that it returns false for.
// Its callers state its claims, since any here would have to hold whatever `keep` captured.
pub fn Slab.sweep(edit self, keep: fn(Int, edit T) -> Bool) {
  for position in 0..@places.size {
    edit item = @get(position) else continue
    if not keep(position, edit item) { @places[position] = none }
  }

  @reclaim_gaps()
}

// Gives up the gaps at the end, and lets `insert` find the others.
fn Slab.reclaim_gaps(edit self) {
  claim @places.size <= old @places.size
  claim every position, place in old @places { identical(item_at(@places, position), place) }

  @search_from = 0
  var end = @places.size
  while end > 0 and @places[end - 1] is none { end -= 1 }

  @peak_size = max(@peak_size, @places.size)
  @places.truncate(end)

  // Giving memory back copies the table, so that waits until it has halved.
  if end < @peak_size / 2 {
    @places.shrink_to_fit()
    @peak_size = end
  }
}

pub spec fn item_at<T: Exact>(places: [T?], position: Int) -> T? {
  if 0 <= position < places.size { places[position] } else { none }
}

// A table's places, once an item has gone into a gap or onto the end.
pub spec fn is_inserted<T: Exact>(after: [T?], before: [T?], position: Int, item: T) -> Bool {
  if position == before.size { return identical(after, before + [some(item)]) }
  0 <= position < before.size
    and before[position] is none
    and identical(after, before.with_item_at(position, some(item)))
}

// A list whose memory follows its size down as well as up.

import bitset { BitSet }

pub type CompactList<T: Owned> {
  pub readonly items: List<T>,

  // The longest that `keep_only` has found the list since it last gave memory back. A List keeps
  // its memory when it's truncated, and can't be asked how much that is.
  peak_size: Size,
}

pub fn CompactList.new() -> CompactList<T> { CompactList { items: [], peak_size: 0 } }

pub fn CompactList.at(self, position: Int) -> edit T { @items[position] }

pub fn CompactList.push(edit self, take item: T) { @items.push(item) }

// Removes the items whose positions aren't marked, and moves the others down in the same order.
pub fn CompactList.keep_only(edit self, marked: BitSet) {
  spec was = old @items

  claim never panics
  claim identical(@items, marked_items(was, marked))

  var kept = 0
  for position in 0..@items.size {
    invariant identical(@items[..kept], marked_items(was[..position], marked))
    invariant every i in position..was.size { identical(@items[i], was[i]) }

    if not marked.has(position) { continue }
    if kept < position { @items.swap(kept, position) }
    kept += 1
  }

  @peak_size = max(@peak_size, @items.size)
  @items.truncate(kept)

  // Giving memory back copies the list, so that waits until it has halved.
  if kept * 2 < @peak_size {
    @items.shrink_to_fit()
    @peak_size = kept
  }
}

pub spec fn marked_items<T: Exact>(items: [T], marked: BitSet) -> [T] {
  last = items.last() else return []
  earlier = marked_items(items[..items.size - 1], marked)
  if marked.has(items.size - 1) { earlier + [last] } else { earlier }
}

pub proof fn marking_is_filtering<T: Exact>(items: [T], marked: BitSet, is_kept: fn(T) -> Bool) {
  require every i, item in items { marked.has(i) == is_kept(item) }
  claim identical(marked_items(items, marked), items.filter(is_kept))

  if items.size > 0 {
    marking_is_filtering(items[..items.size - 1], marked, is_kept)
  }
}

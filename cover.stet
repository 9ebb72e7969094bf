// What a text remembers about its excerpts, so that a collection needn't sort the same ones again.
// Only the methods here can change it, and meaning.stet's `is_cover_of` says when it's right.

// How many bytes of a text its excerpts cover.
pub type Extent =
  // The next collection has to count them.
  | uncounted
  | counted(Size)

  // They've been counted, and trimming to them would add more seams than it would pay for.
  | too_scattered(Size)

// The extent is of just these excerpts, which leave out empty ones.
pub type Cover { pub readonly excerpt_count: Size, packed_extent: PackedExtent }

pub fn Cover.new(excerpt_count: Size, extent: Extent) -> Cover {
  Cover { excerpt_count, packed_extent: pack(extent) }
}

pub fn Cover.extent(self) -> Extent { unpack(@packed_extent) }

// Records a new excerpt that isn't empty. It may cover bytes that no other does.
pub fn Cover.add_excerpt(edit self) {
  @excerpt_count += 1
  @forget_extent()
}

// Does the same for one that lies within another, and so leaves the extent as it is.
pub fn Cover.add_inner_excerpt(edit self) { @excerpt_count += 1 }

// Call this when an excerpt's ends move.
pub fn Cover.forget_extent(edit self) { @packed_extent = pack(:uncounted) }

// Freeing an excerpt doesn't update its text's cover. So a collection counts those that are left,
// and asks this what's still known.
pub fn Cover.extent_of_survivors(self, survivor_count: Size) -> Extent {
  if survivor_count < @excerpt_count { :uncounted } else { @extent() }
}

pub fn Cover.bytes(self) -> Size? {
  match @extent() {
    :uncounted => none
    :counted(bytes) | :too_scattered(bytes) => bytes
  }
}

// An Extent in one word, since the variant's tag would make every text's entry 8 bytes larger.
type PackedExtent = Int where -2 - (1 << 56) <= it <= 1 << 56

fn pack(extent: Extent) -> PackedExtent {
  claim unpack(result) == extent

  match extent {
    :counted(bytes) => bytes
    :uncounted => -1
    :too_scattered(bytes) => -2 - bytes
  }
}

fn unpack(packed: PackedExtent) -> Extent {
  if packed >= 0 { return :counted(packed) }
  if packed == -1 { :uncounted } else { :too_scattered(-2 - packed) }
}

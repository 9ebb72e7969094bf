fn known_cover() -> Cover { Cover(2, each(Extent.counted(7), :too_scattered(7))) }

test "an extent is only known while every excerpt survives" {
  cover = known_cover()
  expect cover.extent_of_survivors(2) == cover.extent() and cover.bytes() == 7
  expect cover.extent_of_survivors(1) == :uncounted
}

test "an excerpt within another keeps the extent" {
  var cover = known_cover()
  extent = cover.extent()
  cover.add_inner_excerpt()
  expect cover == Cover(3, extent)
}

test "any other excerpt makes the extent unknown" {
  var cover = known_cover()
  cover.add_excerpt()
  expect cover == Cover(3, :uncounted) and cover.bytes() is none
}

test "an extent of any size is read back as it was given" {
  bytes = each(0, 1, 1 << 56)
  extent = each(Extent.uncounted, :counted(bytes), :too_scattered(bytes))
  expect Cover(1, extent).extent() == extent
}

import ./samples { sample_tiles }

test "a blend names both of its tiles, and either one undoes it" {
  tiles = sample_tiles()
  (first, second) = (Packet.plain(5, tiles), Packet.plain(130, tiles))
  blend = first.blend(second)
  expect blend.tiles() == [5, 130]
  expect blend.body != first.body and blend.body != second.body
  expect blend.blend(first) == second
}

test "packets share a picture just when their tiles do" (a: TileId, b: TileId) {
  tiles = sample_tiles()
  expect Packet.plain(a, tiles).shares_picture(Packet.plain(b, tiles)) == (a / 64 == b / 64)
}

test "a picture's tiles cover every cell, and the first four are spread out" {
  cells = List.filled_by(tiles_per_picture, tile => cell_of(tile))
  expect Set.of(cells).size == 64
  expect cells.all(((column, row)) => 0 <= column < tiles_across and 0 <= row < tiles_across)
  expect cells[..4] == [(0, 0), (4, 4), (4, 0), (0, 4)]
}

test "a tile holds the pixels of its own cell" {
  // The second tile is at (4, 4), so its pixel (1, 6) is the picture's (33, 38).
  ink = amber.fox(vec2(33.5, 38.5) / 32 - 1)
  expect ink_at(tiles_for(0)[1], 1, 6) == Int(ink)
}

test "there are nine different pictures" {
  var pictures = Set<List<Bits>>()
  for show in 0..6 {
    for picture in tiles_for(show).chunks(tiles_per_picture) { _ = pictures.add(picture) }
  }

  expect pictures.size == 9
}

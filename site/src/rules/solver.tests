import ./samples { blend_of, sample_tiles }

test "a blend shows nothing until one of its tiles arrives" {
  var solver = Solver()
  expect solver.learn(blend_of([3, 70]))
  expect solver.tile(3) is none and solver.tile(70) is none

  expect solver.learn(blend_of([70]))
  expect solver.tile(3) == sample_tiles()[3] and solver.tile(70) == sample_tiles()[70]
}

test "three blends can give three tiles, though none comes alone" {
  var solver = Solver()
  expect solver.learn(blend_of([0, 64])) and solver.learn(blend_of([64, 128]))
  expect not solver.learn(blend_of([0, 128]))
  expect solver.tile(0) is none

  expect solver.learn(blend_of([0, 64, 128]))
  for tile in [0, 64, 128] { expect solver.tile(tile) == sample_tiles()[tile] }
}

test "one clue unties a chain through every tile" {
  var solver = Solver()
  for tile in 1..tile_count { expect solver.learn(blend_of([tile - 1, tile])) }
  for tile in 0..tile_count { expect solver.tile(tile) is none }

  expect solver.learn(blend_of([tile_count - 1]))
  tiles = sample_tiles()
  for tile in 0..tile_count { expect solver.tile(tile) == tiles[tile] }
}

// A choice among these few tiles is a small number, with one bit for each.
const few_tiles: [TileId; 5] = [0, 31, 32, 100, 191]
type Choice = u8 where it < 32

test "it agrees with trying every blend of the packets" (choices: List<Choice>) {
  var solver = Solver(), reachable = Set.of([u8(0)])
  tiles = sample_tiles()
  for choice in choices {
    var chosen = List<TileId>()
    for bit, tile in few_tiles {
      if ((choice >> bit) & 1) == 1 { chosen.push(tile) }
    }

    expect solver.learn(blend_of(chosen)) == not reachable.has(choice)
    for earlier in copy reachable { _ = reachable.add(earlier ^ choice) }
    for bit, tile in few_tiles {
      expect solver.tile(tile) == if reachable.has(u8(1) << bit) { some(tiles[tile]) } else { none }
    }
  }
}

import ./samples { blend_of }
import ./solver { Solver }

// So few tiles keep meeting each other, in chains and in rings.
type FewTiles = Int where 0 <= it < 9

test "the steps reach just the solver's tiles, each from earlier ones" (
  blends: List<(FewTiles, FewTiles, FewTiles, Bool)>,
) {
  held = blends.map(((a, b, c, has_third)) => if has_third {
    blend_of([a, b, c])
  } else {
    blend_of([a, b])
  })

  var solved = zero, solver = Solver()
  for clue in held { _ = solver.learn(clue) }
  while next_step(held, solved) is some(step) {
    expect step.clues.all(clue => held.has(clue))
    expect packet.blend_all(step.clues).tiles().filter(tile => not solved.has(tile)) == [step.tile]
    solved = solved.xor(bits.only(step.tile))
  }

  for tile in 0..9 { expect solved.has(tile) == (solver.tile(tile) is not none) }
}

test "a tile that came by itself is said to, even if a blend would also give it" {
  (blend, alone) = (blend_of([0, 64]), blend_of([64]))
  expect next_step([blend, alone], bits.only(0)) == Step { tile: 64, clues: [alone] }
}

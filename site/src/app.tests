import test_tabs { wait }
import ./visitor { arrive, brightness, is_near }

with test_tabs

const gold = 0xffcf5e
const sky = 0x45b0f7

// In the butterfly, North's mosaics have their corners at (134.3, 8.5) and (151.3, 8.5), and tiles
// that are 2 wide. Their ghosts start at (137.3, 25.5) and (154.3, 25.5), with tiles of 1.25.
test "a screen shows the tiles that it has solved, in the source's own colors" {
  visitor = arrive()
  visitor.look()
  expect is_near(visitor.color(7, 14.5), gold) and is_near(visitor.color(7, 54.5), sky)
  expect is_near(visitor.color(135.3, 9.5), gold) and is_near(visitor.color(152.3, 9.5), sky)
  expect brightness(visitor.color(154.3, 9.5)) < 110

  wait(21s)
  visitor.look()
  expect is_near(visitor.color(154.3, 9.5), sky)

  // The ghost has Azure's first tile, in gray, but still lacks the one below it, which is the 49th.
  (first, second) = (visitor.color(154.9, 26.1), visitor.color(154.9, 27.4))
  expect brightness(first) > 110 and first.b - first.r < 60
  expect brightness(second) < 50
}

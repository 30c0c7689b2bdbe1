import test_tabs { css, open_tab, wait }
import ./visitor { arrive, brightness, is_amber, is_azure, is_near }

with test_tabs

const gold = 0xffcf5e
const sky = 0x45b0f7

// In the butterfly, North's mosaics have their corners at (134.3, 8.5) and (151.3, 8.5), and tiles
// that are 2 wide. Their ghosts start at (137.3, 25.5) and (154.3, 25.5), with tiles of 1.25.
test "a screen shows the tiles that it has solved, in the source's own colors" {
  set_time_limit(8m)
  visitor = arrive()
  visitor.look()
  expect is_near(visitor.color(7, 14.5), gold) and is_near(visitor.color(7, 54.5), sky)
  expect is_near(visitor.color(135.3, 9.5), gold) and is_near(visitor.color(152.3, 9.5), sky)
  expect brightness(visitor.color(154.3, 9.5)) < 110

  wait(21s)
  visitor.look()
  expect is_near(visitor.color(154.3, 9.5), sky)

  // The ghost has Azure's first tile, in gray, but still lacks the one below it, which is the 49th.
  (first, second) = (visitor.color(154.9, 26.1), visitor.color(154.9, 27.4))
  expect brightness(first) > 110 and first.b - first.r < 60
  expect brightness(second) < 50
}

// A scan of eight units is longer than the gap between two beads. These run just beside the cables.
test "plain beads have one color, and the blends on the narrow link have both" {
  set_time_limit(8m)
  visitor = arrive()
  visitor.look()
  (top, trunk, bottom) =
    (visitor.scan(70, 22.5, 8), visitor.scan(70, 42.5, 8), visitor.scan(70, 62.5, 8))
  expect top.any(is_amber) and not top.any(is_azure)
  expect bottom.any(is_azure) and not bottom.any(is_amber)
  expect trunk.any(is_amber) and trunk.any(is_azure)
  expect visitor.scan(70, 42, 8).all(color => brightness(color) > 90)

  // The blender has a striped ring, and the forwarder has a white arrow.
  ring = visitor.scan(50, 38.7, 4)
  expect ring.any(is_amber) and ring.any(is_azure)
  expect brightness(visitor.color(102, 42)) > 200 and brightness(visitor.color(102, 44)) < 60
}

test "the city has a river, and the sources and stadiums are lit" {
  set_time_limit(8m)
  visitor = arrive()
  visitor.look()
  (river, town) = (visitor.color(76, 8), visitor.color(40, 78))
  expect river.b > 40 and river.b > 2 * river.r
  expect 5 < brightness(town) < 45
  expect is_amber(visitor.color(14.5, 12.5)) and is_azure(visitor.color(14.5, 71.5))

  // By the end of a show, the whole crowd holds up lights.
  wait(21s)
  visitor.look()
  stands = visitor.scan(138, 45.35, 24)
  expect stands.any(color => color.r > color.b + 30) and stands.any(color => color.b > color.r + 50)
}

test "a tap makes the blender forward, and a queue piles up round it" {
  set_time_limit(8m)
  visitor = arrive()
  visitor.look()
  expect not visitor.scan(49, 35.8, 6).any(is_amber)

  visitor.tap(52, 42)
  wait(10s)
  visitor.look()
  expect visitor.scan(49, 35.8, 6).any(color => is_amber(color) or is_azure(color))
  expect not visitor.scan(50, 38.7, 4).any(is_amber)
}

test "a link is sketched while it's dragged, carries beads once it's drawn, and can be cut" {
  set_time_limit(8m)
  visitor = arrive()
  visitor.point(27, 62)
  visitor.tab.pointer_down()
  visitor.point(83, 76)
  visitor.look()
  ring = visitor.color(88.2, 76)
  expect ring.g > 180 and ring.g > ring.r + 60

  visitor.tab.pointer_up()
  visitor.drag(83, 76, 112, 76)
  wait(6s)
  visitor.look()
  expect visitor.scan(92, 76.5, 8).any(is_azure)

  visitor.drag(96, 70, 96, 82)
  visitor.look()
  expect visitor.scan(92, 76, 8).all(color => brightness(color) < 70)
}

test "a tap on a link gives it a second lane, and a refused link says why" {
  set_time_limit(8m)
  visitor = arrive()
  visitor.tap(80, 22)
  visitor.drag(27, 22, 128, 22)
  expect visitor.tab.is_visible("Those two are joined already.")
  wait(4s)
  visitor.look()
  expect visitor.scan(70, 19.9, 8).any(is_amber) and visitor.scan(70, 24.1, 8).any(is_amber)
}

// In beat 31, North undoes Azure's 14th tile with Amber's. Both are in column 4 and row 6.
test "a thread runs to a tile from the one that undid it, and a frame flashes round it" {
  set_time_limit(8m)
  visitor = arrive()
  visitor.tab.click("One beat")
  visitor.look()
  expect brightness(visitor.color(152.6, 19.03)) > 220
  expect visitor.color(161.62, 21.5).r > 140

  for _ in 0..2 { visitor.tab.click("One beat") }
  visitor.look()
  expect brightness(visitor.color(152.6, 19.03)) < 190
  expect visitor.color(161.62, 21.5).r < 100
}

test "full screens let off fireworks" {
  set_time_limit(8m)
  visitor = arrive()
  wait(19s)
  visitor.look()
  expect visitor.scan(70, 14, 45).all(color => brightness(color) < 90)

  wait(4s)
  visitor.look()
  expect visitor.scan(70, 14, 45).count(color => brightness(color) > 90) >= 3
}

test "a blend of three pictures has three colors" {
  set_time_limit(8m)
  var visitor = arrive(width: 1200, height: 760)
  visitor.choose(:three_in_one)
  visitor.tab.click("Show me")
  wait(6s)
  visitor.look()
  trunk = visitor.scan(80, 62.6, 16)
  expect trunk.any(is_amber) and trunk.any(is_azure)
  expect trunk.any(color => color.r > 190 and color.g < 110 and color.b > 120)
}

test "the show carries on after the GPU is lost" {
  set_time_limit(8m)
  visitor = arrive()
  visitor.tap(52, 42)
  visitor.tab.lose_gpu(missing_for: 1s)
  wait(6s)
  visitor.look()
  expect is_near(visitor.color(135.3, 9.5), gold)
  expect visitor.figures() == ["145 beats", "145 beats"]
}

test "a browser with no GPU is told so" {
  expect open_tab("/").is_visible("This page needs a browser that has WebGPU.")
}

test "random clicks and keys break nothing" {
  set_time_limit(8m)
  arrive().tab.run_random_steps(30)
}

// These are the fox's right eye and the fur beside it, which would swap if x and y were mixed up.
test "a tile's pixels are the right way round, and a missing tile has only a haze" {
  set_time_limit(8m)
  visitor = arrive(width: 1300, height: 800)
  wait(8s)
  visitor.look()
  expect is_near(visitor.color(144.68, 17.6), 0x17142e)
  expect is_near(visitor.color(145.4, 16.8), 0xf47a3c)
  haze = visitor.color(135.3, 11.5)
  expect haze.r > haze.b + 20 and brightness(haze) < 110
}

// The top link has 14 stretches of 7.2 units, and a step pauses halfway through a beat.
test "a bead is halfway along its stretch halfway through a beat" {
  set_time_limit(8m)
  visitor = arrive()
  visitor.tab.click("One beat")
  visitor.look()
  expect is_amber(visitor.color(73.9, 22.6)) and not is_amber(visitor.color(70.3, 22.6))
}

// Ten frames of a tenth of a beat each add up to a hair less than 1. By then the first bead has all
// but crossed the top link's third stretch, which runs from 41.4 to 48.6.
test "a bead doesn't jump back in the last instant of a beat" {
  set_time_limit(8m)
  visitor = arrive()
  tab = visitor.tab
  tab.set_frame_rate(25)
  tab.click("Pause")
  tab.click("Reset")
  wait(200ms)
  tab.click("Play")
  wait(1600ms)
  tab.click("Pause")
  tab.set_frame_rate(10)
  visitor.look()
  expect visitor.facts()[0] == "Beat 3"
  expect is_amber(visitor.color(48.6, 22.6))
}

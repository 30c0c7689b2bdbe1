// These read the canvas itself, so they cover all that lies between the rules and the GPU.
import shading { Vec2, vec2 }
import test_tabs { TestColor, css }
import ../layout { Rect }
import ../pictures/gallery
import ../pictures/paint { Ink }
import ../rules/bits { Bits }
import ../scenes { Scene }
import ../visitor { Visitor, arrive, brightness, is_amber, is_near }

with test_tabs

// A ghost's cell that has no tile.
const empty_pane = 0x1d2132

// The brightest point of a tile where four pixels of one ink meet, so that the canvas has just that
// ink there. It's measured in tiles.
fn even_spot(tile: Bits) -> (Vec2, Int) {
  var spots = List<(Vec2, Int)>()
  for y in 1..8 {
    for x in 1..8 {
      ink = gallery.ink_at(tile, x, y)
      others = [(x - 1, y), (x, y - 1), (x - 1, y - 1)]
      if others.all(other => gallery.ink_at(tile, other.0, other.1) == ink) {
        spots.push((vec2(F32(x), F32(y)) / 8, Int(Ink.all[ink].hex)))
      }
    }
  }

  spots.max_by(((_, hex)) => hex / 65536 + hex / 256 % 256 + hex % 256)
    else panic("the tile has no even spot")
}

fn color_in(visitor: Visitor, mosaic: Rect, tile: Int, within: Vec2) -> TestColor {
  (column, row) = gallery.cell_of(tile)
  at = mosaic.center + mosaic.half * ((vec2(F32(column), F32(row)) + within) / 4 - 1)
  visitor.color(at.x, at.y)
}

// The relay starts to blend in beat 30. In beat 50 every link into a stadium is cut, and four beats
// later no thread lies over the tiles.
fn cut_off_show() -> Show {
  var plan = Scene.three_in_one.plan()
  var expected = Show(plan, number: 1)
  expected.skip(30)
  plan.toggle(6)
  expected.rewire(plan)
  expected.skip(20)
  while plan.wires.find_where(wire => wire.to < 6) is some(index) { plan.cut(index) }
  expected.rewire(plan)
  expected
}

test "every cell of every mosaic and ghost has what its screen had when it was cut off" {
  set_time_limit(8m)
  var visitor = arrive(width: 1500, height: 950)
  visitor.tab.click("Pause")
  visitor.choose(:three_in_one)
  visitor.switch_relay(1)
  visitor.step(20)
  visitor.look()
  visitor.drag(160, 4, 160, 120)
  visitor.step(4)
  visitor.look()

  expected = cut_off_show()
  layout = Layout(expected.plan, vec2(1500, 800))
  for screen in expected.plan.screens() {
    for tile, at_source in expected.race.coded.tiles {
      (spot, hex) = even_spot(at_source)
      color = color_in(visitor, layout.mosaic(screen, tile / 64, false), tile, spot)
      expect is_near(color, hex) == (expected.race.coded.shown(screen.id, tile) is not none)

      gray = color_in(visitor, layout.mosaic(screen, tile / 64, true), tile, vec2(0.5, 0.5))
      expect is_near(gray, empty_pane) == (expected.race.ghost.shown(screen.id, tile) is none)
    }
  }
}

test "a tile isn't on the canvas in the beat before it's solved, and is in that beat" {
  set_time_limit(8m)
  var visitor = arrive(width: 1500, height: 950)
  visitor.tab.click("Pause")
  visitor.choose(:open_city)
  var expected = Show(Scene.open_city.plan(), number: 1)
  expected.skip(30)
  before = copy expected.race.coded
  expected.beat()

  // North gets a tile of Amber's and undoes one of Azure's, and South gets one of Rose's.
  layout = Layout(expected.plan, vec2(1500, 800))
  var due = List<(Rect, Int)>()
  for screen in expected.plan.screens() {
    for tile in 0..192 {
      if before.shown(screen.id, tile) != expected.race.coded.shown(screen.id, tile) {
        due.push((layout.mosaic(screen, tile / 64, false), tile))
      }
    }
  }

  expect due.map(((_, tile)) => tile / 64) == [0, 1, 2]
  for is_solved in [false, true] {
    visitor.look()
    for (mosaic, tile) in due {
      (spot, hex) = even_spot(before.tiles[tile])
      expect is_near(color_in(visitor, mosaic, tile, spot), hex) == is_solved
    }

    visitor.step(1)
  }
}

// The top link has 14 stretches of 7.2 units, and its lanes are 3.3 apart, except within 9 units of
// an end, where they draw together.
test "a link of three lanes has three cables, and a bead on each in every stretch" {
  set_time_limit(2m)
  visitor = arrive()
  visitor.tab.click("Pause")
  visitor.tab.click("Reset")
  visitor.look()
  for _ in 0..2 { visitor.tap(80, 22) }
  visitor.step(14)
  visitor.point(80, 8)
  visitor.look()
  lanes: [F32; 3] = [18.7, 22, 25.3]
  for y in lanes {
    for stretch in 1..13 {
      x = 27 + F32(stretch) * 101 / 14
      expect is_amber(visitor.color(x + 3.6, y + 0.6)) and not is_amber(visitor.color(x, y + 0.6))
      if stretch > 1 { expect brightness(visitor.color(x, y)) > 90 }
    }
  }
}

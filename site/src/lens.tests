import test_tabs { css, wait }
import ./visitor { Visitor, are_apart, arrive, arrive_paused }

with test_tabs

test "pointing at a tile opens the lens, inside the window" {
  set_time_limit(2m)
  visitor = arrive()
  tab = visitor.tab
  tab.click("Pause")
  wait(200ms)
  visitor.point(152, 9)
  expect tab.texts(css(".swatch small")) == ["blend", "Amber 1", "Azure 1"]
  expect tab.attribute(css(".swatch:last-child rect:first-child"), "fill") == "rgb(69 176 247)"
  box = tab.bounding_box(css(".lens"))
  expect box.x + box.width <= 900 and box.y >= 0

  visitor.point(80, 32)
  expect tab.count(css(".lens")) == 0
}

test "the lens says whether a tile is at its source, and whether the ghost has it" {
  set_time_limit(2m)
  visitor = arrive_paused(:butterfly)
  tiles: List<(F32, F32, Text, Text)> = [
    (7, 14.5, "Amber 1", "This is the tile at its source."),
    (138, 26, "Amber 1", "Plain forwarding has brought this tile."),
    (138, 27.4, "Amber 49", "Plain forwarding hasn't brought this tile."),
  ]

  for (x, y, name, caption) in tiles {
    visitor.point(x, y)
    expect visitor.tab.texts(css(".swatch small, .lens p")) == [name, caption]
  }
}

test "a long press looks at a link without widening it" {
  set_time_limit(2m)
  var visitor = arrive()
  tab = visitor.tab
  visitor.choose(:missing_key)
  wait(200ms)
  visitor.point(77, 42)
  tab.pointer_down()
  wait(1s)
  expect tab.is_visible("2 tiles share a packet the size of one.")
  tab.pointer_up()
  expect tab.is_visible("16 km of cable left")

  visitor.tap(77, 42)
  expect tab.is_visible("9 km of cable left")
}

// As beat 30 starts, Amber's 24th tile is a bead of radius 1.35 at (70.3, 22).
test "the lens names the same packet on both halves of a bead" {
  set_time_limit(2m)
  visitor = arrive()
  visitor.tab.click("Pause")
  wait(200ms)
  for x in [F32(71.1), 69.5] {
    visitor.point(x, 22)
    expect visitor.tab.texts(css(".swatch small")) == ["Amber 24"]
  }
}

// The first bead of a pile lies just to the right of its relay, where a tap would switch that.
test "a long press looks at a waiting bead without switching its relay" {
  set_time_limit(2m)
  visitor = arrive(has_touch: true)
  tab = visitor.tab
  wait(200ms)
  visitor.switch_relay(1)
  wait(4s)
  tab.click("Pause")
  visitor.finger_down(1, 57.4, 42)
  wait(1s)
  expect tab.is_visible("This packet has one tile.")
  tab.finger_up()
  expect visitor.relay_labels() == ["forwards · 10 waiting", "forwards"]
}

// Resting on a stadium's tile outlines just these, and the lens hides none of them.
fn expect_outlines(visitor: Visitor, stadium: Int, rested_on: Int, expected: [Int]) {
  (layout, screen) = (visitor.layout(), copy visitor.scene.plan().site(stadium))
  spot = layout.turn(layout.cell(screen, rested_on).center)
  visitor.point(spot.x, spot.y)
  wait(200ms)
  expect visitor.tab.count(css(".outline")) == expected.size
  for at, tile in expected {
    (outline, cell) = (visitor.boxes(".outline")[at], visitor.in_window(layout.cell(screen, tile)))
    expect (outline.center - cell.center).length() + (outline.half - cell.half).length() < 0.2
    expect are_apart(outline, visitor.boxes(".lens")[0])
  }
}

test "in Missing key, South's Amber 1 outlines just Azure 1, and shows the bits of neither" {
  set_time_limit(4m)
  visitor = arrive_paused(:missing_key)
  tab = visitor.tab
  expect_outlines(visitor, 3, 0, [64])
  expect tab.is_visible("Given this tile, it could work out 1 other.")
  expect tab.texts(css(".swatch:has(svg) small")) == ["blend"]
  expect tab.texts(css(".swatch:has(.unknown) small")) == ["Azure 1", "Amber 1"]

  // No packet has brought Amber 64, and North has Amber 1 already.
  expect_outlines(visitor, 3, 63, [])
  expect tab.is_visible("Given this tile, it could work out 0 others.")
  expect_outlines(visitor, 2, 0, [])
  expect tab.texts(css(".lens p")) == ["This tile came by itself."]
}

test "in No news, any of North's first tiles outlines the other two, with or without a report" {
  set_time_limit(4m)
  (width, height) = each((900, 600), (390, 844), (844, 390))
  visitor = arrive_paused(:no_news, width: width, height: height)
  expect_outlines(visitor, 3, 0, [64, 128])
  expect visitor.tab.is_visible("Given this tile, it could work out 2 others.")
  visitor.ask("North")
  expect_outlines(visitor, 3, 128, [0, 64])
}

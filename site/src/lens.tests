import test_tabs { css, wait }
import ./visitor { arrive }

with test_tabs

test "pointing at a tile opens the lens, inside the window" {
  set_time_limit(2m)
  visitor = arrive()
  tab = visitor.tab
  tab.click("Pause")
  wait(200ms)
  visitor.point(152, 9)
  expect tab.texts(css(".swatch small")) == ["blend", "Amber 1", "Azure 1"]
  expect tab.attribute(css(".swatch:last-child rect:first-child"), "fill") == "rgb(69 176 247)"
  box = tab.bounding_box(css(".lens"))
  expect box.x + box.width <= 900 and box.y >= 0

  visitor.point(80, 32)
  expect tab.count(css(".lens")) == 0
}

test "a long press looks at a link without widening it" {
  set_time_limit(2m)
  var visitor = arrive()
  tab = visitor.tab
  visitor.choose(:missing_key)
  wait(200ms)
  visitor.point(77, 42)
  tab.pointer_down()
  wait(1s)
  expect tab.is_visible("2 tiles share a packet the size of one.")
  tab.pointer_up()
  expect tab.is_visible("16 km of cable left")

  visitor.tap(77, 42)
  expect tab.is_visible("9 km of cable left")
}

// As beat 30 starts, Amber's 24th tile is a bead of radius 1.35 at (70.3, 22).
test "the lens names the same packet on both halves of a bead" {
  set_time_limit(2m)
  visitor = arrive()
  visitor.tab.click("Pause")
  wait(200ms)
  for x in [F32(71.1), 69.5] {
    visitor.point(x, 22)
    expect visitor.tab.texts(css(".swatch small")) == ["Amber 24"]
  }
}

// The first bead of a pile lies just to the right of its relay, where a tap would switch that.
test "a long press looks at a waiting bead without switching its relay" {
  set_time_limit(2m)
  visitor = arrive(has_touch: true)
  tab = visitor.tab
  wait(200ms)
  tab.click("Relay 1 blends")
  wait(4s)
  tab.click("Pause")
  visitor.finger_down(1, 57.4, 42)
  wait(1s)
  expect tab.is_visible("This packet has one tile.")
  tab.finger_up()
  expect tab.texts(css(".relay")) == ["forwards · 10 waiting", "forwards"]
}

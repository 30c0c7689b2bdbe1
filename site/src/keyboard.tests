import test_tabs { css, wait }
import ./visitor { Visitor, arrive, arrive_paused }

with test_tabs

// The cursor starts at Amber's socket, and with Shift it moves 10 units at a time.
test "a puzzle that needs a new link can be solved by keyboard" {
  set_time_limit(2m)
  var visitor = arrive()
  tab = visitor.tab
  visitor.choose(:missing_key)
  wait(200ms)
  for _ in 0..2 {
    if not tab.is_focused(css("canvas")) { tab.press("tab") }
  }

  for _ in 0..4 { tab.press("shift+down") }
  tab.press("space")
  for _ in 0..10 { tab.press("shift+right") }
  tab.press("space")
  expect tab.is_visible("Goal met")
}

// The lens, the relays and the cable that's left.
fn outcome(visitor: Visitor) -> List<Text> {
  visitor.tab.texts(css(".swatch small, .relay, .facts span"))
}

// Each gesture runs from one point to another, and is a tap if they're the same. In turn they
// switch a relay, widen a link, join two sites, plant a relay, cut a link and look at a tile.
test "the keyboard does just what the pointer does, in every kind of gesture" {
  set_time_limit(4m)
  var visitor = arrive()
  tab = visitor.tab
  tab.click("Pause")
  visitor.choose(:two_rides)
  tab.click("Reset")
  visitor.step(30)
  wait(200ms)
  gestures = [
    (67, 42, 67, 42), (99, 42, 99, 42), (27, 22, 67, 42), (27, 102, 59, 112), (99, 36, 99, 48),
    (179, 10, 179, 10),
  ]

  var by_pointer = List<List<Text>>()
  for (x, y, to_x, to_y) in gestures {
    visitor.drag(F32(x), F32(y), F32(to_x), F32(to_y))
    expect not by_pointer.has(outcome(visitor))
    by_pointer.push(outcome(visitor))
  }

  tab.click("Reset")
  visitor.step(30)
  tab.focus(css("canvas"))
  var last = (27, 22)
  for at, (x, y, to_x, to_y) in gestures {
    visitor.steer(x - last.0, y - last.1)
    if (x, y) == (to_x, to_y) {
      tab.press("enter")
    } else {
      tab.press("space")
      visitor.steer(to_x - x, to_y - y)
      tab.press("space")
    }

    last = (to_x, to_y)
    expect outcome(visitor) == by_pointer[at]
  }
}

test "a drag by keyboard is given up by Escape, by leaving the map, or by taking the mouse" {
  set_time_limit(2m)
  visitor = arrive()
  tab = visitor.tab
  wait(200ms)
  tab.focus(css("canvas"))
  visitor.steer(44, -6)
  for way in ["escape", "tab", "mouse", "none"] {
    tab.press("space")
    visitor.steer(0, 12)
    expect tab.count(css(".cursor")) == 1
    if way == "mouse" { visitor.point(71, 30) } else if way != "none" { tab.press(way) }
    tab.focus(css("canvas"))
    tab.press("enter")
    expect (visitor.figures()[0] == "never fills") == (way == "none")
    visitor.steer(0, -12)
  }
}

test "the cursor stays on the map" {
  set_time_limit(2m)
  visitor = arrive()
  wait(200ms)
  visitor.tab.focus(css("canvas"))
  visitor.steer(-60, -60)
  visitor.steer(0, 12)
  expect visitor.tab.texts(css(".swatch small")) == ["Amber 1"]
}

test "Escape and the arrows leave a swipe by mouse alone" {
  set_time_limit(2m)
  visitor = arrive_paused(:butterfly, width: 1280, height: 720)
  tab = visitor.tab
  visitor.point(80, 10)
  tab.pointer_down()
  visitor.point(80, 30)
  for key in ["escape", "right"] { tab.press(key) }
  expect tab.is_focused(css("canvas")) and tab.count(css(".cursor")) == 0

  tab.pointer_up()
  expect visitor.links() == [(1, 3), (0, 4), (1, 4), (4, 5), (5, 2), (5, 3)]
  expect visitor.figures() == ["never fills", "145 beats"]
}

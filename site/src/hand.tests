import test_tabs { css, wait }
import ./visitor { Visitor, arrive, arrive_paused, brightness }

with test_tabs

test "a relay is ringed under the pointer, and a link turns red under a swipe" {
  set_time_limit(2m)
  visitor = arrive()
  visitor.point(102, 42)
  visitor.look()
  expect brightness(visitor.color(102, 36.8)) > 150

  visitor.point(80, 10)
  visitor.tab.pointer_down()
  visitor.point(80, 30)
  visitor.look()
  outline = visitor.color(60, 19.35)
  expect outline.r > 180 and outline.g < 110
  expect brightness(visitor.color(102, 36.8)) < 90
}

test "a link from a stadium, into a source or between joined sites is refused, and says why" {
  set_time_limit(2m)
  visitor = arrive_paused(:butterfly)
  refusals: List<(F32, F32, F32, F32, Text)> = [
    (128, 22, 100, 8, "A stadium only receives. Start from a source or a relay."),
    (27, 22, 27, 62, "A source only sends. End at a relay or a stadium."),
    (102, 42, 52, 42, "Those two are joined already."),
  ]

  for (x, y, to_x, to_y, reason) in refusals {
    visitor.drag(x, y, to_x, to_y)
    expect visitor.tab.is_visible(reason)
  }

  expect visitor.figures() == ["81 beats", "145 beats"]
  expect visitor.tab.stored_keys(:local) == []
}

// The cursor starts at Amber's socket, and with Shift it moves 10 units at a time.
test "a puzzle that needs a new link can be solved by keyboard" {
  set_time_limit(2m)
  var visitor = arrive()
  tab = visitor.tab
  visitor.choose(:missing_key)
  wait(200ms)
  for _ in 0..2 {
    if not tab.is_focused(css("canvas")) { tab.press("tab") }
  }

  for _ in 0..4 { tab.press("shift+down") }
  tab.press("space")
  for _ in 0..10 { tab.press("shift+right") }
  tab.press("space")
  expect tab.is_visible("Goal met")
}

// The lens, the relays and the cable that's left.
fn outcome(visitor: Visitor) -> List<Text> {
  visitor.tab.texts(css(".swatch small, .relay, .facts span"))
}

// Each gesture runs from one point to another, and is a tap if they're the same. In turn they
// switch a relay, widen a link, join two sites, plant a relay, cut a link and look at a tile.
test "the keyboard does just what the pointer does, in every kind of gesture" {
  set_time_limit(4m)
  var visitor = arrive()
  tab = visitor.tab
  tab.click("Pause")
  visitor.choose(:two_rides)
  tab.click("Reset")
  visitor.step(30)
  wait(200ms)
  gestures = [
    (67, 42, 67, 42), (99, 42, 99, 42), (27, 22, 67, 42), (27, 102, 59, 112), (99, 36, 99, 48),
    (179, 10, 179, 10),
  ]

  var by_pointer = List<List<Text>>()
  for (x, y, to_x, to_y) in gestures {
    visitor.drag(F32(x), F32(y), F32(to_x), F32(to_y))
    expect not by_pointer.has(outcome(visitor))
    by_pointer.push(outcome(visitor))
  }

  tab.click("Reset")
  visitor.step(30)
  tab.focus(css("canvas"))
  var last = (27, 22)
  for at, (x, y, to_x, to_y) in gestures {
    visitor.steer(x - last.0, y - last.1)
    if (x, y) == (to_x, to_y) {
      tab.press("enter")
    } else {
      tab.press("space")
      visitor.steer(to_x - x, to_y - y)
      tab.press("space")
    }

    last = (to_x, to_y)
    expect outcome(visitor) == by_pointer[at]
  }
}

test "a drag by keyboard is given up by Escape, by leaving the map, or by taking the mouse" {
  set_time_limit(2m)
  visitor = arrive()
  tab = visitor.tab
  wait(200ms)
  tab.focus(css("canvas"))
  visitor.steer(44, -6)
  for way in ["escape", "tab", "mouse", "none"] {
    tab.press("space")
    visitor.steer(0, 12)
    expect tab.count(css(".cursor")) == 1
    if way == "mouse" { visitor.point(71, 30) } else if way != "none" { tab.press(way) }
    tab.focus(css("canvas"))
    tab.press("enter")
    expect (visitor.figures()[0] == "never fills") == (way == "none")
    visitor.steer(0, -12)
  }
}

// The middle of Amber's link to North is at (77, 22), and a relay's preview is a ring of radius
// 5.2.
test "a drag that ends on a link plants no relay and says why, by pointer or by keyboard" {
  set_time_limit(4m)
  by_keyboard = each(false, true)
  visitor = arrive()
  tab = visitor.tab
  tab.click("Pause")
  wait(200ms)
  tab.focus(css("canvas"))
  for y in [22, 32] {
    if by_keyboard {
      if y == 22 { tab.press("enter") } else { visitor.steer(-50, 0) }
      tab.press("space")
      visitor.steer(50, y - 22)
    } else {
      visitor.point(27, 22)
      tab.pointer_down()
      visitor.point(77, F32(y))
    }

    visitor.look()
    ring = visitor.color(77, F32(y) - 5.2)
    expect (max(ring.r, ring.g) > 150) == (y == 32)
    if by_keyboard { tab.press("space") } else { tab.pointer_up() }
    if y == 22 {
      expect visitor.relay_labels().size == 2 and visitor.saved_text() is none
      expect tab.is_visible("A relay can't stand on a link. Let go on open ground.")
      expect visitor.figures() == ["81 beats", "145 beats"]
    }
  }

  expect tab.count(css(".relay")) == 3
}

test "the cursor stays on the map" {
  set_time_limit(2m)
  visitor = arrive()
  wait(200ms)
  visitor.tab.focus(css("canvas"))
  visitor.steer(-60, -60)
  visitor.steer(0, 12)
  expect visitor.tab.texts(css(".swatch small")) == ["Amber 1"]
}

test "Escape and the arrows leave a swipe by mouse alone" {
  set_time_limit(2m)
  visitor = arrive_paused(:butterfly, width: 1280, height: 720)
  tab = visitor.tab
  visitor.point(80, 10)
  tab.pointer_down()
  visitor.point(80, 30)
  for key in ["escape", "right"] { tab.press(key) }
  expect tab.is_focused(css("canvas")) and tab.count(css(".cursor")) == 0

  tab.pointer_up()
  expect visitor.links() == [(1, 3), (0, 4), (1, 4), (4, 5), (5, 2), (5, 3)]
  expect visitor.figures() == ["never fills", "145 beats"]
}

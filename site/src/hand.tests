import test_tabs { css, wait }
import ./visitor { arrive, arrive_paused, brightness }

with test_tabs

test "a relay is ringed under the pointer, and a link turns red under a swipe" {
  set_time_limit(2m)
  visitor = arrive()
  visitor.point(102, 42)
  visitor.look()
  expect brightness(visitor.color(102, 36.8)) > 150

  visitor.point(80, 10)
  visitor.tab.pointer_down()
  visitor.point(80, 30)
  visitor.look()
  outline = visitor.color(60, 19.35)
  expect outline.r > 180 and outline.g < 110
  expect brightness(visitor.color(102, 36.8)) < 90
}

test "a link from a stadium, into a source or between joined sites is refused, and says why" {
  set_time_limit(2m)
  visitor = arrive_paused(:butterfly)
  refusals: List<(F32, F32, F32, F32, Text)> = [
    (128, 22, 100, 8, "A stadium only receives. Start from a source or a relay."),
    (27, 22, 27, 62, "A source only sends. End at a relay or a stadium."),
    (102, 42, 52, 42, "Those two are joined already."),
  ]

  for (x, y, to_x, to_y, reason) in refusals {
    visitor.drag(x, y, to_x, to_y)
    expect visitor.tab.is_visible(reason)
  }

  expect visitor.figures() == ["81 beats", "145 beats"]
  expect visitor.tab.stored_keys(:local) == []
}

// The middle of Amber's link to North is at (77, 22), and a relay's preview is a ring of radius
// 5.2.
test "a drag that ends on a link plants no relay and says why, by pointer or by keyboard" {
  set_time_limit(4m)
  by_keyboard = each(false, true)
  visitor = arrive()
  tab = visitor.tab
  tab.click("Pause")
  wait(200ms)
  tab.focus(css("canvas"))
  for y in [22, 32] {
    if by_keyboard {
      if y == 22 { tab.press("enter") } else { visitor.steer(-50, 0) }
      tab.press("space")
      visitor.steer(50, y - 22)
    } else {
      visitor.point(27, 22)
      tab.pointer_down()
      visitor.point(77, F32(y))
    }

    visitor.look()
    ring = visitor.color(77, F32(y) - 5.2)
    expect (max(ring.r, ring.g) > 150) == (y == 32)
    if by_keyboard { tab.press("space") } else { tab.pointer_up() }
    if y == 22 {
      expect visitor.relay_labels().size == 2 and visitor.saved_text() is none
      expect tab.is_visible("A relay can't stand on a link. Let go on open ground.")
      expect visitor.figures() == ["81 beats", "145 beats"]
    }
  }

  expect tab.count(css(".relay")) == 3
}

import test_tabs { css, wait }
import ./visitor { arrive, brightness }

with test_tabs

test "a relay is ringed under the pointer, and a link turns red under a swipe" {
  set_time_limit(2m)
  visitor = arrive()
  visitor.point(102, 42)
  visitor.look()
  expect brightness(visitor.color(102, 36.8)) > 150

  visitor.point(80, 10)
  visitor.tab.pointer_down()
  visitor.point(80, 30)
  visitor.look()
  outline = visitor.color(60, 19.35)
  expect outline.r > 180 and outline.g < 110
  expect brightness(visitor.color(102, 36.8)) < 90
}

test "a second finger doesn't disturb the first" {
  set_time_limit(2m)
  visitor = arrive(has_touch: true)
  wait(200ms)
  visitor.finger_down(1, 52, 42)
  visitor.finger_down(2, 102, 42)
  visitor.tab.finger_up(finger: 2)
  expect visitor.tab.texts(css(".relay")) == ["blends", "forwards"]
  visitor.tab.finger_up(finger: 1)
  expect visitor.tab.texts(css(".relay")) == ["forwards", "forwards"]
}

// The cursor starts at Amber's socket, and with Shift it moves 10 units at a time.
test "a puzzle that needs a new link can be solved by keyboard" {
  set_time_limit(2m)
  var visitor = arrive()
  tab = visitor.tab
  visitor.choose(:missing_key)
  wait(200ms)
  for _ in 0..2 {
    if not tab.is_focused(css("canvas")) { tab.press("tab") }
  }

  for _ in 0..4 { tab.press("shift+down") }
  tab.press("space")
  for _ in 0..10 { tab.press("shift+right") }
  tab.press("space")
  expect tab.is_visible("Goal met")
}

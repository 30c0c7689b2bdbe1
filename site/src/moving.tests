// Moving a relay, as a learner does it on the page.
import shading { vec2 }
import test_tabs { css, wait }
import ./rules/plan { Spot }
import ./rules/samples { crowded_city }
import ./scenes { Scene }
import ./visitor { Visitor, arrive_paused, arrive_with_map, brightness }

with test_tabs

fn is_carrying(visitor: Visitor) -> Bool { visitor.tab.count(css("canvas.carrying")) == 1 }

// Where the planted relays are in the saved map.
fn planted(visitor: Visitor) -> List<(Int, Int)> {
  plan = visitor.saved_map()
  plan.sites.filter(site => plan.is_planted(site.id)).map(site => (Int(site.at.x), Int(site.at.y)))
}

// Rose 1 to 4 are on their way to Relay 5, at (55, 114).
fn rose_to_relay(width: Int = 900, height: Int = 600, has_touch: Bool = false) -> Visitor {
  visitor = arrive_paused(:open_city, width: width, height: height, has_touch: has_touch)
  visitor.drag(27, 102, 55, 114)
  visitor.step(4)
  visitor
}

// What the lens names in the middle of each of these stretches of Rose's link to Relay 5.
fn beads_at(visitor: Visitor, relay_x: F32, length: F32, crossed: [F32]) -> List<Text> {
  crossed.flat_map(count => {
    at = vec2(27, 102).mix(vec2(relay_x, 114), (count + 0.5) / length)
    visitor.point(at.x, at.y)
    visitor.tab.texts(css(".swatch small"))
  })
}

// Rose 1 is under the relay, where the lens doesn't look. show.tests follows it.
fn expect_not_moved(visitor: Visitor) {
  expect planted(visitor) == [(55, 114)] and visitor.tab.is_visible("Beat 34")
  expect beads_at(visitor, 55, 4, [0, 1, 2]) == ["Rose 4", "Rose 3", "Rose 2"]
}

fn expect_moved(visitor: Visitor) {
  expect planted(visitor) == [(83, 114)] and visitor.tab.is_visible("Beat 34")
  expect beads_at(visitor, 83, 8, [0, 2, 4, 6]) == ["Rose 4", "Rose 3", "Rose 2", "Rose 1"]
}

test "a planted relay lifts after 0.6 seconds, and the map changes only when it's set down" {
  set_time_limit(4m)
  visitor = rose_to_relay()
  expect_not_moved(visitor)
  visitor.point(55, 114)
  visitor.tab.pointer_down()
  wait(590ms)
  expect not is_carrying(visitor)
  wait(20ms)
  expect is_carrying(visitor)

  visitor.point(83, 114)
  wait(200ms)
  expect planted(visitor) == [(55, 114)]
  visitor.tab.pointer_up()
  expect not is_carrying(visitor)
  expect_moved(visitor)
}

// The ring's radius is 32 pixels, and an arrow is at the middle of a relay that forwards.
test "a lifted relay is drawn at the pointer, in a ring that says whether it can go there" {
  set_time_limit(4m)
  visitor = rose_to_relay()
  radius = 32 / visitor.layout().pixels_per_unit()
  visitor.point(55, 114)
  visitor.look()
  expect brightness(visitor.color(55 + radius, 114)) < 90

  visitor.hold(55, 114)
  visitor.look()
  expect brightness(visitor.color(55 + radius, 114)) > 150

  for (y, is_allowed) in [(114, true), (90, false)] {
    visitor.point(100, F32(y))
    visitor.look()
    ring = visitor.color(100, F32(y) - radius)
    expect (ring.g > ring.r + 60) == is_allowed and (ring.r > ring.g + 60) == not is_allowed
    expect brightness(visitor.color(100, F32(y))) > 150
  }
}

test "a finger can move a relay on a phone, unless a second finger puts it back" {
  set_time_limit(4m)
  visitor = rose_to_relay(width: 390, height: 844, has_touch: true)
  visitor.finger_down(1, 55, 114)
  visitor.finger_move(1, 56, 115)

  // The second finger comes before the relay lifts, or after, or not at all.
  second = each("before", "after", "never")
  for moment in ["before", "after"] {
    wait(400ms)
    if moment == second {
      expect is_carrying(visitor) == (moment == "after")
      visitor.finger_down(2, 100, 70)
      visitor.tab.finger_up(finger: 2)
    }
  }

  expect is_carrying(visitor) == (second == "never")
  visitor.finger_move(1, 83, 114)
  visitor.tab.finger_up(finger: 1)
  if second == "never" { expect_moved(visitor) } else { expect_not_moved(visitor) }
}

test "a quicker tap or drag does what it did, and a scene's own relay never lifts" {
  set_time_limit(4m)
  visitor = rose_to_relay()
  tab = visitor.tab
  visitor.hold(55, 114)
  tab.pointer_up()
  expect tab.attribute("Relay 5 blends", "aria-pressed") == "false"
  expect_not_moved(visitor)
  visitor.tap(55, 114)
  expect tab.attribute("Relay 5 blends", "aria-pressed") == "true"

  // A drag that has set out doesn't lift it, however long it takes.
  visitor.point(55, 114)
  tab.pointer_down()
  visitor.point(172, 102)
  wait(1s)
  tab.pointer_up()
  visitor.hold(66, 86)
  expect not is_carrying(visitor)
  visitor.point(100, 70)
  tab.pointer_up()

  var expected = Scene.open_city.plan()
  expected.extend(2, Spot { x: 55, y: 114 })
  expected.toggle(10)
  expected.connect(10, 5)
  expected.extend(7, Spot { x: 100, y: 70 })
  expect visitor.has_saved(expected)
  expect tab.attribute("Relay 6 blends", "aria-pressed") == "false"
}

test "the score, an open report and the saved map follow a move" {
  set_time_limit(4m)
  var visitor = arrive_paused(:no_news)
  visitor.drag(27, 62, 62, 80)
  visitor.drag(62, 80, 70, 62)
  expect visitor.score()[..4] == ["88 beats", "150 beats", "Beat 30", "5 km of cable left"]

  visitor.ask("North")
  visitor.hold_and_drag(62, 80, 45, 74)
  for reloads in [false, true] {
    if reloads {
      visitor.tab.reload()
      visitor.tab.click("Pause")
      visitor.choose(:no_news)
      visitor.ask("North")
    }

    expect visitor.score()[..4] == ["86 beats", "150 beats", "Beat 30", "7 km of cable left"]
    expect visitor.tab.texts(css(".outlook b"))[0] == "fills it in beat 86"
    expect planted(visitor) == [(45, 74)] and visitor.tab.is_visible("#4 forwards")
  }
}

// Relay 3 is at (77, 62), between Azure and South.
fn key_by_relay() -> Visitor {
  visitor = arrive_paused(:missing_key)
  visitor.drag(27, 62, 77, 62)
  visitor.drag(77, 62, 128, 62)
  expect visitor.score()[..4] == ["81 beats", "145 beats", "Beat 30", "2 km of cable left"]
  visitor
}

test "a show carries on through a move, and so does its ghost" {
  set_time_limit(4m)
  visitor = key_by_relay()
  tab = visitor.tab
  visitor.step(20)
  counts = tab.texts(css(".pill.screen, .ghost-count"))
  expect counts[2..] == ["South 12/128", "ghost 33"]

  visitor.hold_and_drag(77, 62, 77, 78)
  expect visitor.score()[2..4] == ["Beat 50", "1 km of cable left"]
  expect tab.texts(css(".pill.screen, .ghost-count")) == counts

  visitor.step(59)
  expect tab.is_visible("Full in 109 beats. Plain forwarding had 220 of 256 tiles.")
  expect tab.texts(css(".ghost-count")) == ["ghost 110", "ghost 110"]
  visitor.ask("South")
  expect tab.texts(css(".holdings b"))[0] == "128"
}

test "a move that's refused changes nothing, and a toast says why" {
  set_time_limit(4m)
  visitor = key_by_relay()
  tab = visitor.tab
  before = (visitor.score(), tab.texts(css(".pill")), visitor.saved_text())
  refusals: List<(F32, F32, Text)> = [
    (77, 8, "There isn't enough cable left for that."),
    (77, 42, "A relay can't stand on a link. Let go on open ground."),
    (52, 52, "That's too near another site for a relay. Let go on open ground."),
    (77, 82, "A relay can't stand at the map's edge, or beyond it."),
  ]

  for (x, y, reason) in refusals {
    visitor.hold_and_drag(77, 62, x, y)
    expect tab.is_visible(reason)
    expect (visitor.score(), tab.texts(css(".pill")), visitor.saved_text()) == before
  }
}

// The cursor starts at Amber's socket, (27, 22).
fn lift_by_keyboard(visitor: Visitor, x: Int, y: Int) {
  visitor.tab.focus(css("canvas"))
  visitor.steer(x - 27, y - 22)
  visitor.tab.press("m")
}

test "by keyboard, M lifts a relay, and Enter sets it down or Escape puts it back" {
  set_time_limit(4m)
  visitor = rose_to_relay()
  lift_by_keyboard(visitor, 55, 114)
  visitor.steer(28, 0)
  expect is_carrying(visitor) and planted(visitor) == [(55, 114)]
  key = each("enter", "escape")
  visitor.tab.press(key)
  expect not is_carrying(visitor)
  if key == "enter" { expect_moved(visitor) } else { expect_not_moved(visitor) }
}

test "by keyboard, Space sets a relay down too, and an arrow with Ctrl doesn't move it" {
  set_time_limit(4m)
  visitor = arrive_paused(:open_city, width: 1280, height: 720)
  visitor.drag(27, 102, 55, 114)
  lift_by_keyboard(visitor, 55, 114)
  visitor.steer(28, 0)
  for key in ["ctrl+right", "space"] { visitor.tab.press(key) }
  expect planted(visitor) == [(83, 114)] and not is_carrying(visitor)
}

// The cursor can't be at the very middle of a relay at (62, 80).
test "by keyboard, a relay moves only if the cursor does, and a single step is enough" {
  set_time_limit(4m)
  visitor = arrive_paused(:no_news)
  tab = visitor.tab
  visitor.drag(27, 62, 62, 80)
  lift_by_keyboard(visitor, 71, 62)
  expect not is_carrying(visitor)

  visitor.steer(-10, 18)
  for key in ["m", "enter"] { tab.press(key) }
  expect planted(visitor) == [(62, 80)]
    and tab.attribute("Relay 4 blends", "aria-pressed") == "false"
  for key in ["m", "down", "m", "enter"] { tab.press(key) }
  expect planted(visitor) == [(61, 82)]
}

test "a move that's given up changes nothing, however that happens" {
  set_time_limit(4m)
  visitor = key_by_relay()
  tab = visitor.tab
  visitor.step(20)
  before = (visitor.score(), tab.texts(css(".pill")), visitor.saved_text())
  lift_by_keyboard(visitor, 77, 62)
  for way in ["tab", "mouse"] {
    visitor.steer(0, 16)
    expect is_carrying(visitor)
    if way == "tab" { tab.press(way) } else { visitor.point(77, 76) }
    expect not is_carrying(visitor)
    tab.focus(css("canvas"))
    visitor.steer(0, -16)
    tab.press("m")
  }

  visitor.hold(77, 62)
  visitor.point(77, 78)
  expect is_carrying(visitor)
  tab.press("escape")
  tab.pointer_up()
  expect (visitor.score(), tab.texts(css(".pill")), visitor.saved_text()) == before
}

test "a lifted relay is dropped if a Reset or another tab takes it off its spot" {
  set_time_limit(4m)
  visitor = key_by_relay()
  visitor.hold(77, 62)
  visitor.point(77, 78)
  expect is_carrying(visitor)
  if each(false, true) {
    visitor.tab.press("shift+r")
  } else {
    other = arrive_paused(:missing_key)
    other.hold_and_drag(77, 62, 90, 62)
  }

  visitor.look()
  expect not is_carrying(visitor)
  before = (visitor.score(), visitor.saved_text())
  visitor.tab.pointer_up()
  expect (visitor.score(), visitor.saved_text()) == before
}

// Amber's link to Relay 3 goes by way of Relay 4 and is as long as it was, so the same tiles still
// meet in all three relays.
test "the move that solves a puzzle earns its star, unless the map came from Show me" {
  set_time_limit(4m)
  var plan = Scene.no_news.plan()
  plan.cut(4)
  plan.extend(0, Spot { x: 48, y: 42 })
  plan.connect(8, 7)

  is_shown = each(false, true)
  visitor = arrive_with_map(:no_news, plan, is_shown: is_shown)
  expect visitor.score()[0] == "never fills"

  visitor.hold_and_drag(48, 42, 40, 48)
  expect visitor.tab.is_visible("Goal met")
  expect visitor.stars() == if is_shown { 0 } else { 1 }
}

// Central's name is at (203, 45), and the ground just above it is open.
test "a hold that lifts a relay from under a stadium's name doesn't also open the report" {
  set_time_limit(4m)
  visitor = arrive_paused(:open_city)
  tab = visitor.tab
  visitor.drag(128, 50, 203, 42)
  for holds in [true, false] {
    tab.hover(css("#stadium-4"))
    tab.pointer_down()
    if holds { wait(1s) }
    expect is_carrying(visitor) == holds
    tab.pointer_up()
    expect tab.is_visible("Central's report") == not holds and planted(visitor) == [(203, 42)]
  }
}

// Relay 5 is site 10, at (82, 14).
test "in the most crowded city, a relay can be moved while the show plays" {
  set_time_limit(10m)
  var plan = crowded_city()
  visitor = arrive_with_map(:open_city, plan)
  tab = visitor.tab
  tab.click("Play")
  wait(200ms)
  visitor.hold(82, 14)
  visitor.point(76, 5)
  wait(1s)
  tab.pointer_up()
  plan.move(10, Spot { x: 76, y: 5 })
  expect visitor.has_saved(plan)
}

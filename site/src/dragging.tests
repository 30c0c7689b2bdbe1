// Drags that begin or end on a site's name, label or ghost count.
import random
import shading { vec2 }
import test_tabs { css, wait }
import ./scenes { Scene }
import ./visitor { Visitor, anything, arrive_paused, links_of }

with test_tabs

// Azure is site 1, and South is site 3.
fn expect_key_found(visitor: Visitor) {
  expect visitor.links() == links_of(Scene.missing_key.plan()) + [(1, 3)]
  expect visitor.figures() == ["81 beats", "145 beats"]
  expect visitor.tab.is_visible("2 km of cable left") and visitor.stars() == 1
  expect visitor.tab.count(css(".report")) == 0
}

test "on a sideways phone, a drag between South's name and Azure solves Missing key" {
  set_time_limit(4m)
  visitor = arrive_paused(:missing_key, width: 844, height: 390, has_touch: true)
  (name, socket) = (visitor.spot_of(css("#stadium-3")), vec2(27, 62))
  (from, to) = each((name, socket), (socket, name))
  visitor.drag(from.x, from.y, to.x, to.y, on: anything, by_finger: true)
  expect_key_found(visitor)
}

test "a drag from Azure's name to South solves Missing key" {
  set_time_limit(4m)
  visitor = arrive_paused(:missing_key, width: 1280, height: 720)
  name = visitor.spot_of(css(".source-1"))
  visitor.drag(name.x, name.y, 128, 62, on: anything)
  expect_key_found(visitor)
}

// In Open city, Central is site 4, and Relay 1 to Relay 5 are sites 6 to 10.
test "a drag from Azure's name leaves the links that it crosses, and the relay on one" {
  set_time_limit(4m)
  visitor = arrive_paused(:open_city, width: 1280, height: 720)
  visitor.drag(27, 62, 55, 70)
  name = visitor.spot_of(css(".source-1"))
  visitor.drag(name.x, name.y, 66, 86, on: anything)
  expect visitor.links() == links_of(Scene.open_city.plan()) + [(1, 10), (1, 7)]
}

test "a drag from a relay's label links that relay, and a tap on it still switches it" {
  set_time_limit(4m)
  by_finger = each(true, false)
  visitor = arrive_paused(:open_city, width: 844, height: 390, has_touch: by_finger)
  (tab, label) = (visitor.tab, visitor.spot_of("Relay 4 blends"))
  visitor.drag(label.x, label.y, 172, 62, on: anything, by_finger: by_finger)
  wait(1s)
  expect visitor.links() == links_of(Scene.open_city.plan()) + [(9, 4)]
  expect tab.attribute("Relay 4 blends", "aria-pressed") == "false"

  visitor.tap(label.x, label.y, on: anything, by_finger: by_finger)
  expect tab.attribute("Relay 4 blends", "aria-pressed") == "true"
}

test "a drag from a stadium's name still links it, and opens no report" {
  set_time_limit(4m)
  visitor = arrive_paused(:missing_key)
  visitor.tab.point_at(css("#stadium-3"), 20.0, 8.0)
  visitor.tab.pointer_down()
  visitor.point(27, 62)
  visitor.tab.pointer_up()
  expect visitor.tab.is_visible("Goal met") and visitor.report_titles() == []

  visitor.tab.press_in(css("#stadium-3"), "enter")
  expect visitor.report_titles() == ["South's report"]
}

// Open city's labels are in this order, and a stadium has two.
const owners = [0, 1, 2, 3, 3, 4, 4, 5, 5, 6, 7, 8, 9]

// For each of its sites, a link that it lacks.
const new_links = [(0, 9), (1, 9), (2, 9), (7, 3), (7, 4), (7, 5), (6, 5), (7, 5), (8, 5), (9, 4)]

test "a drag from or to any part of any label links its site, and changes nothing else" {
  set_time_limit(8m)
  (width, height, by_finger) = each((1280, 720, false), (844, 390, true), (390, 844, true))
  visitor = arrive_paused(:open_city, width: width, height: height, has_touch: by_finger)
  expected = Scene.open_city.plan()
  var rng = random.new(width)
  for at, owner in owners {
    (from, to) = new_links[owner]
    partner = expected.site(if from == owner { to } else { from }).at
    for starts_on_label in [true, false] {
      box = visitor.boxes(".pill")[at]
      offset = box.half * (vec2(F32(rng.float()), F32(rng.float())) - 0.5) * 1.5
      label = visitor.spot_at(box.center + offset)
      socket = vec2(F32(partner.x), F32(partner.y))
      (start, end) = if starts_on_label { (label, socket) } else { (socket, label) }
      visitor.drag(start.x, start.y, end.x, end.y, on: anything, by_finger: by_finger)
      expect visitor.links() == links_of(expected) + [(from, to)]
      expect visitor.saved_map().sites == expected.sites and visitor.tab.count(css(".report")) == 0
      visitor.tab.store(:local, "maps", "\{}")
      wait(100ms)
    }
  }
}

// Relay 5 is at (55, 70), and Azure's link to Relay 1 is between it and (50, 42).
test "a drag from a site or its label cuts nothing, whatever happens to the map meanwhile" {
  set_time_limit(4m)
  visitor = arrive_paused(:open_city, width: 1280, height: 720)
  tab = visitor.tab
  visitor.drag(27, 62, 55, 70)
  start = each(vec2(55, 70), visitor.spot_of("Relay 5 blends"))
  visitor.point(start.x, start.y, on: anything)
  tab.pointer_down()
  visitor.point(50, 42)
  if each(true, false) { tab.press("shift+r") } else { tab.resize(720, 1280) }
  wait(300ms)

  visitor.point(50, 42)
  tab.pointer_up()
  expect links_of(Scene.open_city.plan()).all(link => visitor.links().has(link))
}

// The cursor starts at Amber's socket. Azure's name is at (15, 51), and South's ghost count is at
// (150, 79).
test "by keyboard too, a drag from a name to a ghost count links their sites" {
  set_time_limit(4m)
  visitor = arrive_paused(:missing_key, width: 1280, height: 720)
  visitor.tab.focus(css("canvas"))
  visitor.steer(-12, 30)
  visitor.tab.press("space")
  visitor.steer(136, 28)
  visitor.tab.press("space")
  expect_key_found(visitor)
}

// At this size, the label lies over the relay's link to Central, and over the beads on it.
test "holding a planted relay's label lifts nothing and opens no lens, and letting go switches it" {
  set_time_limit(4m)
  visitor = arrive_paused(:open_city, width: 390, height: 844)
  tab = visitor.tab
  visitor.drag(27, 62, 90, 62)
  visitor.drag(90, 62, 172, 62)
  visitor.step(15)
  tab.hover("Relay 5 blends")
  tab.pointer_down()
  wait(1s)
  expect tab.count(css("canvas.carrying, .lens")) == 0
  tab.pointer_up()
  expect visitor.saved_map().blenders() == [6, 10]
}

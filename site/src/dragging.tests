// Drags that begin or end on a site's name, label or ghost count.
import test_tabs { css, wait }
import ./scenes { Scene }
import ./visitor { Visitor, arrive_paused, links_of }

with test_tabs

// Azure is site 1, and South is site 3.
fn expect_key_found(visitor: Visitor) {
  expect visitor.links() == links_of(Scene.missing_key.plan()) + [(1, 3)]
  expect visitor.tab.texts(css(".runner b")) == ["81 beats", "145 beats"]
  expect visitor.tab.is_visible("2 km of cable left") and visitor.tab.count(css(".star")) == 1
  expect visitor.tab.count(css(".report")) == 0
}

test "on a sideways phone, a drag between South's name and Azure solves Missing key" {
  set_time_limit(4m)
  visitor = arrive_paused(:missing_key, width: 844, height: 390, has_touch: true)
  (name, socket) = (visitor.middle_of(css("#stadium-3")), visitor.spot(27, 62))
  (from, to) = each((name, socket), (socket, name))
  visitor.stroke(from, to, by_finger: true)
  expect_key_found(visitor)
}

test "a drag from Azure's name to South solves Missing key" {
  set_time_limit(4m)
  visitor = arrive_paused(:missing_key, width: 1280, height: 720)
  visitor.stroke(visitor.middle_of(css(".source-1")), visitor.spot(128, 62))
  expect_key_found(visitor)
}

// In Open city, Central is site 4, and Relay 1 to Relay 5 are sites 6 to 10.
test "a drag from Azure's name leaves the links that it crosses, and the relay on one" {
  set_time_limit(4m)
  visitor = arrive_paused(:open_city, width: 1280, height: 720)
  visitor.drag(27, 62, 55, 70)
  visitor.stroke(visitor.middle_of(css(".source-1")), visitor.spot(66, 86))
  expect visitor.links() == links_of(Scene.open_city.plan()) + [(1, 10), (1, 7)]
}

test "a drag from a relay's label links that relay, and a tap on it still switches it" {
  set_time_limit(4m)
  by_finger = each(true, false)
  visitor = arrive_paused(:open_city, width: 844, height: 390, has_touch: by_finger)
  (tab, label) = (visitor.tab, visitor.middle_of("Relay 4 blends"))
  visitor.stroke(label, visitor.spot(172, 62), by_finger: by_finger)
  wait(1s)
  expect visitor.links() == links_of(Scene.open_city.plan()) + [(9, 4)]
  expect tab.attribute("Relay 4 blends", "aria-pressed") == "false"

  visitor.stroke(label, label, by_finger: by_finger)
  expect tab.attribute("Relay 4 blends", "aria-pressed") == "true"
}

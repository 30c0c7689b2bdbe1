// Touches with more than one finger.
import test_tabs { css, wait }
import ./scenes { Scene }
import ./visitor { Visitor, arrive_paused, links_of }

with test_tabs

// Rose is site 2, and its link to Relay 5, which is site 10, ends at (55, 114).
fn phone_with_relay() -> Visitor {
  visitor = arrive_paused(:open_city, width: 390, height: 844, has_touch: true)
  visitor.stroke(visitor.spot(27, 102), visitor.spot(55, 114), by_finger: true)
  visitor
}

test "a pinch cuts nothing, and a swipe along one finger's path then does" {
  set_time_limit(4m)
  var visitor = phone_with_relay()
  (tab, own_links) = (visitor.tab, links_of(Scene.open_city.plan()))
  visitor.put_finger(1, visitor.spot(42, 100))
  visitor.put_finger(2, visitor.spot(55, 90))
  visitor.slide_finger(1, visitor.spot(36, 118))
  visitor.slide_finger(2, visitor.spot(61, 72))
  for finger in each([1, 2], [2, 1]) { tab.finger_up(finger: finger) }
  expect visitor.links() == own_links + [(2, 10)] and tab.count(css(".relay")) == 5

  if each(false, true) {
    tab.reload()
    visitor.choose(:open_city)
    wait(200ms)
    expect tab.count(css(".relay")) == 5
  }

  visitor.stroke(visitor.spot(42, 100), visitor.spot(36, 118), by_finger: true)
  expect not visitor.links().has((2, 10)) and tab.count(css(".relay")) == 4
}

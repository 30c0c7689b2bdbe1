// Touches with more than one finger.
import random
import shading { vec2 }
import test_tabs { css, wait }
import ./scenes { Scene }
import ./visitor { Visitor, anything, arrive, arrive_paused, links_of }

with test_tabs

// Rose is site 2, and its link to Relay 5, which is site 10, ends at (55, 114).
fn phone_with_relay() -> Visitor {
  visitor = arrive_paused(:open_city, width: 390, height: 844, has_touch: true)
  visitor.drag(27, 102, 55, 114, by_finger: true)
  visitor
}

test "a pinch cuts nothing, and a swipe along one finger's path then does" {
  set_time_limit(4m)
  var visitor = phone_with_relay()
  (tab, own_links) = (visitor.tab, links_of(Scene.open_city.plan()))
  visitor.finger_down(1, 42, 100)
  visitor.finger_down(2, 55, 90)
  visitor.finger_move(1, 36, 118)
  visitor.finger_move(2, 61, 72)
  for finger in each([1, 2], [2, 1]) { tab.finger_up(finger: finger) }
  expect visitor.links() == own_links + [(2, 10)] and tab.count(css(".relay")) == 5

  if each(false, true) {
    tab.reload()
    visitor.choose(:open_city)
    wait(200ms)
    expect tab.count(css(".relay")) == 5
  }

  visitor.drag(42, 100, 36, 118, by_finger: true)
  expect not visitor.links().has((2, 10)) and tab.count(css(".relay")) == 4
}

test "neither of two fingers taps, and one alone then does" {
  set_time_limit(2m)
  visitor = arrive(has_touch: true)
  wait(200ms)
  visitor.finger_down(1, 52, 42)
  visitor.finger_down(2, 102, 42)
  visitor.tab.finger_up(finger: 2)
  expect visitor.relay_labels() == ["blends", "forwards"]
  visitor.tab.finger_up(finger: 1)
  expect visitor.relay_labels() == ["blends", "forwards"]
  visitor.finger_down(1, 52, 42)
  visitor.tab.finger_up(finger: 1)
  expect visitor.relay_labels() == ["forwards", "forwards"]
}

// The saved map, the labels, and any report or toast.
fn state_of(visitor: Visitor) -> (Text?, List<Text>) {
  (visitor.saved_text(), visitor.tab.texts(css(".pill, .report h2, .toasts > *")))
}

test "whatever the fingers do once there are two, nothing changes until they're all off" {
  set_time_limit(8m)
  visitor = phone_with_relay()
  (tab, before) = (visitor.tab, state_of(visitor))
  grounds = [(42, 100), (36, 118), (100, 10), (100, 35), (100, 46), (100, 70), (150, 80)]
  places = visitor.saved_map().sites.map(site => vec2(F32(site.at.x), F32(site.at.y)))
    + visitor.boxes(".pill").map(box => visitor.spot_at(box.center))
    + grounds.map(((x, y)) => vec2(F32(x), F32(y)))

  var rng = random.new(each(0..3))
  for _ in 0..10 {
    var down: List<Int> = [1]
    first = places[rng.below(places.size)]
    visitor.finger_down(1, first.x, first.y, on: anything)
    var has_had_two = false
    while not down.is_empty() {
      (finger, place) = (1 + rng.below(3), places[rng.below(places.size)])
      if not down.has(finger) {
        visitor.finger_down(finger, place.x, place.y, on: anything)
        down.push(finger)
        has_had_two = true
      } else if rng.below(4) == 0 {
        visitor.finger_move(finger, place.x, place.y)
      } else if has_had_two {
        tab.finger_up(finger: finger)
        down.retain(other => other != finger)
      }

      if rng.below(8) == 0 { wait(700ms) }
      if down.size > 1 and rng.below(2) == 0 { tab.finger_up(finger: down.remove(0)) }
    }

    expect state_of(visitor) == before
  }

  tab.tap("Relay 5 blends")
  expect visitor.saved_map().blenders() == [6, 10]
}

test "a finger that's off the map counts once it slides on to it" {
  set_time_limit(4m)
  visitor = phone_with_relay()
  (slides_on, title) = (each(true, false), visitor.spot_of(css("h1")))
  visitor.finger_down(1, 42, 100)
  visitor.finger_down(2, title.x, title.y, on: anything)
  visitor.finger_move(1, 36, 118)
  if slides_on { visitor.finger_move(2, 30, 80) }
  for finger in [1, 2] { visitor.tab.finger_up(finger: finger) }
  expect visitor.links().has((2, 10)) == slides_on
}

test "one finger works again after a touch that's interrupted, or that loses the label under it" {
  set_time_limit(4m)
  visitor = phone_with_relay()
  tab = visitor.tab
  is_pinch = each(true, false)
  (label, title) = (visitor.spot_of("Relay 5 blends"), visitor.spot_of(css("h1")))
  visitor.finger_down(1, label.x, label.y, on: anything)
  if is_pinch { visitor.finger_down(2, 100, 70) }
  if each(true, false) {
    tab.cancel_touch()
  } else {
    tab.press("shift+r")
    visitor.finger_move(1, title.x, title.y)
    tab.finger_up(finger: 1)
    if is_pinch { tab.finger_up(finger: 2) }
  }

  visitor.drag(27, 62, 66, 86, by_finger: true)
  expect visitor.links().has((1, 7))
}

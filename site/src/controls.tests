import test_tabs { BrowserTab, css, wait }
import ./layout { Rect }
import ./visitor { are_apart, arrive, is_near }

with test_tabs

test "time can be paused, stepped and hurried, by button or by key" {
  set_time_limit(2m)
  visitor = arrive()
  tab = visitor.tab
  tab.click("Pause")
  wait(2s)
  expect visitor.facts()[0] == "Beat 30"

  tab.click("One beat")
  tab.press("n")
  wait(2s)
  expect visitor.facts()[0] == "Beat 32"

  tab.click("Faster")
  tab.press("p")
  wait(2s)
  expect visitor.facts()[0] == "Beat 47"
}

test "the help explains the gestures, and closes" {
  set_time_limit(2m)
  tab = arrive().tab
  tab.press("?")
  expect tab.is_visible("Swipe across a link") and tab.is_visible("Go on by one beat")
  expect tab.has_text(css(".help"), "To earn a puzzle's star, use blending")
  expect tab.is_visible("Tap a stadium's name or socket")
  expect tab.is_visible("Hold a relay that you planted") and tab.has_text(css(".help"), "M lifts")
  tab.click("Close")
  expect not tab.is_visible("Swipe across a link")
}

test "in a short window the help opens at its top, each time" {
  set_time_limit(2m)
  tab = arrive(width: 844, height: 390).tab
  for _ in 0..2 {
    tab.click("How it works")
    expect tab.bounding_box(css(".help h2")).y > tab.bounding_box(css(".help")).y
    expect tab.bounding_box("Close").y > 390
    tab.click("Close")
  }
}

test "on a phone the map runs downward, and every control is in the window" {
  set_time_limit(2m)
  visitor = arrive(width: 390, height: 780)
  visitor.look()
  for box in visitor.tab.bounding_boxes(css("footer button, .pill")) {
    expect box.x >= 0 and box.x + box.width <= 390 and box.y + box.height <= 780
  }

  expect visitor.layout().is_upright() and is_near(visitor.color(135.3, 9.5), 0xffcf5e)
  visitor.tap(52, 42)
  expect visitor.figures() == ["145 beats", "145 beats"]
}

test "the score's reason for giving no star can be read whole, in any shape of window" {
  set_time_limit(4m)
  var visitor = arrive(has_touch: each(false, true))
  tab = visitor.tab
  tab.click("Pause")
  visitor.choose(:missing_key)
  wait(200ms)
  if each(false, true) {
    tab.click("Show me")
  } else {
    visitor.drag(36, 36, 42, 31)
    visitor.drag(27, 22, 128, 62)
  }

  for (width, height) in [(1280, 720), (844, 390), (667, 375), (390, 844), (360, 640)] {
    tab.resize(width, height)
    (footer, reason) = (visitor.boxes(".app > footer")[0], visitor.boxes(".no-star")[0])
    for box in visitor.boxes(".score p") {
      expect footer.has(box.center - box.half) and footer.has(box.center + box.half)
    }

    for box in visitor.boxes(".story, .runner, .facts span, .controls button") {
      expect are_apart(box, Rect { ..reason, half: reason.half - 0.1 })
    }
  }
}

test "a toast doesn't cover the controls or the score, in any shape of window" {
  set_time_limit(2m)
  (width, height) = each((1280, 760), (390, 780), (780, 360))
  visitor = arrive(width: width, height: height)
  tab = visitor.tab
  visitor.switch_relay(1)
  tab.click("Reset")
  wait(1s)
  toast = tab.bounding_box(css(".toast"))
  expect 0 <= toast.y and toast.y + toast.height <= tab.bounding_box(css(".app > footer")).y
}

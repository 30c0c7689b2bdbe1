import shading { vec2 }
import test_tabs { css, wait }
import ./draw/mosaics
import ./layout { Layout }
import ./visitor { Visitor, are_apart, arrive }

with test_tabs

test "a relay at the foot of the map has a label in view, and the focus doesn't shift the map" {
  set_time_limit(2m)
  var visitor = arrive(width: 1280, height: 760)
  tab = visitor.tab
  visitor.choose(:open_city)
  wait(200ms)
  stage = tab.bounding_box(css("canvas"))
  visitor.drag(27, 102, 100, 119)
  label = tab.bounding_box("Relay 5 blends")
  expect label.y + label.height <= stage.y + stage.height

  tab.focus("Relay 5 blends")
  expect tab.bounding_box(css("canvas")) == stage
}

// The relays are as near to each of the four edges as they can be. The two that are fed by two
// sources get a queue, which makes a label longer and pushes it further out.
test "in any shape of window, every label is on the stage wherever its relay is" {
  set_time_limit(4m)
  (width, height) = each((1280, 600), (800, 800), (340, 1000), (600, 900))
  var visitor = arrive(width: width, height: height)
  visitor.choose(:open_city)
  wait(200ms)
  stage = visitor.tab.bounding_box(css("canvas"))
  (amber, azure) = (vec2(27, 22), vec2(27, 62))
  (west, south) = (vec2(4.4, 42), vec2(80, 119.6))
  for (from, to) in [
    (amber, vec2(80, 4.4)), (amber, vec2(234.3, 42)), (amber, west), (azure, west), (amber, south),
    (azure, south), (west, vec2(66, 86)), (south, vec2(132, 94)),
  ] {
    if stage.height > stage.width {
      visitor.drag(from.y, from.x, to.y, to.x)
    } else {
      visitor.drag(from.x, from.y, to.x, to.y)
    }
  }

  wait(14s)
  expect visitor.tab.count(css(".relay")) == 8 and visitor.tab.count(css(".relay b")) >= 2
  for box in visitor.tab.bounding_boxes(css(".pill")) {
    expect stage.x <= box.x and box.x + box.width <= stage.x + stage.width
    expect stage.y <= box.y and box.y + box.height <= stage.y + stage.height
  }
}

// Where a part of the map is in the window.
fn in_window(visitor: Visitor, part: Rect) -> Rect {
  stage = visitor.boxes("canvas")[0]
  layout = Layout(visitor.scene.plan(), stage.half * 2)
  Rect {
    center: stage.center - stage.half + layout.to_window(part.center),
    half: part.half * layout.pixels_per_unit(),
  }
}

// No stadium's name or ghost count is off the stage, or touches other words, a socket, a mosaic or
// a ghost. Nor do any words hide a stadium's socket.
fn expect_plain_view(visitor: Visitor) {
  (plan, stage) = (visitor.scene.plan(), visitor.boxes("canvas")[0])
  layout = Layout(plan, stage.half * 2)
  labels = visitor.boxes(".pill.screen, .ghost-count")
  words = visitor.boxes(".pill, .verdict p")
  expect labels.size == 2 * plan.screens().size
  for label in labels {
    expect stage.has(label.center - label.half) and stage.has(label.center + label.half)
    expect words.filter(other => not are_apart(label, other)) == [label]
    for panel in mosaics.panels_of(plan, layout) {
      expect are_apart(label, in_window(visitor, panel.rect))
    }
  }

  for site in plan.sites {
    socket = in_window(visitor, Rect { center: layout.place(site.at), half: vec2(2.3, 2.3) })
    for box in if site.role == :screen { words } else { labels } { expect are_apart(box, socket) }
  }
}

test "on a phone, Three in one's names, ghost counts and sockets are in plain view" {
  set_time_limit(4m)
  (width, height) = each((844, 390), (390, 844))
  var visitor = arrive(width: width, height: height)
  visitor.choose(:three_in_one)
  wait(200ms)
  expect_plain_view(visitor)

  visitor.tab.click("Show me")
  visitor.tab.click("Faster")
  wait(13s)
  expect visitor.tab.count(css(".pill.full")) == 3 and visitor.tab.count(css(".verdict p")) == 1
  expect_plain_view(visitor)
}

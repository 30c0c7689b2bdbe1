// Edits that leave a link with no room for some of its beads.
import test_tabs { css, wait }
import ./scenes { Scene }
import ./visitor { Visitor, arrive_paused }

with test_tabs

// A fresh show on the same map, at beat 30.
fn come_back(edit visitor: Visitor) {
  scene = visitor.scene
  visitor.choose(Scene.open_city)
  visitor.choose(scene)
  wait(200ms)
}

fn expect_full_in(visitor: Visitor, beats: Int) {
  visitor.step_to(beats)
  expect visitor.tab.texts(css(".pill.screen")) == ["North 128/128", "South 128/128"]
  expect visitor.tab.has_text(css(".verdict p"), "Full in {beats} beats.")
}

// Relay 1 forwards, and South is fed only by Relay 3, which is at (80, 70) and blends.
fn south_by_blender() -> Visitor {
  var visitor = arrive_paused(:missing_key)
  visitor.tap(52, 42)
  visitor.drag(112, 58, 122, 48)
  visitor.drag(102, 42, 80, 70)
  visitor.drag(80, 70, 128, 62)
  visitor.tap(80, 70)
  come_back(edit visitor)
  expect visitor.figures() == ["152 beats", "152 beats"]
  visitor
}

test "a move that crowds a blending relay's link costs South no tiles" {
  set_time_limit(4m)
  visitor = south_by_blender()
  visitor.hold_and_drag(80, 70, 105, 66)
  expect visitor.figures() == ["146 beats", "146 beats"]
  expect_full_in(visitor, 152)
  visitor.ask("South")
  expect visitor.tab.texts(css(".holdings b"))[0] == "128"
}

test "two such moves, a beat apart, cost South no tiles" {
  set_time_limit(4m)
  visitor = south_by_blender()
  visitor.hold_and_drag(80, 70, 95, 68)
  visitor.step(1)
  visitor.hold_and_drag(95, 68, 112, 66)
  expect visitor.figures() == ["146 beats", "146 beats"]
  expect visitor.tab.is_visible("10 km of cable left")
  expect_full_in(visitor, 152)
  visitor.ask("South")
  expect visitor.tab.texts(css(".holdings b"))[0] == "128"
}

test "narrowing a blending relay's link costs South no tiles" {
  set_time_limit(4m)
  var visitor = arrive_paused(:butterfly)
  for y in [F32(22), 62] { visitor.drag(80, y - 6, 80, y + 6) }
  visitor.drag(36, 48, 43, 56)
  for x in [F32(52), 102] { visitor.tap(x, 42) }
  visitor.drag(27, 62, 102, 42)
  visitor.drag(52, 42, 128, 22)
  visitor.drag(102, 42, 77, 10)
  visitor.drag(77, 10, 128, 62)
  for (x, y, taps) in [(39, 32, 1), (85, 20, 1), (50, 56, 2), (112, 50, 2)] {
    for _ in 0..taps { visitor.tap(F32(x), F32(y)) }
  }

  come_back(edit visitor)
  expect visitor.saved_map().wires.map(wire => (wire.from, wire.to, Int(wire.allowance)))
    == [(0, 4, 2), (4, 5, 1), (5, 2, 1), (5, 3, 3), (1, 5, 3), (4, 2, 1), (5, 6, 2), (6, 3, 1)]

  visitor.tap(112, 50)
  expect visitor.figures() == ["91 beats", "144 beats"]
  expect_full_in(visitor, 91)
}

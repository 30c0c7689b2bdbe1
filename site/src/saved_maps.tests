import test_tabs { wait }
import ./visitor { arrive }

with test_tabs

test "a map that the learner has drawn outlasts a reload" {
  set_time_limit(2m)
  visitor = arrive()
  tab = visitor.tab
  wait(200ms)
  visitor.tap(52, 42)
  visitor.drag(27, 62, 83, 76)
  tab.reload()
  wait(200ms)
  expect visitor.relay_labels() == ["forwards · 25 waiting", "forwards", "forwards"]
  expect visitor.figures() == ["145 beats", "145 beats"]
}

test "every kind of edit outlasts a reload, in the scene that it was made in" {
  set_time_limit(4m)
  var visitor = arrive()
  visitor.choose(:two_rides)
  wait(200ms)
  edits: List<(F32, F32, F32, F32)> = [
    (66, 42, 66, 42), (99, 42, 99, 42), (27, 102, 59, 112), (59, 112, 59, 112), (59, 112, 66, 82),
    (42, 103, 42, 113), (99, 36, 99, 48),
  ]

  for (x, y, to_x, to_y) in edits {
    before = visitor.map_facts()
    visitor.drag(x, y, to_x, to_y)
    after = visitor.map_facts()
    expect after != before
    visitor.tab.reload()
    wait(200ms)
    expect visitor.map_facts() == ["blends", "81", "145", "2 relays"]
    visitor.choose(:two_rides)
    wait(200ms)
    expect visitor.map_facts() == after
  }
}

test "two tabs that edit one map keep each other's work" {
  set_time_limit(4m)
  (first, second) = (arrive(), arrive())
  wait(200ms)
  first.drag(27, 62, 83, 76)
  second.tap(52, 42)
  wait(200ms)
  for visitor in [first, second] { expect visitor.map_facts() == ["145", "145", "3 relays"] }
}

test "with no room to save, a map still lasts while the page is open" {
  set_time_limit(2m)
  var visitor = arrive()
  wait(200ms)
  visitor.tab.set_storage_full(true)
  visitor.tap(52, 42)
  visitor.choose(:open_city)
  visitor.choose(:butterfly)
  expect visitor.map_facts() == ["145", "145", "2 relays"]
}

test "a saved map that can't be used gives way to the scene's own" {
  set_time_limit(2m)
  visitor = arrive()
  astray = `{"relays":[],"links":[{"from":{"x":1,"y":1},"to":{"x":9,"y":9},"lanes":1}]}`
  for saved in ["\{\"drawings\":\{\"butterfly\":{astray}}}", "not a map"] {
    visitor.tab.store(:local, "maps", saved)
    visitor.tab.reload()
    wait(200ms)
    expect visitor.map_facts() == ["blends", "81", "145", "2 relays"]
  }
}

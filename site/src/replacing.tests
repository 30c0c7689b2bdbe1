import test_tabs { wait }
import ./visitor { arrive, arrive_paused }

with test_tabs

test "a look at the answer doesn't cost the learner's own map" {
  set_time_limit(2m)
  var visitor = arrive()
  visitor.choose(:two_rides)
  wait(200ms)
  visitor.drag(27, 22, 66, 42)
  visitor.tab.click("Show me")
  expect visitor.tab.is_visible("Goal met")
  visitor.tab.click("Undo")
  expect visitor.tab.is_visible("24 km of cable left")
}

test "Reset offers Undo only for a map of the learner's own, and for 20 seconds" {
  set_time_limit(2m)
  visitor = arrive_paused(:butterfly)
  tab = visitor.tab
  tab.click("Reset")
  expect not tab.is_visible("Undo")

  visitor.tap(52, 42)
  tab.click("Reset")
  wait(19s)
  expect tab.is_visible("Undo")
  wait(2s)
  expect not tab.is_visible("Undo")
  expect visitor.figures() == ["81 beats", "145 beats"]
}

test "whatever replaces a learner's map can be undone, even an Undo, and from any scene" {
  set_time_limit(4m)
  var visitor = arrive()
  tab = visitor.tab
  visitor.choose(:two_rides)
  wait(200ms)
  visitor.drag(27, 22, 66, 42)
  own = visitor.map_facts()
  for way in ["Reset", "Show me", "shift+r"] {
    for leaves in [false, true] {
      if way == "shift+r" { tab.press(way) } else { tab.click(way) }
      expect visitor.map_facts() != own
      if leaves { visitor.choose(:butterfly) }
      tab.click("Undo")
      if leaves {
        expect visitor.map_facts() == ["blends", "81", "145", "2 relays"]
      }

      visitor.choose(:two_rides)
      expect visitor.map_facts() == own and not tab.is_visible("Undo")
    }
  }

  tab.click("Reset")
  visitor.tap(66, 82)
  later = visitor.map_facts()
  for expected in [own, later] {
    tab.click("Undo")
    expect visitor.map_facts() == expected
  }
}

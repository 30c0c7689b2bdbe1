import json { Json }
import test_tabs { css, wait }
import ./rules/drawing { Drawing }
import ./visitor { Visitor, arrive, arrive_at }

with test_tabs

test "a puzzle keeps to its cable, and its star outlasts a reload" {
  set_time_limit(2m)
  var visitor = arrive()
  tab = visitor.tab
  visitor.choose(:missing_key)
  wait(200ms)
  expect tab.texts(css(".story")) == [scenes.story(:missing_key)]
  expect visitor.facts()[1..] == ["16 km of cable left", "Goal: 100 beats"]
  expect visitor.figures() == ["never fills", "145 beats"]
  expect visitor.stars() == 0

  visitor.drag(27, 62, 128, 62)
  expect tab.is_visible("Solved! This map meets the goal.")
  expect visitor.facts()[1..] == ["2 km of cable left", "Goal met"]
  visitor.tap(80, 42)
  expect tab.is_visible("There isn't enough cable left for that.")

  tab.reload()
  expect tab.texts(css("[role=tab]:has(.star)")) == ["Missing key ★"]
}

test "an answer earns no star, a map is kept between visits, and Reset puts it back" {
  set_time_limit(2m)
  var visitor = arrive()
  tab = visitor.tab
  visitor.choose(:three_in_one)
  tab.click("Show me")
  expect tab.is_visible("Goal met") and visitor.stars() == 0

  visitor.choose(:butterfly)
  visitor.choose(:three_in_one)
  expect visitor.figures() == ["89 beats", "215 beats"]
  tab.click("Reset")
  expect visitor.figures() == ["215 beats", "215 beats"]
}

const needs_blending = "Forwarding alone does this. A star needs blending."

test "forwarding alone earns no star, and the edit that then makes blending matter does" {
  set_time_limit(2m)
  visitor = arrive_at(:missing_key)
  tab = visitor.tab
  visitor.drag(36, 36, 42, 31)
  visitor.drag(27, 22, 128, 62)
  expect visitor.figures() == ["81 beats", "81 beats"] and tab.is_visible(needs_blending)
  expect visitor.stars() == 0 and not tab.is_visible("Goal met") and tab.count(css(".toast")) == 0

  visitor.drag(27, 22, 52, 42)
  expect visitor.figures() == ["81 beats", "144 beats"] and not tab.is_visible(needs_blending)
  expect visitor.stars() == 1 and tab.is_visible("Goal met")
  expect tab.is_visible("Solved! This map meets the goal.")

  visitor.drag(36, 36, 42, 31)
  expect visitor.stars() == 1 and tab.is_visible(needs_blending)
}

// In No news, these cut Azure to Relay 1, Rose to Relay 2, and Amber to Relay 3.
const feed_cuts: List<(F32, F32, F32, F32)> = [(95, 44, 95, 49), (95, 84, 95, 89), (46, 46, 52, 40)]

// The relays forward while the feeds are cut, so that no map on the way is solved.
test "relays that are set to blend, and have nothing to blend, earn no star" {
  set_time_limit(2m)
  visitor = arrive_at(:no_news)
  for relay in 1..=3 { visitor.switch_relay(relay) }
  for (x, y, to_x, to_y) in feed_cuts { visitor.drag(x, y, to_x, to_y) }
  for relay in 1..=3 { visitor.switch_relay(relay) }
  expect visitor.tab.texts(css(".relay[aria-pressed=true]")).size == 3
  expect visitor.figures() == ["87 beats", "87 beats"] and visitor.tab.is_visible(needs_blending)
  expect visitor.stars() == 0
}

test "while its relays blend, one cut solves No news, and later cuts don't take the star back" {
  set_time_limit(2m)
  visitor = arrive_at(:no_news)
  for at, (x, y, to_x, to_y) in feed_cuts {
    visitor.drag(x, y, to_x, to_y)
    expect visitor.figures() == ["87 beats", "{[150, 151, 87][at]} beats"] and visitor.stars() == 1
    expect visitor.tab.is_visible(needs_blending) == (at == 2)
  }
}

const shown_answer = "This is the shown answer. Reset to try for the star."

// In Three in one, Relay 1 is the one that should blend.
fn expect_shown_answer(visitor: Visitor) {
  expect visitor.figures() == ["89 beats", "215 beats"] and visitor.tab.is_visible(shown_answer)
  expect visitor.stars() == 0 and not visitor.tab.is_visible("Solved! This map meets the goal.")
}

test "a shown map earns no star, even by way of the scene's own map and a reload, until Reset" {
  set_time_limit(2m)
  var visitor = arrive_at(:three_in_one)
  tab = visitor.tab
  tab.click("Show me")
  expect_shown_answer(visitor)
  visitor.switch_relay(1)
  expect not tab.is_visible(shown_answer)
  tab.reload()
  visitor.choose(:three_in_one)
  visitor.switch_relay(1)
  expect_shown_answer(visitor)

  tab.click("Reset")
  visitor.switch_relay(1)
  expect visitor.stars() == 1 and not tab.is_visible(shown_answer)
}

test "Undo brings back a map of the learner's own, which can earn its star" {
  set_time_limit(2m)
  visitor = arrive_at(:any_two)
  visitor.drag(27, 36, 80, 62)
  visitor.tab.click("Show me")
  visitor.tab.click("Undo")
  visitor.drag(27, 88, 80, 62)
  expect visitor.stars() == 0
  visitor.switch_relay(2)
  expect visitor.stars() == 1
}

test "Undo brings back a shown map, which still earns no star, even from another scene" {
  set_time_limit(2m)
  var visitor = arrive_at(:three_in_one)
  visitor.tab.click("Show me")
  visitor.switch_relay(2)
  visitor.tab.click("Reset")
  if each(false, true) { visitor.choose(:any_two) }
  visitor.tab.click("Undo")
  visitor.choose(:three_in_one)
  for _ in 0..2 { visitor.switch_relay(1) }
  expect_shown_answer(visitor)
}

test "Show me in one scene doesn't stop a star in another" {
  set_time_limit(2m)
  var visitor = arrive_at(:any_two)
  visitor.tab.click("Show me")
  visitor.choose(:three_in_one)
  visitor.switch_relay(1)
  expect visitor.tab.texts(css("[role=tab]:has(.star)")) == ["Three in one ★"]
  visitor.choose(:any_two)
  expect visitor.tab.is_visible(shown_answer)
}

// The second tab's Reset changes nothing but where the map came from.
test "two tabs agree on whether a map can earn a star" {
  set_time_limit(4m)
  (first, second) = (arrive_at(:three_in_one), arrive_at(:three_in_one))
  first.tab.click("Show me")
  wait(200ms)
  for _ in 0..2 { second.switch_relay(1) }
  wait(200ms)
  for visitor in [first, second] { expect_shown_answer(visitor) }

  first.switch_relay(1)
  wait(200ms)
  second.tab.click("Reset")
  wait(200ms)
  first.switch_relay(1)
  wait(200ms)
  expect first.stars() == 1 and second.stars() == 1
}

data OlderMaps is Json { drawings: Map<Text, Drawing> = Map() }

test "stars and maps that were saved before Show me was noted still load, as the learner's own" {
  set_time_limit(2m)
  var visitor = arrive()
  tab = visitor.tab
  var older = OlderMaps {}
  older.drawings["three_in_one"] = Drawing.of(Scene.three_in_one.solved_plan())
  tab.store(:local, "maps", json.encode(older))
  tab.store(:local, "solved", `{"names":["no_news"]}`)
  tab.reload()
  visitor.choose(:three_in_one)
  expect visitor.figures() == ["89 beats", "215 beats"] and not tab.is_visible(shown_answer)

  // The answer has the very same links, but isn't the learner's, so replacing this can be undone.
  tab.click("Show me")
  expect tab.is_visible(shown_answer)
  tab.click("Undo")
  for _ in 0..2 { visitor.switch_relay(1) }
  expect tab.texts(css("[role=tab]:has(.star)")) == ["Three in one ★", "No news ★"]
}

import random
import test_tabs { css, wait }
import ./visitor { Visitor, arrive, arrive_paused }

with test_tabs

test "the labels and the score follow a show to its end" {
  set_time_limit(2m)
  tab = arrive().tab

  // By beat 32, 18 tiles have come straight to each stadium, and 15 packets by the narrow link. Of
  // the ghost's 15, Amber has 8 and Azure has 7.
  wait(1100ms)
  expect tab.texts(css(".facts span"))[0] == "Beat 32"
  expect tab.texts(css(".pill.screen")) == ["North 33/128", "South 33/128"]
  expect tab.texts(css(".ghost-count")) == ["ghost 25", "ghost 26"]
  expect tab.texts(css(".runner b")) == ["81 beats", "145 beats"]
  expect tab.texts(css(".verdict p")) == []

  wait(20s)
  expect tab.is_visible("Full in 81 beats. Plain forwarding had 192 of 256 tiles.")
  expect tab.value(css(".runner:first-child progress")) == "256"
}

test "a relay's label switches it, and counts its queue" {
  set_time_limit(2m)
  tab = arrive().tab
  wait(300ms)
  expect tab.texts(css(".relay")) == ["blends", "forwards"]
  tab.click("Relay 1 blends")
  expect tab.texts(css(".runner b")) == ["145 beats", "145 beats"]

  // Two packets come in each beat, and one leaves.
  wait(4s)
  expect tab.texts(css(".relay")) == ["forwards · 10 waiting", "forwards"]
}

fn message(visitor: Visitor) -> List<Text> { visitor.tab.texts(css(".verdict p")) }

fn play_until_it_ends(visitor: Visitor) {
  while message(visitor).is_empty() { visitor.tab.press("n") }
}

fn play_next_show(visitor: Visitor) {
  while not message(visitor).is_empty() { visitor.tab.press("n") }
  play_until_it_ends(visitor)
}

fn cut_amber_to_relay_3(visitor: Visitor) { visitor.drag(44, 46, 53, 38) }

test "a show that an edit left short says so, and the next one fills as it foretold" {
  set_time_limit(4m)
  visitor = arrive_paused(:no_news)
  cut_amber_to_relay_3(visitor)
  expect visitor.tab.count(css(".star")) == 1
  play_until_it_ends(visitor)
  expect message(visitor) == [
    "This show lacks 132 tiles because the map was changed midway. The next will fill in 87 beats.",
  ]

  play_next_show(visitor)
  expect message(visitor)[0].starts_with("Full in 87 beats.")
}

test "a stuck show's message follows an edit that mends the map" {
  set_time_limit(4m)
  visitor = arrive_paused(:no_news)
  for _ in 30..110 { visitor.tab.press("n") }
  expect message(visitor) == [
    "Nothing more is coming, and the screens lack 384 tiles. Tap a stadium's name for its report.",
  ]

  cut_amber_to_relay_3(visitor)
  expect message(visitor) == [
    "This show lacks 384 tiles because the map was changed midway. The next will fill in 87 beats.",
  ]
}

// Switching a relay or cutting a link sends nothing, so the show stays stuck.
test "after any edit, a stuck show's message agrees with the stadiums' counts and with the score" {
  set_time_limit(6m)
  visitor = arrive_paused(:no_news)
  tab = visitor.tab
  for _ in 0..each(0, 25) { tab.press("n") }
  cut_amber_to_relay_3(visitor)
  play_until_it_ends(visitor)
  counts = tab.texts(css(".pill.screen")).map(name => name.cut('/').0.cut(' ').1?.to_int())
  missing = 384 - counts.sum(count => count else panic("a stadium has no count"))

  var rng = random.new(missing), figures = Set<Text>()
  for turn in 0..16 {
    if turn % 8 == 7 {
      visitor.drag(90, F32(rng.below(100)), 95, F32(rng.below(100)))
    } else {
      tab.click("Relay {1 + rng.below(3)} blends")
    }

    (figure, said) = (tab.texts(css(".runner b"))[0], message(visitor)[0])
    figures.add(figure)
    expect said.contains(" {missing} tiles")
    expect said.contains("report") == (figure == "never fills")
    expect said.contains("changed midway") == (figure != "never fills")
    expect said.ends_with("will fill in {figure}.") == (figure != "never fills")
  }

  expect figures.size > 2 and figures.has("never fills")
}

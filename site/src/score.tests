import random
import test_tabs { css, wait }
import ./visitor { Visitor, arrive, arrive_paused }

with test_tabs

test "the labels and the score follow a show to its end" {
  set_time_limit(2m)
  visitor = arrive()
  tab = visitor.tab

  // By beat 32, 18 tiles have come straight to each stadium, and 15 packets by the narrow link. Of
  // the ghost's 15, Amber has 8 and Azure has 7.
  wait(1100ms)
  expect visitor.facts()[0] == "Beat 32"
  expect tab.texts(css(".pill.screen")) == ["North 33/128", "South 33/128"]
  expect tab.texts(css(".ghost-count")) == ["ghost 25", "ghost 26"]
  expect visitor.figures() == ["81 beats", "145 beats"]
  expect visitor.message() == []

  wait(20s)
  expect tab.is_visible("Full in 81 beats. Plain forwarding had 192 of 256 tiles.")
  expect tab.value(css(".runner:first-child progress")) == "256"
}

test "a stuck show says so, and its screen has striped knots in place of tiles" {
  set_time_limit(2m)
  var visitor = arrive()
  visitor.choose(:missing_key)
  wait(22s)
  visitor.look()
  expect visitor.tab.is_visible(
    "Nothing more is coming, and the screens lack 128 tiles. Tap a stadium's name for its report."
  )
  knots = visitor.scan(136, 55.4, 6)
  expect knots.any(color => color.r > color.b + 50) and knots.any(color => color.b > color.r + 50)
  expect knots.all(color => max(color.r, color.b) < 170)
}

fn play_next_show(visitor: Visitor) {
  while not visitor.message().is_empty() { visitor.step(1) }
  visitor.play_until_it_ends()
}

fn cut_amber_to_relay_3(visitor: Visitor) { visitor.drag(44, 46, 53, 38) }

test "a show that an edit left short says so, and the next one fills as it foretold" {
  set_time_limit(4m)
  visitor = arrive_paused(:no_news)
  cut_amber_to_relay_3(visitor)
  expect visitor.stars() == 1
  visitor.play_until_it_ends()
  expect visitor.message() == [
    "This show lacks 132 tiles because the map was changed midway. The next will fill in 87 beats.",
  ]

  play_next_show(visitor)
  expect visitor.message()[0].starts_with("Full in 87 beats.")
}

test "a stuck show's message follows an edit that mends the map" {
  set_time_limit(4m)
  visitor = arrive_paused(:no_news)
  visitor.step_to(110)
  expect visitor.message() == [
    "Nothing more is coming, and the screens lack 384 tiles. Tap a stadium's name for its report.",
  ]

  cut_amber_to_relay_3(visitor)
  expect visitor.message() == [
    "This show lacks 384 tiles because the map was changed midway. The next will fill in 87 beats.",
  ]
}

// Switching a relay or cutting a link sends nothing, so the show stays stuck.
test "after any edit, a stuck show's message agrees with the stadiums' counts and with the score" {
  set_time_limit(6m)
  visitor = arrive_paused(:no_news)
  tab = visitor.tab
  visitor.step(each(0, 25))
  cut_amber_to_relay_3(visitor)
  visitor.play_until_it_ends()
  counts = tab.texts(css(".pill.screen")).map(name => name.cut('/').0.cut(' ').1?.to_int())
  missing = 384 - counts.sum(count => count else panic("a stadium has no count"))

  var rng = random.new(missing), figures = Set<Text>()
  for turn in 0..16 {
    if turn % 8 == 7 {
      visitor.drag(90, F32(rng.below(100)), 95, F32(rng.below(100)))
    } else {
      visitor.switch_relay(1 + rng.below(3))
    }

    (figure, said) = (visitor.figures()[0], visitor.message()[0])
    figures.add(figure)
    expect said.contains(" {missing} tiles")
    expect said.contains("report") == (figure == "never fills")
    expect said.contains("changed midway") == (figure != "never fills")
    expect said.ends_with("will fill in {figure}.") == (figure != "never fills")
  }

  expect figures.size > 2 and figures.has("never fills")
}

import test_tabs { css, wait }
import ./visitor { arrive }

with test_tabs

test "the labels and the score follow a show to its end" {
  set_time_limit(2m)
  tab = arrive().tab

  // By beat 32, 18 tiles have come straight to each stadium, and 15 packets by the narrow link. Of
  // the ghost's 15, Amber has 8 and Azure has 7.
  wait(1100ms)
  expect tab.texts(css(".facts span"))[0] == "Beat 32"
  expect tab.texts(css(".pill.screen")) == ["North 33/128", "South 33/128"]
  expect tab.texts(css(".ghost-count")) == ["ghost 25", "ghost 26"]
  expect tab.texts(css(".runner b")) == ["81 beats", "145 beats"]
  expect tab.texts(css(".verdict p")) == []

  wait(20s)
  expect tab.is_visible("Full in 81 beats. Plain forwarding had 192 of 256 tiles.")
  expect tab.value(css(".runner:first-child progress")) == "256"
}

test "a relay's label switches it, and counts its queue" {
  set_time_limit(2m)
  tab = arrive().tab
  wait(300ms)
  expect tab.texts(css(".relay")) == ["blends", "forwards"]
  tab.click("Relay 1 blends")
  expect tab.texts(css(".runner b")) == ["145 beats", "145 beats"]

  // Two packets come in each beat, and one leaves.
  wait(4s)
  expect tab.texts(css(".relay")) == ["forwards · 10 waiting", "forwards"]
}

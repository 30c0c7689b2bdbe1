import test_tabs { becomes_true, css, wait }
import ./rules/samples { crowded_city }
import ./visitor { Visitor, arrive_paused, arrive_with_map, brightness }

with test_tabs

// Received, shown, tied up, no news and clues needed, for the screen and then for its ghost.
fn counts(visitor: Visitor) -> (Text, Text) {
  figures = visitor.tab.texts(css(".holdings b"))
  (figures[..5].join(", "), figures[5..].join(", "))
}

fn narrows(visitor: Visitor) -> List<Text> { visitor.tab.texts(css(".narrows :is(p, li)")) }

fn floor_of(visitor: Visitor) -> Text { visitor.tab.texts(css(".narrows b"))[0] }

// How it ends on this map and by plain forwarding, and then any remedy.
fn outlook(visitor: Visitor) -> List<Text> {
  wait(100ms)
  visitor.tab.texts(css(".outlook b, .remedy"))
}

const blames_relay_1 = "It would fill if Relay 1 alone were set to forward."

test "one report is open at a time, until a second tap, Close or a change of scene" {
  set_time_limit(4m)
  var visitor = arrive_paused(:missing_key)
  tab = visitor.tab
  for way in ["tap", "close", "scene"] {
    visitor.ask("South")
    visitor.ask("North")
    tab.click("Show me")
    tab.click("Reset")
    expect visitor.relay_labels() == ["#1 blends", "#2 forwards"]
    expect visitor.report_titles() == ["North's report"]
    match way {
      "tap" => visitor.ask("North")
      "close" => tab.click("Close")
      else => visitor.choose(:butterfly)
    }

    expect visitor.report_titles() == []
    expect tab.is_focused(css("#stadium-2")) == (way != "scene")
  }
}

// North's socket is at (128, 22), its name is at (151, 5), and its first mosaic reaches (135, 20).
test "a socket or a name opens a report by pointer or keyboard, and a mosaic doesn't" {
  set_time_limit(4m)
  visitor = arrive_paused(:butterfly)
  tab = visitor.tab
  for (x, y, expected) in [(135, 20, 0), (128, 22, 1), (135, 20, 1), (128, 22, 0)] {
    visitor.tap(F32(x), F32(y))
    wait(200ms)
    expect visitor.report_titles().size == expected
  }

  tab.focus(css("canvas"))
  for (x, y, expected) in [(124, -18, 1), (-16, 16, 1), (-6, 2, 0)] {
    visitor.steer(x, y)
    tab.press("enter")
    wait(200ms)
    expect visitor.report_titles().size == expected
  }

  tab.press("tab")
  tab.press("enter")
  expect visitor.report_titles() == ["North's report"]
}

// On a phone, Close appears just where South's socket was.
test "a finger's tap on a socket doesn't also press what the report puts under it" {
  set_time_limit(4m)
  visitor = arrive_paused(:three_in_one, width: 390, height: 844, has_touch: true)
  visitor.finger_down(1, 170, 109)
  visitor.tab.finger_up()
  wait(500ms)
  expect visitor.report_titles() == ["South's report"]
}

test "Butterfly's North, before and after its link from Amber is cut" {
  set_time_limit(4m)
  visitor = arrive_paused(:butterfly)
  visitor.ask("North")
  expect counts(visitor) == ("29, 29, 0, 0, 99", "29, 22, 0, 7, 106")
  expect narrows(visitor) == [
    "Amber and Azure, over:",
    "Amber to North",
    "Relay 2 to North",
    "128 tiles must cross 2 lanes: at least 64 beats, however you blend.",
  ]
  expect outlook(visitor) == ["fills it in beat 81", "fills it in beat 145"]

  visitor.drag(80, 14, 80, 30)
  expect outlook(visitor) == ["ends 64 clues short", "fills it in beat 145", blames_relay_1]
  expect floor_of(visitor) == "128 beats"
  expect counts(visitor) == ("29, 29, 0, 0, 99", "29, 22, 0, 7, 106")
}

test "the bottleneck of Butterfly's North moves as links are widened" {
  set_time_limit(4m)
  visitor = arrive_paused(:butterfly)
  visitor.ask("North")
  visitor.tap(115, 32)
  expect narrows(visitor)[1..3] == ["Amber to North", "Relay 1 to Relay 2"]
  expect floor_of(visitor) == "64 beats"

  visitor.tap(77, 42)
  expect narrows(visitor) == [
    "Azure, over:",
    "Azure to Relay 1",
    "64 tiles must cross 1 lane: at least 64 beats, however you blend.",
  ]

  visitor.tap(37, 54)
  expect outlook(visitor) == ["fills it in beat 78", "fills it in beat 78"]
  expect narrows(visitor) == [
    "Amber and Azure, over:",
    "Amber to North",
    "Relay 2 to North",
    "128 tiles must cross 3 lanes: at least 43 beats, however you blend.",
  ]
}

test "Missing key's South, before and after it's linked to Azure" {
  set_time_limit(4m)
  visitor = arrive_paused(:missing_key)
  visitor.ask("South")
  expect counts(visitor).0 == "13, 0, 13, 0, 115"
  expect narrows(visitor)[..2] == ["Amber and Azure, over:", "Relay 2 to South"]
  expect floor_of(visitor) == "128 beats"
  expect outlook(visitor) == ["ends 64 clues short", "fills it in beat 145", blames_relay_1]

  visitor.drag(27, 62, 128, 62)
  expect outlook(visitor) == ["fills it in beat 81", "fills it in beat 144"]
  expect floor_of(visitor) == "64 beats" and visitor.stars() == 1
}

test "No news's North, at beat 30 and at beat 90" {
  set_time_limit(4m)
  visitor = arrive_paused(:no_news)
  visitor.ask("North")
  expect counts(visitor) == ("24, 0, 17, 7, 175", "24, 13, 0, 11, 179")
  (bar, tied_up) = (visitor.boxes(".shares")[0], visitor.boxes(".shares .tied-up")[0])
  expect (tied_up.half.x - bar.half.x * 17 / 24).abs() < 0.5
  expect floor_of(visitor) == "64 beats"
  expect outlook(visitor) == [
    "ends 64 clues short",
    "fills it in beat 150",
    "It would fill if any one of Relay 1, Relay 2 and Relay 3 were set to forward.",
  ]

  visitor.step(60)
  expect counts(visitor).0 == "192, 0, 128, 64, 64"
}

// How many of the beads from Relay 2 to Central have dark middles. Halfway through a beat, all five
// are in plain view.
fn hollow_beads(visitor: Visitor) -> Int {
  visitor.look()
  middles = List.filled_by(5, k => visitor.color(134 + 7.6 * (F32(k) + 0.5) + 0.5, 62))
  middles.count(color => brightness(color) < 40)
}

// Whether there's lime light just below a link, among the beads near this point.
fn is_glowing(visitor: Visitor, x: F32, y: F32) -> Bool {
  visitor.scan(x, y + 1.2, 4)
    .any(color => color.g > 130 and color.g > color.r + 15 and color.g > color.b + 50)
}

test "Three in one's Central, before and after Relay 1 blends" {
  set_time_limit(8m)
  visitor = arrive_paused(:three_in_one, width: 1500, height: 800)
  visitor.ask("Central")
  expect counts(visitor).0 == "28, 23, 0, 5, 169" and floor_of(visitor) == "64 beats"
  expect outlook(visitor) == ["fills it in beat 207", "fills it in beat 207"]
  expect visitor.figures()[0] == "215 beats"

  // A beat on, one hollow bead has arrived, and a tile of Azure's has set out.
  visitor.tab.click("One beat")
  expect hollow_beads(visitor) == 3
  expect is_glowing(visitor, 145.4, 62) and not is_glowing(visitor, 100, 22)

  visitor.tap(70, 62)
  expect outlook(visitor) == ["fills it in beat 85", "fills it in beat 207"]
  expect visitor.figures()[0] == "89 beats"
  expect floor_of(visitor) == "64 beats"
  visitor.tab.click("Close")
  expect hollow_beads(visitor) == 0 and not is_glowing(visitor, 145.4, 62)
}

test "Open city's South and Central, before and after Central gets a path from Rose" {
  set_time_limit(8m)
  visitor = arrive_paused(:open_city, width: 1280, height: 720)
  visitor.ask("South")
  expect narrows(visitor) == ["It has no path from Amber or Azure."]
  expect outlook(visitor) == ["ends 128 clues short", "ends 128 clues short"]

  visitor.ask("Central")
  visitor.look()
  expect visitor.report_titles() == ["Central's report"]
  expect narrows(visitor) == ["It has no path from Rose."] and not is_glowing(visitor, 150, 56)
  expect outlook(visitor) == ["ends 128 clues short", "ends 64 clues short"]

  visitor.drag(132, 94, 172, 62)
  expect outlook(visitor) == ["ends 64 clues short", "fills it in beat 149", blames_relay_1]
  visitor.look()
  expect narrows(visitor)[..2] == ["Amber and Azure, over:", "Relay 3 to Central"]
  expect floor_of(visitor) == "128 beats" and is_glowing(visitor, 150, 56)
}

// With two lanes between the relays, what Relay 1 forwards reaches Relay 2 in pairs.
test "if two relays in a row both blend, it takes more than one, and old advice never lingers" {
  set_time_limit(4m)
  visitor = arrive_paused(:missing_key)
  visitor.ask("South")
  visitor.tap(77, 42)
  expect outlook(visitor)[2] == blames_relay_1

  visitor.switch_relay(2)
  expect visitor.tab.texts(css(".remedy")) == ["Trying each blending relay…"]
  expect outlook(visitor)[2] == "To fill it takes more than one relay set to forward."

  // A beat doesn't start the search again.
  visitor.step(1)
  expect visitor.tab.is_visible("To fill it takes more than one relay set to forward.")
}

test "in the most crowded city, the beats go on while the relays are tried" {
  set_time_limit(10m)
  visitor = arrive_with_map(:open_city, crowded_city())
  tab = visitor.tab
  expect tab.count(css(".relay")) == 16

  tab.click(css("#stadium-5"))
  visitor.step(1)
  expect tab.is_visible("Beat 31") and tab.is_visible("Trying each blending relay…")
  wait(200ms)
  expect outlook(visitor)[2] == blames_relay_1
}

test "looking changes no show, map or star, and the star can still be earned" {
  set_time_limit(4m)
  visitor = arrive_paused(:missing_key)
  tab = visitor.tab
  before = tab.screen()
  for stadium in ["North", "South"] {
    visitor.ask(stadium)
    visitor.tap(135, 49)
    wait(1s)
  }

  tab.click("Close")
  wait(200ms)
  visitor.point(80, 32)
  expect tab.screen() == before
  expect visitor.saved_text() is none and tab.stored(:local, "solved") is none

  visitor.drag(27, 62, 128, 62)
  expect visitor.stars() == 1
}

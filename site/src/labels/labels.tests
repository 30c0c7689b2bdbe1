import shading { vec2 }
import test_tabs { becomes_true, css, wait }
import ../draw/mosaics
import ../layout { Layout, Rect }
import ../scenes { Scene }
import ../show { Show }
import ../visitor { Visitor, are_apart, arrive, arrive_paused }

with test_tabs

test "a relay's label switches it, and counts its queue" {
  set_time_limit(2m)
  visitor = arrive()
  wait(300ms)
  expect visitor.relay_labels() == ["blends", "forwards"]
  visitor.switch_relay(1)
  expect visitor.figures() == ["145 beats", "145 beats"]

  // Two packets come in each beat, and one leaves.
  wait(4s)
  expect visitor.relay_labels() == ["forwards · 10 waiting", "forwards"]
}

test "a relay at the foot of the map has a label in view, and the focus doesn't shift the map" {
  set_time_limit(2m)
  var visitor = arrive(width: 1280, height: 760)
  tab = visitor.tab
  visitor.choose(:open_city)
  wait(200ms)
  stage = tab.bounding_box(css("canvas"))
  visitor.drag(27, 102, 100, 119)
  label = tab.bounding_box("Relay 5 blends")
  expect label.y + label.height <= stage.y + stage.height

  tab.focus("Relay 5 blends")
  expect tab.bounding_box(css("canvas")) == stage
}

// The relays are as near to each of the four edges as they can be. The two that are fed by two
// sources get a queue, which makes a label longer and pushes it further out.
test "in any shape of window, every label is on the stage wherever its relay is" {
  set_time_limit(4m)
  (width, height) = each((1280, 600), (800, 800), (340, 1000), (600, 900))
  var visitor = arrive(width: width, height: height)
  visitor.choose(:open_city)
  wait(200ms)
  stage = visitor.tab.bounding_box(css("canvas"))
  (amber, azure) = (vec2(27, 22), vec2(27, 62))
  (west, south) = (vec2(4.4, 42), vec2(80, 119.6))
  for (from, to) in [
    (amber, vec2(80, 4.4)), (amber, vec2(234.3, 42)), (amber, west), (azure, west), (amber, south),
    (azure, south), (west, vec2(66, 86)), (south, vec2(132, 94)),
  ] {
    visitor.drag(from.x, from.y, to.x, to.y)
  }

  wait(14s)
  expect visitor.tab.count(css(".relay")) == 8 and visitor.tab.count(css(".relay b")) >= 2
  for box in visitor.tab.bounding_boxes(css(".pill")) {
    expect stage.x <= box.x and box.x + box.width <= stage.x + stage.width
    expect stage.y <= box.y and box.y + box.height <= stage.y + stage.height
  }
}

// No stadium's name or ghost count is off the stage, or touches other words, a socket, a mosaic or
// a ghost. Nor do any words hide a stadium's socket, and the verdict hides no picture or mosaic.
fn expect_plain_view(visitor: Visitor) {
  (plan, stage) = (visitor.scene.plan(), visitor.boxes("canvas")[0])
  layout = visitor.layout()
  labels = visitor.boxes(".pill.screen, .ghost-count")
  words = visitor.boxes(".pill, .verdict p")
  expect labels.size == 2 * plan.screens().size
  for label in labels {
    expect stage.has(label.center - label.half) and stage.has(label.center + label.half)
    expect words.filter(other => not are_apart(label, other)) == [label]
  }

  covers = visitor.boxes(".pill.screen, .ghost-count, .verdict p")
  for panel in mosaics.panels_of(plan, layout) {
    picture = visitor.in_window(panel.rect)
    for box in covers { expect are_apart(box, picture) }
  }

  for site in plan.sites {
    socket = visitor.in_window(Rect { center: layout.place(site.at), half: vec2(2.3, 2.3) })
    for box in if site.role == :screen { words } else { labels } { expect are_apart(box, socket) }
  }
}

test "on a phone, Three in one's names, ghost counts and sockets are in plain view" {
  set_time_limit(4m)
  (width, height) = each((844, 390), (390, 844))
  var visitor = arrive(width: width, height: height)
  visitor.choose(:three_in_one)
  wait(200ms)
  expect_plain_view(visitor)

  visitor.tab.click("Show me")
  visitor.tab.click("Faster")
  wait(13s)
  expect visitor.tab.count(css(".pill.full")) == 3 and visitor.tab.count(css(".verdict p")) == 1
  expect_plain_view(visitor)
}

// A phone held both ways, the same less its browser's bars, two smaller ones, and some desktops.
const windows = [
  (844, 390), (390, 844), (844, 340), (390, 664), (667, 375), (360, 640), (640, 720), (900, 600),
  (1280, 720), (1920, 1080),
]

// The map is at least nine tenths of the size that would fill the stage, and the words are as large
// as they'd be at that size.
fn expect_full_size(visitor: Visitor) {
  window = visitor.boxes("canvas")[0].half * 2
  layout = Layout(visitor.scene.plan(), window)
  fit = window / (layout.whole().half * 2)
  scale = min(fit.x, fit.y)
  expect layout.pixels_per_unit() >= 0.9 * scale
  for label in visitor.boxes(".pill.screen, .ghost-count") {
    expect 2 * label.half.y > 1.55 * (1.9 * scale).clamp(9, 14) + 1.9
  }
}

// By a show's end the counts are at their longest, and its verdict is over the map.
test "in every scene and window, a stadium's labels are in plain view and hide nothing" {
  set_time_limit(6m)
  var visitor = arrive()
  tab = visitor.tab
  tab.set_frame_rate(4)
  tab.click("Pause")
  tab.click("Faster")
  visitor.choose(each(Scene.all))
  for has_ended in [false, true] {
    if has_ended {
      if visitor.scene.goal is not none { tab.click("Show me") }
      tab.click("Play")
      expect becomes_true(30s, () => tab.count(css(".verdict p")) == 1)
      tab.click("Pause")
    }

    for (width, height) in windows {
      tab.resize(width, height)
      wait(500ms)
      expect_plain_view(visitor)
      expect_full_size(visitor)
    }
  }
}

// Every site is on the canvas, and clear of the report and the verdict. No label takes its taps.
fn expect_sites_in_reach(visitor: Visitor) {
  (layout, canvas) = (visitor.layout(), visitor.boxes("canvas")[0])
  covers = visitor.boxes(".report, .verdict p, button.pill")
  expect are_apart(Rect { ..canvas, half: canvas.half - 0.1 }, visitor.boxes(".report")[0])
  for site in visitor.scene.plan().sites {
    socket = Rect { center: layout.place(site.at), half: vec2(1, 1) }
    middle = visitor.in_window(socket)
    expect covers.all(box => are_apart(box, middle))
    whole = visitor.in_window(match site.role {
      :source => layout.source_picture(site)
      :screen => layout.stadium(site)
      :relay(_) => socket
    })

    expect canvas.has(whole.center - whole.half) and canvas.has(whole.center + whole.half)
  }
}

// Most of the scenes' own maps end stuck, which has the longer verdict.
test "with a report open, every site of every scene can be seen and reached" {
  set_time_limit(10m)
  visitor = arrive_paused(each(Scene.all))
  tab = visitor.tab
  visitor.ask("South")
  tab.set_frame_rate(4)
  tab.click("Faster")
  tab.click("Play")
  expect becomes_true(30s, () => tab.count(css(".verdict p")) == 1)
  tab.click("Pause")
  for (width, height) in [(1280, 720), (390, 844), (844, 390)] {
    tab.resize(width, height)
    wait(750ms)
    expect_plain_view(visitor)
    expect_sites_in_reach(visitor)
    expect not tab.overflows_horizontally(css(".findings"))
  }
}

test "on a phone, a star is earned with a report open, and it stays open into the next show" {
  set_time_limit(6m)
  (width, height) = each((390, 844), (844, 390))
  visitor = arrive_paused(:three_in_one, width: width, height: height, has_touch: true)
  tab = visitor.tab
  tab.tap(css("#stadium-5"))
  wait(300ms)
  visitor.finger_down(1, 70, 62)
  tab.finger_up()
  expect visitor.stars() == 1

  tab.set_frame_rate(4)
  tab.click("Faster")
  tab.click("Play")
  expect becomes_true(30s, () => tab.count(css(".pill.full")) == 3)
  tab.click("Pause")
  for reports in [0, 1] {
    visitor.ask("South")
    expect tab.count(css(".report")) == reports and tab.has_text(css(".verdict p"), "Full in")
    expect_plain_view(visitor)
  }

  while not tab.is_visible("Beat 0") { visitor.step(1) }
  expect tab.texts(css(".holdings b"))[..5] == ["0", "0", "0", "0", "192"]
}

// No words cover the middle of a relay, no two relays' labels overlap, and each has its number.
fn expect_relays_clear(visitor: Visitor) {
  (labels, own) = (visitor.boxes(".pill, .verdict p"), visitor.boxes(".relay"))
  relays = visitor.scene.plan().sites.filter(site => site.role is :relay(_))
  (texts, layout, canvas) = (visitor.relay_labels(), visitor.layout(), visitor.boxes("canvas")[0])
  for at, relay in relays {
    center = canvas.center - canvas.half + layout.to_window(layout.place(relay.at))
    middle = Rect { center, half: vec2(2, 2) }
    expect labels.filter(label => not are_apart(label, middle)) == []
    expect own.filter(label => not are_apart(label, own[at])) == [own[at]]
    expect texts[at].starts_with("#{at + 1} ")
  }
}

test "on a small phone, a drag can start from a relay beside an open report" {
  set_time_limit(4m)
  (width, height) = each((360, 640), (390, 664))
  visitor = arrive_paused(:open_city, width: width, height: height, has_touch: true)
  visitor.tab.tap(css("#stadium-4"))
  wait(300ms)
  expect_relays_clear(visitor)

  visitor.drag(132, 94, 172, 62, by_finger: true)
  expect visitor.links().last() == (9, 4)
  expect visitor.tab.texts(css(".outlook b")) == ["ends 64 clues short", "fills it in beat 149"]
}

test "on a small phone, relays' labels are numbers and signs only while a report is open" {
  set_time_limit(4m)
  visitor = arrive_paused(:open_city, width: 360, height: 640, has_touch: true)
  tab = visitor.tab
  tab.tap(css("#stadium-4"))
  wait(300ms)
  expect visitor.relay_labels() == ["#1 ⊕", "#2 ↓", "#3 ↓", "#4 ↓"]
  tab.tap("Relay 2 blends")
  expect visitor.relay_labels() == ["#1 ⊕", "#2 ⊕", "#3 ↓", "#4 ↓"]
  tab.tap("Close")
  expect visitor.relay_labels() == ["blends", "blends", "forwards", "forwards"]
}

// A relay's label moves and grows with its pile, and a stadium's grows with its count. So these are
// the beat at which a scene opens, the one with the most packets piled up, and its show's last.
fn telling_beats(scene: Scene) -> List<Int> {
  var show = Show(scene.plan()), most = 0, peak = 30
  relays = show.plan.sites.filter(site => site.role is :relay(_))
  while show.status == :sending {
    show.beat()
    piled = relays.sum(relay => show.race.coded.longest_queue(relay.id).size)
    if piled > most { (most, peak) = (piled, max(show.race.beats, 30)) }
  }

  if peak == 30 { [30, show.race.beats] } else { [30, peak, show.race.beats] }
}

const report_windows = [(360, 640), (390, 664), (390, 844), (844, 390), (1280, 720)]

test "with a report open, every scene's relays are clear of the labels, and their labels apart" {
  set_time_limit(10m)
  visitor = arrive_paused(each(Scene.all))
  visitor.ask("South")
  for beat in telling_beats(visitor.scene) {
    visitor.step_to(beat)
    for (width, height) in report_windows {
      visitor.tab.resize(width, height)
      wait(300ms)
      expect_relays_clear(visitor)
    }
  }
}

// Relay 1 has sent its blends, so the show stays short when it's set to forward.
test "the message of a show that an edit left short covers no picture or mosaic" {
  set_time_limit(6m)
  visitor = arrive_paused(each(Scene.missing_key, Scene.no_news))
  tab = visitor.tab
  visitor.play_until_it_ends()
  visitor.switch_relay(1)
  expect tab.has_text(css(".verdict p"), "changed midway")
  for (width, height) in windows {
    tab.resize(width, height)
    wait(300ms)
    expect_plain_view(visitor)
  }

  visitor.ask("South")
  for (width, height) in report_windows {
    tab.resize(width, height)
    wait(300ms)
    expect_plain_view(visitor)
    expect_relays_clear(visitor)
  }
}

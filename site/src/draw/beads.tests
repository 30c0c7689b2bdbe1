import ../rules/bits
import ../scenes { Scene }

// The butterfly, with three lanes on every link. Amber's link to North runs from (27, 22) to
// (128, 22) in 14 stretches, and the narrow one from (52, 42) to (102, 42) in 7.
fn wide_butterfly(beats: Int) -> Show {
  var plan = Scene.butterfly.plan()
  for index in 0..plan.wires.size {
    for _ in 0..2 { plan.widen(index) }
  }

  var show = Show(plan)
  show.skip(beats)
  show
}

// The colors of the beads that are at this point, halfway through the beat.
fn mixes_at(beads: [Bead], x: F32, y: F32) -> List<Mix> {
  beads.filter(bead => (bead.position(0.5) - vec2(x, y)).length() < 0.01).map(bead => bead.mix)
}

test "each lane of each stretch has a bead of its own, in its packet's colors" {
  show = wide_butterfly(20)
  beads = beads_of(show, Layout(show.plan, vec2(1280, 640)))
  expect beads.size == 3 * (14 + 14 + 5 + 5 + 7 + 5 + 5)
  expect beads.all(bead => bead.radius > 1)

  // The lanes draw together in a link's first and last stretches.
  for lane in 0..3 {
    aside = F32(lane - 1) * 3.3
    for step in 1..13 {
      x = 27 + (F32(step) + 0.5) * 101 / 14
      expect mixes_at(beads, x, 22 + aside) == [0b01] and mixes_at(beads, x, 62 + aside) == [0b10]
    }

    for step in 1..6 {
      expect mixes_at(beads, 52 + (F32(step) + 0.5) * 50 / 7, 42 + aside) == [0b11]
    }
  }
}

test "the first packets have beads only as far as they've got" {
  show = wide_butterfly(3)
  beads = beads_of(show, Layout(show.plan, vec2(1280, 640)))
  expect beads.size == 3 * 3 * 4
  expect mixes_at(beads, 27 + 2.5 * 101 / 14, 22) == [0b01]
  expect mixes_at(beads, 27 + 3.5 * 101 / 14, 22) == []
}

test "a bead has a color for each picture in its packet" (a: packet.TileId, b: packet.TileId) {
  label = bits.only(a).xor(bits.only(b))
  expected: Mix = if a == b { 0 } else { (u32(1) << (a / 64)) | (u32(1) << (b / 64)) }
  expect style.mix_of(Packet { label, body: bits.zero }) == expected
}

// From beat 6 on, two packets reach the relay in each beat, and one leaves.
test "a relay's pile has a bead for each packet that's waiting" {
  var plan = Scene.butterfly.plan()
  plan.toggle(4)
  var show = Show(plan)
  show.skip(15)
  resting = beads_of(show, Layout(plan, vec2(1280, 640))).filter(bead => bead.stride == 0)
  expect resting.size == 10
  expect resting.all(bead => 5 < (bead.position(0.5) - vec2(52, 42)).length() < 7)
}

test "a bead is as far along its stretch as the beat has got, however near its end" (beat: u16) {
  route = Route { from: vec2(0, 0), to: vec2(70, 0) }
  bead = Bead { route, start: 0.2, stride: 0.1, mix: 1, radius: 1 }
  for digits in 0..16 {
    phase = 1.0 - F64(0.1).powi(digits)
    look = Look(0.0, beat, phase, 1)
    expect (bead.position(look.phase).x - F32(14.0 + 7.0 * phase)).abs() < 0.1
  }
}

// Central is site 4, and its link from Relay 2 starts at (134, 62).
test "in Three in one, four of the five beads from Relay 2 to Central are hollow, and no others" {
  var show = Show(Scene.three_in_one.plan())
  show.skip(30)
  layout = Layout(show.plan, vec2(1280, 640))
  beads = beads_of(show, layout, watched: 4)
  last_link = beads.filter(bead => bead.route == Route { from: vec2(134, 62), to: vec2(172, 62) })
  expect last_link.size == 5 and last_link.count(bead => bead.is_hollow) == 4
  expect beads.count(bead => bead.is_hollow) == 4
  expect not beads_of(show, layout).any(bead => bead.is_hollow)
}

test "in the butterfly, no bead is hollow for North" {
  var show = Show(Scene.butterfly.plan())
  show.skip(30)
  expect not beads_of(show, Layout(show.plan, vec2(1280, 640)), watched: 2)
    .any(bead => bead.is_hollow)
}

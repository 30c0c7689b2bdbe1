import random
import shading { direction, vec2 }
import ./draw/beads
import ./draw/hubs { relay_radius }
import ./draw/mosaics
import ./pictures/gallery
import ./rules/plan { Plan }
import ./rules/race
import ./scenes { Scene }

fn inspected(scene: Scene, beats: Int, point: Vec2) -> Equation? {
  var show = Show(scene.plan())
  show.skip(beats)
  equation_at(point, 0.5, show, Layout(show.plan, vec2(1280, 640)))
}

fn names(equation: Equation) -> List<Text> {
  (equation.terms + [equation.total]).map(term => term.name)
}

fn adds_up(equation: Equation) -> Bool {
  var sum = bits.zero
  for term in equation.terms { sum = sum.xor(term.bits else return false) }
  equation.total.bits == sum
}

// The first blend enters the narrow link in beat 6, and this is that link's fourth stretch.
test "a blend on a link is the exclusive-or of the tiles that it names" {
  expect inspected(:butterfly, 8, vec2(77, 42)) is none
  blend = inspected(:butterfly, 9, vec2(77, 42)) else panic("there's no packet")
  expect names(blend) == ["Amber 1", "Azure 1", "blend"] and adds_up(blend)
}

test "a screen's tile says how it was solved" {
  undone = inspected(:butterfly, 30, vec2(152, 9)) else panic("there's no tile")
  expect names(undone) == ["blend", "Amber 1", "Azure 1"] and adds_up(undone)
  expect undone.caption == "North worked this tile out."
  expect inspected(:butterfly, 30, vec2(135, 9))?.caption == "This tile came by itself."
  expect inspected(:butterfly, 30, vec2(137, 9))?.caption
    == "No packet with this tile has reached North."
}

test "the lens doesn't give away a tile that's still in a knot" {
  knot = inspected(:missing_key, 30, vec2(152, 49)) else panic("there's no tile")
  expect knot.caption == "South can't undo this blend yet."
  expect knot.terms[1].bits is none and knot.total.bits is none
}

// In these scenes some tiles come alone, some are undone, some are in knots and some never come.
test "over any cell, the lens has only bits that the screen holds or has solved" {
  set_time_limit(2m)
  var show =
    Show(each(Scene.no_news.solved_plan(), Scene.two_rides.solved_plan(), Scene.open_city.plan()))
  show.skip(45)
  (layout, network) = (Layout(show.plan, vec2(1280, 640)), show.race.coded)
  for screen in show.plan.screens() {
    var allowed = Set.of(network.held(screen.id).map(clue => clue.body))
    for tile in 0..packet.tile_count {
      if network.shown(screen.id, tile) is some(solved) { _ = allowed.add(solved) }
    }

    for tile in 0..packet.tile_count {
      equation = equation_at(layout.cell(screen, tile).center, 0.5, show, layout)
        else panic("there's no tile")
      expect equation.total.bits == network.shown(screen.id, tile)
      for term in equation.terms {
        if term.bits is some(seen) { expect allowed.has(seen) }
      }

      if not equation.terms.is_empty() and equation.terms.all(term => term.bits is not none) {
        expect adds_up(equation)
      }
    }
  }
}

// Amber's link to North has its lanes at heights of 18.7, 22 and 25.3.
test "the lens finds the packet in each lane" {
  var plan = Scene.butterfly.plan()
  for _ in 0..2 { plan.widen(0) }
  var show = Show(plan)
  show.skip(7)
  lanes: [F32; 3] = [18.7, 22, 25.3]
  found =
    lanes.map(y => equation_at(vec2(74, y), 0.5, show, Layout(plan, vec2(1280, 640)))?.total.name)
  expect found == [some("Amber 1"), some("Amber 2"), some("Amber 3")]
}

// With the answer drawn in, North solves chains of tiles in a single beat.
test "the lens never says that each of two tiles was worked out from the other" {
  var show = Show(Scene.no_news.solved_plan())
  show.skip(40)
  north = show.plan.site(3)
  told = List
    .filled_by(packet.tile_count, tile => explain_tile(tile, north, show))
    .filter(equation => equation.total.bits is not none)
  expect told.size == 56
  for one in told {
    for other in told {
      expect not (one.terms.has(other.total) and other.terms.has(one.total))
    }
  }
}

// Central gets Amber ⊕ Azure from one relay, and the same with Rose added from another.
test "a tile that came out of two blends is explained by both" {
  var plan = Scene.open_city.plan()
  plan.connect(6, 4)
  plan.connect(2, 8)
  plan.toggle(8)
  var show = Show(plan)
  show.skip(40)
  rose = explain_tile(133, plan.site(4), show)
  expect names(rose) == ["blend", "blend", "Rose 6"] and adds_up(rose)
}

// The open city, with more links out of its sources and relays, and most of the relays blending.
fn tangled_city(seed: Int) -> Plan {
  var rng = random.new(seed), plan = Scene.open_city.plan()
  for _ in 0..6 {
    _ = plan.connect(rng.below(3), 6 + rng.below(4)) catch _ {}
  }

  for _ in 0..8 {
    _ = plan.connect(6 + rng.below(4), 3 + rng.below(7)) catch _ {}
  }

  for relay in 7..10 {
    if rng.below(4) > 0 { plan.toggle(relay) }
  }

  plan
}

test "on any map, each tile follows from packets held and tiles solved before it" (seed: Int) {
  set_time_limit(4m)
  var show = Show(tangled_city(seed)), solved = Set<(Int, TileId)>()
  show.skip(45)
  for (screen, tile), revealed in show.reveals {
    expect revealed.clues.all(clue => show.race.coded.held(screen).has(clue))
    expect revealed.tiles().filter(other => not solved.has((screen, other))) == [tile]
    _ = solved.add((screen, tile))

    equation = explain_tile(tile, show.plan.site(screen), show)
    if equation.terms.is_empty() {
      expect show.race.coded.held(screen).has(Packet.plain(tile, show.race.coded.tiles))
    } else {
      expect adds_up(equation) and equation.terms.size <= 3
    }
  }

  expect solved.size == race.count_on_screens(show.race.coded, show.plan)
}

test "a working that's too long for the lens has its blends merged" {
  var show = Show(tangled_city(11))
  show.skip(45)
  long = explain_tile(0, show.plan.site(4), show)
  expect names(long) == ["4 blends", "Amber 1"] and adds_up(long)
}

// The pictures that the lens names, with a bit for each.
fn pictures_in(equation: Equation) -> u32 {
  var mix: u32 = 0
  for picture, word in ["Amber", "Azure", "Rose"] {
    if names(equation).any(name => name.starts_with(word)) { mix |= u32(1) << picture }
  }

  mix
}

test "at any moment, on any part of a bead in plain view, the lens has its packet" (seed: Int) {
  set_time_limit(4m)
  var rng = random.new(seed), plan = tangled_city(seed)
  for _ in 0..4 { plan.widen(rng.below(plan.wires.size)) }
  var show = Show(plan)
  show.skip(5 + rng.below(30))
  layout = Layout(plan, if rng.below(2) == 0 { vec2(1280, 640) } else { vec2(390, 570) })
  phase = F32(rng.float())
  (drawn, moving) = (beads.beads_of(show, layout), beads.travelers(show, layout))
  for _ in 0..40 {
    chosen = rng.below(drawn.size)
    bead = drawn[chosen]
    point = bead.position(phase)
      + direction(F32(rng.below(360))) * (bead.radius * F32(rng.float()) * 0.99)
    is_hidden = plan.sites.any(site => (layout.place(site.at) - point).length() < relay_radius)
      or drawn.count(other => (other.position(phase) - point).length() < other.radius) > 1
    if is_hidden { continue }

    equation = equation_at(point, phase, show, layout) else panic("a bead has no lens")
    expect pictures_in(equation) == bead.mix
    if moving.first_where(traveler => traveler.0 == bead) is some((_, carried)) {
      expect equation == explain_packet(carried, show)
    }
  }
}

// Amber's picture has its corner at (6, 13.5), and North's ghost of it at (137.3, 25.5).
test "a source's tile and a ghost's have a lens too" {
  first = gallery.tiles_for(0)[0]
  expect inspected(:butterfly, 30, vec2(7, 14.5))?.total == Term { name: "Amber 1", bits: first }
  expect inspected(:butterfly, 30, vec2(138, 26))?.total == Term { name: "Amber 1", bits: first }
}

test "over every cell that's drawn, the lens has the tile that's drawn there" {
  set_time_limit(4m)
  var show = Show(each(Scene.butterfly, Scene.open_city).plan())
  show.skip(45)
  layout = Layout(show.plan, each(vec2(1280, 640), vec2(390, 570), vec2(780, 245)))
  for panel in mosaics.panels_of(show.plan, layout) {
    network = if panel.is_ghost { show.race.ghost } else { show.race.coded }
    for tile in panel.picture * 64..(panel.picture + 1) * 64 {
      (column, row) = gallery.cell_of(tile)
      within = (vec2(F32(column), F32(row)) + 0.5) / 4 - 1
      seen = equation_at(panel.rect.center + panel.rect.half * within, 0.5, show, layout)
      expect seen?.total
        == Term { name: name_of(tile, show), bits: network.shown(panel.site, tile) }
    }
  }
}

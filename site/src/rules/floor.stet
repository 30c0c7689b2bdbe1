// Why no show beats a stadium's floor. Nothing in this file runs.
//
// Imagine a spy, who is given the pictures on the stadium's side of a cut, and a copy of each
// packet that crosses it. Nobody on that side ever knows more than the spy, who needs a packet for
// each tile.
import ./algebra { is_in_doubt }
import ./bottleneck { Cut, enters, is_group }
import ./link { Link, SiteId }
import ./network { Network, each_tile_takes_a_clue, learns_only_what_crosses }
import ./packet { Packet, Tiles, all_fit, are_from_first, tile_count, tiles_per_picture }
import ./plan { Plan }
import ./race
import ./solver { Solver }

// A show from its start, on an unchanged map. `settings` has the relays that blend in each beat.
pub fn played(
  tiles: Tiles,
  plan: Plan,
  stadium: SiteId,
  cut: Cut,
  settings: [List<SiteId>],
) -> Network {
  proved require cut.parts(plan, stadium) and cut.lanes() > 0
  claim if settings.size < cut.floor() { result.count_shown(stadium) < race.tiles_per_screen(plan) }

  var city = Network(tiles, plan.source_count).rewired(plan.wires)
  var spy = briefed_spy(city, cut)
  for beat, blenders in settings {
    invariant city.is_wired_as(plan.wires) and city.source_count == plan.source_count
    invariant keeps_up(spy.held, city, cut.near)
    invariant spy.held.size + cut.tiles() <= race.tiles_per_screen(plan) + beat * cut.lanes()

    copies = crossing(city, cut.near)
    proof still_keeps_up(spy.held, city, cut.near, blenders)
    prove city.links.map(link => link.wire) == plan.wires
    prove copies.size <= cut.lanes()
    learn_all(edit spy, copies)
    city = city.after_beat(blenders)
  }

  proof shows_no_more(spy, city, cut.near, stadium)
  city
}

// The spy's packets are true ones, and rule out whatever any of the near sites can.
spec fn keeps_up(copies: [Packet], city: Network, near: [SiteId]) -> Bool {
  are_from_first(copies, city.source_count * tiles_per_picture, city.tiles) and every rival: Tiles {
    if all_fit(copies, rival) {
      every site in near { all_fit(city.held(site), rival) }
    }
  }
}

fn learn_all(edit spy: Solver, packets: [Packet]) {
  claim spy.held == old spy.held + packets

  for clue in packets { _ = spy.learn(clue) }
}

fn briefed_spy(city: Network, cut: Cut) -> Solver {
  spec total = city.source_count * tiles_per_picture
  proved require is_group(cut.sources, city.source_count)
  proved require every source in cut.sources { not cut.near.has(source) }
  proved require every site: SiteId {
    city.held(site).size == if 0 <= site < city.source_count { tiles_per_picture } else { 0 }
  }

  claim keeps_up(result.held, city, cut.near) and result.held.size + cut.tiles() <= total

  var spy = Solver(), counted = copy cut.sources
  for source in 0..city.source_count {
    invariant every site in counted { site < source or not cut.near.has(site) }
    invariant spy.held.size + cut.tiles() == counted.size * tiles_per_picture
    invariant are_from_first(spy.held, total, city.tiles)
    invariant every rival: Tiles {
      if all_fit(spy.held, rival) {
        every site in 0..source { not cut.near.has(site) or all_fit(city.held(site), rival) }
      }
    }

    if cut.near.has(source) {
      learn_all(edit spy, city.held(source))
      counted.push(source)
    }
  }

  proof pigeonhole_in_range(counted, source => source, 0, city.source_count)
  spy
}

// The packets that reach the near sites from outside as this beat ends.
fn crossing(city: Network, near: [SiteId]) -> List<Packet> {
  claim result.size <= lanes_into(city.links, near)
  claim every rival: Tiles {
    all_fit(result, rival) == arrivals_fit(city.links, near, rival)
  }

  var found = List<Packet>()
  for at, link in city.links {
    invariant found.size <= lanes_into(city.links[..at], near)

    if enters(link.wire, near) { found.extend(link.arriving()) }
  }

  found
}

spec fn lanes_into(links: [Link], near: [SiteId]) -> Int {
  links.map(link => link.wire).filter(wire => enters(wire, near)).sum(wire => Int(wire.allowance))
}

spec fn arrivals_fit(links: [Link], near: [SiteId], rival: Tiles) -> Bool {
  every link in links {
    not enters(link.wire, near) or all_fit(link.arriving(), rival)
  }
}

proof fn still_keeps_up(copies: [Packet], city: Network, near: [SiteId], blenders: [SiteId]) {
  require keeps_up(copies, city, near)
  claim keeps_up(copies + crossing(city, near), city.after_beat(blenders), near)

  prove every rival: Tiles {
    if packet.begin_alike(rival, city.tiles, city.source_count * tiles_per_picture) {
      all_fit(crossing(city, near), rival)
    }
  } by {
    prove every link in city.links { link.fits(rival) }
  }

  prove every rival: Tiles {
    if all_fit(copies + crossing(city, near), rival) {
      every site in near { all_fit(city.after_beat(blenders).held(site), rival) }
    }
  } by {
    prove all_fit(copies, rival) and all_fit(crossing(city, near), rival)
    learns_only_what_crosses(city, blenders, near, rival)
  }
}

// A near site shows no more tiles than the spy has packets.
proof fn shows_no_more(spy: Solver, city: Network, near: [SiteId], site: SiteId) {
  require keeps_up(spy.held, city, near) and near.has(site)
  claim city.count_shown(site) <= spy.held.size

  total = city.source_count * tiles_per_picture
  solver.each_tile_takes_a_clue(spy, city.tiles, total)
  prove every tile in 0..tile_count {
    if spy.tile(tile) is none { city.shown(site, tile) is none }
  } by {
    prove is_in_doubt(spy.held, tile, city.tiles[tile])
    prove is_in_doubt(city.held(site), tile, city.tiles[tile])
  }
}

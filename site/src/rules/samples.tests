// Tiles, packets and maps for the other tests to use.
import random
import ../scenes { Scene }
import ./bits { Bits }
import ./link { SiteId }
import ./packet { Packet, TileId, Tiles, tile_count }
import ./plan { Plan, Role, Site, Spot }

// No two of these tiles are alike.
pub fn sample_tiles() -> Tiles {
  List.filled_by(tile_count, tile => Bits { words: [u32(tile + 1) *% 2_654_435_761; 8] })
}

pub fn blend_of(chosen: [TileId]) -> Packet {
  tiles = sample_tiles()
  packet.blend_all(chosen.map(tile => Packet.plain(tile, tiles)))
}

// Three sources, two screens and two relays, so near each other that packets soon arrive. Each
// screen gets two pictures directly, and the third out of a blend.
pub fn small_city() -> Plan {
  roles: List<Role> = [
    :source, :source, :source, :screen, :screen, :relay(:blend), :relay(:forward),
  ]
  sites = List.filled_by(roles.size, id => Site {
    id,
    name: "Site {id}",
    role: roles[id],
    at: Spot { x: 3 * id, y: 0 },
  })

  sides: List<(SiteId, SiteId)> = [(0, 3), (1, 3), (1, 4), (2, 4)]
  Plan(sites, sides + [(0, 5), (1, 5), (2, 5), (5, 6), (6, 3), (6, 4)], none)
}

// Makes one of the edits that a learner can. Those that are refused change nothing.
pub fn edit_at_random(edit plan: Plan, edit rng: random.Rng) {
  (from, to) =
    (plan.sites[rng.below(plan.sites.size)].id, plan.sites[rng.below(plan.sites.size)].id)
  _ = match rng.below(10) {
    0 => plan.toggle(from)
    1 | 2 if not plan.wires.is_empty() => plan.widen(rng.below(plan.wires.size))
    3 if not plan.wires.is_empty() => plan.cut(rng.below(plan.wires.size))
    4 | 5 => plan.extend(from, Spot { x: rng.below(20), y: rng.below(10) })
    6 | 7 if plan.sites.last() is some(last) and plan.is_planted(last.id) => plan.move(
      if plan.is_planted(to) { to } else { last.id },
      Spot { x: rng.below(50), y: rng.below(10) },
    )
    else => plan.connect(from, to)
  } catch _ {}
}

// Sixteen relays that all blend, with nearly every link that there can be. South has just one, from
// Relay 1, which sends it nothing but blends of all three pictures.
pub fn crowded_city() -> Plan {
  var plan = Scene.open_city.plan()
  while not plan.wires.is_empty() { plan.cut(0) }
  for k in 0..12 {
    plan.plant(Spot { x: 82 + 16 * (k % 3), y: 14 + 32 * (k / 3) })
  }

  for from in 0..22 {
    if from > 6 { plan.toggle(from) }
    for to in 3..22 {
      if to != 5 or from == 6 {
        _ = plan.connect(from, to) catch _ {}
      }
    }
  }

  plan
}

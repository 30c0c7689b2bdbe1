// What the lens says about the packet or the tile under the pointer.
import shading { Vec2 }
import ./gestures
import ./layout { Layout }
import ./route { Route }
import ./rules/bits { Bits }
import ./rules/link { Link }
import ./rules/packet { Packet, TileId, tiles_per_picture }
import ./rules/plan { Site }
import ./show { Show }

// `bits` is none for a tile that the screen doesn't know.
pub data Term { name: Text, bits: Bits? }

// The exclusive-or of the `terms` is the `total`. There are none if nothing was blended.
pub data Equation { terms: List<Term>, total: Term, caption: Text }

pub fn equation_at(point: Vec2, show: Show, layout: Layout) -> Equation? {
  match gestures.target_at(point, show.plan, layout) {
    :wire(index) => {
      link = show.race.coded.links[index]
      explain_packet(try packet_near(point, link, Route.of(link.wire, show.plan, layout)), show)
    }
    :site(id) if show.plan.site(id).role == :screen => {
      screen = show.plan.site(id)
      for tile in 0..layout.picture_count * tiles_per_picture {
        if layout.cell(screen, tile).has(point) { return explain_tile(tile, screen, show) }
      }

      none
    }
    else => none
  }
}

// The packet that's crossing this part of the link during this beat.
fn packet_near(point: Vec2, link: Link, route: Route) -> Packet? {
  fraction = (point - route.from).dot(route.heading()) / route.length()
  stretch =
    link.stretches[(fraction * F32(link.wire.length)).to_int_clamped(0, link.wire.length - 1)]
  lanes = List.filled_by(stretch.size, lane => lane)
  stretch[try lanes.min_by(lane => (route.point(F32(lane), fraction) - point).length())]
}

fn explain_packet(carried: Packet, show: Show) -> Equation {
  terms = carried.tiles()
    .map(tile => Term { name: name_of(tile, show), bits: show.race.coded.tiles[tile] })
  if terms is [only] {
    return Equation {
      terms: [],
      total: Term { ..only, bits: carried.body },
      caption: "This packet has one tile.",
    }
  }

  caption = "{terms.size} tiles share a packet the size of one."
  Equation { terms, total: Term { name: "blend", bits: carried.body }, caption }
}

// This uses only what the screen itself holds and has solved.
fn explain_tile(tile: TileId, screen: Site, show: Show) -> Equation {
  claim result.total.bits == show.race.coded.shown(screen.id, tile)

  total = term_on(screen, tile, show)
  clue = if show.reveals.get((screen.id, tile)) is some(news) {
    some(news.clue)
  } else {
    show.best_clue(screen.id, tile)
  }

  if clue is not some(held) {
    return Equation {
      terms: [],
      total,
      caption: "No packet with this tile has reached {screen.name}.",
    }
  }

  keys = held.tiles().filter(other => other != tile).map(other => term_on(screen, other, show))
  if keys.is_empty() {
    return Equation { terms: [], total, caption: "This tile came by itself." }
  }

  caption = if total.bits is none {
    "{screen.name} can't undo this blend yet."
  } else {
    "{screen.name} worked this tile out."
  }

  Equation { terms: [Term { name: "blend", bits: held.body }] + keys, total, caption }
}

fn term_on(screen: Site, tile: TileId, show: Show) -> Term {
  Term { name: name_of(tile, show), bits: show.race.coded.shown(screen.id, tile) }
}

fn name_of(tile: TileId, show: Show) -> Text {
  "{show.plan.site(packet.picture_of(tile)).name} {tile % tiles_per_picture + 1}"
}

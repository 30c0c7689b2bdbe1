// What the lens says about the packet or the tile under the pointer.
import shading { Vec2 }
import ./gestures
import ./layout { Layout }
import ./route { Route }
import ./rules/bits { Bits }
import ./rules/link { Link }
import ./rules/packet { Packet, TileId, tiles_per_picture }
import ./rules/plan { Site }
import ./show { Show }

// No more fit beside the total on a phone.
const most_terms = 3

// `bits` is none for a tile that the screen doesn't know.
pub data Term { name: Text, bits: Bits? }

// The exclusive-or of the `terms` is the `total`. There are none if nothing was blended.
pub data Equation { terms: List<Term>, total: Term, caption: Text }

pub fn equation_at(point: Vec2, _phase: F32, show: Show, layout: Layout) -> Equation? {
  match gestures.target_at(point, show.plan, layout) {
    :wire(index) => {
      link = show.race.coded.links[index]
      explain_packet(try packet_near(point, link, Route.of(link.wire, show.plan, layout)), show)
    }
    :site(id) if show.plan.site(id).role == :screen => {
      screen = show.plan.site(id)
      for tile in 0..layout.picture_count * tiles_per_picture {
        if layout.cell(screen, tile).has(point) { return explain_tile(tile, screen, show) }
      }

      none
    }
    else => none
  }
}

// The packet that's crossing this part of the link during this beat.
fn packet_near(point: Vec2, link: Link, route: Route) -> Packet? {
  fraction = (point - route.from).dot(route.heading()) / route.length()
  stretch =
    link.stretches[(fraction * F32(link.wire.length)).to_int_clamped(0, link.wire.length - 1)]
  lanes = List.filled_by(stretch.size, lane => lane)
  stretch[try lanes.min_by(lane => (route.point(F32(lane), fraction) - point).length())]
}

fn explain_packet(carried: Packet, show: Show) -> Equation {
  terms = carried.tiles()
    .map(tile => Term { name: name_of(tile, show), bits: show.race.coded.tiles[tile] })
  if terms is [only] {
    return Equation {
      terms: [],
      total: Term { ..only, bits: carried.body },
      caption: "This packet has one tile.",
    }
  }

  caption = "{terms.size} tiles share a packet the size of one."
  Equation { terms, total: Term { name: "blend", bits: carried.body }, caption }
}

// This uses only what the screen itself holds and has solved.
fn explain_tile(tile: TileId, screen: Site, show: Show) -> Equation {
  claim result.total.bits == show.race.coded.shown(screen.id, tile)

  total = term_on(screen, tile, show)
  clues = if show.reveals.get((screen.id, tile)) is some(news) {
    news.clues
  } else if nearest_clue(tile, screen, show) is some(knot) {
    [knot]
  } else {
    caption = "No packet with this tile has reached {screen.name}."
    return Equation { terms: [], total, caption }
  }

  if clues is [only] and only.tiles() == [tile] {
    return Equation { terms: [], total, caption: "This tile came by itself." }
  }

  blends = clues.map(clue => Term { name: "blend", bits: clue.body })
  keys = packet.blend_all(clues)
    .tiles()
    .filter(other => other != tile)
    .map(other => term_on(screen, other, show))
  terms = if blends.size + keys.size <= most_terms {
    blends + keys
  } else {
    merged(blends, "blends") + merged(keys, "tiles")
  }

  caption = if total.bits is none {
    "{screen.name} can't undo this blend yet."
  } else {
    "{screen.name} worked this tile out."
  }

  Equation { terms, total, caption }
}

// Of the screen's packets that have this hidden tile, the one that's nearest to giving it up.
fn nearest_clue(tile: TileId, screen: Site, show: Show) -> Packet? {
  network = show.race.coded
  network.held(screen.id).filter(clue => clue.label.has(tile)).min_by(clue => {
    tiles = clue.tiles()
    (tiles.count(other => network.shown(screen.id, other) is none), tiles.size)
  })
}

// Several terms as one, which is their exclusive-or.
fn merged(terms: List<Term>, plural: Str) -> List<Term> {
  if terms.size < 2 { return terms }
  var sum = bits.zero
  for term in terms {
    sum = sum.xor(term.bits else panic("a solved tile rests on a hidden one"))
  }

  [Term { name: "{terms.size} {plural}", bits: sum }]
}

fn term_on(screen: Site, tile: TileId, show: Show) -> Term {
  Term { name: name_of(tile, show), bits: show.race.coded.shown(screen.id, tile) }
}

fn name_of(tile: TileId, show: Show) -> Text {
  "{show.plan.site(packet.picture_of(tile)).name} {tile % tiles_per_picture + 1}"
}

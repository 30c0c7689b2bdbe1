// What the lens says about the packet or the tile under the pointer.
import shading { Vec2, vec2 }
import ./draw/beads
import ./draw/hubs
import ./draw/mosaics
import ./gestures
import ./layout { Layout }
import ./rules/bits { Bits }
import ./rules/packet { Packet, TileId, tiles_per_picture }
import ./rules/plan { Site }
import ./show { Show }

// The widest gap between two beads that follow each other, in the map's units.
const bead_gap: F32 = 6.4

// No more fit beside the total on a phone.
const most_terms = 3

// `bits` is none for a tile that the screen doesn't know.
pub data Term { name: Text, bits: Bits? }

// The other hidden tiles that a screen could work out if it were given one.
pub data Freed { screen: Site, tiles: List<TileId> }

// The exclusive-or of the `terms` is the `total`. There are none if nothing was blended. Only a
// screen's hidden tile has `freed`.
pub data Equation { terms: List<Term>, total: Term, caption: Text, freed: Freed? = none }

// `phase` is how much of the beat has gone by.
pub fn equation_at(point: Vec2, phase: F32, show: Show, layout: Layout) -> Equation? {
  target = gestures.target_at(point, show.plan, layout)

  // Anywhere on a link will do, or the lens would blink as the beads went by.
  slack: F32 = if target is :wire(_) {
    vec2(bead_gap / 2, gestures.reach_in(layout)).length()
  } else {
    0
  }

  if packet_near(point, slack, phase, show, layout) is some(carried) {
    return explain_packet(carried, show)
  }

  panel = try mosaics.panels_of(show.plan, layout).first_where(panel => panel.rect.has(point))
  tiles = List.filled_by(tiles_per_picture, place => packet.tile_id(panel.picture, place))
  tile = try tiles.first_where(tile => panel.rect.cell(tile).has(point))
  site = show.plan.site(panel.site)
  if panel.is_ghost { return explain_ghost_tile(tile, site, show) }
  if site.role == :screen { return explain_tile(tile, site, show) }
  Equation {
    terms: [],
    total: term_on(site, tile, show),
    caption: "This is the tile at its source.",
  }
}

// The packet of the nearest bead, if the point is no more than `slack` outside that.
fn packet_near(point: Vec2, slack: F32, phase: F32, show: Show, layout: Layout) -> Packet? {
  if hubs.site_at(point, show.plan, layout) is not none { return none }
  var found: Packet? = none, least = slack
  for (bead, carried) in beads.waiters(show, layout) + beads.travelers(show, layout) {
    outside = (bead.position(phase) - point).length() - bead.radius
    if outside < least { (found, least) = (carried, outside) }
  }

  found
}

fn explain_packet(carried: Packet, show: Show) -> Equation {
  terms = carried.tiles()
    .map(tile => Term { name: name_of(tile, show), bits: show.race.coded.tiles[tile] })
  if terms is [only] {
    return Equation {
      terms: [],
      total: Term { ..only, bits: carried.body },
      caption: "This packet has one tile.",
    }
  }

  caption = "{terms.size} tiles share a packet the size of one."
  Equation { terms, total: Term { name: "blend", bits: carried.body }, caption }
}

fn explain_ghost_tile(tile: TileId, screen: Site, show: Show) -> Equation {
  claim result.total.bits == show.race.ghost.shown(screen.id, tile)

  total = Term { name: name_of(tile, show), bits: show.race.ghost.shown(screen.id, tile) }
  caption: Text = if total.bits is none {
    "Plain forwarding hasn't brought this tile."
  } else {
    "Plain forwarding has brought this tile."
  }

  Equation { terms: [], total, caption }
}

// This uses only what the screen itself holds and has solved.
fn explain_tile(tile: TileId, screen: Site, show: Show) -> Equation {
  claim result.total.bits == show.race.coded.shown(screen.id, tile)

  total = term_on(screen, tile, show)
  freed: Freed? = if total.bits is none {
    Freed { screen, tiles: show.race.coded.freed_by(screen.id, tile) }
  } else {
    none
  }

  clues = if show.reveals.get((screen.id, tile)) is some(revealed) {
    revealed.clues
  } else if nearest_clue(tile, screen, show) is some(knot) {
    [knot]
  } else {
    caption = "No packet with this tile has reached {screen.name}."
    return Equation { terms: [], total, caption, freed }
  }

  if clues is [only] and only.tiles() == [tile] {
    return Equation { terms: [], total, caption: "This tile came by itself." }
  }

  blends = clues.map(clue => Term { name: "blend", bits: clue.body })
  keys = packet.blend_all(clues)
    .tiles()
    .filter(other => other != tile)
    .map(other => term_on(screen, other, show))
  terms = if blends.size + keys.size <= most_terms {
    blends + keys
  } else {
    merged(blends, "blends") + merged(keys, "tiles")
  }

  caption = if total.bits is none {
    "{screen.name} can't undo this blend yet."
  } else {
    "{screen.name} worked this tile out."
  }

  Equation { terms, total, caption, freed }
}

// Of the screen's packets that have this hidden tile, the one that's nearest to giving it up.
fn nearest_clue(tile: TileId, screen: Site, show: Show) -> Packet? {
  network = show.race.coded
  network.held(screen.id).filter(clue => clue.label.has(tile)).min_by(clue => {
    tiles = clue.tiles()
    (tiles.count(other => network.shown(screen.id, other) is none), tiles.size)
  })
}

// Several terms as one, which is their exclusive-or.
fn merged(terms: List<Term>, plural: Str) -> List<Term> {
  if terms.size < 2 { return terms }
  var sum = bits.zero
  for term in terms {
    sum = sum.xor(term.bits else panic("a solved tile rests on a hidden one"))
  }

  [Term { name: "{terms.size} {plural}", bits: sum }]
}

fn term_on(screen: Site, tile: TileId, show: Show) -> Term {
  Term { name: name_of(tile, show), bits: show.race.coded.shown(screen.id, tile) }
}

fn name_of(tile: TileId, show: Show) -> Text {
  "{show.plan.site(packet.picture_of(tile)).name} {tile % tiles_per_picture + 1}"
}

// The packets of one show, wherever they are. Sources, relays and screens are all stations: each
// solves what it receives, and offers whatever was news to the links that leave it.
import ./algebra { is_in_doubt }
import ./bits { Bits }
import ./link { Link, Mode, SiteId, Wire, have_same_ends }
import ./packet { Packet, TileId, Tiles, all_fit, all_plain, tiles_per_picture }
import ./solver { Solver }

// Passing on only news keeps packets from going round a loop of links for ever.
type Station { solver: Solver, news: List<Packet> }
  claim every clue in @news { @solver.held.has(clue) }

spec fn Station.fits(self, tiles: Tiles) -> Bool { all_fit(@solver.held, tiles) }

fn Station.new() -> Station { Station { solver: Solver(), news: [] } }

fn Station.receive(edit self, packets: [Packet]) {
  claim @solver.held == old @solver.held + packets

  for clue in packets {
    if @solver.learn(clue) { @news.push(clue) }
  }
}

// `tiles` are the sources' pictures. A site has no station until a packet reaches it.
pub type Network {
  pub readonly tiles: Tiles,
  pub readonly source_count: Size,
  pub readonly links: List<Link>,
  stations: Map<SiteId, Station>,
}
  // Every packet is what its label says, wherever it is.
  claim every _, station in @stations { station.fits(@tiles) }
  claim every link in @links { link.fits(@tiles) }
  // A relay can't send what it never received.
  claim every link in @links { link.is_made_from(held_at(@stations, link.wire.from)) }
  // No site has anything of a picture that has no source.
  claim @source_count <= packet.most_pictures
  claim every site: SiteId {
    packet.are_from_first(held_at(@stations, site), @source_count * tiles_per_picture, @tiles)
  }
  // Whatever changes a network, a site gains nothing, or else what its links bring in one beat.
  claim every method {
    @tiles == old @tiles and @source_count == old @source_count and every site: SiteId {
      @held(site) == old @held(site) or @held(site) == old @held(site) + arrivals(old @links, site)
    }
  }

// The first few sites are sources, and each has the picture with its own number.
pub fn Network.new(tiles: Tiles, source_count: Size) -> Network {
  claim result.tiles == tiles and result.links.is_empty() and result.is_plain()
  claim result.source_count == source_count

  // A source starts with its own picture and no other, and every other site starts with nothing.
  claim every site: SiteId {
    if 0 <= site < source_count {
      is_picture(result.held(site), site)
    } else {
      result.held(site).is_empty()
    }
  }

  var stations = Map<SiteId, Station>()
  for picture in 0..source_count {
    invariant every site: SiteId {
      held = held_at(stations, site)
      all_plain(held) and if 0 <= site < picture { is_picture(held, site) } else { held.is_empty() }
    }

    own = List.filled_by(
      tiles_per_picture,
      place => Packet.plain(packet.tile_id(picture, place), tiles),
    )
    proof picture_is_from_first(own, picture, source_count * tiles_per_picture, tiles)
    receive(edit stations, picture, own, proof_only(tiles))
  }

  Network { tiles, source_count, links: [], stations }
}

// The packets are the picture's tiles, one in each.
pub spec fn is_picture(packets: [Packet], picture: Int) -> Bool {
  packets.size == tiles_per_picture
    and every place, own in packets { own.is_plain_tile(picture * tiles_per_picture + place) }
}

proof fn picture_is_from_first(own: [Packet], picture: Int, total: Int, tiles: Tiles) {
  require is_picture(own, picture)
    and all_fit(own, tiles)
    and (picture + 1) * tiles_per_picture <= total
  claim packet.are_from_first(own, total, tiles)

  prove every rival: Tiles {
    every place in 0..own.size {
      if packet.begin_alike(rival, tiles, total) { own[place].fits(rival) }
    }
  }
}

// ## What a site has

pub fn Network.held(self, site: SiteId) -> [Packet] { held_at(@stations, site) }

fn held_at(stations: Map<SiteId, Station>, site: SiteId) -> [Packet] {
  if stations.get(site) is some(station) { station.solver.held } else { [] }
}

fn news_at(stations: Map<SiteId, Station>, site: SiteId) -> [Packet] {
  if stations.get(site) is some(station) { station.news } else { [] }
}

// What the site shows for this tile.
pub fn Network.shown(self, site: SiteId, tile: TileId) -> Bits? {
  // A revealed tile matches its source bit for bit.
  claim if result is some(revealed) { revealed == @tiles[tile] }

  // It's hidden exactly while the site's packets could have come from a different tile.
  claim (result is none) == is_in_doubt(@held(site), tile, @tiles[tile])

  if @stations.get(site) is some(station) { return station.solver.tile(tile) }
  proof algebra.starts_in_doubt(@tiles, tile)
  none
}

// Whether this packet would be no news to the site.
pub fn Network.can_work_out(self, site: SiteId, clue: Packet) -> Bool {
  station = @stations.get(site) else return clue.label == bits.zero
  station.solver.can_work_out(clue)
}

// The other hidden tiles that the site could work out if it were given just this hidden one.
pub fn Network.freed_by(self, site: SiteId, given: TileId) -> List<TileId> {
  require @shown(site, given) is none

  var freed = List<TileId>()
  station = @stations.get(site) else return freed
  for tile in 0..packet.tile_count {
    if tile != given and station.solver.are_tied(given, tile) { freed.push(tile) }
  }

  freed
}

// How many of the site's packets were news when they came.
pub fn Network.rank(self, site: SiteId) -> Int {
  if @stations.get(site) is some(station) { station.solver.rank } else { 0 }
}

// Each link that leaves a site has a queue of its own.
pub fn Network.longest_queue(self, site: SiteId) -> List<Packet> {
  var longest = List<Packet>()
  for link in @links {
    if link.wire.from == site and link.queue_size() > longest.size { longest = link.queue() }
  }

  longest
}

// Whether nothing will move again unless the wiring changes.
pub fn Network.is_idle(self) -> Bool {
  @links.all(link => link.is_idle(news_at(@stations, link.wire.from).size))
}

// There's no blend anywhere.
pub spec fn Network.is_plain(self) -> Bool {
  (every site: SiteId { all_plain(@held(site)) }) and every link in @links { link.is_plain() }
}

// Its links are these wires, in this order.
pub spec fn Network.is_wired_as(self, wires: [Wire]) -> Bool {
  @links.size == wires.size and every at, wire in wires { @links[at].wire == wire }
}

// Every site and every link has just the packets that it had in the earlier network.
pub spec fn Network.has_packets_of(self, earlier: Network) -> Bool {
  identical(@stations, earlier.stations)
    and @links.size == earlier.links.size
    and every at, link in @links { link.has_packets_of(earlier.links[at]) }
}

// ## Changing it

// The packets that these links bring to the site as the beat ends.
pub spec fn arrivals(links: [Link], site: SiteId) -> [Packet] {
  links.flat_map(link => if link.wire.to == site {
    link.stretches[link.stretches.size - 1]
  } else {
    []
  })
}

pub spec fn allowance_into(links: [Link], site: SiteId) -> Int {
  links.sum(link => if link.wire.to == site { Int(link.wire.allowance) } else { 0 })
}

proof fn arrivals_are_allowed(links: [Link], site: SiteId) {
  claim arrivals(links, site).size <= allowance_into(links, site)

  if links.size > 0 { arrivals_are_allowed(links[..links.size - 1], site) }
}

// Delivers the packets at the end of each link, and then moves the rest on.
pub fn Network.beat(edit self, blenders: [SiteId]) {
  claim @tiles == old @tiles

  // A site keeps all that it had, and gains just what its links bring.
  claim every site: SiteId { @held(site) == old @held(site) + arrivals(old @links, site) }

  // So it can't gain more than those links allow.
  claim every site: SiteId {
    @held(site).size <= old @held(site).size + allowance_into(old @links, site)
  }

  // No packet skips a stretch, or lingers in one.
  claim @links.size == old @links.size
    and every at, link in @links { link.follows((old @links)[at]) }

  // Only a blender makes blends.
  claim if blenders.is_empty() and (old self).is_plain() { @is_plain() }

  prove every site: SiteId { arrivals(@links, site).size <= allowance_into(@links, site) } by {
    arrivals_are_allowed(@links, site)
  }

  spec total = @source_count * tiles_per_picture
  prove every site: SiteId {
    packet.are_from_first(@held(site) + arrivals(@links, site), total, @tiles)
  } by {
    arrivals_have_sources(self, site)
  }

  for at, link in @links {
    invariant every site: SiteId {
      held_at(@stations, site) == held_at(old @stations, site) + arrivals(@links[..at], site)
    }

    receive(edit @stations, link.wire.to, link.arriving(), proof_only(@tiles))
  }

  for edit link in @links {
    mode: Mode = if blenders.has(link.wire.from) { :blend } else { :forward }
    link.advance(news_at(@stations, link.wire.from), mode)
  }
}

fn receive(
  edit stations: Map<SiteId, Station>,
  site: SiteId,
  packets: [Packet],
  tiles: ProofOnly<Tiles>,
) {
  proved require all_fit(packets, tiles) and every _, station in stations { station.fits(tiles) }
  claim every _, station in stations { station.fits(tiles) }
  claim held_at(stations, site) == held_at(old stations, site) + packets
  claim every other: SiteId {
    other == site or held_at(stations, other) == held_at(old stations, other)
  }

  if not stations.has(site) { stations[site] = Station() }
  stations[site].receive(packets)
}

// Makes the links match the wires. A link that stays keeps its packets, and one that goes loses
// them. A new one starts from the first packet that its sender has.
pub fn Network.rewire(edit self, wires: [Wire]) {
  claim @tiles == old @tiles and identical(@stations, old @stations)
  claim @is_wired_as(wires)
  claim every link in @links { link.carries_on_from(old @links) }
  claim if (old self).is_plain() { @is_plain() }

  // If no link comes or goes, no packet is lost or copied.
  claim if have_same_ends(wires, (old @links).map(link => link.wire)) { @has_packets_of(old self) }

  var links = List<Link>()
  for wire in wires {
    var link = @links.first_where(kept => kept.wire.from == wire.from and kept.wire.to == wire.to)
      else Link(wire)
    link.resize(wire.length, wire.allowance)
    links.push(link)
  }

  @links = links
}

// ## For claims, which can't call a method that edits

pub fn Network.after_beat(self, blenders: [SiteId]) -> Network {
  var later = copy self
  later.beat(blenders)
  later
}

pub fn Network.rewired(self, wires: [Wire]) -> Network {
  var later = copy self
  later.rewire(wires)
  later
}

// A group of sites learns nothing in a beat but what crosses into it, however its members blend
// and talk among themselves. If `rival` pictures would explain all that they hold and all that
// reaches them from outside, then they still can't rule those out.
pub proof fn learns_only_what_crosses(
  network: Network,
  blenders: [SiteId],
  group: [SiteId],
  rival: Tiles,
) {
  require every site in group { all_fit(network.held(site), rival) }
  require every link in network.links {
    if group.has(link.wire.to) and not group.has(link.wire.from) { all_fit(link.arriving(), rival) }
  }

  claim every site in group { all_fit(network.after_beat(blenders).held(site), rival) }

  // A link inside the group has only what its sender holds.
  prove every link in network.links {
    if group.has(link.wire.from) { link.fits(rival) }
  }

  prove every site in group { all_fit(arrivals(network.links, site), rival) } by {
    arrivals_fit(network.links, site, rival)
  }
}

proof fn arrivals_fit(links: [Link], site: SiteId, tiles: Tiles) {
  require every link in links {
    if link.wire.to == site { all_fit(link.arriving(), tiles) }
  }

  claim all_fit(arrivals(links, site), tiles)

  if links.size > 0 { arrivals_fit(links[..links.size - 1], site, tiles) }
}

proof fn arrivals_have_sources(network: Network, site: SiteId) {
  total = network.source_count * tiles_per_picture

  claim packet.are_from_first(
    network.held(site) + arrivals(network.links, site),
    total,
    network.tiles,
  )

  prove every rival: Tiles {
    if packet.begin_alike(rival, network.tiles, total) {
      all_fit(arrivals(network.links, site), rival)
    }
  } by {
    arrivals_fit(network.links, site, rival)
  }
}

pub spec fn Network.count_shown(self, site: SiteId) -> Int {
  range_list(0, packet.tile_count).count(tile => @shown(site, tile) is not none)
}

// A site shows no more tiles than it has clues, and is full once it has a clue for each.
pub proof fn each_tile_takes_a_clue(network: Network, site: SiteId) {
  total = network.source_count * tiles_per_picture

  claim network.count_shown(site) <= network.rank(site) <= min(total, network.held(site).size)
  claim if network.rank(site) == total { network.count_shown(site) == total }

  if network.stations.get(site) is some(station) {
    solver.each_tile_takes_a_clue(station.solver, network.tiles, total)
    prove network.count_shown(site) == station.solver.count_shown()
  }
}

import ./link { Allowance }
import ./samples { sample_tiles }

fn wired(pairs: [(SiteId, SiteId)]) -> Network {
  var network = Network(sample_tiles(), 2)
  network.rewire(pairs.map(((from, to)) => Wire { from, to, length: 1 }))
  network
}

fn count_shown(network: Network, site: SiteId) -> Int {
  var count = 0
  for tile in 0..packet.tile_count {
    if network.shown(site, tile) is not none { count += 1 }
  }

  count
}

fn run_until_idle(edit network: Network, blenders: [SiteId]) -> Int {
  var beats = 0
  while not network.is_idle() {
    network.beat(blenders)
    beats += 1
    expect beats < 5000
  }

  beats
}

// Both sources feed relay 3, whose one link leads to relay 4, which feeds screens 5 and 6.
const trunk: List<(SiteId, SiteId)> = [(0, 3), (1, 3), (3, 4), (4, 5), (4, 6)]
const sides: List<(SiteId, SiteId)> = [(0, 5), (1, 6)]

test "blending gets two pictures through the butterfly in the time of one" {
  var blended = wired(trunk + sides), forwarded = wired(trunk + sides)
  expect run_until_idle(edit blended, [3]) == 64 + 3
  expect run_until_idle(edit forwarded, []) == 128 + 3
  for screen in [5, 6] {
    expect count_shown(blended, screen) == 128 and count_shown(forwarded, screen) == 128
  }
}

test "blends alone show nothing, until a link that's drawn later brings the key" {
  var network = wired(trunk)
  _ = run_until_idle(edit network, [3])
  expect network.held(5).size == 64 and count_shown(network, 5) == 0

  network.rewire((trunk + sides).map(((from, to)) => Wire { from, to, length: 1 }))
  for _ in 0..11 { network.beat([3]) }
  expect count_shown(network, 5) == 20
}

test "packets don't circle a loop of relays for ever" {
  var network = wired([(0, 3), (1, 4), (3, 4), (4, 5), (5, 3)])
  _ = run_until_idle(edit network, [3, 4, 5])
  expect count_shown(network, 4) == 128
}

test "a link that stays keeps its packets in their places, and one that's drawn again doesn't" {
  wire = Wire { from: 0, to: 3, length: 4 }
  var network = Network(sample_tiles(), 2)
  network.rewire([wire])
  for _ in 0..3 { network.beat([]) }
  under_way = copy network.links[0]

  network.rewire([Wire { from: 1, to: 3, length: 4 }, wire])
  expect network.links[1] == under_way
  expect network.links[0].stretches.all(stretch => stretch.is_empty())

  network.rewire([])
  network.rewire([wire])
  for _ in 0..4 { network.beat([]) }
  expect network.held(3).is_empty()
  network.beat([])
  expect network.held(3) == [Packet.plain(0, sample_tiles())]
}

type FewSites = Int where 0 <= it < 6
data Change { from: FewSites, to: FewSites, allowance: Allowance?, blends: Bool }

test "however it's rewired, no site gains more in a beat than its links allow" (
  changes: List<Change>,
) {
  var network = Network(sample_tiles(), 3), wires = List<Wire>()
  for change in changes[..min(changes.size, 12)] {
    wires.retain(wire => (wire.from, wire.to) != (change.from, change.to))
    if change.allowance is some(allowance) {
      wires.push(Wire { from: change.from, to: change.to, length: 2, allowance })
    }

    network.rewire(wires)
    for _ in 0..2 {
      before = network.held(change.to).size
      network.beat(if change.blends { [3, 4, 5] } else { [] })
      allowed = wires.filter(wire => wire.to == change.to).sum(wire => Int(wire.allowance))
      expect network.held(change.to).size - before <= allowed
    }
  }

  // Blends only ever join different pictures.
  for clue in network.held(5) {
    tiles = clue.tiles()
    expect Set.of(tiles.map(packet.picture_of)).size == tiles.size
  }
}

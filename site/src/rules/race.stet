// One show, sent twice over the same wires: once as the learner's relays are set, and once by
// plain forwarding, which is the ghost.
import ./bits
import ./link { SiteId }
import ./network { Network }
import ./packet { Tiles, tiles_per_picture }
import ./plan { Plan }

pub type Race { pub readonly coded: Network, pub readonly ghost: Network, pub readonly beats: Int }
  claim @coded.tiles == @ghost.tiles
  // The ghost runs on the same map, and never blends.
  claim @ghost.is_wired_as(@coded.links.map(link => link.wire))
  claim @ghost.is_plain()

// Nothing has been sent, and only the sources have anything.
pub spec fn Race.is_at_start(self, plan: Plan) -> Bool {
  @beats == 0
    and identical(@coded, Network(@coded.tiles, plan.source_count).rewired(plan.wires))
    and identical(@ghost, @coded)
}

pub fn Race.new(tiles: Tiles, plan: Plan) -> Race {
  claim result.coded.tiles == tiles and result.coded.is_wired_as(plan.wires)
  claim result.is_at_start(plan)

  // No stadium or relay has anything before it's sent.
  claim every site in plan.sites {
    held = result.coded.held(site.id)
    if site.role == :source { network.is_picture(held, site.id) } else { held.is_empty() }
  }

  var unsent = Network(tiles, plan.source_count)
  unsent.rewire(plan.wires)
  Race { coded: unsent, ghost: unsent, beats: 0 }
}

pub fn Race.rewire(edit self, plan: Plan) {
  claim @coded.is_wired_as(plan.wires) and @is_rewired_from(old self, plan)

  @coded.rewire(plan.wires)
  @ghost.rewire(plan.wires)
}

// It's the same race, after just one beat of each network.
pub spec fn Race.follows(self, earlier: Race, plan: Plan) -> Bool {
  @beats == earlier.beats + 1
    and identical(@coded, earlier.coded.after_beat(plan.blenders()))
    and identical(@ghost, earlier.ghost.after_beat([]))
}

// It's the same race in the same beat, with both networks rewired.
pub spec fn Race.is_rewired_from(self, earlier: Race, plan: Plan) -> Bool {
  @beats == earlier.beats
    and identical(@coded, earlier.coded.rewired(plan.wires))
    and identical(@ghost, earlier.ghost.rewired(plan.wires))
}

pub fn Race.beat(edit self, plan: Plan) {
  claim @follows(old self, plan)

  @coded.beat(plan.blenders())
  @ghost.beat([])
  @beats += 1
}

pub fn tiles_per_screen(plan: Plan) -> Int { plan.source_count * tiles_per_picture }

pub fn count_shown(network: Network, screen: SiteId) -> Int {
  claim result
    == range_list(0, packet.tile_count).count(tile => network.shown(screen, tile) is not none)

  var count = 0
  for tile in 0..packet.tile_count {
    if network.shown(screen, tile) is not none { count += 1 }
  }

  count
}

pub fn count_on_screens(network: Network, plan: Plan) -> Int {
  plan.screens().sum(screen => count_shown(network, screen.id))
}

pub fn is_full(network: Network, plan: Plan) -> Bool {
  plan.screens().all(screen => count_shown(network, screen.id) == tiles_per_screen(plan))
}

// How a whole show ends for one screen.
pub type Ending = fills(beat: Int) | short(clues: Int)

// How long a whole show takes on a map, with its relays as they're set and by plain forwarding.
// `endings` has the same two for each screen.
pub data Forecast { coded: Int?, ghost: Int?, endings: Map<SiteId, (Ending, Ending)> = Map() }

pub fn Forecast.of(plan: Plan) -> Forecast {
  screens = plan.screens().map(screen => screen.id)
  (coded, ghost) = (rehearse(plan, plan.blenders(), screens), rehearse(plan, [], screens))
  var endings = Map<SiteId, (Ending, Ending)>()
  for at, screen in screens { endings[screen] = (coded[at], ghost[at]) }
  Forecast { coded: last_beat(coded), ghost: last_beat(ghost), endings }
}

// The beat in which the last screen fills, or none if one never does.
fn last_beat(endings: [Ending]) -> Int? {
  var latest = 0
  for ending in endings {
    :fills(beat) = ending else return none
    latest = max(latest, beat)
  }

  latest
}

// How a whole show on this map ends for each of these screens.
pub fn rehearse(plan: Plan, blenders: [SiteId], screens: [SiteId]) -> List<Ending> {
  // What's in the pictures makes no difference to when their tiles are solved.
  var network = Network(List.filled(packet.tile_count, bits.zero), plan.source_count), beats = 0
  network.rewire(plan.wires)
  var endings = List.filled(screens.size, Ending.short(tiles_per_screen(plan)))
  while endings.any(ending => ending is :short(_)) and not network.is_idle() {
    network.beat(blenders)
    beats += 1
    for at, edit ending in endings {
      if ending is :fills(_) { continue }
      needed = tiles_per_screen(plan) - network.rank(screens[at])
      ending = if needed == 0 { :fills(beats) } else { :short(needed) }
    }
  }

  endings
}

// Whether a whole show would fill the screen if this relay alone were set to forward.
pub fn fills_if_forwarding(plan: Plan, relay: SiteId, screen: SiteId) -> Bool {
  rehearse(plan, plan.blenders().filter(other => other != relay), [screen]) is [:fills(_)]
}

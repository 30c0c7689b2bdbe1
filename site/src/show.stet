// What's playing: a map, and the shows that are sent over it one after another.
import ./pictures/gallery
import ./rules/link { SiteId }
import ./rules/packet { Packet, TileId }
import ./rules/plan { Plan }
import ./rules/race { Race }

// How many beats go by between a show's end and the next one's start. A stuck show waits longer,
// so that the learner can draw the missing link and see it come loose.
const beats_to_admire = 20
const beats_to_ponder = 50

// When a screen solved a tile, and the packet that it came in.
pub data Reveal { beat: Int, clue: Packet }

// `ghost_tiles` is how many tiles plain forwarding had shown, on all screens, in the same `beats`.
pub type Status = sending | stuck | full(beats: Int, ghost_tiles: Int)

// `revision` changes whenever anything else does.
pub type Show {
  pub readonly plan: Plan,
  pub readonly race: Race,
  pub readonly number: Size,
  pub readonly status: Status = :sending,
  pub readonly reveals: Map<(SiteId, TileId), Reveal> = Map(),
  pub readonly revision: Int = 0,
  beats_since_end: Int = 0,
}
  // The packets travel on the very links that the map has.
  claim @race.coded.is_wired_as(@plan.wires)
  // The painter goes by `revision`, so it would miss a change that left that alone.
  claim every method except [note_reveals] {
    identical(self, old self) or @revision > old @revision
  }

pub fn Show.new(plan: Plan, number: Size = 0) -> Show {
  claim result.plan == plan and result.race.is_at_start(plan)

  Show { plan, race: Race(gallery.tiles_for(number), plan), number }
}

// Starts the next show, on this map.
pub fn Show.restart(edit self, plan: Plan) {
  claim @plan == plan and @race.is_at_start(plan) and @number == old @number + 1

  self = Show { ..Show(plan, number: @number + 1), revision: @revision + 1 }
}

// Carries on with the same show, on an edited map.
pub fn Show.rewire(edit self, plan: Plan) {
  claim @plan == plan and @race.is_rewired_from(old @race, plan)

  @plan = plan
  @race.rewire(plan)
  @revision += 1
  if @status == :stuck { (@status, @beats_since_end) = (@status_now(), 0) }
}

pub fn Show.beat(edit self) {
  claim @plan == old @plan
  claim if @number == old @number {
    @race.follows(old @race, @plan)
  } else {
    @race.is_at_start(@plan)
  }

  if @beats_since_end >= (if @status == :stuck { beats_to_ponder } else { beats_to_admire }) {
    return @restart(copy @plan)
  }

  @race.beat(@plan)
  @note_reveals()
  @status = @status_now()
  @beats_since_end = if @status == :sending { 0 } else { @beats_since_end + 1 }
  @revision += 1
}

pub fn Show.skip(edit self, beats: Int) {
  for _ in 0..beats { @beat() }
}

fn Show.note_reveals(edit self) {
  for screen in @plan.screens() {
    for tile in 0..packet.tile_count {
      if @reveals.has((screen.id, tile)) or @race.coded.shown(screen.id, tile) is none { continue }
      clue = @best_clue(screen.id, tile) else panic("a tile was solved that no packet had")
      @reveals[(screen.id, tile)] = Reveal { beat: @race.beats, clue }
    }
  }
}

// Of the screen's packets that have this tile, the one that's nearest to giving it up.
pub fn Show.best_clue(self, screen: SiteId, tile: TileId) -> Packet? {
  @race.coded.held(screen).filter(clue => clue.label.has(tile)).min_by(clue => {
    tiles = clue.tiles()
    (tiles.count(other => @race.coded.shown(screen, other) is none), tiles.size)
  })
}

// The beat in which the screen got its last tile, if it has.
pub fn Show.filled_at(self, screen: SiteId) -> Int? {
  var latest = 0
  for tile in 0..race.tiles_per_screen(@plan) {
    latest = max(latest, (try @reveals.get((screen, TileId(tile)))).beat)
  }

  latest
}

fn Show.status_now(self) -> Status {
  if @status is :full(_, _) { return @status }
  if race.is_full(@race.coded, @plan) {
    return :full(@race.beats, race.count_on_screens(@race.ghost, @plan))
  }

  if @race.coded.is_idle() { :stuck } else { :sending }
}

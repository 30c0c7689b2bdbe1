// What's playing: a map, and the shows that are sent over it one after another.
import ./pictures/gallery
import ./rules/bits
import ./rules/link { SiteId }
import ./rules/packet { Packet, TileId }
import ./rules/plan { Plan }
import ./rules/race { Race }
import ./rules/working

// How many beats go by between a show's end and the next one's start. A stuck show waits longer,
// so that the learner can draw the missing link and see it come loose.
const beats_to_admire = 20
const beats_to_ponder = 50

// When a screen solved a tile, and the packets that it came out of.
pub data Reveal { beat: Int, clues: List<Packet> }

// What's left when the clues are blended: the tile itself, and the earlier ones that undid it.
pub fn Reveal.tiles(self) -> List<TileId> { packet.blend_all(@clues).tiles() }

// `ghost_tiles` is how many tiles plain forwarding had shown, on all screens, in the same `beats`.
pub type Status = sending | stuck | full(beats: Int, ghost_tiles: Int)

// `revision` changes whenever anything else does.
pub type Show {
  pub readonly plan: Plan,
  pub readonly race: Race,
  pub readonly number: Size,
  pub readonly status: Status = :sending,
  pub readonly reveals: Map<(SiteId, TileId), Reveal> = Map(),
  pub readonly revision: Int = 0,
  beats_since_end: Int = 0,
}
  // The packets travel on the very links that the map has.
  claim @race.coded.is_wired_as(@plan.wires)
  // The painter goes by `revision`, so it would miss a change that left that alone.
  claim every method except [note_reveals] {
    identical(self, old self) or @revision > old @revision
  }

pub fn Show.new(plan: Plan, number: Size = 0) -> Show {
  claim result.plan == plan and result.race.is_at_start(plan)

  Show { plan, race: Race(gallery.tiles_for(number), plan), number }
}

// Starts the next show, on this map.
pub fn Show.restart(edit self, plan: Plan) {
  claim @plan == plan and @race.is_at_start(plan) and @number == old @number + 1

  self = Show { ..Show(plan, number: @number + 1), revision: @revision + 1 }
}

// Carries on with the same show, on an edited map.
pub fn Show.rewire(edit self, plan: Plan) {
  claim @plan == plan and @race.is_rewired_from(old @race, plan)

  // A move loses no packet and copies none, on the map or in its ghost.
  claim if link.have_same_ends(plan.wires, (old @plan).wires) {
    @race.coded.has_packets_of((old @race).coded) and @race.ghost.has_packets_of((old @race).ghost)
  }

  @plan = plan
  @race.rewire(plan)
  @revision += 1
  if @status == :stuck { (@status, @beats_since_end) = (@status_now(), 0) }
}

pub fn Show.beat(edit self) {
  claim @plan == old @plan
  claim if @number == old @number {
    @race.follows(old @race, @plan)
  } else {
    @race.is_at_start(@plan)
  }

  if @beats_since_end >= (if @status == :stuck { beats_to_ponder } else { beats_to_admire }) {
    return @restart(copy @plan)
  }

  @race.beat(@plan)
  @note_reveals()
  @status = @status_now()
  @beats_since_end = if @status == :sending { 0 } else { @beats_since_end + 1 }
  @revision += 1
}

pub fn Show.skip(edit self, beats: Int) {
  for _ in 0..beats { @beat() }
}

fn Show.note_reveals(edit self) {
  for screen in @plan.screens() {
    var noted = bits.zero
    for tile in 0..packet.tile_count {
      if @reveals.has((screen.id, tile)) { noted = noted.xor(bits.only(tile)) }
    }

    held = @race.coded.held(screen.id)
    for _ in noted.count()..race.count_shown(@race.coded, screen.id) {
      step = working.next_step(held, noted) else panic("a tile was solved that no packets give")
      @reveals[(screen.id, step.tile)] = Reveal { beat: @race.beats, clues: step.clues }
      noted = noted.xor(bits.only(step.tile))
    }
  }
}

// The beat in which the screen got its last tile, if it has.
pub fn Show.filled_at(self, screen: SiteId) -> Int? {
  var latest = 0
  for tile in 0..race.tiles_per_screen(@plan) {
    latest = max(latest, (try @reveals.get((screen, TileId(tile)))).beat)
  }

  latest
}

fn Show.status_now(self) -> Status {
  if @status is :full(_, _) { return @status }
  if race.is_full(@race.coded, @plan) {
    return :full(@race.beats, race.count_on_screens(@race.ghost, @plan))
  }

  if @race.coded.is_idle() { :stuck } else { :sending }
}

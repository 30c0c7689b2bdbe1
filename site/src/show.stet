// What's playing: a map, and the shows that are sent over it one after another.
import ./pictures/gallery
import ./rules/bits
import ./rules/link { SiteId }
import ./rules/packet { TileId }
import ./rules/plan { Plan }
import ./rules/race { Race }

// How many beats go by between a show's end and the next one's start. A stuck show waits longer,
// so that the learner can draw the missing link and see it come loose.
const beats_to_admire = 20
const beats_to_ponder = 50

// A tile `was_undone` if the screen had to work it out, because it didn't come by itself.
pub data Reveal { beat: Int, was_undone: Bool }

// `ghost_tiles` is how many tiles plain forwarding had shown, on all screens, in the same `beats`.
pub type Status = sending | stuck | full(beats: Int, ghost_tiles: Int)

// `revision` changes whenever anything else does.
pub type Show {
  pub readonly plan: Plan,
  pub readonly race: Race,
  pub readonly number: Size,
  pub readonly status: Status = :sending,
  pub readonly reveals: Map<(SiteId, TileId), Reveal> = Map(),
  pub readonly revision: Int = 0,
  beats_since_end: Int = 0,
}

pub fn Show.new(plan: Plan, number: Size = 0) -> Show {
  Show { plan, race: Race(gallery.tiles_for(number), plan), number }
}

// Starts the next show, on this map.
pub fn Show.restart(edit self, plan: Plan) {
  self = Show { ..Show(plan, number: @number + 1), revision: @revision + 1 }
}

// Carries on with the same show, on an edited map.
pub fn Show.rewire(edit self, plan: Plan) {
  @plan = plan
  @race.rewire(plan)
  @revision += 1
  if @status == :stuck { @beats_since_end = 0 }
}

pub fn Show.beat(edit self) {
  if @beats_since_end >= (if @status == :stuck { beats_to_ponder } else { beats_to_admire }) {
    return @restart(copy @plan)
  }

  @race.beat(@plan)
  @note_reveals()
  @status = @status_now()
  @beats_since_end = if @status == :sending { 0 } else { @beats_since_end + 1 }
  @revision += 1
}

pub fn Show.skip(edit self, beats: Int) {
  for _ in 0..beats { @beat() }
}

fn Show.note_reveals(edit self) {
  for screen in @plan.screens() {
    for tile in 0..packet.tile_count {
      if @reveals.has((screen.id, tile)) or @race.coded.shown(screen.id, tile) is none { continue }
      alone = bits.only(tile)
      was_undone = not @race.coded.held(screen.id).any(clue => clue.label == alone)
      @reveals[(screen.id, tile)] = Reveal { beat: @race.beats, was_undone }
    }
  }
}

fn Show.status_now(self) -> Status {
  if @status is :full(_, _) { return @status }
  if race.is_full(@race.coded, @plan) {
    return :full(@race.beats, race.count_on_screens(@race.ghost, @plan))
  }

  if @race.coded.is_idle() { :stuck } else { :sending }
}

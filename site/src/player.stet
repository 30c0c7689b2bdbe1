// The scene and the show that are on, and the clock that drives them.
import widgets/toasts
import ./gestures { Edit }
import ./rules/race { Forecast }
import ./rules/star
import ./saved_maps { Attempt, keep, kept }
import ./scenes { Scene }
import ./show { Show }
import ./stars

const beats_per_second = 2.5
const hurried_beats_per_second = 7.5

// A scene's first show is already under way when it opens.
const head_start = 30

pub var scene = Scene.butterfly
pub var show = opening_show()

// The show's map. The page reads it here and not from `show`, so that what depends on the map alone
// is worked out at each edit, and not in each beat.
pub live current_map = @show.plan

// Whether that map came from Show me.
pub var is_shown = kept(:butterfly).is_shown

// This takes a whole show to work out, so it's only done when the map changes.
pub var forecast = Forecast.of(kept(:butterfly).plan)
pub live standing = star.standing(@scene.goal, @forecast)

// How much of the current beat has gone by, from 0 to 1.
pub var phase = 0.0
pub var is_paused = false
pub var is_hurried = false

// ## Time

pub fn advance(seconds: F64) {
  if @is_paused { return }
  @phase += seconds * (if @is_hurried { hurried_beats_per_second } else { beats_per_second })
  while @phase >= 1.0 {
    @phase -= 1.0
    @show.beat()
  }
}

pub fn toggle_pause() { @is_paused = not @is_paused }

pub fn toggle_hurry() { @is_hurried = not @is_hurried }

// Pauses halfway through the next beat, when no bead is hidden under a relay.
pub fn step() {
  @is_paused = true
  @phase = 0.5
  @show.beat()
}

// ## Scenes

fn opening_show() -> Show {
  var opening = Show(kept(:butterfly).plan)
  opening.skip(head_start)
  opening
}

pub fn choose(chosen: Scene) {
  if chosen == @scene { return }
  @scene = chosen
  start_on(kept(chosen))
  @show.skip(head_start)
}

pub fn start_on(attempt: Attempt) {
  @show.restart(attempt.plan)
  @is_shown = attempt.is_shown
  @forecast = Forecast.of(attempt.plan)
}

// Otherwise the next edit here would save over what was drawn there.
pub fn follow_other_tab() {
  theirs = kept(@scene)
  if not theirs.is_like(Attempt { plan: @show.plan, is_shown: @is_shown }) { start_on(theirs) }
}

// ## Editing

pub fn apply(change: Edit) {
  edited = change.applied_to(copy @show.plan) catch refusal {
    toasts.show(refusal.reason, kind: :warning)
    return
  }

  was_solved = @standing == :solved
  @show.rewire(edited)
  @forecast = Forecast.of(edited)
  if @standing == :solved and not was_solved and not @is_shown { stars.award(@scene, edited) }
  keep(@scene, Attempt { plan: edited, is_shown: @is_shown })
}

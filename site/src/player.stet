// The page's state: the scene and the show that are on, and the clock that drives them.
import shading { Vec2, vec2 }
import widgets/toasts
import ./gestures { Edit }
import ./layout { Layout }
import ./rules/bottleneck { Bottleneck }
import ./rules/link { SiteId }
import ./rules/plan { Plan }
import ./rules/race { Forecast }
import ./rules/star
import ./saved_maps { Attempt, keep, kept }
import ./scenes { Scene }
import ./show { Show }
import ./stars

const beats_per_second = 2.5
const hurried_beats_per_second = 7.5

// A scene's first show is already under way when it opens.
const head_start = 30

pub var scene = Scene.butterfly
pub var show = opening_show()
pub var is_shown = kept(:butterfly).is_shown

// This takes a whole show to work out, so it's only done when the map changes.
pub var forecast = Forecast.of(kept(:butterfly).plan)
pub live standing = star.standing(@scene.goal, @forecast)

// How much of the current beat has gone by, from 0 to 1.
pub var phase = 0.0
pub var is_paused = false
pub var is_hurried = false

// The stadium whose report is open.
pub var watched: SiteId? = none

// What reads this in place of the show is worked out at each edit, and not in each beat.
pub live current_map = @show.plan
pub live watched_bottleneck = @watched.map(stadium => Bottleneck.of(@current_map, stadium))

// The canvas has all of the stage that a report doesn't.
var stage_size = vec2(1280, 640)
var canvas_size = vec2(1280, 640)
pub live layout = Layout(@show.plan, @stage_size).shrunk_to(@canvas_size)

pub fn resize(stage: Vec2, canvas: Vec2) {
  if (stage, canvas) != (@stage_size, @canvas_size) {
    (@stage_size, @canvas_size) = (stage, canvas)
  }
}

pub fn toggle_report(stadium: SiteId) {
  @watched = if @watched == stadium { none } else { some(stadium) }
}

// ## Time

pub fn advance(seconds: F64) {
  if @is_paused { return }
  @phase += seconds * (if @is_hurried { hurried_beats_per_second } else { beats_per_second })
  while @phase >= 1.0 {
    @phase -= 1.0
    @show.beat()
  }
}

pub fn toggle_pause() { @is_paused = not @is_paused }

pub fn toggle_hurry() { @is_hurried = not @is_hurried }

// Pauses halfway through the next beat, when no bead is hidden under a relay.
pub fn step() {
  @is_paused = true
  @phase = 0.5
  @show.beat()
}

// ## Scenes

fn opening_show() -> Show {
  var opening = Show(kept(:butterfly).plan)
  opening.skip(head_start)
  opening
}

pub fn choose(chosen: Scene) {
  if chosen == @scene { return }
  @scene = chosen
  @watched = none
  start_on(kept(chosen))
  @show.skip(head_start)
}

pub fn start_on(attempt: Attempt) {
  @show.restart(attempt.plan)
  @is_shown = attempt.is_shown
  @forecast = Forecast.of(attempt.plan)
}

// Otherwise the next edit here would save over what was drawn there.
pub fn follow_other_tab() {
  theirs = kept(@scene)
  if not theirs.is_like(Attempt { plan: @show.plan, is_shown: @is_shown }) { start_on(theirs) }
}

// ## Editing

pub fn apply(change: Edit) {
  edited = change.applied_to(copy @show.plan) catch refusal {
    toasts.show(refusal.reason, kind: :warning)
    return
  }

  was_solved = @standing == :solved
  @show.rewire(edited)
  @forecast = Forecast.of(edited)
  if @standing == :solved and not was_solved and not @is_shown { stars.award(@scene, edited) }
  keep(@scene, Attempt { plan: edited, is_shown: @is_shown })
}

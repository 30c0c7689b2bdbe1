// The page's state: the scene and the show that are on, and the clock that drives them.
import json { Json }
import shading { Vec2, vec2 }
import storage
import widgets/toasts
import ./gestures { Edit }
import ./layout { Layout }
import ./rules/bottleneck { Bottleneck }
import ./rules/drawing { Drawing }
import ./rules/link { SiteId }
import ./rules/plan { Plan }
import ./rules/race { Forecast }
import ./rules/star
import ./scenes { Scene }
import ./show { Show }

const beats_per_second = 2.5
const hurried_beats_per_second = 7.5

// A scene's first show is already under way when it opens.
const head_start = 30

const undo_time = 20s

// A scene's map, and whether it came from Show me, however it has been edited since.
data Attempt { plan: Plan, is_shown: Bool = false }

// The maps that the learner has changed, by their scenes' names, and the scenes whose maps came
// from Show me. They share a slot so that neither is ever saved without the other.
data Maps { drawings: Map<Text, Drawing> = Map(), shown: Set<Text> = Set() }
Maps is Json

live maps = storage.slot("maps", Maps {}, on.outside_change: follow_other_tab())

pub var scene = Scene.butterfly
pub var show = opening_show()
pub var is_shown = kept(:butterfly).is_shown

// This takes a whole show to work out, so it's only done when the map changes.
pub var forecast = Forecast.of(kept(:butterfly).plan)
pub live standing = star.standing(@scene.goal, @forecast)

// The names of the puzzles that the learner has solved.
data Solved { names: List<Text> = [] }
Solved is Json

live solved = storage.slot("solved", Solved {})

// How much of the current beat has gone by, from 0 to 1.
pub var phase = 0.0
pub var is_paused = false
pub var is_hurried = false

// The stadium whose report is open.
pub var watched: SiteId? = none

// What reads this in place of the show is worked out at each edit, and not in each beat.
pub live current_map = @show.plan
pub live watched_bottleneck = @watched.map(stadium => Bottleneck.of(@current_map, stadium))

// The canvas has all of the stage that a report doesn't.
var stage_size = vec2(1280, 640)
var canvas_size = vec2(1280, 640)
pub live layout = Layout(@show.plan, @stage_size).shrunk_to(@canvas_size)

pub fn resize(stage: Vec2, canvas: Vec2) {
  if (stage, canvas) != (@stage_size, @canvas_size) {
    (@stage_size, @canvas_size) = (stage, canvas)
  }
}

pub fn toggle_report(stadium: SiteId) {
  @watched = if @watched == stadium { none } else { some(stadium) }
}

// ## Time

pub fn advance(seconds: F64) {
  if @is_paused { return }
  @phase += seconds * (if @is_hurried { hurried_beats_per_second } else { beats_per_second })
  while @phase >= 1.0 {
    @phase -= 1.0
    @show.beat()
  }
}

pub fn toggle_pause() { @is_paused = not @is_paused }

pub fn toggle_hurry() { @is_hurried = not @is_hurried }

// Pauses halfway through the next beat, when no bead is hidden under a relay.
pub fn step() {
  @is_paused = true
  @phase = 0.5
  @show.beat()
}

// ## Scenes

fn opening_show() -> Show {
  var opening = Show(kept(:butterfly).plan)
  opening.skip(head_start)
  opening
}

pub fn choose(chosen: Scene) {
  if chosen == @scene { return }
  @scene = chosen
  @watched = none
  start_on(kept(chosen))
  @show.skip(head_start)
}

pub fn reset() { replace_map(@scene, Attempt { plan: @scene.plan() }) }

pub fn show_answer() { replace_map(@scene, answer_to(@scene)) }

fn answer_to(puzzle: Scene) -> Attempt { Attempt { plan: puzzle.solved_plan(), is_shown: true } }

// The learner may have drawn more, or gone to another scene, by the time that Undo is pressed.
action replace_map(owner: Scene, attempt: Attempt) {
  overlap if running

  var wanted = copy attempt
  loop {
    replaced = kept(owner)
    keep(owner, wanted)
    if owner == @scene { start_on(wanted) }
    is_bare = Drawing.of(replaced.plan) == Drawing.of(owner.plan())
    if is_bare or replaced.is_like(wanted) or replaced.is_like(answer_to(owner)) { return }
    notice = "Your map in {owner.title} was replaced."
    if not await toasts.show_with_button(notice, "Undo", duration: undo_time) { return }
    wanted = replaced
  }
}

fn Attempt.is_like(self, other: Attempt) -> Bool {
  @is_shown == other.is_shown and Drawing.of(@plan) == Drawing.of(other.plan)
}

fn start_on(attempt: Attempt) {
  @show.restart(attempt.plan)
  @is_shown = attempt.is_shown
  @forecast = Forecast.of(attempt.plan)
}

// ## Keeping maps

// The scene's map, as the learner left it.
fn kept(wanted: Scene) -> Attempt {
  var plan = wanted.plan()
  if @maps.value.drawings.get(wanted.name) is some(drawing) {
    plan = drawing.on(plan) else return Attempt { plan: wanted.plan() }
  }

  Attempt { plan, is_shown: @maps.value.shown.has(wanted.name) }
}

fn keep(owner: Scene, attempt: Attempt) {
  drawing = Drawing.of(attempt.plan)
  changed = if drawing == Drawing.of(owner.plan()) { none } else { some(drawing) }
  @maps.change(it => it.put(owner.name, changed, attempt.is_shown))
}

// `drawing` is none for the scene's own map.
fn Maps.put(edit self, name: Str, drawing: Drawing?, is_shown: Bool) {
  claim @drawings.get(name) == drawing and @shown.has(name) == is_shown

  // No other scene's map is lost, or changes hands.
  claim every other: Text {
    other == name
      or (@drawings.get(other) == (old @drawings).get(other)
        and @shown.has(other) == (old @shown).has(other))
  }

  if drawing is some(drawn) {
    @drawings[name] = copy drawn
  } else {
    _ = @drawings.swap_remove(name)
  }

  if is_shown { _ = @shown.add(name) } else { _ = @shown.swap_remove(name) }
}

// Otherwise the next edit here would save over what was drawn there.
fn follow_other_tab() {
  theirs = kept(@scene)
  if not theirs.is_like(Attempt { plan: @show.plan, is_shown: @is_shown }) { start_on(theirs) }
}

// ## Editing

pub fn apply(change: Edit) {
  edited = change.applied_to(copy @show.plan) catch refusal {
    toasts.show(refusal.reason, kind: :warning)
    return
  }

  was_solved = @standing == :solved
  @show.rewire(edited)
  @forecast = Forecast.of(edited)
  if @standing == :solved and not was_solved and not @is_shown { award(@scene, edited) }
  keep(@scene, Attempt { plan: edited, is_shown: @is_shown })
}

fn award(puzzle: Scene, plan: Plan) {
  // The map is the learner's own, and meets the goal where plain forwarding doesn't.
  proved require not @is_shown and star.standing(puzzle.goal, Forecast.of(plan)) == :solved

  toasts.show("Solved! This map meets the goal.", kind: :success)
  name: Text = puzzle.name
  @solved.change(it => it.add(name))
}

fn Solved.add(edit self, name: Text) {
  // That star is gained, and no other is gained or lost.
  claim every other: Text {
    @names.has(other) == (other == name or (old @names).has(other))
  }

  if not @names.has(name) { @names.push(copy name) }
}

pub fn is_solved(puzzle: Scene) -> Bool { @solved.value.names.has(puzzle.name) }

// The page's state: the scene and the show that are on, and the clock that drives them.
import json { Json }
import shading { Vec2, vec2 }
import storage
import widgets/toasts
import ./gestures { Edit }
import ./layout { Layout }
import ./rules/drawing { Drawing }
import ./rules/plan { Plan }
import ./rules/race { Forecast }
import ./rules/star
import ./scenes { Scene }
import ./show { Show }

const beats_per_second = 2.5
const hurried_beats_per_second = 7.5

// A scene's first show is already under way when it opens.
const head_start = 30

const undo_time = 20s

// The maps that the learner has changed, by their scenes' names.
data Maps { drawings: Map<Text, Drawing> = Map() }
Maps is Json

live maps = storage.slot("maps", Maps {}, on.outside_change: follow_other_tab())

pub var scene = Scene.butterfly
pub var show = opening_show()

// This takes a whole show to work out, so it's only done when the map changes.
pub var forecast = Forecast.of(kept_plan(:butterfly))
pub live standing = star.standing(@scene.goal, @forecast)

// The names of the puzzles that the learner has solved.
data Solved { names: List<Text> = [] }
Solved is Json

live solved = storage.slot("solved", Solved {})

// How much of the current beat has gone by, from 0 to 1.
pub var phase = 0.0
pub var is_paused = false
pub var is_hurried = false

var window_size = vec2(1280, 640)
pub live layout = Layout(@show.plan, @window_size)

pub fn resize(size: Vec2) {
  if size != @window_size { @window_size = size }
}

// ## Time

pub fn advance(seconds: F64) {
  if @is_paused { return }
  @phase += seconds * (if @is_hurried { hurried_beats_per_second } else { beats_per_second })
  while @phase >= 1.0 {
    @phase -= 1.0
    @show.beat()
  }
}

pub fn toggle_pause() { @is_paused = not @is_paused }

pub fn toggle_hurry() { @is_hurried = not @is_hurried }

// Pauses halfway through the next beat, when no bead is hidden under a relay.
pub fn step() {
  @is_paused = true
  @phase = 0.5
  @show.beat()
}

// ## Scenes

fn opening_show() -> Show {
  var opening = Show(kept_plan(:butterfly))
  opening.skip(head_start)
  opening
}

pub fn choose(chosen: Scene) {
  if chosen == @scene { return }
  @scene = chosen
  start_on(kept_plan(chosen))
  @show.skip(head_start)
}

pub fn reset() { replace_map(@scene, @scene.plan()) }

pub fn show_answer() { replace_map(@scene, @scene.solved_plan()) }

// The learner may have drawn more, or gone to another scene, by the time that Undo is pressed.
action replace_map(owner: Scene, plan: Plan) {
  overlap if running

  var wanted = copy plan
  loop {
    replaced = kept_plan(owner)
    keep(owner, wanted)
    if owner == @scene { start_on(wanted) }
    no_loss = [wanted, owner.plan(), owner.solved_plan()].map(other => Drawing.of(other))
    if no_loss.has(Drawing.of(replaced)) { return }
    notice = "Your map in {owner.title} was replaced."
    if not await toasts.show_with_button(notice, "Undo", duration: undo_time) { return }
    wanted = replaced
  }
}

fn start_on(plan: Plan) {
  @show.restart(plan)
  @forecast = Forecast.of(plan)
}

// ## Keeping maps

// The scene's map, as the learner left it.
fn kept_plan(wanted: Scene) -> Plan {
  @maps.value.drawings.get(wanted.name)?.on(wanted.plan()) else wanted.plan()
}

fn keep(owner: Scene, plan: Plan) {
  name: Text = owner.name
  drawing = Drawing.of(plan)
  if drawing == Drawing.of(owner.plan()) {
    @maps.change(it => { _ = it.drawings.swap_remove(name) })
  } else {
    @maps.change(it => it.drawings[name] = copy drawing)
  }
}

// Otherwise the next edit here would save over what was drawn there.
fn follow_other_tab() {
  plan = kept_plan(@scene)
  if Drawing.of(plan) != Drawing.of(@show.plan) { start_on(plan) }
}

// ## Editing

pub fn apply(change: Edit) {
  edited = change.applied_to(copy @show.plan) catch refusal {
    toasts.show(refusal.reason, kind: :warning)
    return
  }

  was_solved = @standing == :solved
  @show.rewire(edited)
  keep(@scene, edited)
  @forecast = Forecast.of(edited)
  if @standing == :solved and not was_solved { award() }
}

fn award() {
  toasts.show("Solved! This map meets the goal.", kind: :success)
  name: Text = @scene.name
  @solved.change(it => if not it.names.has(name) { it.names.push(copy name) })
}

pub fn is_solved(puzzle: Scene) -> Bool { @solved.value.names.has(puzzle.name) }

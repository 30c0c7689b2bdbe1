// The learner's pointer: where it is, and what it's in the middle of doing. The keyboard has a
// cursor that stands in for it.
import browser
import page
import shading { Vec2, vec2 }
import ./gestures { Drag, Target }
import ./inspect { Equation }
import ./labels/finding { is_over }
import ./player
import ./rules/link { SiteId }
import ./rules/plan { Site }
import ./stage

// A finger can't hover, so a press that rests on a link or a bead for this long only opens the
// lens.
const long_press_ms = 600.0

// A press that's still for this long on a planted relay lifts it.
const time_to_lift = 600ms

// How far an arrow key moves the cursor, which is a tile's width, and how far with Shift.
const short_step: F32 = 2
const long_step: F32 = 10

// In the map's units. A finger is nowhere once it has been lifted.
pub var position: Vec2? = none
pub var drag: Drag? = none

// The same position, in pixels from the window's corner.
pub var in_window = (0.0, 0.0)

// Only the pointer that began a drag can go on with it.
var dragging_id = 0
var pressed_at = 0.0

// Whether the drag began on a label that's a button.
var began_on_button = false

// The fingers that have been on the map or its labels, and haven't been lifted since.
var fingers = Set<Int>()

// While the keyboard is steering, `position` is its cursor. That keeps its place in between.
pub var is_steering = false
var cursor: Vec2? = none

pub live target: Target = if @position is some(point) {
  gestures.target_at(point, player.current_map, stage.layout)
} else {
  :ground
}

// The relay that has been lifted, and not yet set down.
pub live carried: Site? = if @drag is some(held) { held.carried(player.current_map) } else { none }

// The lens is put away during a drag, and doesn't look through a button.
live is_looking = if @drag is some(held) {
  not held.is_under_way and not @began_on_button
} else {
  true
}

// What the lens shows.
pub live equation: Equation? = if @position is some(point) and @is_looking {
  inspect.equation_at(point, F32(player.phase), player.show, stage.layout)
} else {
  none
}

// Notes where the pointer is, and returns that point of the map.
fn follow(event: PointerEvent) -> Vec2 {
  (left, top) = canvas_corner()
  point = stage.layout.from_window(vec2(F32(event.client_x - left), F32(event.client_y - top)))
  @position = point
  @in_window = (event.client_x, event.client_y)
  point
}

// Where a point of the map is, in pixels from the window's corner.
fn pixel_of(point: Vec2) -> (F64, F64) {
  (left, top) = canvas_corner()
  pixel = stage.layout.to_window(point)
  (left + F64(pixel.x), top + F64(pixel.y))
}

fn label_at(point: Vec2) -> SiteId? { finding.site_at(pixel_of(point), player.current_map) }

fn canvas_corner() -> (F64, F64) {
  box = page.rect("canvas") else panic("the map had an event, but its canvas isn't on the page")
  (box.x, box.y)
}

// `button` is the site whose label was pressed, if that's a button. A browser may give a button a
// finger that's just outside it.
pub fn press(event: PointerEvent, button: SiteId? = none) {
  stop_steering()
  forget_lost_fingers(event)
  if event.button != 0 or (@drag is not none and event.id != @dragging_id) { return }
  point = follow(event)
  label = if button is none { label_at(point) } else { button }
  @drag = Drag(point, player.current_map, stage.layout, label: label)
  @began_on_button = button is not none
  @dragging_id = event.id
  @pressed_at = event.time_stamp
  lift_if_held()
}

action lift_if_held() {
  restart if running

  await sleep(time_to_lift)
  if edit @drag is some(held) { held.hold(player.current_map) }
}

pub fn move(event: PointerEvent) {
  stop_steering()
  if @drag is not none and event.id != @dragging_id { return }

  // A finger can't hover, so one that isn't dragging is part of a pinch.
  if @drag is none and event.touch { return }
  drag_to(follow(event))
}

fn drag_to(point: Vec2) {
  if edit @drag is some(held) { held.move_to(point, stage.layout, label: label_at(point)) }
}

pub fn release(event: PointerEvent) {
  if event.id != @dragging_id { return }
  move(event)
  was_looking = @equation is not none
  if event.touch { @position = none }
  finished = @drag.take() else return
  would_widen = finished.meaning(player.current_map, stage.layout) is some(:widen(_))
  if (was_looking or would_widen) and event.time_stamp - @pressed_at > long_press_ms { return }
  carry_out(finished)
}

// Ends a press on a button. It returns true for a tap, which is left to the click that follows.
pub fn release_button(event: PointerEvent) -> Bool {
  is_tap = event.id == @dragging_id and @drag is some(held) and held.is_tap()
  if is_tap { cancel() } else { release(event) }
  leave()
  is_tap
}

fn carry_out(finished: Drag) {
  if finished.meaning(player.current_map, stage.layout) is some(change) {
    player.apply(change)
  } else if finished.tapped_stadium(player.current_map, stage.layout) is some(stadium) {
    stage.toggle_report(stadium)
  }
}

pub fn leave() {
  if not @is_steering { @position = none }
}

pub fn cancel() { @drag = none }

// A touch screen opens a menu at a long press, which would end it just as a relay lifts.
pub fn is_on_planted_relay() -> Bool {
  held = @drag else return false
  held.planted_relay(player.current_map) is not none
}

// ## Pinching

// A second finger gives up the drag. No other can begin while either is down, since the finger that
// began it would be a second one too.
pub fn count_finger(event: PointerEvent) {
  if not event.touch { return }
  @fingers.add(event.id)
  if @fingers.size > 1 { (@drag, @position) = (none, none) }
}

// A finger can land beside the map, or on a toast over it, and then slide.
pub fn count_finger_if_over_map(event: PointerEvent) {
  if event.touch and is_over("canvas", (event.client_x, event.client_y)) { count_finger(event) }
}

// The whole page listens for this, since the label that a press began on may have gone.
pub fn forget(event: PointerEvent) {
  @fingers.swap_remove(event.id)
  if event.id == @dragging_id and not @is_steering { cancel() }
}

// Nothing hears a finger that loses its label and then slides out of the window. But the browser
// says when a new finger is the only one.
fn forget_lost_fingers(event: PointerEvent) {
  if not event.touch or @fingers.is_empty() { return }
  if browser.event_of(event.handle)?.as<browser.PointerEvent>() is some(own) and own.is_primary {
    @fingers.clear()
    cancel()
  }
}

// ## The keyboard

table heading_of(key: Str) -> Vec2? {
  "ArrowLeft"  => vec2(-1, 0)
  "ArrowRight" => vec2(1, 0)
  "ArrowUp"    => vec2(0, -1)
  "ArrowDown"  => vec2(0, 1)
  else         => none
}

// The arrows move the cursor, Enter taps, Space begins a drag, and M lifts a relay. Enter or Space
// then lets go, and Escape gives up.
pub fn press_key(event: KeyEvent) {
  if event.ctrl or event.alt or event.meta { return }

  // The keys leave the pointer's drag alone, except to put back a relay that it's carrying.
  gives_up_move = event.key == "Escape" and @carried is not none
  if @drag is not none and not @is_steering and not gives_up_move { return }

  if heading_of(event.key) is some(heading) {
    steer(heading * (if event.shift { long_step } else { short_step }))
  } else if event.key == "Escape" {
    cancel()
  } else if event.key is not ("Enter" | " " | "m" | "M") {
    return
  } else if not @is_steering {
    // Nothing is changed until the learner has seen where the cursor is.
    steer(vec2(0, 0))
  } else if event.key is "m" | "M" {
    lift_at_cursor()
  } else if not event.repeat {
    act_at_cursor(starts_drag: event.key == " ")
  }

  event.prevent_default()
}

fn steer(stride: Vec2) {
  layout = stage.layout
  home = layout.place(player.current_map.site(0).at)
  from = if @cursor is some(last) and layout.whole().has(last) { last } else { home }
  point = if layout.whole().has(from + stride) { from + stride } else { from }
  (@is_steering, @cursor, @position) = (true, point, point)
  @in_window = pixel_of(point)
  drag_to(point)
}

fn act_at_cursor(starts_drag: Bool = false) {
  point = @position else panic("the keyboard is steering without a cursor")
  if starts_drag and @drag is none {
    @drag = Drag.by_key(point, player.current_map, stage.layout, label: label_at(point))
    return
  }

  // A label may have come or gone since the cursor last moved.
  drag_to(point)
  carry_out(@drag.take() else Drag(point, player.current_map, stage.layout))
}

fn lift_at_cursor() {
  if @drag is not none { return }
  point = @position else panic("the keyboard is steering without a cursor")
  @drag = Drag.lift_by_key(point, player.current_map, stage.layout)
}

pub fn stop_steering() {
  if @is_steering { (@is_steering, @position, @drag) = (false, none, none) }
}

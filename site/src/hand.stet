// The learner's pointer: where it is, and what it's in the middle of doing.
import shading { Vec2, vec2 }
import ./gestures { Drag, Target }
import ./inspect { Equation }
import ./player

// A finger can't hover, so a press that rests on a link or a bead for this long only opens the
// lens.
const long_press_ms = 600.0

// In the map's units. A finger is nowhere once it has been lifted.
pub var position: Vec2? = none
pub var drag: Drag? = none

// The same position, in pixels from the window's corner.
pub var in_window = (0.0, 0.0)

// Only the finger that began a drag can go on with it.
var dragging_id = 0
var pressed_at = 0.0

pub live target: Target = if @position is some(point) {
  gestures.target_at(point, player.show.plan, player.layout)
} else {
  :ground
}

// What the lens shows.
pub live equation: Equation? = if @position is some(point) and @drag?.has_strayed != true {
  inspect.equation_at(point, F32(player.phase), player.show, player.layout)
} else {
  none
}

// Notes where the pointer is, and returns that point of the map.
fn follow(event: PointerEvent) -> Vec2 {
  point = player.layout.from_window(vec2(F32(event.x), F32(event.y)))
  @position = point
  @in_window = (event.client_x, event.client_y)
  point
}

pub fn press(event: PointerEvent) {
  if event.button != 0 or (@drag is not none and event.id != @dragging_id) { return }
  point = follow(event)
  @drag = Drag { from: point, to: point }
  @dragging_id = event.id
  @pressed_at = event.time_stamp
}

pub fn move(event: PointerEvent) {
  if @drag is not none and event.id != @dragging_id { return }
  point = follow(event)
  if edit @drag is some(held) { held.move_to(point, player.layout) }
}

pub fn release(event: PointerEvent) {
  if event.id != @dragging_id { return }
  move(event)
  was_looking = @equation is not none
  if event.touch { @position = none }
  finished = @drag.take() else return
  change = finished.meaning(player.show.plan, player.layout) else return
  if (was_looking or change is :widen(_)) and event.time_stamp - @pressed_at > long_press_ms {
    return
  }

  player.apply(change)
}

pub fn leave() { @position = none }

pub fn cancel() { @drag = none }

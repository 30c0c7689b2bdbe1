// Steering by keyboard, whose cursor stands in for the pointer.
import shading { Vec2, vec2 }
import ./gestures { Drag }
import ./hand
import ./player
import ./stage

// How far an arrow key moves the cursor, which is a tile's width, and how far with Shift.
const short_step: F32 = 2
const long_step: F32 = 10

// While the keyboard is steering, the hand is at its cursor. That keeps its place in between.
pub var is_steering = false
var cursor: Vec2? = none

table heading_of(key: Str) -> Vec2? {
  "ArrowLeft"  => vec2(-1, 0)
  "ArrowRight" => vec2(1, 0)
  "ArrowUp"    => vec2(0, -1)
  "ArrowDown"  => vec2(0, 1)
  else         => none
}

// The arrows move the cursor, Enter taps, Space begins a drag, and M lifts a relay. Enter or Space
// then lets go, and Escape gives up.
pub fn press_key(event: KeyEvent) {
  if event.ctrl or event.alt or event.meta { return }

  // The keys leave the pointer's drag alone, except to put back a relay that it's carrying.
  gives_up_move = event.key == "Escape" and hand.carried is not none
  if hand.drag is not none and not @is_steering and not gives_up_move { return }

  if heading_of(event.key) is some(heading) {
    steer(heading * (if event.shift { long_step } else { short_step }))
  } else if event.key == "Escape" {
    hand.give_up_drag()
  } else if event.key is not ("Enter" | " " | "m" | "M") {
    return
  } else if not @is_steering {
    // Nothing is changed until the learner has seen where the cursor is.
    steer(vec2(0, 0))
  } else if event.key is "m" | "M" {
    lift_at_cursor()
  } else if not event.repeat {
    act_at_cursor(starts_drag: event.key == " ")
  }

  event.prevent_default()
}

// The keyboard stops steering when the map loses the focus, or the pointer takes over.
pub fn give_up_cursor_and_drag() {
  if not @is_steering { return }
  @is_steering = false
  hand.point_nowhere()
  hand.give_up_drag()
}

fn steer(stride: Vec2) {
  layout = stage.layout
  home = layout.place(player.current_map.site(0).at)
  from = if @cursor is some(last) and layout.whole().has(last) { last } else { home }
  point = if layout.whole().has(from + stride) { from + stride } else { from }
  (@is_steering, @cursor) = (true, point)
  hand.point_at(point)
  hand.drag_to(point)
}

fn act_at_cursor(starts_drag: Bool = false) {
  point = hand.position else panic("the keyboard is steering without a cursor")
  if hand.drag is not none {
    // A label may have come or gone since the cursor last moved.
    hand.drag_to(point)
    hand.finish_drag()
  } else if starts_drag {
    hand.begin_drag(
      Drag.by_key(point, player.current_map, stage.layout, label: hand.label_at(point))
    )
  } else {
    // A tap is a press that's let go at once.
    hand.begin_drag(Drag(point, player.current_map, stage.layout))
    hand.finish_drag()
  }
}

fn lift_at_cursor() {
  if hand.drag is not none { return }
  point = hand.position else panic("the keyboard is steering without a cursor")
  hand.begin_drag(Drag.lift_by_key(point, player.current_map, stage.layout) else return)
}

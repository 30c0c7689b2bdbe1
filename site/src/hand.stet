// The learner's hand: where it is, what it's over, and the drag that it's in the middle of.
// pointer.stet moves it by mouse or finger, and keyboard.stet by the keys.
import page
import shading { Vec2, vec2 }
import ./gestures { Drag, Target }
import ./inspect { Equation }
import ./labels/finding
import ./player
import ./rules/link { SiteId }
import ./rules/plan { Site }
import ./stage

// In the map's units, and none while it's off the map.
pub var position: Vec2? = none

// The same position, in pixels from the window's corner.
pub var in_window = (0.0, 0.0)

pub var drag: Drag? = none

// Whether the drag began on a label that's a button.
var began_on_button = false

pub live target: Target = if @position is some(point) {
  gestures.target_at(point, player.current_map, stage.layout)
} else {
  :ground
}

// The relay that has been lifted, and not yet set down.
pub live carried: Site? = if @drag is some(held) { held.carried(player.current_map) } else { none }

// The lens is put away during a drag, and doesn't look through a button.
live is_looking = if @drag is some(held) {
  not held.is_under_way and not @began_on_button
} else {
  true
}

// What the lens shows.
pub live equation: Equation? = if @position is some(point) and @is_looking {
  inspect.equation_at(point, F32(player.phase), player.show, stage.layout)
} else {
  none
}

// ## Pointing

pub fn point_at(point: Vec2) { (@position, @in_window) = (point, pixel_of(point)) }

// Returns the point of the map that's at this pixel of the window.
pub fn point_at_pixel(x: F64, y: F64) -> Vec2 {
  (left, top) = canvas_corner()
  point = stage.layout.from_window(vec2(F32(x - left), F32(y - top)))
  (@position, @in_window) = (point, (x, y))
  point
}

pub fn point_nowhere() { @position = none }

pub fn label_at(point: Vec2) -> SiteId? { finding.site_at(pixel_of(point), player.current_map) }

// Where a point of the map is, in pixels from the window's corner.
fn pixel_of(point: Vec2) -> (F64, F64) {
  (left, top) = canvas_corner()
  pixel = stage.layout.to_window(point)
  (left + F64(pixel.x), top + F64(pixel.y))
}

fn canvas_corner() -> (F64, F64) {
  box = page.rect("canvas") else panic("the map had an event, but its canvas isn't on the page")
  (box.x, box.y)
}

// ## Dragging

pub fn begin_drag(begun: Drag, on_button: Bool = false) {
  (@drag, @began_on_button) = (begun, on_button)
}

pub fn drag_to(point: Vec2) {
  if edit @drag is some(held) { held.move_to(point, stage.layout, label: label_at(point)) }
}

pub fn hold() {
  if edit @drag is some(held) { held.hold(player.current_map) }
}

// A drag ends in one of two ways. This does what it means.
pub fn finish_drag() {
  finished = @drag.take() else return
  if finished.meaning(player.current_map, stage.layout) is some(change) {
    player.apply(change)
  } else if finished.tapped_stadium(player.current_map, stage.layout) is some(stadium) {
    stage.toggle_report(stadium)
  }
}

// This changes nothing, and a lifted relay goes back.
pub fn give_up_drag() { @drag = none }

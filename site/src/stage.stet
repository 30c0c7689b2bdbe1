// The part of the window that the map shares with a report: its size, and whose report is open.
import shading { Vec2, vec2 }
import ./layout { Layout }
import ./player
import ./rules/bottleneck { Bottleneck }
import ./rules/link { SiteId }

// The stadium whose report is open.
pub var watched: SiteId? = none
pub live watched_bottleneck = @watched.map(stadium => Bottleneck.of(player.current_map, stadium))

// The canvas has all of the stage that a report doesn't.
var size = vec2(1280, 640)
var canvas_size = vec2(1280, 640)
live full_layout = Layout(player.current_map, @size)

pub live layout = if @watched is none {
  @full_layout
} else {
  @full_layout.beside_report(@canvas_size)
}

pub fn resize(whole: Vec2, canvas: Vec2) {
  if (whole, canvas) != (@size, @canvas_size) { (@size, @canvas_size) = (whole, canvas) }
}

pub fn toggle_report(stadium: SiteId) {
  @watched = if @watched == stadium { none } else { some(stadium) }
}

pub fn close_report() { @watched = none }

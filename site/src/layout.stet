// Where everything goes. A site's spot is the socket that its links plug into, with a source's
// picture behind it and a stadium beyond it. In a tall window the map is drawn with x and y
// swapped, so that pictures flow downward.
import shading { Camera2d, Vec2, vec2 }
import ./pictures/gallery { tiles_across }
import ./rules/packet { TileId }
import ./rules/plan { Plan, Site, Spot }

pub const source_size: F32 = 17
const mosaic_size: F32 = 16
const ghost_size: F32 = 10
const mosaic_pitch: F32 = 17

// The width of the stands around a stadium's screen.
pub const stands_width: F32 = 3.6

// The open ground between the stadiums and the end of the map.
const far_margin: F32 = 5

// How far from its relay's center the bead with this place in a queue lies.
pub fn pile_radius(place: Int) -> F32 { (29 + F32(place) * 0.85).sqrt() }

pub data Rect { center: Vec2, half: Vec2 }

pub fn Rect.has(self, point: Vec2) -> Bool {
  offset = (point - @center).abs()
  offset.x <= @half.x and offset.y <= @half.y
}

// A tile's place in a picture that fills this rectangle.
pub fn Rect.cell(self, tile: TileId) -> Rect {
  (column, row) = gallery.cell_of(tile)
  half = @half / F32(tiles_across)
  Rect { center: @center - @half + half * (vec2(F32(column), F32(row)) * 2 + 1), half }
}

// `window` is the canvas's size in CSS pixels, and `stage` is what that is with no report open.
// `extent` is the map's size before any swap.
pub data Layout {
  window: Vec2,
  stage: Vec2,
  extent: Vec2,
  source_count: Int,
  has_report: Bool = false,
}

pub fn Layout.new(plan: Plan, window: Vec2) -> Layout {
  var extent = vec2(0, 0)
  for screen in plan.screens() {
    far_end = F32(screen.at.x) + 1 + 2 * stadium_half(plan.source_count).x
    extent = extent.max(vec2(far_end + far_margin, F32(screen.at.y) + 22))
  }

  // The sources are as far from the bottom as they are from the top.
  last_source = plan.site(plan.source_count - 1)
  extent.y = max(extent.y, F32(last_source.at.y + plan.site(0).at.y))
  stage = window.max(vec2(1, 1))
  Layout { window: stage, stage, extent, source_count: plan.source_count }
}

// The map, the same way round, in as much of the stage as a report leaves.
pub fn Layout.beside_report(self, window: Vec2) -> Layout {
  Layout { ..self, window: window.max(vec2(1, 1)), has_report: true }
}

fn stadium_half(source_count: Int) -> Vec2 {
  vec2(F32(source_count) * mosaic_pitch / 2 + 1.2 + stands_width, 18.4)
}

pub fn Layout.is_upright(self) -> Bool { @stage.y > @stage.x }

// Goes from the map's axes to the picture's, or back.
pub fn Layout.turn(self, v: Vec2) -> Vec2 {
  if @is_upright() { vec2(v.y, v.x) } else { v }
}

// The whole map, on the picture's axes.
pub fn Layout.whole(self) -> Rect {
  Rect { center: @turn(@extent) / 2, half: @turn(@extent) / 2 }
}

// ## The window

// The scale at which the map alone would fill the window.
fn Layout.fit(self) -> F32 {
  fit = @window / @turn(@extent)
  min(fit.x, fit.y)
}

// The map gives up as much as a tenth of its size to labels that are beyond its stadiums, and
// beside a report it gives up more.
pub fn Layout.pixels_per_unit(self) -> F32 {
  if not @has_labels_beyond() { return @fit() }
  room = @turn(@window - @label_block()).x
  least: F32 = if @has_report { 0.5 } else { 0.9 }
  (room / @far_stands()).clamp(least * @fit(), @fit())
}

// The whole map, as near to the middle of the window as leaves room for those labels.
pub fn Layout.camera(self) -> Camera2d {
  size = @window / @pixels_per_unit()
  var corner = (@extent - @turn(size)) / 2
  if @has_labels_beyond() {
    labels_end = @far_stands() + @turn(@label_block()).x / @pixels_per_unit()
    corner.x = min(max(corner.x, labels_end - @turn(size).x), 0)
  }

  Camera2d { top_left: @turn(corner), size }
}

pub fn Layout.to_window(self, point: Vec2) -> Vec2 {
  (point - @camera().top_left) * @pixels_per_unit()
}

pub fn Layout.from_window(self, pixel: Vec2) -> Vec2 {
  pixel / @pixels_per_unit() + @camera().top_left
}

// ## Sites

pub fn Layout.place(self, spot: Spot) -> Vec2 { @turn(vec2(F32(spot.x), F32(spot.y))) }

pub fn Layout.source_picture(self, source: Site) -> Rect {
  @beside(source, vec2(-source_size / 2 - 4, 0), vec2(source_size, source_size) / 2)
}

pub fn Layout.stadium(self, screen: Site) -> Rect {
  half = stadium_half(@source_count)
  @beside(screen, vec2(half.x + 1, 0), half)
}

// A stadium's screen has a mosaic for each picture, and a smaller ghost beside each mosaic.
pub fn Layout.mosaic(self, screen: Site, picture: Int, is_ghost: Bool) -> Rect {
  x = stadium_half(@source_count).x + 1 + (F32(picture) - F32(@source_count - 1) / 2) * mosaic_pitch
  if is_ghost {
    return @beside(screen, vec2(x, 8.5), vec2(ghost_size, ghost_size) / 2)
  }

  @beside(screen, vec2(x, -5.5), vec2(mosaic_size, mosaic_size) / 2)
}

// A tile's place in a screen's mosaics.
pub fn Layout.cell(self, screen: Site, tile: TileId) -> Rect {
  @mosaic(screen, packet.picture_of(tile), false).cell(tile)
}

fn Layout.beside(self, site: Site, offset: Vec2, half: Vec2) -> Rect {
  Rect { center: @place(site.at) + @turn(offset), half: @turn(half) }
}

// Where the ground between the sources' sockets and the stadiums' begins and ends, in pixels along
// the way that pictures flow. No picture or mosaic reaches into it.
pub fn Layout.open_ground(self, plan: Plan) -> (F32, F32) {
  along = [plan.site(0), plan.screens()[0]].map(site => @turn(@to_window(@place(site.at))).x)
  clearance = 3 * @pixels_per_unit()
  (along[0] + clearance, along[1] - clearance)
}

// ## Room for words

// The map's size depends on these. labels/placing.stet puts the labels in the room that it leaves.

// In pixels. The words stop shrinking before the map does.
pub fn Layout.font_size(self) -> F32 { (@fit() * 1.9).clamp(9, 14) }

// The pixels that a stadium's name and ghost count need, with one above the other.
pub fn Layout.label_block(self) -> Vec2 { vec2(10, 3.8) * @font_size() }

// The labels are on a stadium's top and bottom stands, except where those won't do. In a tall
// window the socket is there, and on a small map or in a short window they're too thin.
pub fn Layout.has_labels_beyond(self) -> Bool { @is_upright() or @fit() < 2.8 or @window.y < 400 }

// How far along the map the stadiums' screens end, and the stands beyond them begin.
pub fn Layout.far_stands(self) -> F32 { @extent.x - far_margin - stands_width }

// The pictures, as the sources have them and as the screens and their ghosts have solved them.
import gpu
import graphics { RenderPass }
import shading { Quad, Rgb, Rgba, Vec2, black, fract, rgb, saturate, vec2 }
import ../layout { Layout, Rect }
import ../pictures/gallery { tiles_across }
import ../pictures/paint { Ink }
import ../rules/bits { Bits }
import ../rules/link { SiteId }
import ../rules/network { Network }
import ../rules/packet { PictureId, tiles_per_picture }
import ../rules/plan { Plan }
import ../show { Show }
import ./style { Look, Mix }

const inks: [Rgb; 16] = ink_colors()

fn ink_colors() -> [Rgb; 16] {
  var colors = [black; 16]
  for ink in Ink.all { colors[Int(ink)] = shading.srgb(ink.hex) }
  colors
}

// One tile's place in a mosaic. Until it's shown, it has only a `haze` of the colors that have been
// revealed near it. If it's tied up in blends that can't be undone yet, `knot` has their pictures.
data Cell { tile: Bits = bits.zero, is_shown: Bool = false, knot: Mix = 0, haze: Rgb = black }

// Its cells are in rows, starting at `first`.
data Mosaic { rect: Rect, first: u32, is_ghost: Bool }

pub type Mosaics { mosaics: gpu.Buffer<Mosaic>, cells: gpu.Buffer<Cell> }

// Each mosaic that the GPU gets has the cells of its own site, picture and network.
pub spec fn Mosaics.are_of(self, show: Show, layout: Layout) -> Bool {
  (drawn, cells, panels) = (@mosaics.items(), @cells.items(), panels_of(show.plan, layout))
  drawn.size == panels.size and every at, panel in panels {
    first = Int(drawn[at].first)
    identical(drawn[at].rect, panel.rect)
      and drawn[at].is_ghost == panel.is_ghost
      and first + tiles_per_picture <= cells.size
      and are_faithful(cells[first..first + tiles_per_picture], show, panel)
  }
}

pub fn Mosaics.new(show: Show, layout: Layout) -> Mosaics {
  claim result.are_of(show, layout)

  var mosaics = List<Mosaic>(), cells = List<Cell>()
  for panel in panels_of(show.plan, layout) {
    mosaics.push(Mosaic { rect: panel.rect, first: u32(cells.size), is_ghost: panel.is_ghost })
    cells.append(cells_of(show, panel))
  }

  Mosaics { mosaics: gpu.Buffer.of(mosaics), cells: gpu.Buffer.of(cells) }
}

// Where one site's copy of one picture goes.
pub data Panel { site: SiteId, picture: PictureId, is_ghost: Bool, rect: Rect }

pub fn panels_of(plan: Plan, layout: Layout) -> List<Panel> {
  var panels = List<Panel>()
  for picture in 0..layout.source_count {
    rect = layout.source_picture(plan.site(picture))
    panels.push(Panel { site: picture, picture, is_ghost: false, rect })
    for screen in plan.screens() {
      for is_ghost in [false, true] {
        panels.push(Panel {
          site: screen.id,
          picture,
          is_ghost,
          rect: layout.mosaic(screen, picture, is_ghost),
        })
      }
    }
  }

  panels
}

// A tile's cell has what the site shows for it. A hidden one has none of the tile's bits.
spec fn are_faithful(cells: [Cell], show: Show, panel: Panel) -> Bool {
  network = if panel.is_ghost { show.race.ghost } else { show.race.coded }
  cells.size == tiles_per_picture and every place in 0..tiles_per_picture {
    tile = packet.tile_id(panel.picture, place)
    cells[gallery.cell_index(tile)].has(network.shown(panel.site, tile))
  }
}

spec fn Cell.has(self, shown: Bits?) -> Bool {
  @is_shown == (shown is not none) and @tile == (shown else bits.zero)
}

fn cells_of(show: Show, panel: Panel) -> List<Cell> {
  claim are_faithful(result, show, panel)

  network = if panel.is_ghost { show.race.ghost } else { show.race.coded }
  var cells = List.filled(tiles_per_picture, Cell {})
  for place in 0..tiles_per_picture {
    invariant cells.size == tiles_per_picture and every other in 0..tiles_per_picture {
      its_tile = packet.tile_id(panel.picture, other)
      cells[gallery.cell_index(its_tile)].has(
        if other < place { network.shown(panel.site, its_tile) } else { none }
      )
    }

    tile = packet.tile_id(panel.picture, place)
    revealed = network.shown(panel.site, tile) else continue
    prove every other in 0..tiles_per_picture {
      other == place
        or gallery.cell_index(packet.tile_id(panel.picture, other)) != gallery.cell_index(tile)
    } by {
      gallery.cells_differ(packet.tile_id(panel.picture, other), tile)
    }

    cells[gallery.cell_index(tile)] = Cell { tile: revealed, is_shown: true }
  }

  if not panel.is_ghost and not cells.all(cell => cell.is_shown) {
    add_knots(edit cells, network, panel.site, panel.picture)
    add_haze(edit cells)
  }

  cells
}

spec fn have_same_tiles(cells: [Cell], earlier: [Cell]) -> Bool {
  cells.size == earlier.size and every at, cell in cells {
    cell.is_shown == earlier[at].is_shown and cell.tile == earlier[at].tile
  }
}

fn add_knots(edit cells: List<Cell>, network: Network, site: SiteId, picture: Int) {
  claim have_same_tiles(cells, old cells)

  for clue in network.held(site) {
    for tile in clue.tiles() {
      if packet.picture_of(tile) == picture {
        cells[gallery.cell_index(tile)].knot |= style.mix_of(clue)
      }
    }
  }
}

// Gives each cell the mean color of the revealed tiles, weighted toward the nearest.
fn add_haze(edit cells: List<Cell>) {
  claim have_same_tiles(cells, old cells)

  colors = cells.map(cell => if cell.is_shown { some(mean_color(cell.tile)) } else { none })
  for at in 0..cells.size {
    var sum = black, weights: F32 = 0.002
    for other, color in colors {
      if color is not some(seen) { continue }
      apart = (at % tiles_across - other % tiles_across).pow(2)
        + (at / tiles_across - other / tiles_across).pow(2)
      weight = 1 / (F32(apart) + 0.3).powi(2)
      sum += seen * weight
      weights += weight
    }

    cells[at].haze = sum / weights
  }
}

fn mean_color(tile: Bits) -> Rgb {
  var sum = black
  for pixel in 0..64 { sum += inks[gallery.ink_at(tile, pixel % 8, pixel / 8)] }
  sum / 64
}

// ## Shading

pub fn Mosaics.draw(self, edit pass: RenderPass, look: Look) {
  pass.draw_quads(
    @mosaics,
    :premultiplied,
    mosaic => Quad.square(mosaic.rect.center, mosaic.rect.half.x),
    (pixel, mosaic) => mosaic.color_at(pixel.uv * F32(tiles_across), @cells.items(), look),
  )
}

// `at` is measured in tiles.
fn Mosaic.color_at(self, at: Vec2, cells: [Cell], look: Look) -> Rgba {
  cell = @cell_at(at, cells)
  (within, pixel) = (at.map(fract), look.pixel * F32(tiles_across) / (2 * @rect.half.x))
  if cell.is_shown {
    color = tile_color(cell.tile, within, pixel)
    return (if @is_ghost { ghostly(color) } else { color }).opaque()
  }

  // An empty cell is a dim pane, so that nobody takes it for a revealed tile.
  pane = saturate(0.5 - style.round_box(within - 0.5, vec2(0.44, 0.44), 0.12) / pixel)
  var color = rgb(0.012, 0.015, 0.032) + @haze_at(at, cells) * 0.13
  if cell.knot != 0 {
    color = style.stripes(cell.knot, within.x + within.y, pixel) * 0.34
  }

  (color * (0.35 + 0.65 * pane)).opaque()
}

fn Mosaic.cell_at(self, at: Vec2, cells: [Cell]) -> Cell {
  (column, row) =
    (at.x.to_int_clamped(0, tiles_across - 1), at.y.to_int_clamped(0, tiles_across - 1))
  cells[Int(@first) + row * tiles_across + column]
}

fn Mosaic.haze_at(self, at: Vec2, cells: [Cell]) -> Rgb {
  (corner, t) = (at - 0.5, (at - 0.5).map(fract))
  above = @cell_at(corner, cells).haze.mix(@cell_at(corner + vec2(1, 0), cells).haze, t.x)
  below = @cell_at(corner + vec2(0, 1), cells).haze.mix(@cell_at(corner + 1, cells).haze, t.x)
  above.mix(below, t.y)
}

// The mean of four samples, since a picture's pixels don't line up with the window's. `at` runs
// from 0 to 1 across the tile, and `pixel` is a window pixel's size in those units.
pub fn tile_color(tile: Bits, at: Vec2, pixel: F32) -> Rgb {
  reach = pixel / 4
  (
    ink_color(tile, at - reach) + ink_color(tile, at + reach)
      + ink_color(tile, at + vec2(reach, -reach)) + ink_color(tile, at + vec2(-reach, reach))
  ) / 4
}

fn ink_color(tile: Bits, at: Vec2) -> Rgb {
  inks[gallery.ink_at(tile, (at.x * 8).to_int_clamped(0, 7), (at.y * 8).to_int_clamped(0, 7))]
}

fn ghostly(color: Rgb) -> Rgb {
  brightness = color.r * 0.25 + color.g * 0.65 + color.b * 0.1
  rgb(0.035, 0.045, 0.075) + rgb(0.4, 0.48, 0.62) * brightness.pow(1.4) + color * 0.08
}

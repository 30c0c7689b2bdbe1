import ../scenes { Scene }

// The pixel size is so small that a sample is of just one of the picture's pixels.
const close_up = Look { seconds: 0, beats: 0, phase: 0, pixel: 0.001 }

fn show_at(plan: Plan, beats: Int, number: Size = 0) -> Show {
  var show = Show(plan, number: number)
  show.skip(beats)
  show
}

// What the shader gives for each of a tile's pixels, in the mosaic that's at this place.
fn drawn_tile(mosaics: Mosaics, rect: Rect, tile: Int) -> List<Rgba> {
  [mosaic] = mosaics.mosaics.items().filter(other => other.rect == rect)
    else panic("there isn't just one mosaic there")
  (column, row) = gallery.cell_of(tile)
  List.filled_by(64, k => {
    at = vec2(F32(column * 8 + k % 8) + 0.5, F32(row * 8 + k / 8) + 0.5) / 8
    mosaic.color_at(at, mosaics.cells.items(), close_up)
  })
}

fn true_tile(tile: Bits, is_ghost: Bool) -> List<Rgba> {
  List.filled_by(64, k => {
    color = shading.srgb(Ink.all[Int((tile.words[k / 8] >> (k % 8 * 4)) & 15)].hex)
    (if is_ghost { ghostly(color) } else { color }).opaque()
  })
}

fn is_dim(color: Rgba) -> Bool { max(color.r, max(color.g, color.b)) < 0.35 }

test "every pixel of a solved tile is its source's, and every other cell is dim" {
  set_time_limit(2m)
  scene = each(Scene.butterfly, Scene.missing_key, Scene.two_rides, Scene.open_city)
  show = show_at(scene.solved_plan(), 50)
  layout = Layout(show.plan, each(vec2(1280, 640), vec2(390, 700)))
  mosaics = Mosaics(show, layout)
  for tile in 0..show.plan.source_count * 64 {
    (picture, at_source) = (tile / 64, show.race.coded.tiles[tile])
    source = layout.source_picture(show.plan.site(picture))
    expect drawn_tile(mosaics, source, tile) == true_tile(at_source, false)
    for screen in show.plan.screens() {
      for (network, is_ghost) in [(show.race.coded, false), (show.race.ghost, true)] {
        drawn = drawn_tile(mosaics, layout.mosaic(screen, picture, is_ghost), tile)
        if network.shown(screen.id, tile) is none {
          expect drawn.all(is_dim) and drawn != true_tile(at_source, is_ghost)
        } else {
          expect drawn == true_tile(at_source, is_ghost)
        }
      }
    }
  }
}

// South has only blends in this scene, and each number has different pictures.
test "a screen that has solved nothing looks the same whatever the pictures are" {
  plan = Scene.missing_key.plan()
  layout = Layout(plan, vec2(1280, 640))
  (first, second) =
    (Mosaics(show_at(plan, 50), layout), Mosaics(show_at(plan, 50, number: 1), layout))
  for tile in 0..128 {
    rect = layout.mosaic(plan.site(3), tile / 64, false)
    expect drawn_tile(first, rect, tile) == drawn_tile(second, rect, tile)
  }
}

// By beat 50, South has the first 33 blends.
test "a cell is striped just when its tile is tied up in a blend" {
  show = show_at(Scene.missing_key.plan(), 50)
  rect = Rect { center: vec2(0, 0), half: vec2(8, 8) }
  for tile in 0..128 {
    cells = cells_of(show, Panel { site: 3, picture: tile / 64, is_ghost: false, rect })
    expect cells[gallery.cell_index(tile)].knot == if tile % 64 < 33 { 0b11 } else { 0 }
  }
}

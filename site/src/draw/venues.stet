// What surrounds the pictures: a lit frame for each source, and a stadium for each screen.
import gpu
import graphics { RenderPass }
import shading { Quad, Rgb, Rgba, Vec2, abs, exp, floor, rgb, sin, smoothstep, step }
import ../layout { Layout, Rect, stands_width }
import ../rules/race
import ../show { Show }
import ./style { Look, Mix, glow, hash, over, round_box }

const glow_reach: F32 = 9
const floodlight = rgb(0.6, 0.72, 1)

// A source has its picture in `mix`, and a stadium has all of the pictures. `fullness` runs from 0
// to 1 as a stadium's screen fills.
pub data Venue { rect: Rect, is_stadium: Bool, mix: Mix, fullness: F32 = 1 }

pub fn venues_of(show: Show, layout: Layout) -> List<Venue> {
  var venues = List<Venue>()
  for site in show.plan.sites {
    match site.role {
      :source => venues.push(Venue {
        rect: layout.source_picture(site),
        is_stadium: false,
        mix: u32(1) << site.id,
      })
      :screen => {
        fullness =
          F32(race.count_shown(show.race.coded, site.id)) / F32(race.tiles_per_screen(show.plan))
        mix = (u32(1) << layout.source_count) - 1
        venues.push(Venue { rect: layout.stadium(site), is_stadium: true, mix, fullness })
      }
      :relay(_) => {}
    }
  }

  venues
}

pub fn draw(edit pass: RenderPass, venues: gpu.Buffer<Venue>, look: Look) {
  pass.draw_quads(
    venues,
    :premultiplied,
    venue => Quad.rectangle(venue.rect.center, (venue.rect.half + glow_reach) * 2, 0),
    (pixel, venue) => {
      offset = pixel.position_2d() - venue.rect.center
      if venue.is_stadium {
        venue.stadium_color(offset, look)
      } else {
        venue.frame_color(offset, look)
      }
    },
  )
}

fn Venue.frame_color(self, offset: Vec2, look: Look) -> Rgba {
  (outside, color) = (round_box(offset, @rect.half + 1.2, 1.8), style.tint(@mix))
  body = over(spill(color * 0.14, outside), color * 0.02, look.cover(outside))
  over(body, color, look.cover(abs(outside + 0.2) - 0.2))
}

// The light that falls on the streets nearby.
fn spill(light: Rgb, outside: F32) -> Rgba {
  glow(light * smoothstep(glow_reach - 1.2, -6, outside).powi(3))
}

fn Venue.stadium_color(self, offset: Vec2, look: Look) -> Rgba {
  outside = round_box(offset, @rect.half, 9)
  board = round_box(offset, @rect.half - stands_width, 1.5)
  var color = spill(floodlight * (0.06 + 0.14 * @fullness), outside)
  color = over(color, @stands_color(offset, outside, board, look), look.cover(outside))
  color = over(color, floodlight * 0.4, look.cover(abs(outside) - 0.16))
  color = over(color, rgb(0.004, 0.005, 0.012), look.cover(board))
  color = over(color, floodlight * 0.12, look.cover(abs(board) - 0.1))

  // A floodlight stands at each corner.
  from_mast = (offset.abs() - @rect.half + 2).length()
  color + glow(floodlight * (look.cover(from_mast - 0.5) + 0.5 * exp(-from_mast * 1.1)))
}

// The crowd holds up lights in the pictures' colors. More of them join in as the screen fills, and
// a wave goes round.
fn Venue.stands_color(self, offset: Vec2, outside: F32, board: F32, look: Look) -> Rgb {
  seat = (offset / 0.9).map(floor)
  (luck, fan_at) = (hash(seat + @rect.center), (seat + 0.5) * 0.9)
  wave = smoothstep(0.75, 1, sin(fan_at.y.atan2(fan_at.x) * 2 - look.seconds * 2.2))
  flicker = 0.6 + 0.4 * sin(look.seconds * 3 + luck * 700)
  has_joined = step(luck, 0.12 + 0.88 * @fullness)
  light = rgb(0.03, 0.035, 0.07)
    + style.stripes(@mix, luck * 57, 0) * (has_joined * (0.3 * flicker + wave * 0.9 * @fullness))

  is_seated = smoothstep(-0.3, -0.6, outside) * smoothstep(0.2, 0.5, board)
  rgb(0.012, 0.014, 0.036)
    .mix(light, is_seated * look.cover((offset - fan_at).length() - 0.27 - 0.1 * wave * @fullness))
}

// The city at night, seen from above, with a river between the sources and the stadiums. It's only
// scenery, so it's kept dim.
import graphics { RenderPass }
import shading {
  Rgb, Vec2, abs, direction, exp, floor, fract, noise, rgb, sin, smoothstep, step, vec2,
}
import ../layout { Layout }
import ./style { Look, hash, round_box }

const block_size: F32 = 9
const asphalt = rgb(0.003, 0.004, 0.011)
const lamplight = rgb(1, 0.55, 0.22)

pub fn draw(edit pass: RenderPass, layout: Layout, look: Look) {
  // The city is laid out along the map's own axes, so that it turns with the map.
  is_upright = layout.is_upright()
  river_x = layout.extent.x * 0.43
  pass.fill(pixel => {
    seen = pixel.position_2d()
    at = if is_upright { vec2(seen.y, seen.x) } else { seen }
    vignette = 1 - 1.1 * (pixel.uv - 0.5).length_squared()
    ground_color(at - vec2(river_x, 0), look) * vignette
  })
}

// The river runs along x = 0.
fn ground_color(at: Vec2, look: Look) -> Rgb {
  from_middle = at.x - 4.5 * sin(at.y * 0.055 + 1) - 1.2 * sin(at.y * 0.15)
  inland = abs(from_middle) - 11
  quay_lamp = vec2(inland - 0.9, (fract(at.y / 3) - 0.5) * 3).length()
  lamps = lamplight * (0.16 * look.cover(quay_lamp - 0.16) + 0.02 * exp(-quay_lamp * 1.3))
  if inland < 0 { return water_color(at, inland, look) + lamps }
  if inland < 1.9 { return rgb(0.008, 0.009, 0.02) + lamps }

  // The streets on the two banks run at different angles.
  town_color(at.rotate(direction(if from_middle < 0 { 0.3 } else { -0.42 })), look)
}

fn water_color(at: Vec2, inland: F32, look: Look) -> Rgb {
  drift = look.seconds * 0.35
  ripple = noise(vec2(at.x * 0.35 + drift * 0.4, at.y * 1.5 - drift))
    * noise(vec2(at.x * 0.6, at.y * 1.1 - drift * 1.7))
  reflection = lamplight * (0.06 * exp(inland * 0.55) * smoothstep(0.2, 0.6, ripple))
  rgb(0.003, 0.011, 0.034) + rgb(0.006, 0.022, 0.05) * smoothstep(0.3, 0.75, ripple) + reflection
}

fn town_color(at: Vec2, look: Look) -> Rgb {
  block = (at / block_size).map(floor)
  offset = at - (block + 0.5) * block_size
  curb = round_box(offset, vec2(1, 1) * (block_size / 2 - 0.55), 0.6)
  liveliness = smoothstep(0.25, 0.8, noise(at * 0.028 + 3))
  street =
    asphalt + lamplight * (0.012 * liveliness) + traffic(at, look) + traffic(vec2(at.y, at.x), look)
  built = if hash(block) < 0.12 { park_color(at, look) } else { roof_color(at, liveliness, look) }
  street.mix(built, look.cover(curb))
}

// Cars on the streets that run along x.
fn traffic(at: Vec2, look: Look) -> Rgb {
  street = floor(at.y / block_size + 0.5)
  speed = (hash(vec2(street, 7)) - 0.5) * 5
  along = (at.x + look.seconds * speed) / 4
  distance = vec2((fract(along) - 0.5) * 2, at.y - street * block_size).length()
  color = if speed < 0 { rgb(0.13, 0.12, 0.1) } else { rgb(0.16, 0.02, 0.015) }
  color * (look.cover(distance - 0.13) * step(0.78, hash(vec2(floor(along), street))))
}

// Each block has nine buildings, and a few of their skylights are lit.
fn roof_color(at: Vec2, liveliness: F32, look: Look) -> Rgb {
  lot = (at / 3).map(floor)
  wall = round_box(at - (lot + 0.5) * 3, vec2(1.35, 1.35), 0.1)
  roof = rgb(0.006, 0.007, 0.02) * (0.7 + hash(lot + 40) * 0.9)

  window = at.map(floor)
  luck = hash(window + 91)
  is_lit = step(0.985 - 0.07 * liveliness, luck)
    * smoothstep(-0.8, -0.5, sin(look.seconds * 0.15 + luck * 9000))
  light = lamplight.mix(rgb(0.3, 0.6, 1), step(0.7, hash(window))) * 0.085
  asphalt.mix(
    roof + light * (is_lit * look.cover(round_box(at - window - 0.5, vec2(0.17, 0.17), 0.03))),
    look.cover(wall),
  )
}

fn park_color(at: Vec2, look: Look) -> Rgb {
  tree = (at / 1.5).map(floor)
  crown = (at - (tree + 0.5) * 1.5).length() - 0.3 - hash(tree) * 0.42
  rgb(0.003, 0.008, 0.011).mix(rgb(0.004, 0.017, 0.018), look.cover(crown))
}

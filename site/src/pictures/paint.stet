// The sixteen inks that every picture shares, and the shapes that the pictures are made of. A
// picture runs from (-1, -1) at its top left to (1, 1).
import shading { Vec2, fract, saturate, vec2 }

// A pixel is four bits, so the exclusive-or of two inks is always an ink too.
pub table Ink | hex: u32 {
  night       | 0x17142e
  plum        | 0x52265f
  berry       | 0xc4305f
  orange      | 0xf47a3c
  gold        | 0xffcf5e
  cream       | 0xffeccb
  green       | 0x55c06a
  pine        | 0x1d6660
  navy        | 0x22348a
  blue        | 0x2f66d8
  sky         | 0x45b0f7
  aqua        | 0xa0f0f4
  white       | 0xffffff
  blush       | 0xffc4dc
  pink        | 0xff74ae
  brown       | 0x7d3f2c
}

pub const picture_pixels = 64

pub fn in_disc(p: Vec2, x: F32, y: F32, radius: F32) -> Bool { (p - vec2(x, y)).length() < radius }

pub fn in_oval(p: Vec2, x: F32, y: F32, half_width: F32, half_height: F32) -> Bool {
  ((p - vec2(x, y)) / vec2(half_width, half_height)).length() < 1
}

pub fn in_box(p: Vec2, x: F32, y: F32, half_width: F32, half_height: F32) -> Bool {
  (p.x - x).abs() < half_width and (p.y - y).abs() < half_height
}

pub fn in_triangle(p: Vec2, a: Vec2, b: Vec2, c: Vec2) -> Bool {
  side = (b - a).cross(p - a) > 0
  ((c - b).cross(p - b) > 0) == side and ((a - c).cross(p - c) > 0) == side
}

// Whether the point is on a line with round ends that runs through these points.
pub fn on_path(p: Vec2, points: [Vec2], radius: F32) -> Bool {
  for k in 1..points.size {
    (from, span) = (points[k - 1], points[k] - points[k - 1])
    along = saturate((p - from).dot(span) / span.length_squared())
    if (p - from - span * along).length() < radius { return true }
  }

  false
}

// Goes through the inks as `t` goes from 0 to 1, with a checkered band between each two.
pub fn shade(p: Vec2, inks: [Ink], t: F32) -> Ink {
  checker: F32 = if (pixel_of(p.x) + pixel_of(p.y)) % 2 == 0 { 0.14 } else { -0.14 }
  inks[(t * F32(inks.size) + checker).to_int_clamped(0, inks.size - 1)]
}

// Whether this pixel is among the given share of them, chosen at random.
pub fn is_speck(p: Vec2, share: F32) -> Bool {
  shading.random(pixel_of(p.x) * picture_pixels + pixel_of(p.y)) < share
}

// Whether `t` is in the first half of its period.
pub fn is_stripe(t: F32) -> Bool { fract(t) < 0.5 }

fn pixel_of(coordinate: F32) -> Int {
  ((coordinate + 1) / 2 * F32(picture_pixels)).to_int_clamped(0, picture_pixels - 1)
}

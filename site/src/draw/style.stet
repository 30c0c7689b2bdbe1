// What all of the shaders share: the time, the pictures' colors, and a few shapes.
import shading { Rgb, Rgba, Vec2, fract, saturate, srgb, vec2 }
import ../rules/packet { Packet }

// `beats` is how far the show has got, with a fraction for the beat that's under way. `phase` is
// that fraction by itself, since the sum can round up to the next beat. Both stand still during a
// pause, while `seconds` goes on. `pixel` is a pixel's size in the map's units.
pub data Look { seconds: F32, beats: F32, phase: F32, pixel: F32 }

pub fn Look.new(seconds: F64, beat: Int, phase: F64, pixel: F32) -> Look {
  Look { seconds: F32(seconds), beats: F32(F64(beat) + phase), phase: F32(phase), pixel }
}

// How much of a pixel is inside a shape, given its distance outside the edge.
pub fn Look.cover(self, distance: F32) -> F32 { saturate(0.5 - distance / @pixel) }

// A set of pictures, with a bit for each.
pub type Mix = u32

const amber = srgb(0xffae2b)
const azure = srgb(0x2fb4ff)
const rose = srgb(0xff4f9e)
const violet = srgb(0x9d86f5)

pub fn mix_of(carried: Packet) -> Mix {
  var mix: Mix = 0
  for picture in 0..packet.most_pictures {
    if carried.has_picture(picture) { mix |= u32(1) << picture }
  }

  mix
}

// Stripes of the pictures' colors, which repeat each time that `t` grows by 1. They blur into each
// other over `blur`, in the same units.
pub fn stripes(mix: Mix, t: F32, blur: F32) -> Rgb {
  (stripe_at(mix, t - blur / 3) + stripe_at(mix, t) + stripe_at(mix, t + blur / 3)) / 3
}

fn stripe_at(mix: Mix, t: F32) -> Rgb {
  (has_amber, has_azure) = (F32(mix & 1), F32((mix >> 1) & 1))
  place = fract(t) * passengers(mix)
  if place < has_amber { amber } else if place < has_amber + has_azure { azure } else { rose }
}

pub fn passengers(mix: Mix) -> F32 { F32(mix & 1) + F32((mix >> 1) & 1) + F32((mix >> 2) & 1) }

// The color of a picture's glow. Any blend glows violet, since the mean of its colors is muddy.
pub fn tint(mix: Mix) -> Rgb {
  if passengers(mix) > 1 { violet } else { stripe_at(mix, 0) }
}

// The distance outside a rectangle with round corners, which is negative inside it.
pub fn round_box(offset: Vec2, half: Vec2, radius: F32) -> F32 {
  outside = offset.abs() - half + radius
  outside.max(vec2(0, 0)).length() + min(max(outside.x, outside.y), 0) - radius
}

// The shaders give premultiplied colors, so that one draw can both cover and glow.
pub fn glow(light: Rgb) -> Rgba { light.with_alpha(0) }

pub fn over(below: Rgba, color: Rgb, coverage: F32) -> Rgba { below.mix(color.opaque(), coverage) }

// A number from 0 to 1 that looks random, for each cell of a grid.
pub fn hash(cell: Vec2) -> F32 {
  var p = vec2(fract(cell.x * 0.1031), fract(cell.y * 0.1137))
  p = p + p.dot(vec2(p.y, p.x) + 33.33)
  fract((p.x + p.y) * p.x)
}

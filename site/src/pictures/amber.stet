// The pictures that the Amber source sends.
import shading { Vec2, abs, noise, sin, sqrt, vec2 }
import ./paint { Ink, in_box, in_disc, in_oval, in_triangle, is_stripe, on_path, shade }

pub fn fox(p: Vec2) -> Ink {
  // The face is the same on both sides.
  q = vec2(abs(p.x), p.y)
  if in_oval(q, 0, 0.56, 0.11, 0.08) { return :night }
  if in_disc(q, 0.26, 0.04, 0.03) { return :white }
  if in_oval(q, 0.29, 0.08, 0.07, 0.09) { return :night }
  is_face = in_oval(q, 0, 0.02, 0.64, 0.44)
    or in_triangle(q, vec2(0.84, 0.2), vec2(-0.05, 0.72), vec2(-0.05, -0.4))
  if is_face and q.y > 0.16 + 0.4 * max(1 - q.x * 2.2, 0).powi(2) { return :white }
  if is_face { return :orange }
  if in_triangle(q, vec2(0.3, -0.32), vec2(0.58, -0.68), vec2(0.56, -0.16)) { return :plum }
  if in_triangle(q, vec2(0.12, -0.34), vec2(0.68, -0.92), vec2(0.64, 0.05)) {
    return if q.y < -0.68 { :brown } else { :orange }
  }

  if in_oval(q, 0, 0.85, 0.24, 0.4) { return :cream }
  if in_oval(q, 0, 1.05, 0.56, 0.65) { return :brown }
  shade(p, [:cream, :gold, :gold], p.length() / 1.6)
}

pub fn sailboat(p: Vec2) -> Ink {
  if abs(p.y - 0.5) < 0.08 and abs(p.x + 0.25) < 0.46 - (p.y - 0.42) { return :night }
  if in_box(p, -0.24, -0.12, 0.02, 0.56) { return :night }
  if in_triangle(p, vec2(-0.28, -0.64), vec2(-0.28, 0.35), vec2(-0.74, 0.35)) { return :white }
  if in_triangle(p, vec2(-0.19, -0.5), vec2(0.16, 0.35), vec2(-0.19, 0.35)) { return :plum }
  if p.y > 0.38 {
    ripple = noise(vec2(p.x * 4, p.y * 26))
    if abs(p.x - 0.36) < ripple * 0.55 - 0.05 { return :gold }
    return shade(p, [:orange, :berry, :plum], (p.y - 0.38) * 1.1 + ripple * 0.3)
  }

  if in_oval(p, 0.55, -0.42, 0.36, 0.04) or in_oval(p, 0.3, -0.5, 0.22, 0.04) { return :cream }
  if in_disc(p, 0.36, 0.16, 0.4) { return :cream }
  shade(p, [:gold, :gold, :orange, :orange, :berry], (p - vec2(0.36, 0.3)).length() / 1.9)
}

pub fn balloon(p: Vec2) -> Ink {
  half_width = if p.y < -0.05 {
    sqrt(max(0.32 - (p.y + 0.32).powi(2), 0))
  } else {
    0.5 - (p.y + 0.05) * 0.85
  }

  if abs(p.x) < half_width and p.y < 0.38 {
    if abs(p.y + 0.12) < 0.05 { return :plum }
    return if is_stripe(p.x / half_width * 1.5 + 0.25) { :berry } else { :white }
  }

  if in_box(p, 0, 0.62, 0.12, 0.08) { return :brown }
  if on_path(vec2(abs(p.x), p.y), [vec2(0.13, 0.38), vec2(0.1, 0.55)], 0.02) { return :night }
  if p.y > 0.86 + 0.08 * sin(p.x * 3 + 2) { return :plum }
  if p.y > 0.66 + 0.14 * sin(p.x * 2.6 - 3) { return :berry }
  if in_oval(p, -0.7, 0.2, 0.3, 0.07) or in_oval(p, 0.75, -0.7, 0.28, 0.06) { return :cream }
  shade(p, [:orange, :gold, :gold, :cream], (p.y + 1) / 1.9)
}

// The pictures that the Azure source sends.
import shading { Vec2, abs, direction, noise, sin, vec2 }
import ./paint { Ink, in_box, in_disc, in_oval, in_triangle, is_speck, is_stripe, on_path, shade }

pub fn whale(p: Vec2) -> Ink {
  if in_disc(p, -0.46, 0.14, 0.045) { return :white }
  if on_path(p, [vec2(-0.06, 0.36), vec2(0.16, 0.64)], 0.09) { return :navy }
  if in_oval(p, -0.18, 0.2, 0.64, 0.38) {
    if p.y < 0.3 - p.x * 0.1 - 0.06 { return :navy }
    return if is_stripe(p.y * 10 + p.x) { :white } else { :aqua }
  }

  is_tail = on_path(p, [vec2(0.25, 0.28), vec2(0.52, 0.18)], 0.16)
    or on_path(p, [vec2(0.55, 0.18), vec2(0.66, -0.16)], 0.09)
  is_fluke = on_path(p, [vec2(0.46, -0.32), vec2(0.66, -0.2), vec2(0.86, -0.3)], 0.08)
  if is_tail or is_fluke { return :navy }

  spout = vec2(abs(p.x + 0.3), p.y)
  if on_path(
    spout,
    [vec2(0, -0.2), vec2(0.03, -0.55), vec2(0.14, -0.66), vec2(0.25, -0.56)],
    0.04,
  ) {
    return :white
  }

  if in_disc(p, 0.62, -0.7, 0.15) { return :gold }
  surface = 0.02 + 0.03 * sin(p.x * 13)
  if abs(p.y - surface) < 0.025 { return :white }
  if p.y > surface { return shade(p, [:sky, :blue, :blue], p.y) }
  shade(p, [:sky, :aqua], p.y + 1.15)
}

pub fn lighthouse(p: Vec2) -> Ink {
  q = p - vec2(-0.35, -0.46)
  if in_triangle(q, vec2(-0.2, -0.11), vec2(0.2, -0.11), vec2(0, -0.32)) { return :berry }
  if in_box(q, 0, 0, 0.11, 0.11) { return :gold }
  if in_box(q, 0, 0.14, 0.22, 0.035) { return :night }
  if in_oval(p, -0.45, 0.95, 0.7 + noise(p * 7) * 0.2, 0.42) {
    return if p.y < 0.66 { :pine } else { :night }
  }

  if q.y > 0 and abs(q.x) < 0.12 + q.y * 0.1 {
    return if is_stripe(q.y * 2.3) { :white } else { :berry }
  }

  if abs(q.y) < abs(q.x) * 0.2 { return shade(p, [:cream, :aqua, :sky], abs(q.x) / 1.4) }
  if p.y > 0.45 {
    return if noise(vec2(p.x * 5, p.y * 24)) > 0.68 { :aqua } else { :navy }
  }

  if is_speck(p, 0.012) and p.y < 0 { return :white }
  shade(p, [:navy, :blue, :blue, :sky], (p.y + 1) / 1.5)
}

pub fn planet(p: Vec2) -> Ink {
  q = p.rotate(direction(0.4))
  is_globe = p.length() < 0.54
  ring = (q / vec2(0.98, 0.26)).length()
  if 0.7 < ring < 1 and (q.y > 0 or not is_globe) {
    return if ring < 0.86 { :white } else { :gold }
  }

  if is_globe {
    dusk = (p - vec2(-0.25, -0.3)).length()
    return shade(p, [:aqua, :sky, :sky, :blue], dusk + 0.12 * sin(q.y * 22))
  }

  if in_disc(p, 0.66, 0.66, 0.11) { return :aqua }
  if is_speck(p, 0.02) { return :white }
  shade(p, [:blue, :navy, :navy], p.length() - 0.45 + noise(p * 3) * 0.2)
}

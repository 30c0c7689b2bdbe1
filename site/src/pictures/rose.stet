// The pictures that the Rose source sends.
import shading { Vec2, abs, noise, sin, vec2 }
import ./paint { Ink, in_disc, in_oval, in_triangle, is_speck, on_path, shade }

pub fn flamingo(p: Vec2) -> Ink {
  if in_disc(p, -0.37, -0.72, 0.03) { return :night }
  if on_path(p, [vec2(-0.58, -0.64), vec2(-0.6, -0.5)], 0.045) { return :night }
  if on_path(p, [vec2(-0.48, -0.69), vec2(-0.56, -0.65)], 0.06) { return :white }
  if in_oval(p, 0.22, -0.02, 0.27, 0.13) { return :berry }
  neck = [
    vec2(-0.38, -0.7), vec2(-0.2, -0.78), vec2(-0.1, -0.62), vec2(-0.36, -0.2), vec2(-0.3, 0.02),
    vec2(-0.1, 0.06),
  ]
  is_body = in_oval(p, 0.12, 0.02, 0.42, 0.25)
    or in_triangle(p, vec2(0.4, -0.15), vec2(0.74, 0.2), vec2(0.3, 0.22))
  if is_body or on_path(p, neck, 0.08) or in_disc(p, -0.35, -0.7, 0.12) { return :pink }
  if on_path(p, [vec2(0.08, 0.88), vec2(0.08, 0.2), vec2(0.44, 0.48), vec2(0.02, 0.58)], 0.028) {
    return :berry
  }

  if p.y > 0.62 {
    return if noise(vec2(p.x * 4, p.y * 24)) > 0.62 { :blush } else { :plum }
  }

  if in_disc(p, 0.4, -0.42, 0.34) { return :white }
  shade(p, [:blush, :blush, :cream], (p.y + 1) / 1.7)
}

pub fn mountain(p: Vec2) -> Ink {
  branch = [vec2(-1.05, -0.5), vec2(-0.6, -0.7), vec2(0, -0.76)]
  if on_path(p, branch, 0.2) and noise(p * 13) > 0.56 {
    return if is_speck(p, 0.2) { :berry } else { :white }
  }

  if on_path(p, branch, 0.035) { return :night }
  if p.y > 0.74 - noise(vec2(p.x * 9, 0)) * 0.2 {
    return if noise(p * 12) > 0.5 { :pink } else { :berry }
  }

  if p.y > -0.32 and abs(p.x) < 0.13 + (p.y + 0.32) * (0.7 + (p.y + 0.32) * 0.55) {
    if p.y < 0.06 + 0.07 * sin(p.x * 24) {
      return if p.x < 0.08 { :white } else { :blush }
    }

    return :plum
  }

  if in_disc(p, 0.48, -0.3, 0.28) { return :berry }
  shade(p, [:pink, :pink, :blush, :cream], (p.y + 1) / 1.6)
}

pub fn jellyfish(p: Vec2) -> Ink {
  if in_disc(vec2(abs(p.x), p.y), 0.2, -0.25, 0.05) { return :night }
  if in_oval(p, -0.24, -0.56, 0.12, 0.06) { return :white }
  if in_oval(p, 0, -0.12, 0.62, 0.66) and p.y < -0.06 + 0.05 * abs(sin(p.x * 13)) {
    return shade(p, [:blush, :pink, :pink], (p - vec2(-0.2, -0.6)).length())
  }

  for arm in 0..5 {
    x = (F32(arm) - 2) * 0.21 + 0.07 * sin(p.y * 9 + F32(arm) * 1.3)
    if abs(p.x - x) < 0.055 - p.y * 0.04 and -0.1 < p.y < 0.9 - abs(x) * 0.5 {
      return if arm % 2 == 0 { :blush } else { :pink }
    }
  }

  if is_speck(p, 0.015) { return :blush }
  shade(p, [:berry, :berry, :plum], (p - vec2(0, -0.3)).length() / 1.35)
}

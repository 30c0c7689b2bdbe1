// A stadium lets off fireworks over the city when its screen is full.
import gpu
import graphics { RenderPass }
import math { tau }
import shading {
  Quad, Rgb, Rgba, Vec2, direction, exp, gray, random, saturate, sin, smoothstep, vec2,
}
import ../layout { Layout }
import ../show { Show }
import ./style { Look, glow }

const bursts = 8
const sparks_per_burst = 70
const beats_between_bursts: F32 = 1.7
const lifetime_beats: F32 = 5.5

// It flies out from `origin`, and slows down as it nears `origin + reach`.
pub data Spark { origin: Vec2, reach: Vec2, color: Rgb, born: F32 }

pub fn sparks_of(show: Show, layout: Layout) -> List<Spark> {
  var sparks = List<Spark>()
  for screen in show.plan.screens() {
    filled_at = show.filled_at(screen.id) else continue
    for burst in 0..bursts {
      seed = ((show.number % 1000 * 32 + screen.id) * bursts + burst) * 1000
      born = F32(filled_at) + (F32(burst) + random(seed + 2) * 0.6) * beats_between_bursts
      if not -1 < F32(show.race.beats) - born < lifetime_beats { continue }
      offset = vec2(-10 - random(seed) * 52, (random(seed + 1) - 0.5) * 26)
      color = style.tint(u32(1) << ((burst + screen.id) % layout.source_count))
      sparks.append(burst_at(layout.place(screen.at) + layout.turn(offset), color, born, seed))
    }
  }

  sparks
}

fn burst_at(origin: Vec2, color: Rgb, born: F32, seed: Int) -> List<Spark> {
  radius = 10 + random(seed + 3) * 7
  List.filled_by(sparks_per_burst, k => {
    // The sparks lie on a sphere, so from afar most of them are near its rim.
    depth = random(seed + 10 + k)
    heading = direction(F32(k) / F32(sparks_per_burst) * F32(tau))
    Spark { origin, reach: heading * (radius * (1 - depth * depth).sqrt()), color, born }
  })
}

fn Spark.position(self, age: F32) -> Vec2 {
  @origin + @reach * (1 - exp(-age * 5)) + vec2(0, 3 * age * age)
}

pub fn draw(edit pass: RenderPass, sparks: gpu.Buffer<Spark>, look: Look) {
  pass.draw_quads(
    sparks,
    :premultiplied,
    spark => {
      age = saturate((look.beats - spark.born) / lifetime_beats)
      Quad.stroke(spark.position(age * 0.62), spark.position(age + 0.001), 0.3)
    },
    (pixel, spark) => spark.color_at(pixel.uv, (look.beats - spark.born) / lifetime_beats),
  )
}

// `uv.x` runs from the end of the spark's trail to its head.
fn Spark.color_at(self, uv: Vec2, age: F32) -> Rgba? {
  if not 0 < age < 1 { return none }
  trail = uv.x.powi(2) * smoothstep(1, 0.9, uv.x) * smoothstep(0.5, 0, (uv.y - 0.5).abs())
  twinkle = 1 - age * (0.5 + 0.5 * sin(age * 50 + @reach.x * 9))
  glow(@color.mix(gray(1), exp(-age * 7)) * (2.2 * trail * twinkle * smoothstep(1, 0.5, age)))
}

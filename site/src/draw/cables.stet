// The links, as lit cables with arrowheads that drift the way that they lead.
import gpu
import graphics { RenderPass }
import shading { Quad, Rgb, Rgba, Vec2, abs, black, exp, fract, rgb, smoothstep, transparent }
import ../layout { Layout }
import ../route { Route, lane_width }
import ../rules/link { Link, Wire }
import ../show { Show }
import ./style { Look, glow, over }

const steel = rgb(0.16, 0.2, 0.34)
const limelight = rgb(0.5, 0.8, 0.08)

pub data Cable { route: Route, color: Rgb, is_glowing: Bool }

pub fn cables_of(show: Show, layout: Layout, glowing: [Wire]) -> List<Cable> {
  show.race.coded.links.map(link => Cable {
    route: Route.of(link.wire, show.plan, layout),
    color: color_of(link),
    is_glowing: glowing.has(link.wire),
  })
}

// A cable takes on the mean color of what it's carrying.
fn color_of(link: Link) -> Rgb {
  var sum = steel * 2, count: F32 = 2
  for stretch in link.stretches {
    for carried in stretch {
      sum += style.tint(style.mix_of(carried)) * 0.75
      count += 1
    }
  }

  sum / count
}

pub fn draw(edit pass: RenderPass, cables: gpu.Buffer<Cable>, look: Look) {
  pass.draw_quads(
    cables,
    :premultiplied,
    cable => Quad.stroke(cable.route.from, cable.route.to, cable.route.lanes * lane_width / 2 + 2),
    (pixel, cable) => cable.color_at(pixel.position_2d(), look),
  )
}

fn Cable.color_at(self, at: Vec2, look: Look) -> Rgba? {
  (offset, heading) = (at - @route.from, @route.heading())
  (along, across) = (offset.dot(heading), offset.dot(heading.perpendicular()))
  if not 0 <= along <= @route.length() { return none }

  var off_lane: F32 = 100
  for lane in 0..3 {
    if F32(lane) < @route.lanes {
      off_lane = min(off_lane, abs(across - @route.lane_offset(F32(lane), along)))
    }
  }

  halo = if @is_glowing {
    glow(limelight * smoothstep(3.5, 0, off_lane).powi(2))
  } else {
    transparent
  }

  // The dark bed makes a cable stand out from the city, and from any that it crosses.
  bed = over(halo, black, look.cover(off_lane - 0.75) * 0.7)
  behind_tip = (fract((along + off_lane * 1.3) / 7 - look.seconds * 0.25) - 0.5) * 7
  arrowhead = look.cover(abs(behind_tip) - 0.2) * look.cover(off_lane - 0.62)
  wire = over(bed, @color, max(look.cover(off_lane - 0.17), arrowhead))
  wire + glow(@color * 0.1 * max(exp(-off_lane * 1.1) - 0.02, 0))
}

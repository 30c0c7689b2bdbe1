// The relays, and the sockets that sources and stadiums have for their cables.
import gpu
import graphics { RenderPass }
import math { tau }
import shading { Quad, Rgb, Rgba, Vec2, abs, exp, fract, gray, rgb, smoothstep, vec2 }
import ../layout { Layout }
import ../rules/link { SiteId }
import ../rules/plan { Plan, Role, Site }
import ../show { Show }
import ./style { Look, Mix, glow, over }

pub const relay_radius: F32 = 4.1
const lifted_scale: F32 = 1.4
const socket_radius: F32 = 2.3
const silver = rgb(0.45, 0.52, 0.72)
const face = rgb(0.012, 0.014, 0.035)

pub type Kind = socket | forwarder | blender

// `mix` has the pictures that it's sending in this beat, and `downstream` is the way that they
// flow. `scale` is more than 1 for a relay that has been lifted.
pub data Hub { at: Vec2, downstream: Vec2, kind: Kind, mix: Mix = 0, scale: F32 = 1 }

table kind_of(role: Role) -> Kind {
  :relay(:forward) => :forwarder
  :relay(:blend)   => :blender
  else             => :socket
}

// The site whose relay or socket is drawn over this point.
pub fn site_at(point: Vec2, plan: Plan, layout: Layout) -> SiteId? {
  plan.sites.first_where(site => {
    radius = if site.role is :relay(_) { relay_radius } else { socket_radius }
    (layout.place(site.at) - point).length() < radius
  })?.id
}

pub fn hubs_of(show: Show, layout: Layout) -> List<Hub> {
  show.plan.sites.map(site => Hub {
    at: layout.place(site.at),
    downstream: layout.turn(vec2(1, 0)),
    kind: kind_of(site.role),
    mix: mix_sent(show, site),
  })
}

// A relay as it's carried to this point.
pub fn lifted(relay: Site, at: Vec2, layout: Layout) -> Hub {
  Hub { at, downstream: layout.turn(vec2(1, 0)), kind: kind_of(relay.role), scale: lifted_scale }
}

fn mix_sent(show: Show, site: Site) -> Mix {
  if site.role == :source { return u32(1) << site.id }
  var mix: Mix = 0
  for link in show.race.coded.links {
    if link.wire.from != site.id { continue }
    for sent in link.stretches[0] { mix |= style.mix_of(sent) }
  }

  mix
}

pub fn draw(edit pass: RenderPass, hubs: gpu.Buffer<Hub>, look: Look) {
  pass.draw_quads(
    hubs,
    :premultiplied,
    hub => Quad.square(hub.at, 3 * relay_radius * hub.scale),
    (pixel, hub) => {
      offset = (pixel.position_2d() - hub.at) / hub.scale
      if hub.kind == :socket {
        hub.socket_color(offset, look)
      } else {
        hub.relay_color(offset, look)
      }
    },
  )
}

fn Hub.light(self) -> Rgb {
  if @mix == 0 { silver } else { style.tint(@mix) }
}

fn Hub.socket_color(self, offset: Vec2, look: Look) -> Rgba {
  (distance, color) = (offset.length(), @light())
  body = over(glow(color * 0.25 * exp(-distance * 0.6)), face, look.cover(distance - socket_radius))
  over(body, color, look.cover(min(abs(distance - socket_radius + 0.25) - 0.25, distance - 0.9)))
}

fn Hub.relay_color(self, offset: Vec2, look: Look) -> Rgba {
  distance = offset.length()
  pulse = if @mix == 0 { 0 } else { exp(-look.phase * 3) }
  halo = silver.mix(@light(), 0.4)
    * ((0.12 + 0.1 * pulse) * smoothstep(3 * relay_radius, 0, distance).powi(3))
  var color = over(glow(halo), face, look.cover(distance - relay_radius))

  if @kind == :blender {
    // A blender that has less than two pictures to blend still has stripes, but gray ones.
    turn = offset.y.atan2(offset.x) / F32(tau) * 5 + distance * 0.3 - look.beats * 0.3
    ring = if style.passengers(@mix) > 1 {
      style.stripes(@mix, turn, look.pixel * 0.4)
    } else {
      silver * (0.3 + smoothstep(0.2, 0.3, abs(fract(turn) - 0.5)))
    }

    color = over(color, ring, look.cover(abs(distance - relay_radius + 0.6) - 0.6))
    return over(color, gray(0.9), look.cover(circled_plus(offset)))
  }

  color = over(color, silver, look.cover(abs(distance - relay_radius + 0.25) - 0.25))
  over(
    color,
    gray(0.8),
    look.cover(arrow(vec2(offset.dot(@downstream), offset.cross(@downstream)))),
  )
}

// The distance from the sign for exclusive-or.
fn circled_plus(p: Vec2) -> F32 {
  plus = max(min(abs(p.x), abs(p.y)), p.length() - 1.7)
  min(abs(p.length() - 1.7), plus) - 0.19
}

// The distance from an arrow that points along x.
fn arrow(p: Vec2) -> F32 {
  shaft = max(abs(p.y), abs(p.x + 0.1) - 1.5)
  head = max(abs(p.x - 1.6 + abs(p.y)) * 0.707, abs(p.y) - 1.2)
  min(shaft, head) - 0.22
}

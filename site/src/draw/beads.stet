// The packets, as glass beads. A blend has a stripe for each picture in it, and one that's no news
// to the stadium whose report is open is hollow.
import gpu
import graphics { RenderPass }
import shading {
  Quad, Rgba, Vec2, black, direction, exp, gray, saturate, smoothstep, sqrt, transparent, vec2,
}
import ../layout { Layout, pile_radius }
import ../route { Route }
import ../rules/link { Link, SiteId }
import ../rules/packet { Packet }
import ../show { Show }
import ./style { Look, Mix, glow, over }

const golden_angle: F32 = 2.399963

// During this beat it goes from `start` to `start + stride`, as fractions of its route.
pub data Bead {
  route: Route,
  lane: F32 = 0,
  start: F32 = 0,
  stride: F32 = 0,
  mix: Mix,
  radius: F32,
  is_hollow: Bool = false,
}

pub fn Bead.position(self, phase: F32) -> Vec2 { @route.point(@lane, @start + @stride * phase) }

// Every packet that's on a link.
spec fn under_way(links: [Link]) -> [Packet] {
  links.flat_map(link => link.stretches.flat_map(stretch => stretch))
}

spec fn packets_of(found: [(Bead, Packet)]) -> [Packet] { found.map(((_, carried)) => carried) }

// Every packet that's on a link, with its bead. `watched` is the stadium whose report is open.
pub fn travelers(show: Show, layout: Layout, watched: SiteId? = none) -> List<(Bead, Packet)> {
  // No packet travels unseen, and no bead stands for a packet that isn't there.
  claim packets_of(result) == under_way(show.race.coded.links)
  claim every traveler in result { traveler.0.mix == style.mix_of(traveler.1) }

  var found = List<(Bead, Packet)>()
  for at, link in show.race.coded.links {
    invariant packets_of(found) == under_way(show.race.coded.links[..at])

    (route, stride) = (Route.of(link.wire, show.plan, layout), 1 / F32(link.wire.length))
    for step, stretch in link.stretches {
      invariant packets_of(found)
        == under_way(show.race.coded.links[..at])
          + link.stretches[..step].flat_map(earlier => earlier)

      spec before = packets_of(found)
      for lane, carried in stretch {
        invariant packets_of(found) == before + stretch[..lane]

        mix = style.mix_of(carried)
        radius = 0.8 + 0.55 * style.passengers(mix)
        is_hollow = watched == link.wire.to and show.race.coded.can_work_out(link.wire.to, carried)
        start = F32(step) * stride
        found.push(
          (Bead { route, lane: F32(lane), start, stride, mix, radius, is_hollow }, carried)
        )
      }
    }
  }

  found
}

pub fn beads_of(show: Show, layout: Layout, watched: SiteId? = none) -> List<Bead> {
  spec moving = travelers(show, layout, watched: watched).map(((bead, _)) => bead)
  claim result.size >= moving.size and identical(result[result.size - moving.size..], moving)

  waiters(show, layout).map(((bead, _)) => bead)
    + travelers(show, layout, watched: watched).map(((bead, _)) => bead)
}

// The packets that are piled round the relays, with their beads.
pub fn waiters(show: Show, layout: Layout) -> List<(Bead, Packet)> {
  show.plan.sites
    .filter(site => site.role is :relay(_))
    .flat_map(site => pile(show.race.coded.longest_queue(site.id), layout.place(site.at)))
}

// A queue piles up round its relay like a sunflower's seeds. It's sorted by color, or the whole
// pile would flicker each time that it moved up.
fn pile(queue: [Packet], center: Vec2) -> List<(Bead, Packet)> {
  by_color = queue.map(queued => (style.mix_of(queued), queued)).sorted_by(((mix, _)) => mix)
  List.filled_by(by_color.size, k => {
    (mix, queued) = by_color[k]
    at = center + direction(F32(k) * golden_angle) * pile_radius(k)
    (Bead { route: Route { from: at, to: at }, mix, radius: 0.72 }, queued)
  })
}

pub fn draw(edit pass: RenderPass, beads: gpu.Buffer<Bead>, look: Look) {
  pass.draw_quads(
    beads,
    :premultiplied,
    bead => Quad.square(bead.position(look.phase), bead.radius * 3),
    (pixel, bead) => bead.color_at((pixel.uv - 0.5) * 6, look),
  )
}

// `at` is measured from the bead's center, in radiuses.
fn Bead.color_at(self, at: Vec2, look: Look) -> Rgba {
  distance = at.length()
  halo = style.tint(@mix) * (0.3 * exp(-distance * 1.1) * smoothstep(3, 1.5, distance))

  // The stripes bend round the glass, and lean across the way that it's going.
  height = sqrt(saturate(1 - distance * distance))
  across = at.dot(@route.heading().rotate(direction(0.5))) * (1.25 - 0.3 * height)
  stripes =
    style.stripes(@mix, across * (1.5 - 0.3 * style.passengers(@mix)) + 0.25, look.pixel / @radius)
  if @is_hollow {
    rim = over(transparent, stripes, look.cover((distance - 1) * @radius))
    return over(rim, black, look.cover((distance - 0.72) * @radius))
  }

  shine = gray(0.7) * smoothstep(0.34, 0.05, (at - vec2(-0.35, -0.42)).length())
  over(glow(halo), stripes * (0.45 + 0.65 * height) + shine, look.cover((distance - 1) * @radius))
}

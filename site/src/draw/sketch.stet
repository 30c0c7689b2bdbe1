// Marks that show what the pointer is over, and what letting go would do.
import gpu
import graphics { RenderPass }
import shading { Quad, Rgb, Rgba, Vec2, abs, fract, rgb, smoothstep }
import ../gestures { Drag, Edit, Target }
import ../layout { Layout }
import ../route { Route, lane_width }
import ../rules/plan { Plan }
import ./style { Look, glow, over }

const chalk = rgb(0.85, 0.9, 1)
const mint = rgb(0.2, 1, 0.5)
const warning = rgb(1, 0.08, 0.06)

// The ring round a lifted relay has to show from under a finger.
const finger_pixels: F32 = 32

// It's drawn `radius` away from a line. That makes a ring if the line has no length, and just the
// line if the radius is 0.
pub data Mark { route: Route, radius: F32, color: Rgb }

pub fn hover_marks(target: Target, plan: Plan, layout: Layout) -> List<Mark> {
  match target {
    :site(id) => [ring(layout.place(plan.site(id).at), chalk)]
    :wire(index) => [outline(Route.of(plan.wires[index], plan, layout), chalk * 0.16)]
    :ground => []
  }
}

pub fn drag_marks(drag: Drag, plan: Plan, layout: Layout) -> List<Mark> {
  if drag.gesture is :carry(_) { return carry_marks(drag, plan, layout) }
  match drag.meaning(plan, layout) {
    some(:connect(from, to)) => link_marks(
      :connect(from, to),
      layout.place(plan.site(from).at),
      layout.place(plan.site(to).at),
      plan,
    )
    some(:extend(from, at)) =>
      link_marks(:extend(from, at), layout.place(plan.site(from).at), layout.place(at), plan)
    some(:cut(indexes)) => {
      doomed = indexes.map(index => outline(Route.of(plan.wires[index], plan, layout), warning))
      doomed + [line(drag.from, drag.to, warning)]
    }
    else => {
      anchor: Vec2? = if drag.gesture is :link(site) { layout.place(site.at) } else { none }
      if drag.is_under_way { return [line(anchor else drag.from, drag.to, chalk * 0.4)] }
      if anchor is some(middle) { return [ring(middle, chalk)] }
      hover_marks(gestures.target_at(drag.from, plan, layout), plan, layout)
    }
  }
}

// A ring round the lifted relay, and a line where each of its links would run.
fn carry_marks(drag: Drag, plan: Plan, layout: Layout) -> List<Mark> {
  relay = drag.carried(plan) else return []
  color = match drag.meaning(plan, layout) {
    none => chalk
    some(change) => if is_allowed(change, plan) { mint } else { warning }
  }

  lines = plan.wires.filter(wire => wire.touches(relay.id)).map(wire => {
    far_end = layout.place(plan.site(wire.other_end(relay.id)).at)
    if wire.to == relay.id { line(far_end, drag.to, color) } else { line(drag.to, far_end, color) }
  })

  lines
    + [Mark { ..ring(drag.to, color), radius: max(7.5, finger_pixels / layout.pixels_per_unit()) }]
}

fn link_marks(change: Edit, from: Vec2, to: Vec2, plan: Plan) -> List<Mark> {
  color = if is_allowed(change, plan) { mint } else { warning }
  [line(from, to, color), ring(from, color), ring(to, color)]
}

fn is_allowed(change: Edit, plan: Plan) -> Bool {
  _ = change.applied_to(plan) catch _ { return false }
  true
}

fn line(from: Vec2, to: Vec2, color: Rgb) -> Mark {
  Mark { route: Route { from, to }, radius: 0, color }
}

fn ring(at: Vec2, color: Rgb) -> Mark {
  Mark { route: Route { from: at, to: at }, radius: 5.2, color }
}

fn outline(route: Route, color: Rgb) -> Mark {
  Mark { route, radius: route.lanes * lane_width / 2 + 1, color }
}

pub fn draw(edit pass: RenderPass, marks: gpu.Buffer<Mark>, look: Look) {
  pass.draw_quads(
    marks,
    :premultiplied,
    mark => Quad.rectangle(
      mark.route.from.mix(mark.route.to, 0.5),
      (mark.route.to - mark.route.from).abs() + 2 * (mark.radius + 3),
      0,
    ),
    (pixel, mark) => mark.color_at(pixel.position_2d(), look),
  )
}

fn Mark.color_at(self, at: Vec2, look: Look) -> Rgba {
  heading = @route.heading()
  along = (at - @route.from).dot(heading).clamp(0, @route.length())
  distance = abs((at - @route.from - heading * along).length() - @radius)

  // A line is made of dashes that march along it.
  is_line = @radius == 0
  dash: F32 = if is_line {
    smoothstep(0.2, 0.15, abs(fract(along / 2.5 - look.seconds * 2) - 0.5) - 0.12)
  } else {
    1
  }

  thickness: F32 = if is_line { 0.28 } else { 0.17 }
  over(
    glow(@color * 0.1 * smoothstep(3, 0, distance).powi(3)),
    @color,
    look.cover(distance - thickness) * dash,
  )
}

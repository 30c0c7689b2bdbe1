import shading { direction, vec2 }
import ./scenes { Scene }

// In the butterfly, the sources are 0 and 1, the stadiums are 2 and 3, and the relays are 4 and 5.
fn meaning(from: Vec2, to: Vec2, window: Vec2 = vec2(1280, 640)) -> Edit? {
  plan = Scene.butterfly.plan()
  layout = Layout(plan, window)
  var drag = Drag { from, to: from }
  drag.move_to(to, layout)
  drag.meaning(plan, layout)
}

test "a tap switches a relay or widens a link, even if the finger slips a little" {
  expect meaning(vec2(53, 43), vec2(53.5, 43)) == :toggle(4)
  expect meaning(vec2(80, 43), vec2(80, 43)) == :widen(4)
  expect meaning(vec2(80, 32), vec2(80, 32)) is none
  expect meaning(vec2(27, 22), vec2(27, 22)) is none
}

test "a drag between sites links them with the flow, whichever way it's drawn" {
  expect meaning(vec2(14, 22), vec2(150, 62)) == :connect(0, 3)
  expect meaning(vec2(150, 62), vec2(14, 22)) == :connect(0, 3)
  expect meaning(vec2(102, 42), vec2(27, 62)) == :connect(1, 5)
  expect meaning(vec2(22, 14), vec2(62, 150), window: vec2(400, 800)) == :connect(0, 3)
}

test "a drag to open ground plants a relay, if there's room" {
  expect meaning(vec2(27, 22), vec2(70.2, 9.8)) == :extend(0, Spot { x: 70, y: 10 })
  expect meaning(vec2(27, 22), vec2(52, 33)) is none
  expect meaning(vec2(27, 22), vec2(70, -5)) is none
}

// The point is near one of the wires, so that about half of these end on it.
test "a drag from any site is refused just where a tap would widen a link" (
  scene: Scene,
  window: (u8, u8),
  picks: (u8, u8),
  along: u8,
  aside: u8,
) {
  var plan = scene.solved_plan()
  index = picks.0 % plan.wires.size
  if scene.goal is none {
    for _ in 0..along % 3 { plan.widen(index) }
  }

  layout = Layout(plan, vec2(300 + 8 * F32(window.0), 240 + 4 * F32(window.1)))
  route = Route.of(plan.wires[index], plan, layout)
  to = route.from.mix(route.to, F32(along) / 255)
    + route.heading().perpendicular() * F32(aside % 12)
  from = layout.place(plan.sites[picks.1 % plan.sites.size].at)
  is_on_link = Drag { from: to, to }.meaning(plan, layout) is some(:widen(_))
  change = Drag { from, to, has_strayed: true }.meaning(plan, layout)
  expect (change == :refused(:on_a_link)) == is_on_link
  if change is some(refused) and is_on_link {
    expect refused.applied_to(plan) fails Refusal.on_a_link
  }
}

test "a swipe cuts the links that it crosses, and no others" {
  cut = meaning(vec2(80, 10), vec2(80, 50)) else panic("nothing was cut")
  left = cut.applied_to(Scene.butterfly.plan()).wires.map(wire => (wire.from, wire.to))
  expect left == [(1, 3), (0, 4), (1, 4), (5, 2), (5, 3)]
  expect meaning(vec2(80, 28), vec2(80, 36)) is none
}

test "no run of drags leaves a wire without its ends" (drags: List<(u8, u8, u8, u8)>) {
  var plan = Scene.open_city.plan()
  layout = Layout(plan, vec2(1280, 640))
  for (x, y, to_x, to_y) in drags {
    drag = Drag {
      from: vec2(F32(x), F32(y) / 2),
      to: vec2(F32(to_x), F32(to_y) / 2),
      has_strayed: x != to_x,
    }

    change = drag.meaning(plan, layout) else continue
    plan = change.applied_to(copy plan) catch _ { continue }
    for wire in plan.wires {
      expect plan.site(wire.from).role != :screen and plan.site(wire.to).role != :source
    }
  }
}

test "a short link can be tapped on a phone" {
  var plan = Scene.open_city.plan()
  plan.extend(6, Spot { x: 84, y: 34 })
  plan.extend(10, Spot { x: 100, y: 34 })
  layout = Layout(plan, vec2(390, 570))
  middle = layout.turn(vec2(92, 34))
  expect Drag { from: middle, to: middle }.meaning(plan, layout) == :widen(10)
}

test "any link that can be drawn can be tapped, and so can its relay, in any window" (
  width: u8,
  height: u8,
  angle: u8,
  distance: u8,
) {
  var plan = Scene.open_city.plan()
  while not plan.wires.is_empty() { plan.cut(0) }
  layout = Layout(plan, vec2(300 + 8 * F32(width), 240 + 4 * F32(height)))
  from = layout.place(plan.site(6).at)
  drag = Drag {
    from,
    to: from + direction(F32(angle)) * (11 + F32(distance) / 20),
    has_strayed: true,
  }

  plan = (drag.meaning(plan, layout) else return).applied_to(copy plan)

  to = layout.place(plan.site(10).at)
  expect target_at(from.mix(to, 0.5), plan, layout) == :wire(0)
  expect target_at(to + (from - to).normalize_or_zero() * 4, plan, layout) == :site(10)
}

import shading { direction, vec2 }
import ./scenes { Scene }

// In the butterfly, the sources are 0 and 1, the stadiums are 2 and 3, and the relays are 4 and 5.
fn meaning(from: Vec2, to: Vec2, window: Vec2 = vec2(1280, 640)) -> Edit? {
  plan = Scene.butterfly.plan()
  gesture(from, to, plan, Layout(plan, window))
}

// It's a drag, however short it is.
fn dragged(from: Vec2, to: Vec2, plan: Plan, layout: Layout) -> Edit? {
  var drag = Drag.by_key(from, plan, layout)
  drag.move_to(to, layout)
  drag.meaning(plan, layout)
}

// What a learner's tap or drag means. A planted relay is lifted first if the press `is_held`.
pub fn gesture(from: Vec2, to: Vec2, plan: Plan, layout: Layout, is_held: Bool = false) -> Edit? {
  var drag = Drag(from, plan, layout)
  if is_held { drag.hold(plan) }
  drag.move_to(to, layout)
  drag.meaning(plan, layout)
}

test "a tap switches a relay or widens a link, even if the finger slips a little" {
  expect meaning(vec2(53, 43), vec2(53.5, 43)) == :toggle(4)
  expect meaning(vec2(80, 43), vec2(80, 43)) == :widen(4)
  expect meaning(vec2(80, 32), vec2(80, 32)) is none
  expect meaning(vec2(27, 22), vec2(27, 22)) is none
}

test "a drag between sites links them with the flow, whichever way it's drawn" {
  expect meaning(vec2(14, 22), vec2(150, 62)) == :connect(0, 3)
  expect meaning(vec2(150, 62), vec2(14, 22)) == :connect(0, 3)
  expect meaning(vec2(102, 42), vec2(27, 62)) == :connect(1, 5)
  expect meaning(vec2(22, 14), vec2(62, 150), window: vec2(400, 800)) == :connect(0, 3)
}

test "a drag to open ground plants a relay, if there's room" {
  expect meaning(vec2(27, 22), vec2(70.2, 9.8)) == :extend(0, Spot { x: 70, y: 10 })
  expect meaning(vec2(27, 22), vec2(52, 33)) is none
  expect meaning(vec2(27, 22), vec2(70, -5)) is none
}

// The point is near one of the wires, so that about half of these end on it.
test "a drag from any site is refused just where a tap would widen a link" (
  scene: Scene,
  window: (u8, u8),
  picks: (u8, u8),
  along: u8,
  aside: u8,
) {
  var plan = scene.solved_plan()
  index = picks.0 % plan.wires.size
  if scene.goal is none {
    for _ in 0..along % 3 { plan.widen(index) }
  }

  layout = Layout(plan, vec2(300 + 8 * F32(window.0), 240 + 4 * F32(window.1)))
  route = Route.of(plan.wires[index], plan, layout)
  to = route.from.mix(route.to, F32(along) / 255)
    + route.heading().perpendicular() * F32(aside % 12)
  from = layout.place(plan.sites[picks.1 % plan.sites.size].at)
  is_on_link = Drag(to, plan, layout).meaning(plan, layout) is some(:widen(_))
  change = dragged(from, to, plan, layout)
  expect (change == :refused(:on_a_link)) == is_on_link
  if change is some(refused) and is_on_link {
    expect refused.applied_to(plan) fails Refusal.on_a_link
  }
}

test "a swipe cuts the links that it crosses, and no others" {
  cut = meaning(vec2(80, 10), vec2(80, 50)) else panic("nothing was cut")
  left = cut.applied_to(Scene.butterfly.plan()).wires.map(wire => (wire.from, wire.to))
  expect left == [(1, 3), (0, 4), (1, 4), (5, 2), (5, 3)]
  expect meaning(vec2(80, 28), vec2(80, 36)) is none
}

test "no run of drags leaves a wire without its ends" (drags: List<(u8, u8, u8, u8)>) {
  var plan = Scene.open_city.plan()
  layout = Layout(plan, vec2(1280, 640))
  for (x, y, to_x, to_y) in drags {
    (from, to) = (vec2(F32(x), F32(y) / 2), vec2(F32(to_x), F32(to_y) / 2))
    meant = if x == to_x {
      gesture(from, from, plan, layout)
    } else {
      dragged(from, to, plan, layout)
    }

    change = meant else continue
    plan = change.applied_to(copy plan) catch _ { continue }
    for wire in plan.wires {
      expect plan.site(wire.from).role != :screen and plan.site(wire.to).role != :source
    }
  }
}

test "a short link can be tapped on a phone" {
  var plan = Scene.open_city.plan()
  plan.extend(6, Spot { x: 84, y: 34 })
  plan.extend(10, Spot { x: 100, y: 34 })
  layout = Layout(plan, vec2(390, 570))
  middle = layout.turn(vec2(92, 34))
  expect Drag(middle, plan, layout).meaning(plan, layout) == :widen(10)
}

test "any link that can be drawn can be tapped, and so can its relay, in any window" (
  width: u8,
  height: u8,
  angle: u8,
  distance: u8,
) {
  var plan = Scene.open_city.plan()
  while not plan.wires.is_empty() { plan.cut(0) }
  layout = Layout(plan, vec2(300 + 8 * F32(width), 240 + 4 * F32(height)))
  from = layout.place(plan.site(6).at)
  end = from + direction(F32(angle)) * (11 + F32(distance) / 20)
  plan = (dragged(from, end, plan, layout) else return).applied_to(copy plan)

  to = layout.place(plan.site(10).at)
  expect target_at(from.mix(to, 0.5), plan, layout) == :wire(0)
  expect target_at(to + (from - to).normalize_or_zero() * 4, plan, layout) == :site(10)
}

// ## Labels

// The two labels are over the drag's ends.
fn under_labels(from: Vec2, from_label: SiteId?, to: Vec2, to_label: SiteId?) -> Edit? {
  plan = Scene.butterfly.plan()
  layout = Layout(plan, vec2(390, 200))
  var drag = Drag(from, plan, layout, label: from_label)
  drag.move_to(to, layout, label: to_label)
  drag.meaning(plan, layout)
}

// Relay 1 is at (52, 42), and a finger's reach goes well beyond what's drawn of it.
test "a label is its site for a drag, unless another site is drawn under it there" {
  south = vec2(128, 62)
  expect under_labels(vec2(52, 48), none, south, none) == :connect(4, 3)
  expect under_labels(vec2(52, 48), 0, south, none) == :connect(0, 3)
  expect under_labels(vec2(52, 45), 0, south, none) == :connect(4, 3)
  expect under_labels(vec2(14, 62), 0, south, none) == :connect(1, 3)
  expect under_labels(south, none, vec2(80, 42), 0) == :connect(0, 3)
  expect under_labels(south, none, vec2(52, 45), 0) == :connect(4, 3)
  expect under_labels(south, none, vec2(80, 75), 3) is none
}

test "a tap goes through a label, and a swipe that ends on one still cuts" {
  expect under_labels(vec2(80, 42), 0, vec2(80, 42), 0) == :widen(4)
  expect under_labels(vec2(80, 32), none, vec2(80, 50), 5) == :cut([4])
}

// ## Moving a relay

fn carry(relay: SiteId, to: Vec2, plan: Plan, window: Vec2 = vec2(1280, 640)) -> Edit? {
  layout = Layout(plan, window)
  from = layout.place(plan.site(relay).at)
  expect Drag(from, plan, layout).planted_relay(plan)?.id == relay
  gesture(from, to, plan, layout, is_held: true)
}

fn lifted_at(point: Vec2, plan: Plan, layout: Layout) -> Drag {
  Drag.lift_by_key(point, plan, layout) else panic("there's no planted relay there")
}

// Relay 3 is site 6, and links Azure to South.
fn key_by_relay() -> Plan {
  var plan = Scene.missing_key.plan()
  plan.extend(1, Spot { x: 77, y: 62 })
  plan.connect(6, 3)
  plan
}

test "only a planted relay can be lifted" {
  plan = key_by_relay()
  layout = Layout(plan, vec2(1280, 640))
  lifted = plan.sites.filter_map(
    site => Drag.lift_by_key(layout.place(site.at), plan, layout)?.carried(plan)?.id
  )
  expect lifted == [6] and Drag.lift_by_key(vec2(95, 62), plan, layout) is none
}

test "holding a relay's label doesn't lift it, but holding it through another's does" {
  plan = key_by_relay()
  layout = Layout(plan, vec2(1280, 640))
  labels: List<SiteId?> = [none, 6, 5]
  lifted = labels.map(label => {
    var drag = Drag(vec2(77, 64), plan, layout, label: label)
    drag.hold(plan)
    drag.carried(plan)?.id
  })

  expect lifted == [6, none, 6]
}

test "a relay can be set down on its own label, but not on another site's" {
  plan = key_by_relay()
  layout = Layout(plan, vec2(1280, 640))
  var drag = lifted_at(vec2(77, 62), plan, layout)
  drag.move_to(vec2(77, 70), layout, label: 6)
  expect drag.meaning(plan, layout) == :move(6, Spot { x: 77, y: 70 })
  drag.move_to(vec2(77, 70), layout, label: 5)
  expect drag.meaning(plan, layout) == :refused(:too_near)
}

test "a relay can be set down beside its old spot or on its own links, but not just anywhere" {
  plan = key_by_relay()
  expect carry(6, vec2(77, 65), plan) == :move(6, Spot { x: 77, y: 65 })
  expect carry(6, vec2(95, 62), plan) == :move(6, Spot { x: 95, y: 62 })
  expect carry(6, vec2(78, 77), plan, window: vec2(390, 600)) == :move(6, Spot { x: 77, y: 78 })
  expect carry(6, vec2(77, 42), plan) == :refused(:on_a_link)
  expect carry(6, vec2(77, 83), plan) == :refused(:off_the_map)
  for crowded in [vec2(102, 42), vec2(100, 51), vec2(14, 62), vec2(155, 62)] {
    expect carry(6, crowded, plan) == :refused(:too_near)
  }
}

test "a relay that's let go with a slip of the finger, or brought back to its spot, isn't moved" {
  plan = key_by_relay()
  expect carry(6, vec2(78, 62), plan) is none
  layout = Layout(plan, vec2(1280, 640))
  var back = lifted_at(vec2(75, 62), plan, layout)
  back.move_to(vec2(77.2, 62), layout)
  expect back.meaning(plan, layout) is none
}

test "a relay whose only link is to the lifted one is still in the way" {
  var plan = key_by_relay()
  plan.extend(6, Spot { x: 77, y: 76 })
  expect carry(6, vec2(85, 76), plan) == :refused(:too_near)
}

test "a relay can be moved in a city that has no room for another" {
  var plan = Scene.open_city.plan()
  for k in 0..12 { plan.extend(2, Spot { x: 30 + 12 * k, y: 118 }) }
  change = carry(21, vec2(150, 76), plan) else panic("nothing was moved")
  expect change.applied_to(plan).site(21).at == Spot { x: 150, y: 76 }
}

test "a lifted relay that has gone from the map moves no other, even one that has its number" {
  plan = key_by_relay()
  layout = Layout(plan, vec2(1280, 640))
  var drag = lifted_at(vec2(77, 62), plan, layout)
  drag.move_to(vec2(77, 78), layout)
  expect drag.meaning(plan, layout) == :move(6, Spot { x: 77, y: 78 })

  var replaced = Scene.missing_key.plan()
  expect drag.meaning(replaced, layout) is none
  replaced.extend(1, Spot { x: 60, y: 70 })
  expect drag.meaning(replaced, layout) is none
}

test "a relay can be moved just where one could be planted before it came" (
  scene: Scene,
  window: (u8, u8),
  point: (u8, u8),
) {
  before = scene.solved_plan()
  var plan = copy before
  plan.plant(Spot { x: 90, y: 5 })
  relay = before.sites.size

  // Some scenes haven't the cable for both.
  for (from, to) in [(1, relay), (relay, before.screens()[0].id)] {
    _ = plan.connect(from, to) catch _ {}
  }

  layout = Layout(plan, vec2(300 + 8 * F32(window.0), 240 + 4 * F32(window.1)))
  to = layout.turn(vec2(F32(point.0), F32(point.1) / 2))
  var drag = lifted_at(layout.place(plan.site(relay).at), plan, layout)
  drag.move_to(to, layout)
  moving = drag.meaning(plan, layout)
  match dragged(layout.place(plan.site(0).at), to, before, layout) {
    some(:extend(_, at)) => expect moving
      == if at == plan.site(relay).at { none } else { some(Edit.move(relay, at)) }
    else => expect moving is some(:refused(_))
  }
}

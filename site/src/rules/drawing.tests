import random
import shading { Vec2, vec2 }
import ../gestures { Edit, gesture }
import ../layout { Layout }
import ../scenes { Scene }

type EditKind = toggle | widen | connect | extend | cut | move

fn kind_of(change: Edit) -> EditKind {
  match change {
    :toggle(_) => :toggle
    :widen(_) => :widen
    :connect(_, _) => :connect
    :extend(_, _) => :extend
    :cut(_) => :cut
    :move(_, _) => :move
    :refused(_) => panic("a refused edit was made")
  }
}

// A site, or else anywhere on the map.
fn random_point(plan: Plan, layout: Layout, edit rng: random.Rng) -> Vec2 {
  if rng.chance(0.6) {
    return layout.place(plan.sites[rng.below(plan.sites.size)].at)
  }

  layout.extent * vec2(F32(rng.float()), F32(rng.float()))
}

// It draws until it has made every kind of edit, and fails if it can't.
test "any map that a learner can draw comes back as it was" (scene: Scene, seed: Int) {
  var plan = scene.plan(), rng = random.new(seed)
  layout = Layout(plan, vec2(1280, 640))

  // With no spare cable, the only link that can be drawn is one of the scene's that was cut.
  var unmade: List<EditKind> = if plan.budget == 0 {
    [:toggle, :connect, :cut]
  } else {
    EditKind.all
  }

  for turn in 0..100_000 {
    if turn >= 100 and unmade.is_empty() { break }
    from = random_point(plan, layout, edit rng)
    to = if rng.chance(0.4) { from } else { random_point(plan, layout, edit rng) }
    change = gesture(from, to, plan, layout, is_held: rng.chance(0.5)) else continue
    plan = change.applied_to(copy plan) catch _ { continue }
    unmade.retain(kind => kind != kind_of(change))
    expect_comes_back(plan, scene)
  }

  expect unmade == []
}

fn expect_comes_back(plan: Plan, scene: Scene) {
  saved = json.decode<Drawing>(json.encode(Drawing.of(plan)))
  back = saved.on(scene.plan()) else panic("the drawing was refused")
  expect back.sites.map(site => (site.at, site.role))
    == plan.sites.map(site => (site.at, site.role))
  expect ends_and_lanes(back) == ends_and_lanes(plan) and back.cable_left() == plan.cable_left()
}

fn ends_and_lanes(plan: Plan) -> List<(Spot, Spot, Allowance)> {
  plan.wires.map(wire => (plan.site(wire.from).at, plan.site(wire.to).at, wire.allowance))
}

test "a saved map keeps a relay that stands on a link" {
  var plan = Scene.butterfly.plan()
  plan.extend(0, Spot { x: 77, y: 22 })
  back = Drawing.of(plan).on(Scene.butterfly.plan()) else panic("the drawing was refused")
  expect back.sites == plan.sites and back.wires == plan.wires
}

// The butterfly and Missing key have the same sites, but only the butterfly has cable to spare.
test "a drawing that a scene couldn't have is refused" {
  var plan = Scene.butterfly.plan()
  expect Drawing.of(plan).on(Scene.missing_key.plan())?.cable_left() == 2
  expect Drawing.of(plan).on(Scene.open_city.plan()) is none

  // The narrow link's second lane can be paid for with 16 km, and so can its third, but no more.
  plan.cut(1)
  for _ in 0..2 { plan.widen(3) }
  expect Drawing.of(plan).on(Scene.missing_key.plan())?.cable_left() == 2
  plan.widen(4)
  expect Drawing.of(plan).on(Scene.missing_key.plan()) is none
}

// The additions are mostly at the scene's own sites, so that many of them get a long way.
test "whatever was added to a saved drawing, its sources, stadiums and cable are the scene's" (
  scene: Scene,
  stray: Spot,
  relays: List<(u8, Bool)>,
  links: List<(u8, u8, Allowance)>,
) {
  own = scene.plan()
  spots = own.sites.map(site => site.at) + [stray]
  var saved = Drawing.of(own)
  for (at, blends) in relays {
    saved.relays.push(DrawnRelay { at: spots[at % spots.size], blends })
  }

  for (from, to, lanes) in links {
    saved.links.push(DrawnLink {
      from: spots[from % spots.size],
      to: spots[to % spots.size],
      lanes,
    })
  }

  plan = saved.on(own) else return
  expect plan.screens() == own.screens() and plan.source_count == own.source_count
  expect plan.budget == own.budget
  for wire in plan.wires {
    expect plan.site(wire.from).role != :screen and plan.site(wire.to).role != :source
  }
}

import ./rules/bits
import ./rules/race { Forecast }

test "each puzzle starts unsolved, and its answer needs blending" {
  for scene in Scene.all {
    goal = scene.goal else continue
    (start, solved) = (scene.plan(), scene.solved_plan())
    expect (Forecast.of(start).coded else Int.max_value()) > goal
    expect (Forecast.of(solved).coded else Int.max_value()) <= goal
    expect (Forecast.of(solved).ghost else Int.max_value()) > goal
  }
}

// The last tile leaves in beat 64, and then crosses links of 5, 7 and 5 stretches.
test "the butterfly takes 81 beats, and 64 more by plain forwarding" {
  plan = Scene.butterfly.plan()
  expect Forecast.of(plan).coded == 81
  expect Forecast.of(plan).ghost == 145
}

test "three blends that depend on each other never give a tile" {
  plan = Scene.no_news.plan()
  var run = race.Race(List.filled(192, bits.zero), plan)
  while not run.coded.is_idle() { run.beat(plan) }
  expect run.coded.held(3).size == 192 and race.count_shown(run.coded, 3) == 0
  expect race.count_shown(run.ghost, 3) > 0
}

test "no link runs through a relay that it doesn't stop at" {
  for scene in Scene.all {
    plan = scene.solved_plan()
    for wire in plan.wires {
      (from, to) = (plan.site(wire.from).at, plan.site(wire.to).at)
      for site in plan.sites {
        if not from.x < site.at.x < to.x { continue }
        height_there = from.y + (to.y - from.y) * (site.at.x - from.x) / (to.x - from.x)
        expect (height_there - site.at.y).abs() > 6
      }
    }
  }
}

// A source, a relay 10 km east of it, and a screen 10 km beyond that. The first wire is given.
fn small_plan(budget: Size?) -> Plan {
  sites: List<Site> = [
    Site { id: 0, name: "Amber", role: :source, at: Spot { x: 0, y: 0 } },
    Site { id: 1, name: "Relay 1", role: :relay(:forward), at: Spot { x: 70, y: 0 } },
    Site { id: 2, name: "North", role: :screen, at: Spot { x: 140, y: 0 } },
  ]

  Plan(sites, [(0, 1)], budget)
}

test "a wire runs from a sender to a receiver, once" {
  var plan = small_plan(none)
  expect plan.connect(2, 1) fails Refusal.from_screen
  expect plan.connect(1, 0) fails Refusal.into_source
  expect plan.connect(0, 1) fails Refusal.already_joined
  expect plan.connect(1, 1) fails Refusal.already_joined
  plan.connect(0, 2)
  expect plan.wires[1] == Wire { from: 0, to: 2, length: 20 }
}

test "the learner's cable comes back when it's cut, but the city's doesn't" {
  var plan = small_plan(15)
  expect plan.connect(0, 2) fails Refusal.out_of_cable
  plan.connect(1, 2)
  expect plan.cable_left() == 5
  plan.cut(1)
  plan.cut(0)
  expect plan.cable_left() == 15
  plan.connect(0, 1)
  expect plan.cable_left() == 15
}

test "widening goes round the allowances that can be paid for" {
  for (budget, expected) in [(20, [2, 3, 1]), (10, [2, 1, 2])] {
    var plan = small_plan(Size(budget))
    for allowance in expected {
      plan.widen(0)
      expect plan.wires[0].allowance == allowance
    }
  }

  var poor = small_plan(9)
  expect poor.widen(0) fails Refusal.out_of_cable
}

test "each lane of the learner's own wire is paid for" {
  var plan = small_plan(35)
  plan.connect(1, 2)
  for left in [15, 5, 25] {
    plan.widen(1)
    expect plan.cable_left() == left
  }
}

test "a planted relay can blend, and goes with its last wire" {
  var plan = small_plan(none)
  plan.extend(0, Spot { x: 30, y: 40 })
  plan.toggle(3)
  expect plan.site(3).name == "Relay 2" and plan.blenders() == [3]
  plan.cut(1)
  plan.cut(0)
  expect plan.sites.map(site => site.id) == [0, 1, 2]
}

test "a relay that's planted in place of one that has gone has a new number" {
  var plan = small_plan(none)
  plan.extend(0, Spot { x: 30, y: 40 })
  plan.cut(1)
  plan.extend(0, Spot { x: 30, y: 40 })
  expect plan.sites.map(site => site.id) == [0, 1, 2, 4]
}

test "there's a limit on relays" {
  var plan = small_plan(none)
  for k in 1..most_relays { plan.extend(0, Spot { x: 10 * k, y: 50 }) }
  expect plan.extend(0, Spot { x: 5, y: 90 }) fails Refusal.too_many_relays
}

// Relay 2 blends at (70, 35), with 11 km from Amber and two lanes of 11 km to North.
fn plan_with_detour(budget: Size?) -> Plan {
  var plan = small_plan(budget)
  plan.extend(0, Spot { x: 70, y: 35 })
  plan.connect(3, 2)
  plan.widen(2)
  plan.toggle(3)
  plan
}

test "a moved relay keeps its name, its setting and its lanes, and pays for their new lengths" {
  var plan = plan_with_detour(40)
  expect plan.cable_left() == 7
  plan.move(3, Spot { x: 112, y: 21 })
  expect plan.site(3)
    == Site { id: 3, name: "Relay 2", role: :relay(:blend), at: Spot { x: 112, y: 21 } }
  expect plan.wires.map(wire => (wire.from, wire.to, Int(wire.length), Int(wire.allowance)))
    == [(0, 1, 10, 1), (0, 3, 16, 1), (3, 2, 5, 2)]
  expect plan.cable_left() == 14
}

// At (28, 21), it takes 5 km and twice 16.
test "a move can use the last of the cable, and one that needs more changes nothing" {
  var plan = plan_with_detour(37)
  plan.move(3, Spot { x: 28, y: 21 })
  expect plan.cable_left() == 0

  var poor = plan_with_detour(36)
  expect poor.move(3, Spot { x: 28, y: 21 }) fails Refusal.out_of_cable
  expect poor == plan_with_detour(36)
}

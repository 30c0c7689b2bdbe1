import random
import ./samples { edit_at_random, small_city }

// The items that the mask has a bit for.
fn chosen(items: [SiteId], mask: Int) -> List<SiteId> {
  var found = List<SiteId>()
  for at, item in items {
    if ((mask >> at) & 1) == 1 { found.push(item) }
  }

  found
}

// Tries every choice of sites for the stadium's side. The nearest cut has the fewest there.
fn tried_cut(plan: Plan, group: [SiteId], stadium: SiteId) -> List<Wire> {
  others =
    plan.sites.filter(site => site.role != :screen and not group.has(site.id)).map(site => site.id)
  var best = List<Wire>(), least = (Int.max_value(), 0)
  for mask in 0..(1 << others.size) {
    side = chosen(others, mask) + [stadium]
    lost = plan.wires.filter(wire => side.has(wire.to) and not side.has(wire.from))
    cost: (Int, Int) = (lost.sum(wire => Int(wire.allowance)), side.size)
    if cost < least { (best, least) = (lost, cost) }
  }

  best
}

test "a bottleneck is what trying every group and every cut gives" (seed: Int) {
  set_time_limit(2m)
  var rng = random.new(seed), plan = small_city()
  for _ in 0..rng.below(60) {
    var edited = copy plan
    edit_at_random(edit edited, edit rng)
    if edited.sites.size <= 10 { plan = edited }
  }

  for screen in plan.screens() {
    found = Bottleneck.of(plan, screen.id)
    parted = chosen([0, 1, 2], 7).filter(source => tried_cut(plan, [source], screen.id).is_empty())
    if not parted.is_empty() {
      expect found == :no_path(parted)
      continue
    }

    :narrowest(cut) = found else panic("a source that has a path was said to have none")
    load = F64(64 * cut.sources.size) / F64(cut.wires.sum(wire => Int(wire.allowance)))
    expect F64(cut.floor()) == load.ceil()
    for mask in 1..8 {
      group = chosen([0, 1, 2], mask)
      lost = tried_cut(plan, group, screen.id)
      expect least_cut(plan.wires, group, screen.id).wires == lost
      if group == cut.sources {
        expect cut.wires == lost
      } else {
        its_load = F64(64 * group.size) / F64(lost.sum(wire => Int(wire.allowance)))
        expect its_load < load or (its_load == load and group.size < cut.sources.size)
      }
    }
  }
}

// The shortest route is 0, 1, 2, 9, and it blocks both of the longer ones.
test "a route gives way if two others need its lanes" {
  pairs = [(0, 1), (1, 2), (2, 9), (0, 3), (3, 4), (4, 2), (1, 5), (5, 6), (6, 9)]
  wires = pairs.map(((from, to)) => Wire { from, to, length: 1 })
  expect least_cut(wires, [0], 9).wires.map(wire => (wire.from, wire.to)) == [(2, 9), (6, 9)]
}

// A map as it's kept between visits. It's read back by drawing it again on its scene, so whatever
// was saved, the map that comes out is within the rules and the scene's cable.
import json { Json }
import ./link { Allowance, SiteId }
import ./plan { Plan, Spot }

// Sites are named by where they stand, since a planted relay's number isn't kept.
data DrawnRelay is Json { at: Spot, blends: Bool }
data DrawnLink is Json { from: Spot, to: Spot, lanes: Allowance }

pub type Drawing { relays: List<DrawnRelay>, links: List<DrawnLink> }
pub Drawing is Json

pub fn Drawing.of(plan: Plan) -> Drawing {
  relays = plan.sites
    .filter(site => site.role is :relay(_))
    .map(site => DrawnRelay { at: site.at, blends: site.role == :relay(:blend) })
  links = plan.wires.map(wire => DrawnLink {
    from: plan.site(wire.from).at,
    to: plan.site(wire.to).at,
    lanes: wire.allowance,
  })

  Drawing { relays, links }
}

// The scene's map with this drawn on it, or none if it can't be, as when the scene has changed.
pub fn Drawing.on(self, take plan: Plan) -> Plan? {
  while not plan.wires.is_empty() { plan.cut(0) }
  for relay in @relays {
    if site_at(plan, relay.at) is none {
      plan.plant(relay.at) catch _ { return none }
    }

    id = site_at(plan, relay.at) else panic("a relay isn't where it was planted")
    if plan.blenders().has(id) != relay.blends { plan.toggle(id) }
  }

  for index, link in @links {
    (from, to) = (try site_at(plan, link.from), try site_at(plan, link.to))
    plan.connect(from, to) catch _ { return none }
    for _ in 1..link.lanes {
      plan.widen(index) catch _ { return none }
    }
  }

  if Drawing.of(plan) == self { plan } else { none }
}

fn site_at(plan: Plan, at: Spot) -> SiteId? { plan.sites.first_where(site => site.at == at)?.id }

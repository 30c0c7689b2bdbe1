// The map that the learner edits: its sites, the wires between them, and the cable that they cost.
import json { Json }
import ./link { Allowance, Length, Mode, SiteId, Wire, widest }

// How far a packet travels in a beat, in the map's units. That much cable counts as a kilometer.
const stretch_units = 7
const most_relays = 16

pub type Coordinate = Int where 0 <= it <= 400
pub data Spot is Json { x: Coordinate, y: Coordinate }

pub type Role = source | relay(Mode) | screen
pub data Site { key id: SiteId, name: Text, role: Role, at: Spot }

pub table Refusal | reason: Str {
  from_screen     | "A stadium only receives. Start from a source or a relay."
  into_source     | "A source only sends. End at a relay or a stadium."
  already_joined  | "Those two are joined already."
  out_of_cable    | "There isn't enough cable left for that."
  too_many_relays | "The city has no room for more relays."
  on_a_link       | "A relay can't stand on a link. Let go on open ground."
  too_near        | "That's too near another site for a relay. Let go on open ground."
  off_the_map     | "A relay can't stand at the map's edge, or beyond it."
}

// `given` are the wires that came with the map. They cost nothing, so cutting one earns nothing.
// `budget` is the cable that the learner may add, and is none if there's no limit.
pub type Plan {
  pub readonly sites: List<Site>,
  pub readonly wires: List<Wire>,
  pub readonly budget: Size?,
  pub readonly source_count: Size,
  given: List<Wire>,
  first_planted_id: SiteId,
  next_id: SiteId,
}
  claim is_affordable(@wires, @given, @budget)
  // A second wire between two sites would hide under the first, and double its allowance.
  claim are_distinct(@wires)
  // The first few numbers are given the pictures, so those have to be just the sources'.
  claim every site in @sites { (site.role == :source) == (0 <= site.id < @source_count) }
  claim @source_count <= @next_id
  // No number is used twice, or a new relay would start with the packets of one that has gone.
  claim every site in @sites { site.id < @next_id }
  claim every method {
    @next_id >= old @next_id and every site in @sites {
      site.id >= old @next_id or any earlier in old @sites { earlier.id == site.id }
    }
  }

fn are_distinct(wires: [Wire]) -> Bool {
  every later in 0..wires.size {
    every earlier in 0..later { not join_same_sites(wires[earlier], wires[later]) }
  }
}

fn join_same_sites(a: Wire, b: Wire) -> Bool {
  (a.from == b.from and a.to == b.to) or (a.from == b.to and a.to == b.from)
}

// The sites have to be numbered from 0, with the sources first.
pub fn Plan.new(sites: List<Site>, pairs: [(SiteId, SiteId)], budget: Size?) -> Plan {
  require every at, site in sites {
    site.id == at and (site.role == :source) == (at < sites.count(other => other.role == :source))
  }

  source_count = sites.count(other => other.role == :source)
  wires = pairs.map(((from, to)) => wire_between(sites[from], sites[to]))
  if not are_distinct(wires) { panic("a map joins two sites twice") }
  Plan {
    sites,
    wires,
    budget,
    given: wires,
    source_count,
    first_planted_id: sites.size,
    next_id: sites.size,
  }
}

fn wire_between(from: Site, to: Site) -> Wire {
  Wire { from: from.id, to: to.id, length: length_between(from.at, to.at) }
}

pub fn length_between(a: Spot, b: Spot) -> Length {
  distance = ((a.x - b.x).pow(2) + (a.y - b.y).pow(2)).isqrt()
  max((distance + stretch_units / 2) / stretch_units, 1)
}

// ## Reading it

pub fn Plan.site(self, id: SiteId) -> read Site {
  @sites.first_where(site => site.id == id) else panic("site {id} isn't on the map")
}

pub fn Plan.screens(self) -> List<Site> { @sites.filter(site => site.role == :screen) }

// Whether it's a relay that the learner planted, and not one of the scene's own sites.
pub fn Plan.is_planted(self, id: SiteId) -> Bool { id >= @first_planted_id }

pub fn Plan.blenders(self) -> List<SiteId> {
  claim every id: SiteId {
    result.has(id) == any site in @sites { site.id == id and site.role == :relay(:blend) }
  }

  @sites.filter(site => site.role == :relay(:blend)).map(site => site.id)
}

// The map as it would be without this relay and its wires. Every other site stays.
pub fn Plan.without(self, relay: SiteId) -> Plan {
  Plan {
    ..self,
    sites: @sites.filter(site => site.id != relay),
    wires: @wires.filter(wire => not wire.touches(relay)),
  }
}

pub fn Plan.cable_left(self) -> Int? {
  claim if result is some(left) { left >= 0 }

  (try @budget) - cable_used(@wires, @given)
}

fn cable_used(wires: [Wire], given: [Wire]) -> Int { wires.sum(wire => cost(wire, given)) }

// Each lane costs the wire's length, but a given wire's first lane is free.
fn cost(wire: Wire, given: [Wire]) -> Size {
  free_lanes = if given.has(Wire { ..wire, allowance: 1 }) { 1 } else { 0 }
  (Int(wire.allowance) - free_lanes) * wire.length
}

fn is_affordable(wires: [Wire], given: [Wire], budget: Size?) -> Bool {
  limit = budget else return true
  cable_used(wires, given) <= limit
}

// ## Editing it

pub fn Plan.connect(edit self, from: SiteId, to: SiteId) {
  claim if fails { identical(self, old self) }

  @add_wire(copy @site(from), copy @site(to))
}

// Plants a relay, and runs a wire to it.
pub fn Plan.extend(edit self, from: SiteId, at: Spot) {
  claim if fails { identical(self, old self) }

  relay = @new_relay(at)
  @add_wire(copy @site(from), relay)
  @sites.push(relay)
  @next_id += 1
}

// Plants a relay that has no wires yet.
pub fn Plan.plant(edit self, at: Spot) {
  @sites.push(@new_relay(at))
  @next_id += 1
}

fn Plan.new_relay(self, at: Spot) -> Site {
  if @sites.count(site => site.role is :relay(_)) >= most_relays { fail Refusal.too_many_relays }
  Site { id: @next_id, name: @unused_relay_name(), role: :relay(:forward), at }
}

fn Plan.unused_relay_name(self) -> Text {
  var number = 1
  while @sites.any(site => site.name == "Relay {number}") { number += 1 }
  "Relay {number}"
}

fn Plan.add_wire(edit self, from: Site, to: Site) {
  if from.role == :screen { fail Refusal.from_screen }
  if to.role == :source { fail Refusal.into_source }
  is_joined = @wires.any(
    wire => (wire.from, wire.to) == (from.id, to.id) or (wire.to, wire.from) == (from.id, to.id)
  )
  if from.id == to.id or is_joined { fail Refusal.already_joined }

  wires = @wires + [wire_between(from, to)]
  if not is_affordable(wires, @given, @budget) { fail Refusal.out_of_cable }
  @wires = wires
}

// Adds a lane to a wire. One that can't be widened any more goes back to a single lane.
pub fn Plan.widen(edit self, index: Int) {
  claim if fails { identical(self, old self) }

  lanes = @wires[index].allowance
  choices: [Allowance; 2] = [lanes % widest + 1, 1]
  for allowance in choices {
    var wires = copy @wires
    wires[index].allowance = allowance
    if allowance != lanes and is_affordable(wires, @given, @budget) {
      @wires = wires
      return
    }
  }

  fail Refusal.out_of_cable
}

// Removes a wire, and any relay of the learner's that it leaves with none.
pub fn Plan.cut(edit self, index: Int) {
  _ = @wires.remove(index)
  @sites.retain(
    site => site.id < @first_planted_id
      or @wires.any(wire => wire.from == site.id or wire.to == site.id)
  )
}

// Switches a relay between forwarding and blending.
pub fn Plan.toggle(edit self, relay: SiteId) {
  for edit site in @sites {
    if site.id == relay and site.role is :relay(mode) {
      site.role = :relay(if mode == :blend { :forward } else { :blend })
    }
  }
}

// Moves a planted relay. Its wires take their new lengths.
pub fn Plan.move(edit self, relay: SiteId, at: Spot) {
  require @is_planted(relay)
  claim if fails { identical(self, old self) }

  // Nothing changes but its spot, and the lengths of its wires.
  claim if succeeds {
    @sites == (old @sites).map(site => if site.id == relay { Site { ..site, at } } else { site })
  }

  claim link.have_same_ends(@wires, old @wires)
  claim if succeeds {
    every index, wire in @wires {
      earlier = (old @wires)[index]
      wire.allowance == earlier.allowance
        and wire.length
          == if wire.from == relay {
            length_between(at, (old self).site(wire.to).at)
          } else if wire.to == relay {
            length_between(at, (old self).site(wire.from).at)
          } else {
            earlier.length
          }
    }
  }

  wires = @wires.map(wire => {
    if not wire.touches(relay) { return wire }
    Wire { ..wire, length: length_between(at, @site(wire.other_end(relay)).at) }
  })

  if not is_affordable(wires, @given, @budget) { fail Refusal.out_of_cable }
  @wires = wires
  for edit site in @sites {
    if site.id == relay { site.at = at }
  }
}

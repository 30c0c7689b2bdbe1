// Where a map is narrowest, for one stadium.
import ./link { SiteId, Wire }
import ./packet { tiles_per_picture }
import ./plan { Plan }

// Losing the `wires` would part these `sources` from a stadium. They're all the wires that lead
// into the `near` sites, of which the stadium is one.
pub data Cut { sources: List<SiteId>, near: List<SiteId>, wires: List<Wire> }

pub fn Cut.tiles(self) -> Int { @sources.size * tiles_per_picture }

pub fn Cut.lanes(self) -> Int { @wires.sum(wire => Int(wire.allowance)) }

// The fewest beats in which its tiles could cross it.
pub fn Cut.floor(self) -> Int { @tiles().ceil_div(@lanes()) }

// It really does stand between the stadium and some of the map's sources.
pub spec fn Cut.parts(self, plan: Plan, stadium: SiteId) -> Bool {
  is_group(@sources, plan.source_count) and @surrounds(stadium, plan.wires)
}

pub spec fn Cut.surrounds(self, stadium: SiteId, wires: [Wire]) -> Bool {
  @near.has(stadium)
    and (every source in @sources { not @near.has(source) })
    and @wires == wires.filter(wire => enters(wire, @near))
}

pub spec fn is_group(sources: [SiteId], source_count: Int) -> Bool {
  sources.all_distinct(source => source) and every source in sources { 0 <= source < source_count }
}

// A stadium has no narrowest cut until every source has a path to it.
pub type Bottleneck = no_path(sources: List<SiteId>) | narrowest(Cut)

pub fn Bottleneck.of(plan: Plan, stadium: SiteId) -> Bottleneck {
  claim if result is :narrowest(cut) { cut.parts(plan, stadium) }

  cuts = groups_of(plan.source_count).map(group => least_cut(plan.wires, group, stadium))

  // The largest group that needs no cutting has every source that lacks a path.
  if cuts.filter(cut => cut.wires.is_empty()).max_by(cut => cut.sources.size) is some(parted) {
    return :no_path(parted.sources)
  }

  var worst = cuts[0]
  for cut in cuts {
    if cut.is_worse_than(worst) { worst = cut }
  }

  :narrowest(worst)
}

// It has more tiles for each lane, or as many and more pictures.
fn Cut.is_worse_than(self, other: Cut) -> Bool {
  (@tiles() * other.lanes(), @sources.size) > (other.tiles() * @lanes(), other.sources.size)
}

// Every group of one or more of the sources.
fn groups_of(source_count: Size) -> List<List<SiteId>> {
  claim every group in result { is_group(group, source_count) }

  var groups = List<List<SiteId>>()
  for source in 0..source_count {
    invariant every group in groups { is_group(group, source) }

    larger = groups.map(group => group + [source])
    groups.push([source])
    groups.append(larger)
  }

  groups
}

// The cut with the fewest lanes, and of those the nearest to the stadium. This books one lane at a
// time all the way from a source, until none has a route left. The sites that still have one are
// then the stadium's side of the cut.
fn least_cut(wires: [Wire], sources: List<SiteId>, stadium: SiteId) -> Cut {
  claim result.sources == sources and result.surrounds(stadium, wires)

  var booked = List.filled(wires.size, 0)
  loop {
    (near, next_wire) = routes_to(stadium, wires, booked)
    var site = sources.first_where(source => near.has(source))
      else return Cut { sources, near, wires: wires.filter(wire => enters(wire, near)) }
    while next_wire.get(site) is some(index) {
      wire = wires[index]
      booked[index] += if site == wire.from { 1 } else { -1 }
      site = if site == wire.from { wire.to } else { wire.from }
    }
  }
}

pub fn enters(wire: Wire, sites: [SiteId]) -> Bool {
  sites.has(wire.to) and not sites.has(wire.from)
}

// The sites that have a route to the stadium, and the position of the wire that each starts by. A
// route can go along a free lane, or back along a booked one, which frees it.
fn routes_to(stadium: SiteId, wires: [Wire], booked: [Int]) -> (List<SiteId>, Map<SiteId, Int>) {
  claim result.0.has(stadium)

  var found: List<SiteId> = [stadium], next_wire = Map<SiteId, Int>(), searched = 0
  while found.get(searched) is some(site) {
    searched += 1
    for index, wire in wires {
      neighbor = if wire.to == site and booked[index] < wire.allowance {
        wire.from
      } else if wire.from == site and booked[index] > 0 {
        wire.to
      } else {
        continue
      }

      if found.has(neighbor) { continue }
      found.push(neighbor)
      next_wire[neighbor] = index
    }
  }

  (found, next_wire)
}

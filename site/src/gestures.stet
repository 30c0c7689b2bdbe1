// What a tap or a drag on the map means.
import shading { Vec2, saturate }
import ./draw/hubs
import ./draw/mosaics
import ./layout { Layout }
import ./route { Route, lane_width }
import ./rules/link { SiteId }
import ./rules/plan { Plan, Refusal, Site, Spot }

// A press that strays no further than this is a tap.
const tap_pixels: F32 = 8

// However small the map is drawn, a finger can be this far off.
const reach_pixels: F32 = 14

// How near a relay may be put to another site.
const elbow_room: F32 = 11

// A wire is named by its position in the plan.
pub type Target = site(SiteId) | wire(Int) | ground

pub type Edit =
  | toggle(SiteId)
  | widen(Int)
  | connect(from: SiteId, to: SiteId)
  | extend(from: SiteId, at: Spot)
  | cut(List<Int>)
  | move(relay: SiteId, to: Spot)
  | refused(Refusal)

// A press, from where it began to where the pointer is now, in the map's units. `from_label` and
// `to_label` are the sites whose labels lie over those points. `start` is the site that it began
// on, and `lifted` is the relay that it has picked up, each as it was then.
pub data Drag {
  from: Vec2,
  to: Vec2,
  from_label: SiteId? = none,
  to_label: SiteId? = none,
  has_strayed: Bool = false,
  start: Site? = none,
  lifted: Site? = none,
}

pub fn Drag.new(point: Vec2, plan: Plan, layout: Layout, label: SiteId? = none) -> Drag {
  // A press on a site, or on the label of one, begins on a site.
  claim if target_at(point, plan, layout) is :site(_) or is_on_map(label, plan) {
    result.start is not none
  }

  start: Site? = if drag_target(point, label, plan, layout) is :site(id) {
    plan.site(id)
  } else {
    none
  }

  Drag { from: point, to: point, from_label: label, to_label: label, start }
}

pub fn Drag.move_to(edit self, point: Vec2, layout: Layout, label: SiteId? = none) {
  claim @start == old @start

  (@to, @to_label) = (point, label)
  if (point - @from).length() * layout.pixels_per_unit() > tap_pixels { @has_strayed = true }
}

// The relay at this point, if it's one that the learner planted.
pub fn liftable_at(point: Vec2, plan: Plan, layout: Layout) -> Site? {
  :site(id) = target_at(point, plan, layout) else return none
  if plan.is_planted(id) { plan.site(id) } else { none }
}

// The relay that holding this press would lift. Holding its label doesn't.
pub fn Drag.liftable(self, plan: Plan) -> Site? {
  if @from_label == @start?.id { none } else { planted_at_its_spot(try @start, plan) }
}

pub fn Drag.carried(self, plan: Plan) -> Site? { planted_at_its_spot(try @lifted, plan) }

fn planted_at_its_spot(earlier: Site, plan: Plan) -> Site? {
  if plan.is_planted(earlier.id) { at_its_spot(earlier, plan) } else { none }
}

// The site as it is now, unless it has gone from its spot, as a relay does at a Reset. Its number
// alone won't do, since a map from another tab may have given that to a different relay.
fn at_its_spot(earlier: Site, plan: Plan) -> Site? {
  plan.sites.first_where(site => site.id == earlier.id and site.at == earlier.at)
}

// What letting go would do.
pub fn Drag.meaning(self, plan: Plan, layout: Layout) -> Edit? {
  // A drag that began on a site cuts nothing, whatever has become of the map or the window since.
  claim if @start is not none or @lifted is not none { result is not some(:cut(_)) }

  if @lifted is not none {
    if not @has_strayed or @to == @from { return none }
    return @set_down(try @carried(plan), plan, layout)
  }

  if not @has_strayed { return tap(target_at(@from, plan, layout), plan) }
  if @start is some(site) { return @link_from(try at_its_spot(site, plan), plan, layout) }

  var crossed = List<Int>()
  for index, wire in plan.wires {
    if @crosses(Route.of(wire, plan, layout)) { crossed.push(index) }
  }

  if crossed.is_empty() { none } else { :cut(crossed) }
}

fn tap(target: Target, plan: Plan) -> Edit? {
  match target {
    :site(id) if plan.site(id).role is :relay(_) => :toggle(id)
    :wire(index) => :widen(index)
    else => none
  }
}

// The stadium whose name or socket this taps. A press on a mosaic only looks at its tile, even
// within a finger's reach of the socket.
pub fn Drag.tapped_stadium(self, plan: Plan, layout: Layout) -> SiteId? {
  if @has_strayed or @lifted is not none or @meaning(plan, layout) is not none { return none }
  if mosaics.panels_of(plan, layout).any(panel => panel.rect.has(@from)) { return none }
  for screen in plan.screens() {
    is_on_socket = (layout.place(screen.at) - @from).length() < reach_of(screen, plan, layout)
    if is_on_socket or layout.name_plate(screen).has(@from) { return screen.id }
  }

  none
}

fn Drag.link_from(self, from: Site, plan: Plan, layout: Layout) -> Edit? {
  id = match drag_target(@to, @to_label, plan, layout) {
    :site(found) => found
    // A relay there would seem to be on that link, and its own link could hide under it.
    :wire(_) => return :refused(:on_a_link)
    :ground => return :extend(from.id, free_spot(@to, plan, layout) catch _ { return none })
  }

  if id == from.id { return none }

  // A link that's drawn against the flow is turned round.
  if from.role == :screen or plan.site(id).role == :source {
    :connect(id, from.id)
  } else {
    :connect(from.id, id)
  }
}

// A relay can go wherever a new one could, if it, its label and its links weren't there.
fn Drag.set_down(self, relay: Site, plan: Plan, layout: Layout) -> Edit? {
  rest = plan.without(relay.id)
  spot = match drag_target(@to, @to_label, rest, layout) {
    :site(_) => return :refused(:too_near)
    :wire(_) => return :refused(:on_a_link)
    :ground => free_spot(@to, rest, layout) catch refusal { return :refused(refusal) }
  }

  if spot == relay.at { none } else { :move(relay.id, spot) }
}

// The spot for a relay. It fails with a Refusal if that's off the map or too near another site.
fn free_spot(point: Vec2, plan: Plan, layout: Layout) -> Spot {
  on_map = layout.turn(point)
  if not (4 <= on_map.x <= layout.extent.x - 4 and 4 <= on_map.y <= layout.extent.y - 4) {
    fail Refusal.off_the_map
  }

  if plan.sites.any(site => (layout.place(site.at) - point).length() < elbow_room) {
    fail Refusal.too_near
  }

  Spot { x: on_map.x.round().to_int_clamped(0, 400), y: on_map.y.round().to_int_clamped(0, 400) }
}

fn Drag.crosses(self, route: Route) -> Bool {
  straddles(@from, @to, route.from, route.to) and straddles(route.from, route.to, @from, @to)
}

// Whether `c` and `d` are on opposite sides of the line through `a` and `b`.
fn straddles(a: Vec2, b: Vec2, c: Vec2, d: Vec2) -> Bool {
  ((b - a).cross(c - a) > 0) != ((b - a).cross(d - a) > 0)
}

// How far off a finger can be, in the map's units.
pub fn reach_in(layout: Layout) -> F32 { reach_pixels / layout.pixels_per_unit() }

pub fn target_at(point: Vec2, plan: Plan, layout: Layout) -> Target {
  reach = reach_in(layout)
  if plan.sites.min_by(site => (layout.place(site.at) - point).length()) is some(nearest) {
    if (layout.place(nearest.at) - point).length() < reach_of(nearest, plan, layout) {
      return :site(nearest.id)
    }
  }

  if picture_or_stadium_at(point, plan, layout) is some(id) { return :site(id) }

  var found = Target.ground, least = reach
  for index, wire in plan.wires {
    distance = distance_to(Route.of(wire, plan, layout), point)
    if distance < least { (found, least) = (:wire(index), distance) }
  }

  found
}

// For a drag, a label is its site, unless another is drawn under it there.
fn drag_target(point: Vec2, label: SiteId?, plan: Plan, layout: Layout) -> Target {
  if label is some(owner) and is_on_map(owner, plan) {
    :site(
      hubs.site_at(point, plan, layout) else picture_or_stadium_at(point, plan, layout) else owner
    )
  } else {
    target_at(point, plan, layout)
  }
}

fn is_on_map(id: SiteId?, plan: Plan) -> Bool { plan.sites.any(site => site.id == id) }

fn picture_or_stadium_at(point: Vec2, plan: Plan, layout: Layout) -> SiteId? {
  for site in plan.sites {
    if site.role == :source and layout.source_picture(site).has(point) { return site.id }
    if site.role == :screen and layout.stadium(site).has(point) { return site.id }
  }

  none
}

// A site reaches less than halfway to any other, or a short link between them couldn't be tapped.
fn reach_of(site: Site, plan: Plan, layout: Layout) -> F32 {
  var reach = 3.5 + reach_in(layout)
  for other in plan.sites {
    if other.id == site.id { continue }
    reach = min(reach, 0.4 * (layout.place(other.at) - layout.place(site.at)).length())
  }

  reach
}

// The distance from the outermost lane.
fn distance_to(route: Route, point: Vec2) -> F32 {
  fraction = saturate((point - route.from).dot(route.heading()) / route.length())
  (point - route.from.mix(route.to, fraction)).length() - (route.lanes - 1) * lane_width / 2
}

// The map after this edit. It fails with a plan.Refusal if the edit isn't allowed.
pub fn Edit.applied_to(self, take plan: Plan) -> Plan {
  // This is what Show.rewire needs in order to keep every packet.
  claim if succeeds and self is :move(_, _) { link.are_same_cables(result.wires, (old plan).wires) }

  match self {
    :toggle(relay) => plan.toggle(relay)
    :widen(index) => plan.widen(index)
    :connect(from, to) => plan.connect(from, to)
    :extend(from, at) => plan.extend(from, at)
    :cut(indexes) => {
      for index in reverse indexes { plan.cut(index) }
    }
    :move(relay, to) => plan.move(relay, to)
    :refused(refusal) => fail refusal
  }

  plan
}

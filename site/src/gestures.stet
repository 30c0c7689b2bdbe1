// What a tap or a drag on the map means.
import shading { Vec2, saturate }
import ./draw/hubs
import ./draw/mosaics
import ./labels/finding { name_plate }
import ./layout { Layout }
import ./route { Route, lane_width }
import ./rules/link { SiteId }
import ./rules/plan { Plan, Refusal, Site, Spot }

// A press that strays no further than this is a tap.
const tap_pixels: F32 = 8

// However small the map is drawn, a finger can be this far off.
const reach_pixels: F32 = 14

// How near a relay may be put to another site.
const elbow_room: F32 = 11

// A wire is named by its position in the plan.
pub type Target = site(SiteId) | wire(Int) | ground

pub type Edit =
  | toggle(SiteId)
  | widen(Int)
  | connect(from: SiteId, to: SiteId)
  | extend(from: SiteId, at: Spot)
  | cut(List<Int>)
  | move(relay: SiteId, to: Spot)
  | refused(Refusal)

// A drag links if it began on a site, and is a swipe if it didn't, unless it has lifted a relay.
// The site or the relay is as it was then.
pub type Gesture = swipe | link(from: Site) | carry(relay: Site)

// A press, from where it began to where the pointer is now, in the map's units. `from_label` and
// `to_label` are the sites whose labels lie over those points. Until it `is_under_way`, letting go
// is a tap, or puts a lifted relay back.
pub type Drag {
  pub readonly gesture: Gesture,
  pub readonly from: Vec2,
  pub readonly to: Vec2,
  pub readonly is_under_way: Bool,
  from_label: SiteId? = none,
  to_label: SiteId? = none,
}
  // No other gesture turns into a swipe, which is the only one that cuts.
  claim every method { @gesture != :swipe or old @gesture == :swipe }

// A press of the pointer, which gets under way once it strays.
pub fn Drag.new(point: Vec2, plan: Plan, layout: Layout, label: SiteId? = none) -> Drag {
  // A press on a site, or on the label of one, begins on a site.
  claim if target_at(point, plan, layout) is :site(_) or is_on_map(label, plan) {
    result.gesture is :link(_)
  }

  gesture: Gesture = match drag_target(point, label, plan, layout) {
    :site(id) => :link(plan.site(id))
    else => :swipe
  }

  Drag { gesture, from: point, to: point, is_under_way: false, from_label: label, to_label: label }
}

// The keyboard has another key for a tap, and its cursor never slips. So its drags are under way
// from the start, and even the shortest step counts.
pub fn Drag.by_key(point: Vec2, plan: Plan, layout: Layout, label: SiteId? = none) -> Drag {
  claim result.gesture == Drag(point, plan, layout, label: label).gesture

  Drag { ..Drag(point, plan, layout, label: label), is_under_way: true }
}

// Lifts the relay at this point, if it's one that the learner planted.
pub fn Drag.lift_by_key(point: Vec2, plan: Plan, layout: Layout) -> Drag? {
  :site(id) = target_at(point, plan, layout) else return none
  if not plan.is_planted(id) { return none }
  Drag { gesture: :carry(plan.site(id)), from: point, to: point, is_under_way: true }
}

pub fn Drag.move_to(edit self, point: Vec2, layout: Layout, label: SiteId? = none) {
  claim @gesture == old @gesture

  (@to, @to_label) = (point, label)
  if (point - @from).length() * layout.pixels_per_unit() > tap_pixels { @is_under_way = true }
}

// A press that has been held still on a planted relay lifts it.
pub fn Drag.hold(edit self, plan: Plan) {
  if @is_under_way { return }
  @gesture = :carry(@planted_relay(plan) else return)

  // A slip of the finger before it lifted doesn't count toward dragging it.
  (@from, @from_label) = (@to, @to_label)
}

// The planted relay that was pressed, and hasn't been lifted. A press on its label doesn't count.
pub fn Drag.planted_relay(self, plan: Plan) -> Site? {
  :link(site) = @gesture else return none
  if @from_label == site.id { none } else { planted_at_its_spot(site, plan) }
}

pub fn Drag.carried(self, plan: Plan) -> Site? {
  if @gesture is :carry(relay) { planted_at_its_spot(relay, plan) } else { none }
}

fn planted_at_its_spot(earlier: Site, plan: Plan) -> Site? {
  if plan.is_planted(earlier.id) { at_its_spot(earlier, plan) } else { none }
}

// The site as it is now, unless it has gone from its spot, as a relay does at a Reset. Its number
// alone won't do, since a map from another tab may have given that to a different relay.
fn at_its_spot(earlier: Site, plan: Plan) -> Site? {
  plan.sites.first_where(site => site.id == earlier.id and site.at == earlier.at)
}

// What letting go would do.
pub fn Drag.meaning(self, plan: Plan, layout: Layout) -> Edit? {
  // A drag that began on a site cuts nothing, whatever has become of the map or the window since.
  claim if @gesture != :swipe { result is not some(:cut(_)) }

  if @is_tap() { return tap(target_at(@from, plan, layout), plan) }
  match @gesture {
    :swipe => @cut_across(plan, layout)
    :link(site) => @link_from(try at_its_spot(site, plan), plan, layout)
    :carry(_) => @set_down(try @carried(plan), plan, layout)
  }
}

pub fn Drag.is_tap(self) -> Bool { not @is_under_way and @gesture is not :carry(_) }

fn tap(target: Target, plan: Plan) -> Edit? {
  match target {
    :site(id) if plan.site(id).role is :relay(_) => :toggle(id)
    :wire(index) => :widen(index)
    else => none
  }
}

// The stadium whose name or socket this taps. A press on a mosaic only looks at its tile, even
// within a finger's reach of the socket.
pub fn Drag.tapped_stadium(self, plan: Plan, layout: Layout) -> SiteId? {
  if not @is_tap() or @meaning(plan, layout) is not none { return none }
  if mosaics.panels_of(plan, layout).any(panel => panel.rect.has(@from)) { return none }
  for screen in plan.screens() {
    is_on_socket = (layout.place(screen.at) - @from).length() < reach_of(screen, plan, layout)
    if is_on_socket or name_plate(screen, layout).has(@from) { return screen.id }
  }

  none
}

fn Drag.link_from(self, from: Site, plan: Plan, layout: Layout) -> Edit? {
  id = match drag_target(@to, @to_label, plan, layout) {
    :site(found) => found
    // A relay there would seem to be on that link, and its own link could hide under it.
    :wire(_) => return :refused(:on_a_link)
    :ground => return :extend(from.id, free_spot(@to, plan, layout) catch _ { return none })
  }

  if id == from.id { return none }

  // A link that's drawn against the flow is turned round.
  if from.role == :screen or plan.site(id).role == :source {
    :connect(id, from.id)
  } else {
    :connect(from.id, id)
  }
}

// A relay can go wherever a new one could, if it, its label and its links weren't there.
fn Drag.set_down(self, relay: Site, plan: Plan, layout: Layout) -> Edit? {
  if not @is_under_way or @to == @from { return none }
  rest = plan.without(relay.id)
  spot = match drag_target(@to, @to_label, rest, layout) {
    :site(_) => return :refused(:too_near)
    :wire(_) => return :refused(:on_a_link)
    :ground => free_spot(@to, rest, layout) catch refusal { return :refused(refusal) }
  }

  if spot == relay.at { none } else { :move(relay.id, spot) }
}

// The spot for a relay. It fails with a Refusal if that's off the map or too near another site.
fn free_spot(point: Vec2, plan: Plan, layout: Layout) -> Spot {
  on_map = layout.turn(point)
  if not (4 <= on_map.x <= layout.extent.x - 4 and 4 <= on_map.y <= layout.extent.y - 4) {
    fail Refusal.off_the_map
  }

  if plan.sites.any(site => (layout.place(site.at) - point).length() < elbow_room) {
    fail Refusal.too_near
  }

  Spot { x: on_map.x.round().to_int_clamped(0, 400), y: on_map.y.round().to_int_clamped(0, 400) }
}

fn Drag.cut_across(self, plan: Plan, layout: Layout) -> Edit? {
  var crossed = List<Int>()
  for index, wire in plan.wires {
    if @crosses(Route.of(wire, plan, layout)) { crossed.push(index) }
  }

  if crossed.is_empty() { none } else { :cut(crossed) }
}

fn Drag.crosses(self, route: Route) -> Bool {
  straddles(@from, @to, route.from, route.to) and straddles(route.from, route.to, @from, @to)
}

// Whether `c` and `d` are on opposite sides of the line through `a` and `b`.
fn straddles(a: Vec2, b: Vec2, c: Vec2, d: Vec2) -> Bool {
  ((b - a).cross(c - a) > 0) != ((b - a).cross(d - a) > 0)
}

// How far off a finger can be, in the map's units.
pub fn reach_in(layout: Layout) -> F32 { reach_pixels / layout.pixels_per_unit() }

pub fn target_at(point: Vec2, plan: Plan, layout: Layout) -> Target {
  reach = reach_in(layout)
  if plan.sites.min_by(site => (layout.place(site.at) - point).length()) is some(nearest) {
    if (layout.place(nearest.at) - point).length() < reach_of(nearest, plan, layout) {
      return :site(nearest.id)
    }
  }

  if picture_or_stadium_at(point, plan, layout) is some(id) { return :site(id) }

  var found = Target.ground, least = reach
  for index, wire in plan.wires {
    distance = distance_to(Route.of(wire, plan, layout), point)
    if distance < least { (found, least) = (:wire(index), distance) }
  }

  found
}

// For a drag, a label is its site, unless another is drawn under it there.
fn drag_target(point: Vec2, label: SiteId?, plan: Plan, layout: Layout) -> Target {
  if label is some(owner) and is_on_map(owner, plan) {
    :site(
      hubs.site_at(point, plan, layout) else picture_or_stadium_at(point, plan, layout) else owner
    )
  } else {
    target_at(point, plan, layout)
  }
}

fn is_on_map(id: SiteId?, plan: Plan) -> Bool { plan.sites.any(site => site.id == id) }

fn picture_or_stadium_at(point: Vec2, plan: Plan, layout: Layout) -> SiteId? {
  for site in plan.sites {
    if site.role == :source and layout.source_picture(site).has(point) { return site.id }
    if site.role == :screen and layout.stadium(site).has(point) { return site.id }
  }

  none
}

// A site reaches less than halfway to any other, or a short link between them couldn't be tapped.
fn reach_of(site: Site, plan: Plan, layout: Layout) -> F32 {
  var reach = 3.5 + reach_in(layout)
  for other in plan.sites {
    if other.id == site.id { continue }
    reach = min(reach, 0.4 * (layout.place(other.at) - layout.place(site.at)).length())
  }

  reach
}

// The distance from the outermost lane.
fn distance_to(route: Route, point: Vec2) -> F32 {
  fraction = saturate((point - route.from).dot(route.heading()) / route.length())
  (point - route.from.mix(route.to, fraction)).length() - (route.lanes - 1) * lane_width / 2
}

// The map after this edit. It fails with a plan.Refusal if the edit isn't allowed.
pub fn Edit.applied_to(self, take plan: Plan) -> Plan {
  // This is what Show.rewire needs in order to keep every packet.
  claim if succeeds and self is :move(_, _) { link.have_same_ends(result.wires, (old plan).wires) }

  match self {
    :toggle(relay) => plan.toggle(relay)
    :widen(index) => plan.widen(index)
    :connect(from, to) => plan.connect(from, to)
    :extend(from, at) => plan.extend(from, at)
    :cut(indexes) => {
      for index in reverse indexes { plan.cut(index) }
    }
    :move(relay, to) => plan.move(relay, to)
    :refused(refusal) => fail refusal
  }

  plan
}

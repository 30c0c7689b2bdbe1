// The path of a link across the map. It has a lane for each packet of its allowance, and the lanes
// draw together at each end.
import shading { Vec2, smoothstep }
import ./layout { Layout }
import ./rules/link { Wire }
import ./rules/plan { Plan }

pub const lane_width: F32 = 3.3

pub data Route { from: Vec2, to: Vec2, lanes: F32 = 1 }

pub fn Route.of(wire: Wire, plan: Plan, layout: Layout) -> Route {
  (from, to) = (layout.place(plan.site(wire.from).at), layout.place(plan.site(wire.to).at))
  Route { from, to, lanes: F32(wire.allowance) }
}

pub fn Route.length(self) -> F32 { (@to - @from).length() }

pub fn Route.heading(self) -> Vec2 { (@to - @from) / max(@length(), 0.001) }

// How far a lane is to one side of the straight line, at this distance along it.
pub fn Route.lane_offset(self, lane: F32, along: F32) -> F32 {
  (lane - (@lanes - 1) / 2) * lane_width * smoothstep(0, 9, min(along, @length() - along))
}

// The point that is this fraction of the way along a lane.
pub fn Route.point(self, lane: F32, fraction: F32) -> Vec2 {
  @from.mix(@to, fraction) + @heading().perpendicular() * @lane_offset(lane, fraction * @length())
}

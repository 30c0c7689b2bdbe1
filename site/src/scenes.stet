// The maps that the learner can choose from. Pictures flow from left to right in all of them.
// A wire is written as a pair of site numbers, which count through the sources, then the stadiums,
// and then the relays.
import ./rules/link { SiteId }
import ./rules/plan { Plan, Role, Site, Spot }

// `goal` is the most beats that a show may take, if the scene is a puzzle.
pub table Scene | title: Str     | goal: Int? {
  butterfly     | "Butterfly"    | none
  three_in_one  | "Three in one" | 100
  missing_key   | "Missing key"  | 100
  any_two       | "Any two"      | 100
  no_news       | "No news"      | 100
  two_rides     | "Two rides"    | 100
  open_city     | "Open city"    | none
}

pub table story(scene: Scene) -> Str {
  :butterfly    => "One narrow link serves two stadiums. Each undoes the striped beads with the picture that it already has. Point at a bead to look inside, or tap the striped relay to cause a jam."
  :three_in_one => "Each stadium lacks a different picture, and all three queue for one narrow link. Tap the relay that should blend."
  :missing_key  => "South holds a pile of blends and nothing to undo them with. Drag from a source to South, and watch its tiles come loose in pairs."
  :any_two      => "The middle relay has nothing to send. North needs Azure from it and South needs Amber. Feed it, and make one bead serve both."
  :no_news      => "Three different blends, and not one tile: the third is just the other two blended. Change what one relay is fed."
  :two_rides    => "Each stadium has one picture and lacks two, and only two links are free to carry them. Which blends would suit everyone?"
  :open_city    => "The city is yours, with all the cable that you like. Drag to open ground to plant a relay. Can you build a map where blending beats the ghost?"
}

// A way to meet a puzzle's goal.
pub data Answer { links: List<(SiteId, SiteId)> = [], blenders: List<SiteId> = [] }

pub fn Scene.plan(self) -> Plan {
  match self {
    :butterfly => two_by_two([(0, 2), (1, 3)], none)
    :missing_key => two_by_two([(0, 2)], 16)
    :three_in_one => three_in_one()
    :any_two => any_two()
    :no_news => no_news()
    :two_rides => two_rides()
    :open_city => open_city()
  }
}

pub fn Scene.answer(self) -> Answer {
  match self {
    :butterfly | :open_city => Answer {}
    :three_in_one => Answer { blenders: [6] }
    :missing_key => Answer { links: [(1, 3)] }
    :any_two => Answer { links: [(0, 6), (1, 6)], blenders: [6] }
    :no_news => Answer { links: [(1, 7)] }
    :two_rides => Answer { links: [(0, 6), (1, 6), (1, 7), (2, 7)], blenders: [6, 7] }
  }
}

// The scene's map, with its answer drawn in.
pub fn Scene.solved_plan(self) -> Plan {
  var plan = @plan()
  answer = @answer()
  for (from, to) in answer.links {
    plan.connect(from, to) catch e { panic("{e.reason}") }
  }

  for relay in answer.blenders { plan.toggle(relay) }
  plan
}

fn two_by_two(sides: List<(SiteId, SiteId)>, budget: Size?) -> Plan {
  sites = number(sources([22, 62]) + screens(128, [22, 62]) + [blender(52, 42), forwarder(102, 42)])
  Plan(sites, sides + [(0, 4), (1, 4), (4, 5), (5, 2), (5, 3)], budget)
}

fn three_in_one() -> Plan {
  sites = number(three_by_three() + [forwarder(70, 62), forwarder(134, 62)])
  sides: List<(SiteId, SiteId)> = [(0, 3), (1, 3), (0, 4), (2, 4), (1, 5), (2, 5)]
  Plan(sites, sides + [(0, 6), (1, 6), (2, 6), (6, 7), (7, 3), (7, 4), (7, 5)], 0)
}

fn any_two() -> Plan {
  relays = [forwarder(80, 22), forwarder(80, 62), forwarder(80, 102)]
  sites = number(sources([36, 88]) + screens(168, [22, 62, 102]) + relays)
  Plan(sites, [(0, 5), (1, 7), (5, 2), (5, 3), (7, 3), (7, 4), (6, 2), (6, 4)], 18)
}

// The two wires into each relay are equally long, so that the same tiles meet in all three.
fn no_news() -> Plan {
  relays = [blender(112, 42), blender(112, 82), blender(70, 62)]
  sites = number(sources([22, 62, 102]) + screens(172, [40, 84]) + relays)
  feeds: List<(SiteId, SiteId)> = [(0, 5), (1, 5), (1, 6), (2, 6), (0, 7), (2, 7)]
  Plan(sites, feeds + [(5, 3), (6, 3), (7, 3), (5, 4), (6, 4), (7, 4)], 14)
}

fn two_rides() -> Plan {
  relays = [forwarder(66, 42), forwarder(66, 82), forwarder(132, 42), forwarder(132, 82)]
  fans: List<(SiteId, SiteId)> = [(8, 3), (8, 4), (8, 5), (9, 3), (9, 4), (9, 5)]
  Plan(number(three_by_three() + relays), fans + [(0, 3), (1, 4), (2, 5), (6, 8), (7, 9)], 30)
}

fn open_city() -> Plan {
  relays = [blender(66, 42), forwarder(66, 86), forwarder(128, 50), forwarder(132, 94)]
  Plan(
    number(three_by_three() + relays),
    [(0, 3), (0, 6), (1, 6), (6, 8), (8, 3), (8, 4), (2, 7), (7, 9), (9, 5)],
    none,
  )
}

// ## Placing sites

// A site that hasn't been given its number yet.
data Placed { name: Text, role: Role, at: Spot }

fn three_by_three() -> List<Placed> { sources([22, 62, 102]) + screens(172, [22, 62, 102]) }

fn sources(heights: [Int]) -> List<Placed> {
  names = ["Amber", "Azure", "Rose"]
  List.filled_by(heights.size, k => Placed {
    name: names[k],
    role: :source,
    at: Spot { x: 27, y: heights[k] },
  })
}

fn screens(x: Int, heights: [Int]) -> List<Placed> {
  names: List<Text> = if heights.size == 2 {
    ["North", "South"]
  } else {
    ["North", "Central", "South"]
  }

  List.filled_by(heights.size, k => Placed {
    name: names[k],
    role: :screen,
    at: Spot { x, y: heights[k] },
  })
}

fn forwarder(x: Int, y: Int) -> Placed {
  Placed { name: "Relay", role: :relay(:forward), at: Spot { x, y } }
}

fn blender(x: Int, y: Int) -> Placed { Placed { ..forwarder(x, y), role: :relay(:blend) } }

// Numbers the sites in order, and adds a count to each relay's name.
fn number(placed: [Placed]) -> List<Site> {
  List.filled_by(placed.size, id => {
    Placed { name, role, at } = placed[id]
    relays_so_far = placed[..id + 1].count(site => site.role is :relay(_))
    Site { id, name: if role is :relay(_) { "{name} {relays_so_far}" } else { name }, role, at }
  })
}

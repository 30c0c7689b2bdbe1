// Keeps each scene's map in the browser, whose tabs share them.
import storage
import ./player
import ./rules/drawing { Drawing }
import ./rules/maps { Maps }
import ./rules/plan { Plan }
import ./scenes { Scene }

// A scene's map, and whether it came from Show me, however it has been edited since.
pub data Attempt { plan: Plan, is_shown: Bool = false }

pub fn Attempt.is_like(self, other: Attempt) -> Bool {
  @is_shown == other.is_shown and Drawing.of(@plan) == Drawing.of(other.plan)
}

live saved = storage.slot("maps", Maps {}, on.outside_change: player.follow_other_tab())

// The scene's map, as the learner left it.
pub fn kept(wanted: Scene) -> Attempt {
  var plan = wanted.plan()
  if @saved.value.drawings.get(wanted.name) is some(drawing) {
    plan = drawing.on(plan) else return Attempt { plan: wanted.plan() }
  }

  Attempt { plan, is_shown: @saved.value.shown.has(wanted.name) }
}

pub fn keep(owner: Scene, attempt: Attempt) {
  drawing = Drawing.of(attempt.plan)
  changed = if drawing == Drawing.of(owner.plan()) { none } else { some(drawing) }
  @saved.change(it => it.put(owner.name, changed, attempt.is_shown))
}

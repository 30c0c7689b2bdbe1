// Awards the puzzles' stars, and keeps them in the browser.
import storage
import widgets/toasts
import ./player
import ./rules/plan { Plan }
import ./rules/race { Forecast }
import ./rules/star { Solved }
import ./scenes { Scene }

live solved = storage.slot("solved", Solved {})

pub fn is_solved(puzzle: Scene) -> Bool { @solved.value.names.has(puzzle.name) }

pub fn award(puzzle: Scene, plan: Plan) {
  // The map is the learner's own, and meets the goal where plain forwarding doesn't.
  proved require not player.is_shown and star.standing(puzzle.goal, Forecast.of(plan)) == :solved

  toasts.show("Solved! This map meets the goal.", kind: :success)
  name: Text = puzzle.name
  @solved.change(it => it.add(name))
}

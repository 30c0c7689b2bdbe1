// Reset and Show me, which replace a whole map, and the Undo that they offer.
import widgets/toasts
import ./player
import ./rules/drawing { Drawing }
import ./saved_maps { Attempt, keep, kept }
import ./scenes { Scene }

const undo_time = 20s

pub fn reset() {
  replace_map(player.scene, Attempt { plan: player.scene.plan() })
}

pub fn show_answer() { replace_map(player.scene, answer_to(player.scene)) }

fn answer_to(puzzle: Scene) -> Attempt { Attempt { plan: puzzle.solved_plan(), is_shown: true } }

// The learner may have drawn more, or gone to another scene, by the time that Undo is pressed.
action replace_map(owner: Scene, attempt: Attempt) {
  overlap if running

  var wanted = copy attempt
  loop {
    replaced = kept(owner)
    keep(owner, wanted)
    if owner == player.scene { player.start_on(wanted) }
    is_bare = Drawing.of(replaced.plan) == Drawing.of(owner.plan())
    if is_bare or replaced.is_like(wanted) or replaced.is_like(answer_to(owner)) { return }
    notice = "Your map in {owner.title} was replaced."
    if not await toasts.show_with_button(notice, "Undo", duration: undo_time) { return }
    wanted = replaced
  }
}

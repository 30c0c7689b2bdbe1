// What a puzzle's star takes, and the stars that have been earned.
import json { Json }
import ./race { Forecast }

// How a map does against its puzzle's goal.
pub type Standing = unmet | needs_blending | solved

// `goal` is the most beats that a show may take, and is none if the scene isn't a puzzle.
pub fn standing(goal: Int?, forecast: Forecast) -> Standing {
  claim (result == :unmet)
    == not (goal is some(most) and forecast.coded is some(beats) and beats <= most)
  claim (result == :needs_blending)
    == (result != :unmet and goal is some(most) and forecast.ghost is some(beats) and beats <= most)

  // A map is never solved unless blending makes it faster.
  claim if result == :solved {
    forecast.coded is some(beats) and (forecast.ghost else beats + 1) > beats
  }

  if not meets(goal, forecast.coded) { return :unmet }
  if meets(goal, forecast.ghost) { :needs_blending } else { :solved }
}

fn meets(goal: Int?, beats: Int?) -> Bool {
  (some(most), some(needed)) = (goal, beats) else return false
  needed <= most
}

// The names of the puzzles that the learner has solved.
pub data Solved { names: List<Text> = [] }
pub Solved is Json

pub fn Solved.add(edit self, name: Text) {
  // That star is gained, and no other is gained or lost.
  claim every other: Text {
    @names.has(other) == (other == name or (old @names).has(other))
  }

  if not @names.has(name) { @names.push(copy name) }
}

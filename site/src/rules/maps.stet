// All of the learner's maps, as they're kept between visits.
import json { Json }
import ./drawing { Drawing }

// The maps that the learner has changed, by their scenes' names, and the scenes whose maps came
// from Show me. They share a slot so that neither is ever saved without the other.
pub data Maps { drawings: Map<Text, Drawing> = Map(), shown: Set<Text> = Set() }
pub Maps is Json

// `drawing` is none for the scene's own map.
pub fn Maps.put(edit self, name: Str, drawing: Drawing?, is_shown: Bool) {
  claim @drawings.get(name) == drawing and @shown.has(name) == is_shown

  // No other scene's map is lost, or changes hands.
  claim every other: Text {
    other == name
      or (@drawings.get(other) == (old @drawings).get(other)
        and @shown.has(other) == (old @shown).has(other))
  }

  if drawing is some(drawn) {
    @drawings[name] = copy drawn
  } else {
    _ = @drawings.swap_remove(name)
  }

  if is_shown { _ = @shown.add(name) } else { _ = @shown.swap_remove(name) }
}

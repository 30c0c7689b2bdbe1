import shading { vec2 }
import ./scenes { Scene }

fn inspected(scene: Scene, beats: Int, point: Vec2) -> Equation? {
  var show = Show(scene.plan())
  show.skip(beats)
  equation_at(point, show, Layout(show.plan, vec2(1280, 640)))
}

fn names(equation: Equation) -> List<Text> {
  (equation.terms + [equation.total]).map(term => term.name)
}

fn adds_up(equation: Equation) -> Bool {
  var sum = bits.zero
  for term in equation.terms { sum = sum.xor(term.bits else return false) }
  equation.total.bits == sum
}

// The first blend enters the narrow link in beat 6, and this is that link's fourth stretch.
test "a blend on a link is the exclusive-or of the tiles that it names" {
  expect inspected(:butterfly, 8, vec2(77, 42)) is none
  blend = inspected(:butterfly, 9, vec2(77, 42)) else panic("there's no packet")
  expect names(blend) == ["Amber 1", "Azure 1", "blend"] and adds_up(blend)
}

test "a screen's tile says how it was solved" {
  undone = inspected(:butterfly, 30, vec2(152, 9)) else panic("there's no tile")
  expect names(undone) == ["blend", "Amber 1", "Azure 1"] and adds_up(undone)
  expect undone.caption == "North worked this tile out."
  expect inspected(:butterfly, 30, vec2(135, 9))?.caption == "This tile came by itself."
  expect inspected(:butterfly, 30, vec2(137, 9))?.caption
    == "No packet with this tile has reached North."
}

test "the lens doesn't give away a tile that's still in a knot" {
  knot = inspected(:missing_key, 30, vec2(152, 49)) else panic("there's no tile")
  expect knot.caption == "South can't undo this blend yet."
  expect knot.terms[1].bits is none and knot.total.bits is none
}

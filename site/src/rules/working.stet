// Shows a screen's working. The solver says which tiles are solved, often several at once. This
// puts them in an order that a learner can follow, in which each rests only on earlier ones.
import ./bits { BitIndex, Bits, zero }
import ./packet { Packet, TileId }

// Blending the `clues` together leaves this tile, and otherwise only tiles that are solved already.
pub data Step { tile: TileId, clues: List<Packet> }

// The blend of some clues. `picks` says which, and `unknown` has the unsolved tiles that it leaves.
data Row { unknown: Bits, picks: Bits }

fn Row.blend(self, other: Row) -> Row {
  Row { unknown: @unknown.xor(other.unknown), picks: @picks.xor(other.picks) }
}

// A way to solve one more tile, if there is one. It uses a single packet if that's enough.
pub fn next_step(held: [Packet], solved: Bits) -> Step? {
  simplest_first = held
    .filter(clue => clue.label.without(solved) != zero)
    .sorted_by(clue => (clue.label.without(solved).count(), clue.label.count()))

  // Each row is filed under a tile that no other row has.
  var rows = Map<BitIndex, Row>(), used = List<Packet>()
  for clue in simplest_first {
    var row = Row { unknown: clue.label.without(solved), picks: bits.only(used.size) }
    for pivot, earlier in rows {
      if row.unknown.has(pivot) { row = row.blend(earlier) }
    }

    new_pivot = row.unknown.first() else continue
    for _, edit earlier in rows {
      if earlier.unknown.has(new_pivot) { earlier = earlier.blend(row) }
    }

    rows[new_pivot] = row
    used.push(clue)
    for tile, found in rows {
      if found.unknown.count() == 1 { return Step { tile, clues: picked(used, found.picks) } }
    }
  }

  none
}

fn picked(packets: [Packet], picks: Bits) -> List<Packet> {
  var chosen = List<Packet>()
  for at, clue in packets {
    if picks.has(at) { chosen.push(clue) }
  }

  chosen
}

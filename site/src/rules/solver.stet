// Solving for tiles by elimination, one packet at a time.
//
// The solver keeps an equation for every tile:
//
//     tile = its known bits ⊕ the tiles that it awaits
//
// At first a tile knows nothing and awaits itself. Each useful packet says what one awaited tile is
// in terms of the others, and that is put into every equation at once. A tile is solved when it
// awaits nothing.
import ./algebra { all_spent, equations_hold, is_in_doubt, is_update }
import ./bits { BitIndex, Bits, zero }
import ./packet { Packet, TileId, Tiles, all_fit, tile_count, xor_of }

// `held` is every packet that has arrived, useful or not, and `rank` counts those that were news.
pub type Solver {
  pub readonly held: List<Packet>,
  pub readonly rank: Int = 0,
  known: Tiles,
  awaited: Tiles,
}
  // The equations are true of any tiles that the packets could have been made from.
  claim every tiles: Tiles {
    if all_fit(@held, tiles) { equations_hold(@known, @awaited, tiles) }
  }
  // No packet has anything left to say.
  claim all_spent(@held, @awaited)
  // Each packet that was news has bound one tile.
  claim algebra.awaits_only_free(@awaited)
  claim @rank == algebra.count_bound(@awaited, tile_count) and @rank <= @held.size

pub fn Solver.new() -> Solver {
  claim result.held.is_empty()

  awaited: Tiles = List.filled_by(tile_count, tile => bits.only(tile))
  known: Tiles = List.filled(tile_count, zero)
  prove every tiles: Tiles { equations_hold(known, awaited, tiles) } by {
    algebra.holds_at_first(known, awaited, tiles)
  }

  proof algebra.none_bound_at_first(awaited, tile_count)
  Solver { held: [], known, awaited }
}

// The tile's bits, if the packets determine them.
pub fn Solver.tile(self, tile: TileId) -> Bits? {
  // Never earlier: whatever tiles the packets were made from, this one is as shown.
  claim if result is some(shown) {
    every tiles: Tiles {
      if all_fit(@held, tiles) { tiles[tile] == shown }
    }
  }

  // As soon as: while it's hidden, the same packets could have come from a different tile.
  claim if result is none {
    every tiles: Tiles {
      if all_fit(@held, tiles) { is_in_doubt(@held, tile, tiles[tile]) }
    }
  }

  if @awaited[tile].first() is some(free) {
    prove every tiles: Tiles {
      if all_fit(@held, tiles) { is_in_doubt(@held, tile, tiles[tile]) }
    } by {
      algebra.has_rival(@held, @awaited, tiles, tile, free)
    }

    return none
  }

  prove every tiles: Tiles { xor_of(zero, tiles, tile_count) == zero }

  @known[tile]
}

// Whether the packets already give this one, so that it would be no news.
pub fn Solver.can_work_out(self, clue: Packet) -> Bool { combine(clue.label, @awaited) == zero }

// Whether the packets give the blend of these two tiles, so that either would give the other.
pub fn Solver.are_tied(self, one: TileId, other: TileId) -> Bool {
  @awaited[one] == @awaited[other]
}

// Takes in a packet. Returns false if it was no news, because the others already implied it.
pub fn Solver.learn(edit self, clue: Packet) -> Bool {
  claim @held == old @held + [clue]
  claim result == not (old self).can_work_out(clue) and @rank == old @rank + Int(result)

  // What's left of the clue once the equations are put into it.
  label = combine(clue.label, @awaited)
  @held.push(clue)
  pivot = label.first() else return false
  rest = Packet { label, body: clue.body.xor(combine(clue.label, @known)) }

  spec (known_before, awaited_before) = (@known, @awaited)
  eliminate(edit @known, edit @awaited, pivot, rest)
  @rank += 1

  proof algebra.binds_one(clue.label, awaited_before, @awaited, pivot)
  proof algebra.stay_spent(old @held, clue, awaited_before, @awaited, pivot)
  prove every tiles: Tiles {
    if all_fit(@held, tiles) { equations_hold(@known, @awaited, tiles) }
  } by {
    algebra.rest_fits(clue, known_before, awaited_before, tiles)
    algebra.still_hold(known_before, awaited_before, @known, @awaited, pivot, rest, tiles)
  }

  true
}

fn combine(label: Bits, blocks: Tiles) -> Bits {
  claim result == xor_of(label, blocks, tile_count)

  var sum = zero
  for tile in 0..tile_count {
    if label.has(tile) { sum = sum.xor(blocks[tile]) }
  }

  sum
}

// Adds the packet to each equation that awaits the pivot, which then no longer does.
fn eliminate(edit known: Tiles, edit awaited: Tiles, pivot: BitIndex, rest: Packet) {
  claim is_update(old known, known, old awaited, pivot, rest.body)
  claim is_update(old awaited, awaited, old awaited, pivot, rest.label)

  for tile in 0..tile_count {
    if awaited[tile].has(pivot) {
      known[tile] = known[tile].xor(rest.body)
      awaited[tile] = awaited[tile].xor(rest.label)
    }
  }
}

pub spec fn Solver.count_shown(self) -> Int {
  range_list(0, tile_count).count(tile => @tile(tile) is not none)
}

// Of `total` tiles, it shows no more than it has clues, and all once it has a clue for each.
pub proof fn each_tile_takes_a_clue(solver: Solver, tiles: Tiles, total: Int) {
  require 0 <= total <= tile_count and packet.are_from_first(solver.held, total, tiles)
  claim solver.count_shown() <= solver.rank <= total
  claim if solver.rank == total { solver.count_shown() == total }

  prove every tile in 0..tile_count {
    every unsent in 0..tile_count {
      unsent < total or solver.awaited[tile].has(unsent) == (tile == unsent)
    }
  } by {
    algebra.unsent_is_untouched(solver.known, solver.awaited, tiles, total, tile, unsent)
  }

  algebra.solved_are_bound(solver.awaited, total)
  prove solver.count_shown() == algebra.count_solved(solver.awaited, tile_count)
}

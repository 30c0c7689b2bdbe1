// The linear algebra behind the solver's claims. Nothing in this file runs.
import ./bits { BitIndex, Bits, zero }
import ./packet { Packet, TileId, Tiles, all_fit, tile_count, xor_of }

// Each tile is its known bits, blended with the tiles that it awaits.
pub spec fn equations_hold(known: Tiles, awaited: Tiles, tiles: Tiles) -> Bool {
  every tile in 0..tile_count {
    tiles[tile] == known[tile].xor(xor_of(awaited[tile], tiles, tile_count))
  }
}

// Once the equations are put into any of these packets, it awaits nothing.
pub spec fn all_spent(packets: [Packet], awaited: Tiles) -> Bool {
  every clue in packets { xor_of(clue.label, awaited, tile_count) == zero }
}

// The packets could all have been made from tiles in which this one isn't `guess`.
pub spec fn is_in_doubt(packets: [Packet], tile: TileId, guess: Bits) -> Bool {
  any rival: Tiles { all_fit(packets, rival) and rival[tile] != guess }
}

// `after` is `before`, with `change` added for each tile that awaits the pivot.
pub spec fn is_update(
  before: Tiles,
  after: Tiles,
  awaited: Tiles,
  pivot: BitIndex,
  change: Bits,
) -> Bool {
  every tile in 0..tile_count {
    after[tile] == if awaited[tile].has(pivot) { before[tile].xor(change) } else { before[tile] }
  }
}

pub proof fn holds_at_first(known: Tiles, awaited: Tiles, tiles: Tiles) {
  require every tile in 0..tile_count { known[tile] == zero and awaited[tile] == bits.only(tile) }
  claim equations_hold(known, awaited, tiles)

  prove every tile in 0..tile_count { xor_of(awaited[tile], tiles, tile_count) == tiles[tile] } by {
    packet.xor_of_one(tile, tiles, tile_count)
  }
}

// An update changes a blend of the blocks just as it would change a single one.
pub proof fn update_spreads(
  label: Bits,
  before: Tiles,
  after: Tiles,
  awaited: Tiles,
  pivot: BitIndex,
  change: Bits,
  count: Int,
) {
  require is_update(before, after, awaited, pivot, change)
  claim xor_of(label, after, count)
    == if xor_of(label, awaited, count).has(pivot) {
      xor_of(label, before, count).xor(change)
    } else {
      xor_of(label, before, count)
    }

  if 0 < count <= tile_count {
    update_spreads(label, before, after, awaited, pivot, change, count - 1)
    bits.xor_flips(xor_of(label, awaited, count - 1), awaited[count - 1], pivot)
    bits.xor_regroups(xor_of(label, before, count - 1), before[count - 1], change)
  }
}

// The equations can be put into any blend of the tiles.
proof fn substitute(label: Bits, known: Tiles, awaited: Tiles, tiles: Tiles, count: Int) {
  require equations_hold(known, awaited, tiles)
  claim xor_of(label, tiles, count)
    == xor_of(label, known, count).xor(xor_of(xor_of(label, awaited, count), tiles, tile_count))

  packet.xor_of_none(tiles, tile_count)
  if 0 < count <= tile_count {
    substitute(label, known, awaited, tiles, count - 1)
    packet.xor_of_both(xor_of(label, awaited, count - 1), awaited[count - 1], tiles, tile_count)
    bits.xor_pairs_up(
      xor_of(label, known, count - 1),
      xor_of(xor_of(label, awaited, count - 1), tiles, tile_count),
      known[count - 1],
      xor_of(awaited[count - 1], tiles, tile_count),
    )
  }
}

pub proof fn rest_fits(clue: Packet, known: Tiles, awaited: Tiles, tiles: Tiles) {
  require equations_hold(known, awaited, tiles) and clue.fits(tiles)
  claim clue.body.xor(xor_of(clue.label, known, tile_count))
    == xor_of(xor_of(clue.label, awaited, tile_count), tiles, tile_count)

  substitute(clue.label, known, awaited, tiles, tile_count)
}

// Adding a true packet to both sides of an equation keeps it true.
pub proof fn still_hold(
  known: Tiles,
  awaited: Tiles,
  new_known: Tiles,
  new_awaited: Tiles,
  pivot: BitIndex,
  rest: Packet,
  tiles: Tiles,
) {
  require equations_hold(known, awaited, tiles) and rest.fits(tiles)
  require is_update(known, new_known, awaited, pivot, rest.body)
  require is_update(awaited, new_awaited, awaited, pivot, rest.label)
  claim equations_hold(new_known, new_awaited, tiles)

  prove every tile in 0..tile_count {
    tiles[tile] == new_known[tile].xor(xor_of(new_awaited[tile], tiles, tile_count))
  } by {
    packet.xor_of_both(awaited[tile], rest.label, tiles, tile_count)
    bits.xor_regroups(known[tile], xor_of(awaited[tile], tiles, tile_count), rest.body)
  }
}

// Eliminating a pivot uses up the new clue, and doesn't revive the earlier ones.
pub proof fn stay_spent(
  held: [Packet],
  clue: Packet,
  before: Tiles,
  after: Tiles,
  pivot: BitIndex,
) {
  rest = xor_of(clue.label, before, tile_count)

  require all_spent(held, before) and rest.has(pivot)
  require is_update(before, after, before, pivot, rest)

  claim all_spent(held, after) and xor_of(clue.label, after, tile_count) == zero

  update_spreads(clue.label, before, after, before, pivot, rest, tile_count)
  prove not zero.has(pivot)
  prove every earlier in held { xor_of(earlier.label, after, tile_count) == zero } by {
    update_spreads(earlier.label, before, after, before, pivot, rest, tile_count)
  }
}

// Flipping a bit in every tile that awaits `free` changes none of the packets.
pub proof fn has_rival(held: [Packet], awaited: Tiles, tiles: Tiles, tile: TileId, free: BitIndex) {
  require all_fit(held, tiles) and awaited[tile].has(free)
  require all_spent(held, awaited)
  claim is_in_doubt(held, tile, tiles[tile])

  flip = Bits { words: [1; 8] }
  rival: Tiles = range_list(0, tile_count)
    .map(at => if awaited[at].has(free) { tiles[at].xor(flip) } else { tiles[at] })
  prove not zero.has(free)
  prove every clue in held { clue.fits(rival) } by {
    update_spreads(clue.label, tiles, rival, awaited, free, flip, tile_count)
  }

  prove all_fit(held, rival) and rival[tile] != tiles[tile]
}

// With no packets, any tile could be anything.
pub proof fn starts_in_doubt(tiles: Tiles, tile: TileId) {
  claim is_in_doubt([], tile, tiles[tile])

  rival: Tiles = tiles.map(block => block.xor(Bits { words: [1; 8] }))
  prove all_fit([], rival) and rival[tile] != tiles[tile]
}

// ## Counting clues
//
// A tile is *free* while it awaits itself. Each clue that's news binds one free tile.

pub spec fn awaits_only_free(awaited: Tiles) -> Bool {
  every tile in 0..tile_count {
    every other in 0..256 {
      if awaited[tile].has(other) { other < tile_count and awaited[other] == bits.only(other) }
    }
  }
}

// How many of the first `count` tiles aren't free.
pub spec fn count_bound(awaited: Tiles, count: Int) -> Int {
  if not 0 < count <= tile_count { return 0 }
  count_bound(awaited, count - 1) + (if awaited[count - 1].has(count - 1) { 0 } else { 1 })
}

pub proof fn none_bound_at_first(awaited: Tiles, count: Int) {
  require every tile in 0..tile_count { awaited[tile] == bits.only(tile) }
  claim count_bound(awaited, count) == 0

  if count > 0 { none_bound_at_first(awaited, count - 1) }
}

proof fn blend_awaits_free(label: Bits, awaited: Tiles, other: BitIndex, count: Int) {
  require awaits_only_free(awaited)
  claim if xor_of(label, awaited, count).has(other) {
    other < tile_count and awaited[other] == bits.only(other)
  }

  if 0 < count <= tile_count {
    blend_awaits_free(label, awaited, other, count - 1)
    bits.xor_flips(xor_of(label, awaited, count - 1), awaited[count - 1], other)
  }
}

// Eliminating a pivot binds that tile, and no other.
pub proof fn binds_one(label: Bits, before: Tiles, after: Tiles, pivot: BitIndex) {
  rest = xor_of(label, before, tile_count)

  require awaits_only_free(before) and rest.has(pivot)
  require is_update(before, after, before, pivot, rest)

  claim awaits_only_free(after)
  claim count_bound(after, tile_count) == count_bound(before, tile_count) + 1

  blend_awaits_free(label, before, pivot, tile_count)
  prove every tile in 0..tile_count {
    every other in 0..256 {
      if after[tile].has(other) { other < tile_count and after[other] == bits.only(other) }
    }
  } by {
    bits.xor_flips(before[tile], rest, other)
  }

  prove every tile in 0..tile_count {
    after[tile].has(tile) == (tile != pivot and before[tile].has(tile))
  } by {
    bits.xor_flips(before[tile], rest, tile)
  }

  one_more_bound(before, after, pivot, tile_count)
}

proof fn one_more_bound(before: Tiles, after: Tiles, pivot: TileId, count: Int) {
  require count <= tile_count and before[pivot].has(pivot)
  require every tile in 0..tile_count {
    after[tile].has(tile) == (tile != pivot and before[tile].has(tile))
  }

  claim count_bound(after, count)
    == count_bound(before, count) + (if pivot < count { 1 } else { 0 })

  if count > 0 { one_more_bound(before, after, pivot, count - 1) }
}

// The tiles from `total` on are free, and no other tile awaits them.
pub spec fn are_untouched_from(awaited: Tiles, total: Int) -> Bool {
  every tile in 0..tile_count {
    every unsent in 0..tile_count {
      unsent < total or awaited[tile].has(unsent) == (tile == unsent)
    }
  }
}

// If the equations hold whatever one tile is, then only that tile's own equation has it.
pub proof fn unsent_is_untouched(
  known: Tiles,
  awaited: Tiles,
  tiles: Tiles,
  total: Int,
  tile: TileId,
  unsent: TileId,
) {
  require every rival: Tiles {
    if packet.begin_alike(rival, tiles, total) { equations_hold(known, awaited, rival) }
  }

  claim unsent < total or awaited[tile].has(unsent) == (tile == unsent)

  if unsent >= total {
    flip = Bits { words: [1; 8] }
    rival: Tiles = tiles.with_item_at(unsent, tiles[unsent].xor(flip))
    flip_spreads(awaited[tile], tiles, rival, unsent, flip, tile_count)
    (before, after) =
      (xor_of(awaited[tile], tiles, tile_count), xor_of(awaited[tile], rival, tile_count))
    bits.xor_regroups(known[tile], before, flip)
    prove tiles[tile].xor(flip) != tiles[tile]

    // The tile's equation holds either way, so it changes just if it awaits the flipped one.
    prove tiles[tile] == known[tile].xor(before) and rival[tile] == known[tile].xor(after)
  }
}

proof fn flip_spreads(
  label: Bits,
  tiles: Tiles,
  rival: Tiles,
  flipped: TileId,
  flip: Bits,
  count: Int,
) {
  require count <= tile_count and rival == tiles.with_item_at(flipped, tiles[flipped].xor(flip))
  claim xor_of(label, rival, count)
    == if flipped < count and label.has(flipped) {
      xor_of(label, tiles, count).xor(flip)
    } else {
      xor_of(label, tiles, count)
    }

  if count > 0 {
    flip_spreads(label, tiles, rival, flipped, flip, count - 1)
    bits.xor_regroups(xor_of(label, tiles, count - 1), tiles[count - 1], flip)
  }
}

pub spec fn count_solved(awaited: Tiles, count: Int) -> Int {
  range_list(0, count).count(tile => awaited.get(tile) == zero)
}

// A solved tile is bound, and once every tile is bound, none has anything left to await.
pub proof fn solved_are_bound(awaited: Tiles, total: Int) {
  require 0 <= total <= tile_count
    and awaits_only_free(awaited)
    and are_untouched_from(awaited, total)
  claim count_solved(awaited, tile_count) <= count_bound(awaited, tile_count) <= total
  claim if count_bound(awaited, tile_count) == total { count_solved(awaited, tile_count) == total }

  counts_so_far(awaited, total, tile_count)
  if count_bound(awaited, tile_count) == total {
    prove every tile in 0..total { awaited[tile] == zero } by {
      if awaited[tile].first() is some(free) { prove free < tile_count and awaited[free].has(free) }
    }
  }
}

proof fn counts_so_far(awaited: Tiles, total: Int, count: Int) {
  sent = min(total, count)

  require 0 <= total <= tile_count
    and 0 <= count <= tile_count
    and are_untouched_from(awaited, total)

  claim count_solved(awaited, count) <= count_bound(awaited, count) <= sent
  claim if count_bound(awaited, count) == sent {
    every tile in 0..sent { not awaited[tile].has(tile) }
  }

  claim if every tile in 0..sent { awaited[tile] == zero } { count_solved(awaited, count) == sent }

  if count > 0 { counts_so_far(awaited, total, count - 1) }
}

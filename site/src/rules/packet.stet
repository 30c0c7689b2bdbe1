// Tiles, and the packets that carry them alone or blended.
import ./bits { Bits, zero }

// A map has a picture for each of its sources, which may be fewer than this.
pub const most_pictures = 3
pub const tiles_per_picture = 64
pub const tile_count = most_pictures * tiles_per_picture

pub type PictureId = Int where 0 <= it < most_pictures

// Tiles are numbered through all of the pictures, one picture after another.
pub type TileId = Int where 0 <= it < tile_count

// A block of bits for each tile.
pub type Tiles = List<Bits> where it.size == tile_count

// `label` has a bit for each tile that went into the packet, and `body` is their exclusive-or.
pub data Packet { label: Bits, body: Bits }

pub fn tile_id(picture: PictureId, place: Int) -> TileId { picture * tiles_per_picture + place }

pub fn picture_of(tile: TileId) -> PictureId { tile / tiles_per_picture }

pub fn Packet.plain(tile: TileId, tiles: Tiles) -> Packet {
  claim result.fits(tiles) and result.is_plain_tile(tile)

  proof xor_of_one(tile, tiles, tile_count)
  Packet { label: bits.only(tile), body: tiles[tile] }
}

pub fn Packet.blend(self, other: Packet) -> Packet {
  Packet { label: @label.xor(other.label), body: @body.xor(other.body) }
}

pub fn blend_all(packets: [Packet]) -> Packet {
  var sum = Packet { label: zero, body: zero }
  for other in packets { sum = sum.blend(other) }
  sum
}

// The tiles that went into the packet, from the lowest.
pub fn Packet.tiles(self) -> List<TileId> {
  var found = List<TileId>()
  for tile in 0..tile_count {
    if @label.has(tile) { found.push(tile) }
  }

  found
}

// Each picture has two words of a label.
pub fn Packet.has_picture(self, picture: PictureId) -> Bool {
  (@label.words[2 * picture] | @label.words[2 * picture + 1]) != 0
}

// Whether some picture has a tile in both packets.
pub fn Packet.shares_picture(self, other: Packet) -> Bool {
  for picture in 0..most_pictures {
    if @has_picture(picture) and other.has_picture(picture) { return true }
  }

  false
}

// ## What a packet means

// Whether the packet could have been made from these tiles.
pub spec fn Packet.fits(self, tiles: Tiles) -> Bool { @body == xor_of(@label, tiles, tile_count) }

// The packet has this tile and no other.
pub spec fn Packet.is_plain_tile(self, tile: Int) -> Bool {
  0 <= tile < tile_count and @label == bits.only(tile)
}

// None of the packets is a blend.
pub spec fn all_plain(packets: [Packet]) -> Bool {
  every packet in packets {
    any tile in 0..tile_count { packet.is_plain_tile(tile) }
  }
}

pub spec fn all_fit(packets: [Packet], tiles: Tiles) -> Bool {
  every packet in packets { packet.fits(tiles) }
}

// The packets were made from just the first `total` of these tiles: they'd be the same whatever the
// rest were.
pub spec fn are_from_first(packets: [Packet], total: Int, tiles: Tiles) -> Bool {
  every rival: Tiles {
    if begin_alike(rival, tiles, total) { all_fit(packets, rival) }
  }
}

pub spec fn begin_alike(a: Tiles, b: Tiles, total: Int) -> Bool {
  every tile in 0..tile_count { tile >= total or a[tile] == b[tile] }
}

// The exclusive-or of the blocks that the label names, among the first `count`.
pub spec fn xor_of(label: Bits, blocks: Tiles, count: Int) -> Bits {
  if not 0 < count <= tile_count { return zero }
  earlier = xor_of(label, blocks, count - 1)
  if label.has(count - 1) { earlier.xor(blocks[count - 1]) } else { earlier }
}

pub proof fn xor_of_one(tile: TileId, blocks: Tiles, count: Int) {
  require 0 <= count <= tile_count
  claim xor_of(bits.only(tile), blocks, count) == if tile < count { blocks[tile] } else { zero }

  if count > 0 { xor_of_one(tile, blocks, count - 1) }
}

pub proof fn xor_of_none(blocks: Tiles, count: Int) {
  claim xor_of(zero, blocks, count) == zero

  if count > 0 { xor_of_none(blocks, count - 1) }
}

pub proof fn xor_of_both(a: Bits, b: Bits, blocks: Tiles, count: Int) {
  claim xor_of(a.xor(b), blocks, count) == xor_of(a, blocks, count).xor(xor_of(b, blocks, count))

  if 0 < count <= tile_count {
    xor_of_both(a, b, blocks, count - 1)
    bits.xor_flips(a, b, count - 1)
    bits.xor_regroups(xor_of(a, blocks, count - 1), xor_of(b, blocks, count - 1), blocks[count - 1])
  }
}

pub proof fn blend_fits(a: Packet, b: Packet, tiles: Tiles) {
  require a.fits(tiles) and b.fits(tiles)
  claim a.blend(b).fits(tiles)

  xor_of_both(a.label, b.label, tiles, tile_count)
}

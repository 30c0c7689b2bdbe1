// Tiles and packets for the other tests to use.
import ./bits { Bits }
import ./packet { Packet, TileId, Tiles, tile_count }

// No two of these tiles are alike.
pub fn sample_tiles() -> Tiles {
  List.filled_by(tile_count, tile => Bits { words: [u32(tile + 1) *% 2_654_435_761; 8] })
}

pub fn blend_of(chosen: [TileId]) -> Packet {
  tiles = sample_tiles()
  packet.blend_all(chosen.map(tile => Packet.plain(tile, tiles)))
}

// Paints each show's pictures, and cuts them into tiles. A tile is eight rows of eight pixels, with
// a row in each word and the leftmost pixel in its lowest four bits.
import shading { Vec2, vec2 }
import ../rules/bits { Bits }
import ../rules/packet { PictureId, TileId, Tiles, tiles_per_picture }
import ./amber
import ./azure
import ./paint { Ink, picture_pixels }
import ./rose

pub const tiles_across = 8
pub const tile_pixels = 8

// The pictures for the show with this number.
pub fn tiles_for(show: Size) -> Tiles { List.filled_by(packet.tile_count, tile => cut(tile, show)) }

// The tile's column and row. Sources send their tiles in order, and this scatters that order as a
// dither does, so that a mosaic sharpens all over at once.
pub fn cell_of(tile: TileId) -> (Int, Int) {
  place = tile % tiles_per_picture
  (coarse, middle, fine) = (quarter(place % 4), quarter(place / 4 % 4), quarter(place / 16))
  (coarse.0 * 4 + middle.0 * 2 + fine.0, coarse.1 * 4 + middle.1 * 2 + fine.1)
}

// The column and row of each quarter of a square, in the order that they're filled.
table quarter(turn: Int) -> (Int, Int) {
  0    => (0, 0)
  1    => (1, 1)
  2    => (1, 0)
  else => (0, 1)
}

// The number of the tile's cell, counting along each row in turn.
pub fn cell_index(tile: TileId) -> Int {
  claim 0 <= result < tiles_per_picture

  (column, row) = cell_of(tile)
  row * tiles_across + column
}

// No two tiles of a picture share a cell, so its 64 tiles cover all 64.
pub proof fn cells_differ(a: TileId, b: TileId) {
  claim if packet.picture_of(a) == packet.picture_of(b) and a != b {
    cell_index(a) != cell_index(b)
  }
}

// The number of the ink in this column and row of a tile.
pub fn ink_at(tile: Bits, x: Int, y: Int) -> Int { Int((tile.words[y] >> (4 * x)) & 15) }

fn cut(tile: TileId, show: Size) -> Bits {
  (column, row) = cell_of(tile)
  var words: [u32; 8] = [0; 8]
  for y in 0..tile_pixels {
    for x in 0..tile_pixels {
      pixel = vec2(F32(column * tile_pixels + x), F32(row * tile_pixels + y)) + 0.5
      ink = paint_pixel(packet.picture_of(tile), show, pixel / F32(picture_pixels) * 2 - 1)
      words[y] |= u32(Int(ink)) << (4 * x)
    }
  }

  Bits { words }
}

fn paint_pixel(picture: PictureId, show: Size, p: Vec2) -> Ink {
  match (picture, show % 3) {
    (0, 0) => amber.fox(p)
    (0, 1) => amber.sailboat(p)
    (0, _) => amber.balloon(p)
    (1, 0) => azure.whale(p)
    (1, 1) => azure.lighthouse(p)
    (1, _) => azure.planet(p)
    (_, 0) => rose.flamingo(p)
    (_, 1) => rose.mountain(p)
    else => rose.jellyfish(p)
  }
}

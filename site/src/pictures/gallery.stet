// Paints each show's pictures, and cuts them into tiles. A tile is eight rows of eight pixels, with
// a row in each word and the leftmost pixel in its lowest four bits.
import shading { Vec2, vec2 }
import ../rules/bits { Bits }
import ../rules/packet { PictureId, TileId, Tiles, tiles_per_picture }
import ./amber
import ./azure
import ./paint { Ink, picture_pixels }
import ./rose

pub const tiles_across = 8
pub const tile_pixels = 8

// The pictures for the show with this number.
pub fn tiles_for(show: Size) -> Tiles { List.filled_by(packet.tile_count, tile => cut(tile, show)) }

// The tile's column and row. Sources send their tiles in order, and this scatters that order as a
// dither does, so that a mosaic sharpens all over at once.
pub fn cell_of(tile: TileId) -> (Int, Int) {
  var column = 0, row = 0, rest = tile % tiles_per_picture
  for _ in 0..3 {
    (low, high) = (rest % 2, rest / 2 % 2)
    (column, row) = (column * 2 + (low + high) % 2, row * 2 + low)
    rest /= 4
  }

  (column, row)
}

// The number of the ink in this column and row of a tile.
pub fn ink_at(tile: Bits, x: Int, y: Int) -> Int { Int((tile.words[y] >> (4 * x)) & 15) }

fn cut(tile: TileId, show: Size) -> Bits {
  (column, row) = cell_of(tile)
  var words: [u32; 8] = [0; 8]
  for y in 0..tile_pixels {
    for x in 0..tile_pixels {
      pixel = vec2(F32(column * tile_pixels + x), F32(row * tile_pixels + y)) + 0.5
      ink = paint_pixel(packet.picture_of(tile), show, pixel / F32(picture_pixels) * 2 - 1)
      words[y] |= u32(Int(ink)) << (4 * x)
    }
  }

  Bits { words }
}

fn paint_pixel(picture: PictureId, show: Size, p: Vec2) -> Ink {
  match (picture, show % 3) {
    (0, 0) => amber.fox(p)
    (0, 1) => amber.sailboat(p)
    (0, _) => amber.balloon(p)
    (1, 0) => azure.whale(p)
    (1, 1) => azure.lighthouse(p)
    (1, _) => azure.planet(p)
    (_, 0) => rose.flamingo(p)
    (_, 1) => rose.mountain(p)
    else => rose.jellyfish(p)
  }
}

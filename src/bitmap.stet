// A one-bit picture with no borders. A dike is a thin band across a huge area, so only the tiles
// that have been painted are stored.
import ./rect { Rect }

const tile_size = 64

// One word for each row, with the leftmost pixel in the highest bit. A set bit is black.
type Tile = [u64; tile_size]

pub type Bitmap { tiles: Map<(Int, Int), Tile> }

pub fn Bitmap.new() -> Bitmap { Bitmap { tiles: Map() } }

pub fn Bitmap.is_black(self, x: Int, y: Int) -> Bool {
  tile = @tiles.get((tile_of(x), tile_of(y))) else return false
  (tile[y.floor_mod(tile_size)] >> (63 - x.floor_mod(tile_size))) & 1 == 1
}

pub fn Bitmap.fill(edit self, area: Rect) {
  for tile_y in tile_of(area.top)..=tile_of(area.bottom - 1) {
    for tile_x in tile_of(area.left)..=tile_of(area.right - 1) {
      edit tile = @tiles.get_or_insert_by((tile_x, tile_y), () => [u64(0); tile_size])
      mask = column_mask(offset_in(tile_x, area.left), offset_in(tile_x, area.right))
      for row in offset_in(tile_y, area.top)..offset_in(tile_y, area.bottom) { tile[row] |= mask }
    }
  }
}

pub fn Bitmap.erase(edit self, area: Rect) {
  for tile_y in tile_of(area.top)..=tile_of(area.bottom - 1) {
    for tile_x in tile_of(area.left)..=tile_of(area.right - 1) {
      edit tile = @tiles.get((tile_x, tile_y)) else continue
      mask = column_mask(offset_in(tile_x, area.left), offset_in(tile_x, area.right))
      for row in offset_in(tile_y, area.top)..offset_in(tile_y, area.bottom) { tile[row] &= ~mask }
    }
  }
}

pub fn Bitmap.is_blank(self, area: Rect) -> Bool {
  for tile_y in tile_of(area.top)..=tile_of(area.bottom - 1) {
    for tile_x in tile_of(area.left)..=tile_of(area.right - 1) {
      tile = @tiles.get((tile_x, tile_y)) else continue
      mask = column_mask(offset_in(tile_x, area.left), offset_in(tile_x, area.right))
      for row in offset_in(tile_y, area.top)..offset_in(tile_y, area.bottom) {
        if tile[row] & mask != 0 { return false }
      }
    }
  }

  true
}

// Passes each row of the area to `visit`, from the top. A row has eight pixels in each byte, with
// the leftmost in the highest bit, and is padded with zeros to a whole byte.
pub fn Bitmap.each_packed_row<E>(self, area: Rect, visit: fn([u8]) fails E) {
  require not area.is_empty()

  // Each word of a row takes its bits from two tiles that are side by side.
  word_count = area.width().ceil_div(64)
  stride = word_count + 1
  shift = area.left.floor_mod(tile_size)
  byte_count = area.width().ceil_div(8)
  padding = byte_count * 8 - area.width()
  var band = List.filled(stride * tile_size, u64(0)), packed = List.filled(word_count * 8, u8(0))
  for tile_y in tile_of(area.top)..=tile_of(area.bottom - 1) {
    band.fill(0)
    for column in 0..stride {
      tile = @tiles.get((tile_of(area.left) + column, tile_y)) else continue
      for row, word in tile { band[row * stride + column] = word }
    }

    for row in offset_in(tile_y, area.top)..offset_in(tile_y, area.bottom) {
      words = band[row * stride..(row + 1) * stride]
      for i in 0..word_count {
        packed.store_be64(i * 8, (words[i] <<% shift) | ((words[i + 1] >> 1) >> (63 - shift)))
      }

      packed[byte_count - 1] &= u8(0xff) <<% padding
      visit(packed[..byte_count])
    }
  }
}

type Offset = Int where 0 <= it <= tile_size

fn tile_of(position: Int) -> Int { position.floor_div(tile_size) }

// Returns how many of a tile's columns, or rows, come before this one.
fn offset_in(tile: Int, position: Int) -> Offset {
  (position - tile * tile_size).clamp(0, tile_size)
}

fn column_mask(from: Offset, to: Offset) -> u64 { columns_from(from) & ~columns_from(to) }

fn columns_from(first: Offset) -> u64 {
  if first == tile_size { 0 } else { ~u64(0) >> first }
}

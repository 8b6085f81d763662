// A one-bit picture with no borders. A dike is a thin band across a huge area, so only the tiles
// that have been painted are stored.
import ./rect { Rect, covers }

const tile_size = 64

// One word for each row, with the leftmost pixel in the highest bit. A set bit is black.
type Tile = [u64; tile_size]

pub type Bitmap { tiles: Map<(Int, Int), Tile> }

pub fn Bitmap.new() -> Bitmap {
  claim every x: Int, y: Int { not result.is_black(x, y) }

  Bitmap { tiles: Map() }
}

pub fn Bitmap.is_black(self, x: Int, y: Int) -> Bool {
  tile = @tiles.get((tile_of(x), tile_of(y))) else return false
  has_column(tile[y.floor_mod(tile_size)], x.floor_mod(tile_size))
}

pub fn Bitmap.fill(edit self, area: Rect) {
  claim every x: Int, y: Int {
    @is_black(x, y) == ((old self).is_black(x, y) or area.has(x, y))
  }

  for tile_y in tile_of(area.top)..tile_of(area.bottom - 1) + 1 {
    for tile_x in tile_of(area.left)..tile_of(area.right - 1) + 1 {
      invariant every x: Int, y: Int {
        @is_black(x, y)
          == ((old self).is_black(x, y) or area.has(x, y) and is_before(x, y, tile_x, tile_y))
      }

      @fill_tile(tile_x, tile_y, area)
    }
  }
}

pub fn Bitmap.fill_all(edit self, parts: [Rect]) {
  claim every x: Int, y: Int {
    @is_black(x, y) == ((old self).is_black(x, y) or covers(parts, x, y))
  }

  for part in parts { @fill(part) }
}

fn Bitmap.fill_tile(edit self, tile_x: Int, tile_y: Int, area: Rect) {
  claim every x: Int, y: Int {
    @is_black(x, y)
      == ((old self).is_black(x, y)
        or area.has(x, y) and tile_of(x) == tile_x and tile_of(y) == tile_y)
  }

  edit tile = @tiles.get_or_insert_by((tile_x, tile_y), () => [u64(0); tile_size])
  fill_part(edit tile, part_in(tile_x, tile_y, area))
}

fn fill_part(edit tile: Tile, part: Part) {
  claim every row in 0..tile_size, column in 0..tile_size {
    has_column(tile[row], column) == (has_column((old tile)[row], column) or part.has(column, row))
  }

  mask = column_mask(part.left, part.right)
  for row in part.top..part.bottom {
    invariant every i in 0..tile_size {
      tile[i] == if part.top <= i < row { (old tile)[i] | mask } else { (old tile)[i] }
    }

    tile[row] |= mask
  }
}

pub fn Bitmap.erase(edit self, area: Rect) {
  claim every x: Int, y: Int {
    @is_black(x, y) == ((old self).is_black(x, y) and not area.has(x, y))
  }

  for tile_y in tile_of(area.top)..tile_of(area.bottom - 1) + 1 {
    for tile_x in tile_of(area.left)..tile_of(area.right - 1) + 1 {
      invariant every x: Int, y: Int {
        @is_black(x, y)
          == ((old self).is_black(x, y)
            and not (area.has(x, y) and is_before(x, y, tile_x, tile_y)))
      }

      @erase_tile(tile_x, tile_y, area)
    }
  }
}

pub fn Bitmap.erase_all(edit self, parts: [Rect]) {
  claim every x: Int, y: Int {
    @is_black(x, y) == ((old self).is_black(x, y) and not covers(parts, x, y))
  }

  for part in parts { @erase(part) }
}

fn Bitmap.erase_tile(edit self, tile_x: Int, tile_y: Int, area: Rect) {
  claim every x: Int, y: Int {
    @is_black(x, y)
      == ((old self).is_black(x, y)
        and not (area.has(x, y) and tile_of(x) == tile_x and tile_of(y) == tile_y))
  }

  edit tile = @tiles.get((tile_x, tile_y)) else return
  erase_part(edit tile, part_in(tile_x, tile_y, area))
}

fn erase_part(edit tile: Tile, part: Part) {
  claim every row in 0..tile_size, column in 0..tile_size {
    has_column(tile[row], column)
      == (has_column((old tile)[row], column) and not part.has(column, row))
  }

  mask = column_mask(part.left, part.right)
  for row in part.top..part.bottom {
    invariant every i in 0..tile_size {
      tile[i] == if part.top <= i < row { (old tile)[i] & ~mask } else { (old tile)[i] }
    }

    tile[row] &= ~mask
  }
}

pub fn Bitmap.is_blank(self, area: Rect) -> Bool {
  claim if result {
    every x: Int, y: Int { not (area.has(x, y) and @is_black(x, y)) }
  } else {
    any x: Int, y: Int { area.has(x, y) and @is_black(x, y) }
  }

  for tile_y in tile_of(area.top)..tile_of(area.bottom - 1) + 1 {
    for tile_x in tile_of(area.left)..tile_of(area.right - 1) + 1 {
      invariant every x: Int, y: Int {
        not (area.has(x, y) and @is_black(x, y) and is_before(x, y, tile_x, tile_y))
      }

      tile = @tiles.get((tile_x, tile_y)) else continue
      part = part_in(tile_x, tile_y, area)
      if not is_part_blank(tile, part) {
        prove every row in part.top..part.bottom, column in part.left..part.right {
          area.has(tile_x * 64 + column, tile_y * 64 + row)
            and @is_black(tile_x * 64 + column, tile_y * 64 + row) == has_column(tile[row], column)
        }

        return false
      }
    }
  }

  true
}

fn is_part_blank(tile: Tile, part: Part) -> Bool {
  claim result == every row in part.top..part.bottom, column in part.left..part.right {
    not has_column(tile[row], column)
  }

  mask = column_mask(part.left, part.right)
  for row in part.top..part.bottom {
    if tile[row] & mask != 0 {
      proof has_common_column(tile[row], mask)
      return false
    }
  }

  true
}

proof fn has_common_column(a: u64, b: u64) {
  require a & b != 0
  claim any column in 0..64 { has_column(a, column) and has_column(b, column) } by bits
}

// Passes each row of the area to `visit`, from the top.
pub fn Bitmap.each_packed_row<E>(self, area: Rect, visit: fn([u8]) fails E) {
  require not area.is_empty()
  claim before pass_row(packed, _) { @packs_to(area, area.top + pass_row.calls.size, packed) }
  claim if succeeds { pass_row.calls.size == area.bottom - area.top }

  // Each word of a row takes its bits from two tiles that are side by side.
  word_count = area.width().ceil_div(64)
  stride = word_count + 1
  var band = List.filled(stride * tile_size, u64(0)), packed = List.filled(word_count * 8, u8(0))
  for tile_y in tile_of(area.top)..tile_of(area.bottom - 1) + 1 {
    invariant pass_row.calls.size == (tile_y * tile_size).clamp(area.top, area.bottom) - area.top

    @copy_band(tile_of(area.left), tile_y, stride, edit band)
    for row in offset_in(tile_y, area.top)..offset_in(tile_y, area.bottom) {
      invariant pass_row.calls.size == tile_y * tile_size + row - area.top

      words = band[row * stride..(row + 1) * stride]
      prove every i in 0..stride { words[i] == @word_at(tile_of(area.left) + i, tile_y, row) }
      pack(words, area.left.floor_mod(tile_size), area.width(), edit packed)
      pass_row(packed[..area.width().ceil_div(8)], visit)
    }
  }
}

// The claims can only count the rows if they go through a function that has a name.
fn pass_row<E>(packed: [u8], visit: fn([u8]) fails E) { visit(packed) }

// A row has eight pixels in each byte, with the leftmost in the highest bit, and is padded with
// zeros to a whole byte.
spec fn Bitmap.packs_to(self, area: Rect, y: Int, packed: [u8]) -> Bool {
  area.top <= y < area.bottom
    and packed.size == (area.right - area.left + 7) / 8
    and every i in 0..packed.size * 8 {
      has_bit(packed, i) == (area.left + i < area.right and @is_black(area.left + i, y))
    }
}

spec fn has_bit(packed: [u8], index: Int) -> Bool {
  (packed[index / 8] >> (7 - index % 8)) & 1 == 1
}

spec fn Bitmap.word_at(self, tile_x: Int, tile_y: Int, row: Int) -> u64 {
  if @tiles.get((tile_x, tile_y)) is some(tile) { tile[row] } else { 0 }
}

// Copies `stride` tiles that are side by side, so that each row of pixels is in one piece.
fn Bitmap.copy_band(self, first: Int, tile_y: Int, stride: Int, edit band: [u64]) {
  require band.size == stride * tile_size
  claim every row in 0..tile_size, column in 0..stride {
    band[row * stride + column] == @word_at(first + column, tile_y, row)
  }

  band.fill(0)
  for column in 0..stride {
    tile = @tiles.get((first + column, tile_y)) else continue
    for row, word in tile {
      invariant every r in 0..tile_size, c in 0..stride {
        band[r * stride + c]
          == if c < column or c == column and r < row { @word_at(first + c, tile_y, r) } else { 0 }
      }

      band[row * stride + column] = word
    }
  }
}

// Packs `width` pixels, after skipping `shift` of them.
fn pack(words: [u64], shift: Int, width: Int, edit packed: [u8]) {
  require 0 <= shift < 64,
    width > 0,
    words.size == width.ceil_div(64) + 1,
    packed.size == width.ceil_div(64) * 8
  claim every i in 0..width.ceil_div(8) * 8 {
    has_bit(packed, i) == (i < width and has_column(words[(shift + i) / 64], (shift + i) % 64))
  }

  for at in 0..words.size - 1 {
    invariant every i in 0..at * 64 {
      has_bit(packed, i) == has_column(words[(shift + i) / 64], (shift + i) % 64)
    }

    word = joined(words[at], words[at + 1], shift)
    packed.store_be64(at * 8, word)
    prove every k in 0..8 { packed[at * 8 + k] == u8.wrap(word >> (56 - 8 * k)) }
    prove every c in 0..64 { has_bit(packed, at * 64 + c) == has_column(word, c) }
  }

  byte_count = width.ceil_div(8)
  packed[byte_count - 1] &= u8(0xff) <<% (byte_count * 8 - width)
}

fn joined(left: u64, right: u64, shift: Int) -> u64 {
  require 0 <= shift < 64
  claim every column in 0..64 {
    has_column(result, column)
      == if column + shift < 64 {
        has_column(left, column + shift)
      } else {
        has_column(right, column + shift - 64)
      }
  } by bits

  (left <<% shift) | ((right >> 1) >> (63 - shift))
}

type Offset = Int where 0 <= it <= tile_size

// The part of an area that's in one tile, measured from that tile's corner.
data Part { left: Offset, top: Offset, right: Offset, bottom: Offset }

spec fn Part.has(self, column: Int, row: Int) -> Bool {
  @left <= column < @right and @top <= row < @bottom
}

fn part_in(tile_x: Int, tile_y: Int, area: Rect) -> Part {
  Part {
    left: offset_in(tile_x, area.left),
    top: offset_in(tile_y, area.top),
    right: offset_in(tile_x, area.right),
    bottom: offset_in(tile_y, area.bottom),
  }
}

// Whether a pixel's tile comes before the given one, in reading order.
spec fn is_before(x: Int, y: Int, tile_x: Int, tile_y: Int) -> Bool {
  y.floor_div(tile_size) < tile_y
    or y.floor_div(tile_size) == tile_y and x.floor_div(tile_size) < tile_x
}

fn tile_of(position: Int) -> Int { position.floor_div(tile_size) }

// Returns how many of a tile's columns, or rows, come before this one.
fn offset_in(tile: Int, position: Int) -> Offset {
  (position - tile * tile_size).clamp(0, tile_size)
}

fn column_mask(from: Offset, to: Offset) -> u64 {
  claim every column in 0..64 { has_column(result, column) == (from <= column < to) } by bits

  columns_from(from) & ~columns_from(to)
}

fn has_column(word: u64, column: Int) -> Bool { (word >> (63 - column)) & 1 == 1 }

fn columns_from(first: Offset) -> u64 {
  if first == tile_size { 0 } else { ~u64(0) >> first }
}

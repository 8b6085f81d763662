// These reach into four tiles in each direction, on both sides of zero.
type Position = Int where -70 <= it <= 70
data Corners { left: Position, top: Position, right: Position, bottom: Position }
data Stroke { corners: Corners, is_black: Bool }
type Strokes = List<Stroke> where it.size <= 6

fn Corners.rect(self) -> Rect {
  Rect { left: @left, top: @top, right: @right, bottom: @bottom }
}

fn painted(strokes: [Stroke]) -> Bitmap {
  var bitmap = Bitmap.new()
  for stroke in strokes {
    if stroke.is_black {
      bitmap.fill(stroke.corners.rect())
    } else {
      bitmap.erase(stroke.corners.rect())
    }
  }

  bitmap
}

// The plain version: a pixel has the color of the last stroke over it.
fn plain_is_black(strokes: [Stroke], x: Int, y: Int) -> Bool {
  for stroke in reverse strokes {
    edges = stroke.corners
    if edges.left <= x < edges.right and edges.top <= y < edges.bottom { return stroke.is_black }
  }

  false
}

test "each pixel has the color of the last stroke over it" (strokes: Strokes) {
  bitmap = painted(strokes)
  for y in -71..71 {
    for x in -71..71 {
      expect bitmap.is_black(x, y) == plain_is_black(strokes, x, y)
    }
  }
}

test "an area is blank if none of its pixels is black" (strokes: Strokes, area: Corners) {
  var is_blank = true
  for y in area.top..area.bottom {
    for x in area.left..area.right {
      if plain_is_black(strokes, x, y) { is_blank = false }
    }
  }

  expect painted(strokes).is_blank(area.rect()) == is_blank
}

test "packed rows hold the area's pixels and no others" (strokes: Strokes, corners: Corners) {
  area = Rect {
    left: min(corners.left, corners.right),
    top: min(corners.top, corners.bottom),
    right: max(corners.left, corners.right) + 1,
    bottom: max(corners.top, corners.bottom) + 1,
  }

  var y = area.top
  painted(strokes).each_packed_row(area, row => {
    var expected = List.filled((area.width() + 7) / 8, u8(0))
    for i in 0..area.width() {
      if plain_is_black(strokes, area.left + i, y) { expected[i / 8] |= u8(0x80) >> (i % 8) }
    }

    expect row == expected
    y += 1
  })

  expect y == area.bottom
}

test "one pixel is found at the corner of a tile, far from the origin" {
  x = each(-1, 0, 63, 64, 1 << 40)
  var bitmap = Bitmap.new()
  bitmap.fill(Rect.run(-x, x, x + 1))
  expect not bitmap.is_blank(Rect.run(-x - 1, x + 1, x + 2).grown(1))
  expect bitmap.is_blank(Rect.run(-x - 1, x + 2, x + 3).grown(1))
}

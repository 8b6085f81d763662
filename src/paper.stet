// How the ground maps to pixels. There's one grid for each scale and resolution, with a corner at
// easting 0 and northing 0, and a sheet is only a window on it.
import vectors { Vec2, vec2 }
import ./places { Outline, Place }
import ./raster { Polygon, Vertex, subpixels }
import ./rect { Rect }

// With a survey's largest coordinates, these keep a position in subpixels below 2^54.
pub type Scale = Int where 1 <= it <= 1_000_000_000
pub type Dpi = Int where 1 <= it <= 10_000

const millimeters_per_inch = 25.4

// Pixels that are coarser than this are too large to draw a tick at its true size.
const coarsest_pen_dpi = 150

pub data Paper { scale: Scale, dpi: Dpi }

// A position or a distance in pixels. Its y counts southward.
pub type Pixels = Vec2<F64>

pub fn Paper.pixels_per_meter(self) -> F64 {
  F64(@dpi) * 1000.0 / (millimeters_per_inch * F64(@scale))
}

// Returns the pixels in a size that the drawing's style gives in millimeters of paper.
pub fn Paper.pen(self, millimeters: F64) -> F64 {
  millimeters * F64(@pen_dpi()) / millimeters_per_inch
}

pub fn Paper.pen_dpi(self) -> Dpi { max(@dpi, coarsest_pen_dpi) }

// Returns the column of an easting, or the row of a negated northing. A float could fall just short
// of a pixel's border, so this counts in fifths of a millimeter, of which an inch has 127.
pub fn Paper.pixel_at(self, meters: Int) -> Int {
  claim result == @true_pixel(meters)

  (meters * 5000 * @dpi).floor_div(127 * @scale)
}

// A meter is 10,000 tenths of a millimeter, and an inch is 254. A border belongs to the next pixel.
pub spec fn Paper.true_pixel(self, meters: Int) -> Int {
  (meters * 10_000 * @dpi).floor_div(254 * @scale)
}

// Returns the fewest whole meters that `pixel_at` puts on this pixel or beyond it.
pub fn Paper.meters_to_reach(self, pixel: Int) -> Int {
  claim every meters: Int { (meters >= result) == (@true_pixel(meters) >= pixel) }

  (pixel * 127 * @scale).ceil_div(5000 * @dpi)
}

pub proof fn pixels_are_in_order(paper: Paper, one: Int, other: Int) {
  claim one < other or paper.true_pixel(one) >= paper.true_pixel(other)
}

pub fn Paper.to_pixels(self, place: Place) -> Pixels {
  vec2(place.x, -place.y) * @pixels_per_meter()
}

pub fn Paper.to_place(self, position: Pixels) -> Place {
  vec2(position.x, -position.y) / @pixels_per_meter()
}

pub fn Paper.to_vertex(self, place: Place) -> Vertex {
  position = @to_pixels(place) * F64(subpixels)
  Vertex { x: floor(position.x + 0.5), y: floor(position.y + 0.5) }
}

pub fn Paper.to_polygon(self, outlines: [Outline]) -> Polygon {
  Polygon.new(outlines.map(outline => outline.map(place => @to_vertex(place))))
}

// Returns the pixels that a rectangle of ground is on. There's always at least one.
pub fn Paper.window(self, south_west: Place, north_east: Place) -> Rect {
  (low, high) = (@to_vertex(south_west), @to_vertex(north_east))
  (left, top) = (low.x.floor_div(subpixels), high.y.floor_div(subpixels))
  Rect {
    left,
    top,
    right: max(high.x.ceil_div(subpixels), left + 1),
    bottom: max(low.y.ceil_div(subpixels), top + 1),
  }
}

pub fn floor(x: F64) -> Int {
  x.floor().to_int() else panic("a position on the paper is in range")
}

test "a window holds every pixel that its ground is on" {
  paper = Paper { scale: 1000, dpi: 254 }  // A pixel is 10 cm.
  expect paper.window(vec2(1.0, 2.0), vec2(3.0, 5.0))
    == Rect { left: 10, top: -50, right: 30, bottom: -20 }
  expect paper.window(vec2(-1.01, -2.01), vec2(0.01, 0.01))
    == Rect { left: -11, top: -1, right: 1, bottom: 21 }
}

test "the finest pixels reach the largest coordinates" {
  expect Paper { scale: 1, dpi: 10_000 }.to_vertex(vec2(1e8, 1e8)).x < 1 << 54
}

test "a whole meter on a pixel's border is in the pixel after it" {
  paper = Paper { scale: 3000, dpi: 254 }  // A pixel is 30 cm.
  expect [-4, -3, -1, 0, 1, 3, 4].map(meters => paper.pixel_at(meters))
    == [-14, -10, -4, 0, 3, 10, 13]
  expect [-11, -10, -9, 0, 1, 10, 11].map(pixel => paper.meters_to_reach(pixel))
    == [-3, -3, -2, 0, 1, 3, 4]
}

test "a whole meter that's a thousandth of a pixel short of a border stays short of it" {
  expect Paper { scale: 10_000_000, dpi: 254 }.pixel_at(999) == 0
}

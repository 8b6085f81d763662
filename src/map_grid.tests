import random
import ./paper { Dpi, Scale }

fn picture(grid: MapGrid, window: Rect) -> Text {
  var ink = Bitmap.new()
  grid.draw(window, edit ink)
  rows = List.filled_by(window.height(), y => {
    List
      .filled_by(window.width(), x => {
        if ink.is_black(window.left + x, window.top + y) { "#" } else { "." }
      })
      .join("")
  })

  rows.join("\n")
}

// Its points are 100 pixels apart.
const stubby = MapGrid { spacing: 10, paper: Paper { scale: 1000, dpi: 254 }, arm: 3, radius: 1 }

test "a cross is centered on its pixel, and wider arms are no longer" {
  expect picture(stubby, Rect { left: -104, top: 196, right: -95, bottom: 205 }) == """
    .........
    ...###...
    ...###...
    .#######.
    .#######.
    .#######.
    ...###...
    ...###...
    .........
    """
}

test "a cross that's outside the window shows what reaches in" {
  expect picture(stubby, Rect { left: 3, top: -2, right: 5, bottom: 3 }) == "..\n#.\n#.\n#.\n.."
  expect picture(stubby, Rect { left: -2, top: -4, right: 3, bottom: -2 }) == ".....\n.###."
  expect picture(stubby, Rect { left: 1, top: 1, right: 5, bottom: 3 }) == "###.\n#..."
}

test "an arm is 2 mm to the nearest pixel, and keeps its pixels below 150 dpi" {
  for dpi in 1..=10_000 {
    arm = MapGrid.new(50, Paper { scale: 1000, dpi }, 0).arm
    expect (arm * 254 - 20 * max(dpi, 150)).abs() < 127
  }
}

test "crosses may be just 10 mm apart, or as many pixels as that is at 150 dpi" {
  for (scale, dpi, least) in [
    (1, 10_000, 1),
    (500, 300, 5),
    (501, 300, 6),
    (500, 150, 5),
    (500, 149, 6),
    (500, 75, 10),
    (10_000_000, 300, 100_000),
    (1_000_000_000, 1, 1_500_000_000),
  ] {
    expect least_spacing(Paper { scale, dpi }) == least
  }
}

// The plain version, which asks of one pixel whether the nearest points' crosses are on it.
fn is_on_a_cross(grid: MapGrid, x: Int, y: Int) -> Bool {
  (across, down) = (pixels_to_a_line(grid, x), pixels_to_a_line(grid, y))
  max(across, down) <= grid.arm and min(across, down) <= grid.radius
}

fn pixels_to_a_line(grid: MapGrid, pixel: Int) -> Int {
  near = floor(F64(pixel) / grid.paper.pixels_per_meter() / F64(grid.spacing))
  distances = [near, near + 1].map(line => {
    tenths_of_millimeters = line * grid.spacing * 10_000
    (tenths_of_millimeters * grid.paper.dpi).floor_div(254 * grid.paper.scale) - pixel
  })

  min(distances[0].abs(), distances[1].abs())
}

test "any window has the crosses that a plain version finds" (seed: u32, spacing: Spacing) {
  var rng = random.new(seed)
  dpi: Dpi = 150 + rng.below(400)
  paper = Paper { scale: 1 + rng.below(spacing * 100), dpi }
  grid = MapGrid.new(spacing, paper, rng.below(3))
  [left, top] = List.filled_by(2, _ => {
    meters = (rng.below(200_000_001) - 100_000_000) / spacing * spacing
    paper.pixel_at(meters) - 100 + rng.below(130)
  }) else panic("there are two")

  window = Rect { left, top, right: left + 70, bottom: top + 70 }
  var ink = Bitmap.new()
  grid.draw(window, edit ink)
  for y in window.top..window.bottom {
    for x in window.left..window.right { expect ink.is_black(x, y) == is_on_a_cross(grid, x, y) }
  }
}

test "the finest pixels have their crosses at the largest coordinates" {
  grid = MapGrid.new(1, Paper { scale: 1, dpi: 10_000 }, 0)
  far = 39_370_078_740_157  // 100,000 km is 39,370,078,740,157.48 pixels.
  expect picture(grid, Rect { left: far - 1, top: -far - 2, right: far + 2, bottom: -far + 1 })
    == ".#.\n###\n.#."
}

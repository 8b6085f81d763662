// The crosses that mark the map grid. Like the pixels, they're laid out from easting 0 and northing
// 0, whatever the sheet.
import ./bitmap { Bitmap }
import ./paper { Paper, floor }
import ./rect { Rect }

// In millimeters of paper.
const arm_length = 2.0
const least_distance = 10

// In meters of ground.
pub type Spacing = Int where 1 <= it <= 100_000

// Returns the fewest meters that keep crosses far enough apart. It may be more than any Spacing.
pub fn least_spacing(paper: Paper) -> Int {
  claim every meters: Int {
    (meters >= result) == (meters * 1000 * paper.dpi >= 10 * paper.scale * max(paper.dpi, 150))
  }

  (least_distance * paper.pen_dpi() * paper.scale).ceil_div(1000 * paper.dpi)
}

// A cross's arms go `arm` pixels beyond its center, and have `radius` more pixels on each side.
pub type MapGrid {
  pub readonly spacing: Spacing,
  pub readonly paper: Paper,
  arm: Size,
  radius: Size,
}

pub fn MapGrid.new(spacing: Spacing, paper: Paper, radius: Size) -> MapGrid {
  MapGrid { spacing, paper, arm: floor(paper.pen(arm_length) + 0.5), radius }
}

// Whether a pixel is on the cross of a point that's a whole number of steps east and south of 0.
pub spec fn MapGrid.is_on(self, x: Int, y: Int) -> Bool {
  any east: Int, south: Int { @has_arm_at(x - @pixel_of(east), y - @pixel_of(south)) }
}

spec fn MapGrid.pixel_of(self, steps: Int) -> Int { @paper.true_pixel(steps * @spacing) }

// Whether a cross has the pixel that's this far from its center.
spec fn MapGrid.has_arm_at(self, across: Int, down: Int) -> Bool {
  across.abs() <= @arm and down.abs() <= @radius or across.abs() <= @radius and down.abs() <= @arm
}

spec fn MapGrid.is_near_line(self, pixel: Int, reach: Int) -> Bool {
  any steps: Int { (pixel - @pixel_of(steps)).abs() <= reach }
}

// A cross whose center is outside the window still shows what reaches in, or sheets wouldn't match.
pub fn MapGrid.draw(self, window: Rect, edit ink: Bitmap) {
  claim every x: Int, y: Int {
    not window.has(x, y) or ink.is_black(x, y) == ((old ink).is_black(x, y) or @is_on(x, y))
  }

  @draw_bars(@arm, @radius, window, edit ink)
  @draw_bars(@radius, @arm, window, edit ink)
}

// Draws a bar on each point, which goes this many pixels beyond it across and down the plan.
fn MapGrid.draw_bars(self, across: Size, down: Size, window: Rect, edit ink: Bitmap) {
  claim every x: Int, y: Int {
    not window.has(x, y)
      or ink.is_black(x, y)
        == ((old ink).is_black(x, y) or @is_near_line(x, across) and @is_near_line(y, down))
  }

  columns = @lines_in(window.left - across, window.right + across)
  rows = @lines_in(window.top - down, window.bottom + down)
  for rows_done, row in rows {
    invariant every x: Int, y: Int {
      ink.is_black(x, y)
        == ((old ink).is_black(x, y)
          or is_near(columns, x, across) and is_near(rows[..rows_done], y, down))
    }

    for done, column in columns {
      invariant every x: Int, y: Int {
        ink.is_black(x, y)
          == ((old ink).is_black(x, y)
            or is_near(columns, x, across) and is_near(rows[..rows_done], y, down)
            or is_near(columns[..done], x, across) and (y - row).abs() <= down)
      }

      ink.fill(Rect {
        left: column - across,
        top: row - down,
        right: column + across + 1,
        bottom: row + down + 1,
      })
    }
  }
}

spec fn is_near(lines: [Int], pixel: Int, reach: Int) -> Bool {
  any line in lines { (pixel - line).abs() <= reach }
}

// Returns the columns that grid lines are on, from `start` up to but not including `end`. The grid
// is the same on both sides of 0, so those are its rows too.
fn MapGrid.lines_in(self, start: Int, end: Int) -> List<Int> {
  claim every line in result {
    any steps: Int { line == @pixel_of(steps) }
  }

  claim every steps: Int {
    not (start <= @pixel_of(steps) < end) or result.has(@pixel_of(steps))
  }

  (first, beyond) = (@steps_to_reach(start), @steps_to_reach(end))
  var lines = List<Int>()
  for steps in first..beyond { lines.push(@paper.pixel_at(steps * @spacing)) }

  lines
}

// Returns the number of the first grid line that's on this pixel or beyond it.
fn MapGrid.steps_to_reach(self, pixel: Int) -> Int {
  claim every steps: Int { (steps >= result) == (@pixel_of(steps) >= pixel) } by {
    paper.pixels_are_in_order(@paper, steps * @spacing, result * @spacing)
    paper.pixels_are_in_order(@paper, (result - 1) * @spacing, steps * @spacing)
  }

  @paper.meters_to_reach(pixel).ceil_div(@spacing)
}

// The crosses that mark the map grid. Like the pixels, they're laid out from easting 0 and northing
// 0, whatever the sheet.
import ./bitmap { Bitmap }
import ./paper { Paper, floor }
import ./rect { Rect }

// In millimeters of paper.
const arm_length = 2.0
const least_distance = 10

// In meters of ground.
pub type Spacing = Int where 1 <= it <= 100_000

// Returns the fewest meters that keep crosses far enough apart. It may be more than any Spacing.
pub fn least_spacing(paper: Paper) -> Int {
  (least_distance * paper.pen_dpi() * paper.scale).ceil_div(1000 * paper.dpi)
}

// A cross's arms go `arm` pixels beyond its center, and have `radius` more pixels on each side.
pub type MapGrid { spacing: Spacing, paper: Paper, arm: Size, radius: Size }

pub fn MapGrid.new(spacing: Spacing, paper: Paper, radius: Size) -> MapGrid {
  MapGrid { spacing, paper, arm: floor(paper.pen(arm_length) + 0.5), radius }
}

// A cross whose center is outside the window still shows what reaches in, or sheets wouldn't match.
pub fn MapGrid.draw(self, window: Rect, edit ink: Bitmap) {
  @draw_bars(@arm, @radius, window, edit ink)
  @draw_bars(@radius, @arm, window, edit ink)
}

// Draws a bar on each point, which goes this many pixels beyond it across and down the plan.
fn MapGrid.draw_bars(self, across: Size, down: Size, window: Rect, edit ink: Bitmap) {
  columns = @lines_in(window.left - across, window.right + across)
  for row in @lines_in(window.top - down, window.bottom + down) {
    for column in columns {
      ink.fill(Rect {
        left: column - across,
        top: row - down,
        right: column + across + 1,
        bottom: row + down + 1,
      })
    }
  }
}

// Returns the columns that grid lines are on, from `start` up to but not including `end`. The grid
// is the same on both sides of 0, so those are its rows too.
fn MapGrid.lines_in(self, start: Int, end: Int) -> List<Int> {
  first = @paper.meters_to_reach(start).ceil_div(@spacing)
  beyond = @paper.meters_to_reach(end).ceil_div(@spacing)
  var lines = List<Int>()
  for line in first..beyond { lines.push(@paper.pixel_at(line * @spacing)) }
  lines
}

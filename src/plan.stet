// Draws a survey.
import ./bitmap { Bitmap }
import ./layout { Layout }
import ./pairing { Ladder }
import ./paper { Paper, floor }
import ./raster { Line }
import ./rect { Rect }
import ./survey { Place, Survey }

// In millimeters of paper.
const crest_line_width = 0.25
const thin_line_width = 0.1

pub type Content = everything | ticks_only

// The result is only complete inside the window.
pub fn draw(
  survey: Survey,
  ladders: [Ladder],
  paper: Paper,
  window: Rect,
  content: Content,
) -> Bitmap {
  var ink = Bitmap.new()
  if content is :everything { draw_lines(edit ink, survey, paper, window) }
  Layout.new(survey, ladders, paper).draw(window, edit ink)
  ink
}

fn draw_lines(edit ink: Bitmap, survey: Survey, paper: Paper, window: Rect) {
  for slope in survey.slopes {
    draw_line(edit ink, slope.crest.map(point => point.xy()), crest_line_width, paper, window)
    draw_line(edit ink, slope.toe.map(point => point.xy()), thin_line_width, paper, window)
  }

  for ramp in survey.ramps {
    draw_line(edit ink, ramp + ramp[..1], thin_line_width, paper, window)
  }

  for label in survey.labels {
    for run in paper.to_polygon([label]).covered_runs(window) { ink.erase(run) }
  }
}

fn draw_line(edit ink: Bitmap, places: [Place], width: F64, paper: Paper, window: Rect) {
  radius = floor(paper.pen(width) / 2.0)
  for at in 1..places.size {
    line = Line.between(paper.to_vertex(places[at - 1]), paper.to_vertex(places[at]))
    for run in line.runs_in(window.grown(radius)) { ink.fill(run.grown(radius)) }
  }
}

// Draws a survey.
import ./bitmap { Bitmap }
import ./layout { Layout }
import ./map_grid { MapGrid, Spacing }
import ./pairing { Ladder }
import ./paper { Paper, floor }
import ./places { Place }
import ./raster { Line, Polygon, Vertex }
import ./rect { Rect, covers }
import ./survey { Survey }

// In millimeters of paper.
const crest_line_width = 0.25
const thin_line_width = 0.1

pub type Content = everything | ticks_only

// A survey at one scale and resolution, before any sheet is chosen.
pub type Plan { layout: Layout, traces: List<Trace>, labels: List<Polygon>, grid: MapGrid? = none }

// An edge or a ramp's outline. It's drawn this many pixels wider on each side.
data Trace { corners: List<Vertex>, radius: Size }

pub fn Plan.new(
  survey: Survey,
  take ladders: List<Ladder>,
  paper: Paper,
  content: Content,
) -> Plan {
  claim result.grid is none

  Plan {
    layout: Layout.new(survey, ladders, paper),
    traces: if content is :everything { traces_of(survey, paper) } else { [] },
    labels: survey.labels.map(label => paper.to_polygon([label])),
  }
}

pub fn Plan.add_grid(edit self, spacing: Spacing, paper: Paper) {
  claim @grid is some(grid) and grid.spacing == spacing and grid.paper == paper

  // It changes no tick and only adds ink, none of it in a label.
  claim identical(self, Plan { ..old self, grid: @grid })
  claim if (old @grid) is none {
    every x: Int, y: Int {
      @is_black(x, y)
        == ((old self).is_black(x, y) or @is_marked(x, y) and not is_labeled(@labels, x, y))
    }
  }

  @grid = MapGrid.new(spacing, paper, radius_of(thin_line_width, paper))
}

fn traces_of(survey: Survey, paper: Paper) -> List<Trace> {
  var traces = List<Trace>()
  for slope in survey.slopes {
    traces.push(Trace.new(slope.crest.map(point => point.xy()), crest_line_width, paper))
    traces.push(Trace.new(slope.toe.map(point => point.xy()), thin_line_width, paper))
  }

  for ramp in survey.ramps {
    traces.push(Trace.new(ramp.outline + ramp.outline[..1], thin_line_width, paper))
  }

  traces
}

fn Trace.new(places: [Place], width: F64, paper: Paper) -> Trace {
  Trace { corners: places.map(place => paper.to_vertex(place)), radius: radius_of(width, paper) }
}

fn radius_of(width: F64, paper: Paper) -> Size { floor(paper.pen(width) / 2.0) }

// The result is only complete inside the window.
pub fn Plan.draw(self, window: Rect) -> Bitmap {
  claim every x: Int, y: Int {
    not window.has(x, y) or result.is_black(x, y) == @is_black(x, y)
  }

  var ink = Bitmap.new()
  for done, trace in @traces {
    invariant every x: Int, y: Int {
      not window.has(x, y) or ink.is_black(x, y) == is_traced(@traces[..done], x, y)
    }

    trace.draw(window, edit ink)
  }

  if @grid is some(grid) { grid.draw(window, edit ink) }

  for done, label in @labels {
    invariant every x: Int, y: Int {
      not window.has(x, y)
        or ink.is_black(x, y) == (@is_drawn_on(x, y) and not is_labeled(@labels[..done], x, y))
    }

    ink.erase_all(label.covered_runs(window))
  }

  @layout.draw(window, edit ink)
  ink
}

// A pixel is black if it's a tick's, or if it's on a line or a cross and not on a label.
spec fn Plan.is_black(self, x: Int, y: Int) -> Bool {
  @layout.has_ink(x, y) or @is_drawn_on(x, y) and not is_labeled(@labels, x, y)
}

spec fn Plan.is_drawn_on(self, x: Int, y: Int) -> Bool {
  is_traced(@traces, x, y) or @is_marked(x, y)
}

spec fn Plan.is_marked(self, x: Int, y: Int) -> Bool { @grid is some(grid) and grid.is_on(x, y) }

// Two sheets have the same pixels wherever they overlap.
pub proof fn sheets_match(plan: Plan, one: Rect, other: Rect, x: Int, y: Int) {
  require one.has(x, y), other.has(x, y)
  claim if plan.draw(one) returns first {
    if plan.draw(other) returns second { first.is_black(x, y) == second.is_black(x, y) }
  }
}

spec fn is_labeled(labels: [Polygon], x: Int, y: Int) -> Bool {
  any label in labels { label.is_on(x, y) }
}

spec fn is_traced(traces: [Trace], x: Int, y: Int) -> Bool {
  any trace in traces { trace.covers(trace.corners.size, x, y) }
}

// Whether a pixel is on the part of it that joins this many corners.
spec fn Trace.covers(self, count: Int, x: Int, y: Int) -> Bool {
  any at in 1..min(count, @corners.size) {
    is_near(Line.between(@corners[at - 1], @corners[at]), @radius, x, y)
  }
}

spec fn is_near(line: Line, radius: Int, x: Int, y: Int) -> Bool {
  any column in x - radius..=x + radius, row in y - radius..=y + radius { line.cuts(column, row) }
}

fn Trace.draw(self, window: Rect, edit ink: Bitmap) {
  claim every x: Int, y: Int {
    not window.has(x, y)
      or ink.is_black(x, y) == ((old ink).is_black(x, y) or @covers(@corners.size, x, y))
  }

  for at in 1..@corners.size {
    draw_line(Line.between(@corners[at - 1], @corners[at]), @radius, window, edit ink)
  }
}

fn draw_line(line: Line, radius: Size, window: Rect, edit ink: Bitmap) {
  claim every x: Int, y: Int {
    not window.has(x, y)
      or ink.is_black(x, y) == ((old ink).is_black(x, y) or is_near(line, radius, x, y))
  }

  runs = line.runs_in(window.grown(radius))
  wide = runs.map(run => run.grown(radius))
  prove every run in runs, x: Int, y: Int {
    not (run.left - radius <= x < run.right + radius
        and run.top - radius <= y < run.bottom + radius)
      or covers(runs, x.clamp(run.left, run.right - 1), y.clamp(run.top, run.bottom - 1))
        and is_near(line, radius, x, y)
  }

  ink.fill_all(wide)
}

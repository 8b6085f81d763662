// slope-ticks SURVEY --scale N --out PLAN
import cli
import io
import ./map_grid { Spacing, least_spacing }
import ./pairing
import ./paper { Dpi, Paper, Scale }
import ./plan { Content, Plan }
import ./ramp_heights
import ./reversals
import ./sheet { Sheet, write_pbm }
import ./survey { Invalid, Survey, parse }

// Draws a survey's slopes as a one-bit plan, and lists the places where it seems reversed.
data Options {
  survey: cli.FileOrDash,
  out: cli.File,     // where to write the plan, as a PBM picture
  scale: Scale,      // draw at 1:N
  dpi: Dpi = 300,    // pixels in an inch of paper
  sheet: Sheet?,     // the ground to show, as WEST,SOUTH,EAST,NORTH, if it isn't the whole survey
  ticks_only: Bool,  // leave out the edges and the ramps' outlines
  grid: Spacing?,    // mark the map grid with a cross every N meters
}

Options is cli.Cli {
  survey as "SURVEY", out as "-o --out PLAN", scale as "-s --scale N", grid as "--grid N"
}

type Failure =
  | grid_too_close(least: Int)
  | unreadable(io.Error)
  | invalid(Invalid)
  | out_is_survey
  | nothing_to_show
  | needs_sheet(Sheet)
  | unwritable(io.Error)

fn run(options: Options) {
  paper = Paper { scale: options.scale, dpi: options.dpi }
  if options.grid is some(spacing) and spacing < least_spacing(paper) {
    fail Failure.grid_too_close(least_spacing(paper))
  }

  text = read_text(options.survey)
  survey = parse_survey(text)
  refuse_to_overwrite_survey(options.out.path(), options.survey, text)
  window = (options.sheet else whole_sheet(survey, paper)).window(paper)
  ladders = survey.slopes.map(pairing.pair)
  listed = List
      .filled_by(ladders.size, at => reversals.report(survey.slopes[at], ladders[at]))
      .flat_map(lines => lines)
    + ramp_heights.report(survey, ladders)
  content: Content = if options.ticks_only { :ticks_only } else { :everything }
  var plan = Plan.new(survey, ladders, paper, content)
  if options.grid is some(spacing) { plan.add_grid(spacing, paper) }
  ink = plan.draw(window)
  io.save_with(options.out.path(), add => write_pbm(ink, window, paper, add)) catch e {
    fail Failure.unwritable(e)
  }

  for line in listed { Console.print(line) }
}

fn read_text(file: cli.FileOrDash) -> List<u8> {
  io.reader_or_stdin(file.path()).read_all() catch e { fail Failure.unreadable(e) }
}

fn parse_survey(text: [u8]) -> Survey {
  survey = parse(text) catch e { fail Failure.invalid(e) }
  if survey.slopes.is_empty() and survey.ramps.is_empty() { fail Failure.nothing_to_show }
  survey
}

fn refuse_to_overwrite_survey(out: Path, file: cli.FileOrDash, text: [u8]) {
  is_same = holds_survey(out, file, text) catch e { fail Failure.unwritable(e) }
  if is_same { fail Failure.out_is_survey }
}

// A survey that comes through a pipe can only be known by its text, even if the pipe has a name.
fn holds_survey(out: Path, file: cli.FileOrDash, text: [u8]) -> Bool {
  if file.path() is some(path) and io.is_same_file(path, out) { return true }
  stat = io.stat(out) else return false
  stat.kind is :file and stat.size == text.size and io.read(out) == text
}

fn whole_sheet(survey: Survey, paper: Paper) -> Sheet {
  whole = Sheet.around(survey, paper) else panic("an empty survey has been refused")
  if whole.is_too_large_to_assume(paper) { fail Failure.needs_sheet(whole) }
  whole
}

fn report(failure: Failure) -> u8 {
  match failure {
    :invalid(e) => io.report(1, "slope-ticks: line {e.line}: {e.problem.message}")
    :nothing_to_show => io.report(1, "slope-ticks: the survey has no slopes")
    :grid_too_close(least) => io.report(
      2,
      "slope-ticks: at this scale and dpi, --grid needs at least {least} m between crosses",
    )
    :unreadable(e) => io.report(2, "slope-ticks: {e}")
    :out_is_survey => io.report(2, "slope-ticks: the plan would overwrite the survey")
    :needs_sheet(whole) =>
      io.report(2, "slope-ticks: that's over 2 m of paper, so give a --sheet, at most {whole}")
    :unwritable(e) => io.report(3, "slope-ticks: {e}")
  }
}

fn main() -> u8 {
  options = cli.read<Options>("slope-ticks") catch e { return cli.report(e) }
  run(options) catch failure { return report(failure) }
  0
}

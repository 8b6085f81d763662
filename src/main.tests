// These tests run the real main on a simulated machine.
import server/scenarios { CommandResult, check_all_or_nothing, read_file_bytes, run_command }
import ./samples { berm, farm, land_side, terp, terp_ramp }

const dike = "slope dike\ncrest\n0 0 4\n40 0 4\ntoe\n0 -8 0\n40 -8 0\n"

fn with_tool(scene: fn()) {
  scenarios.run(main, autostart: false, files: [("dike", dike)], scene)
}

fn refusal(exit_code: u8, message: Str) -> CommandResult {
  CommandResult { exit_code, stderr: "slope-ticks: {message}\n" }
}

// Shows the plan that was saved, whose width has to be a multiple of 8.
fn picture(width: Int, height: Int) -> Text {
  pixels = (read_file_bytes("plan") else []).last_items(width * height / 8)
    .map(byte => byte.to_radix(2, 8))
  rows = pixels.chunks(width / 8).map(row => row.join(""))
  rows.join("\n").replace("0", ".").replace("1", "#")
}

test "a tiny plan, byte for byte" with scenarios {
  // A pixel is 1 m. The label hides three pixels of the ramp's top side.
  survey = "ramp\n0.5 0.5\n9.5 0.5\n9.5 2.5\n0.5 2.5\nlabel\n2.5 2.2\n4.5 2.2\n4.5 9\n"
  with_tool(() => {
    expect run_command("- -s 10000 --dpi 254 --sheet -1,0,11,4 -o plan", input: survey).exit_code
      == 0
    rows: List<u8> = [
      0, 0, 0b0110_0011, 0b1110_0000, 0b0100_0000, 0b0010_0000, 0b0111_1111, 0b1110_0000,
    ]
    expect read_file_bytes("plan")
      == concat(["P4\n# scale 1:10000 dpi 254 left -1 top -4\n12 4\n", rows])
  })
}

test "a small slope's ticks, pixel for pixel" with scenarios {
  survey = "slope\ncrest\n0.1 -0.1 4\n4.7 -0.1 4\ntoe\n0.1 -2.7 0\n4.7 -2.7 0\n"
  with_tool(() => {
    options = "- -s 1000 --dpi 127 --sheet 0,-2.8,4.8,0 -o plan"
    expect run_command(options, input: survey) == CommandResult {}
    expect picture(24, 14) == """
      ########################
      ..###...##....##....##..
      ..##....##....##....##..
      ..##....##....##....#...
      ..##....##....##....#...
      ..##.....#....##....#...
      ...#.....#....##....#...
      ...#..........##........
      ...#..........##........
      ...#..........##........
      ...#..........#.........
      ...#..........#.........
      ........................
      ########################
      """
    expect run_command("{options} --ticks-only", input: survey) == CommandResult {}
    expect picture(24, 14).lines()[0] == ".".repeat(24)
  })
}

test "without a sheet, the plan shows the whole survey and a margin" with scenarios {
  with_tool(() => {
    expect run_command("dike -s 1000 --dpi 254 -o plan").exit_code == 0
    header = "P4\n# scale 1:1000 dpi 254 left -50 top -50\n500 180\n"
    plan_bytes = read_file_bytes("plan") else []
    expect plan_bytes.starts_with(header) and plan_bytes.size == header.size + 63 * 180
  })
}

test "reversed places are listed, even if they're off the sheet" with scenarios {
  survey = "{dike}slope\ncrest\n0 50 0\n40 50 0\ntoe\n40 58 2\n0 58 2\n"
  with_tool(() => {
    expect run_command("dike -s 5000 -o plan").stdout == ""
    listed = run_command("- -s 5000 --sheet 0,0,9,9 -o plan", input: survey)
    expect listed.exit_code == 0
    expect listed.stdout.lines() == [
      "slope 2: the toe runs against the crest, which starts at 0.00 50.00",
      "slope 2: the toe is up to 2.00 m above the crest from 0.00 50.00 to 40.00 50.00",
    ]
  })
}

// Takes a survey with commas between its lines, and expects it to be drawn.
fn list_for(survey: Str, options: Str = "") -> Text {
  outcome = run_command("- -s 500 -o plan {options}".trim(), input: survey.replace(", ", "\n"))
  expect outcome.exit_code == 0
  outcome.stdout
}

test "a ramp with heights at only some corners is listed, and drawn as if it had none"
    with scenarios {
  label = "label km 3.2, 80 -2 9, 100 -2 9, 100 -5 9, 80 -5"
  with_tool(() => {
    expect list_for("{land_side}, {label}, ramp farm, 10 0, 22 0, 62 -14, 50 -14") == ""
    plain = read_file_bytes("plan")
    expect list_for("{land_side}, {label}, ramp farm, 10 0 4, 22 0 40, 62 -14, 50 -14 0")
      == "ramp farm: some corners have no height\n"
    expect read_file_bytes("plan") == plain
  })
}

test "a ramp's line follows the slopes' lines, wherever it is in the file" with scenarios {
  mistyped = "ramp farm, 10 0 4, 22 0 4, 42 -7 5.5, 62 -14 0, 50 -14 0, 30 -7 2"
  with_tool(() => {
    expect list_for("{mistyped}, slope land side, crest, 0 -14 0, 120 -14 0, toe, 0 0 4, 120 0 4")
        .lines()
      == [
        "slope land side: the toe is up to 4.00 m above the crest from 0.00 -14.00 to 120.00 -14.00",
        "ramp farm: up to 1.50 m above slope land side at 42.00 -7.00",
      ]
  })
}

test "ramps are listed even if they're off the sheet, but not for just 0.10 m" with scenarios {
  at_limit = "ramp farm, 10 0 4, 22 0 4, 42 -7 4.1, 62 -14 0, 50 -14 0, 30 -7 -0.1"
  other = "ramp, 70 0 4, 80 0 4, 97 -7 4.11, 114 -14 0, 104 -14 0, 87 -7 -0.75"
  with_tool(() => {
    expect list_for("{land_side}, {at_limit}, {other}", "--sheet 0,-15,8,1").lines() == [
      "ramp 2: up to 0.11 m above slope land side at 97.00 -7.00",
      "ramp 2: up to 0.75 m below slope land side at 87.00 -7.00",
    ]
  })
}

test "ramps whose heights are between the edges' aren't listed" with scenarios {
  survey = each(
    "{land_side}, {farm}",
    "{land_side}, {berm}",
    "slope, crest, 0 0 4, 40 0 1, toe, 0 -10 0, 40 -3 0, ramp 5, 0 -0.05 4, 40 -0.05 1, 40 4 1, 0 4 4",
    "{land_side}, slope ramp side, crest, 10 0 4, 50 -14 0, toe, 10 -14 0, 50 -14 0, {farm}",
    "{terp}, {terp_ramp}",
  )
  with_tool(() => { expect list_for(survey, "--dpi 50") == "" })
}

test "a survey may have a byte-order mark, CR LF, comments and its toe first" with scenarios {
  lines = [
    "# km 3.0 to 3.1",
    "slope",
    "toe  # measured first",
    "0 -10 1",
    "40 -10 3",
    "80 -10 1",
    "crest",
    "0 0 2",
    "80 0 2",
  ]
  with_tool(() => {
    expect list_for("\u{feff}{lines.join("\r\n")}\r\n")
      == "slope 1: the toe is up to 1.00 m above the crest from 20.10 0.00 to 59.90 0.00\n"
  })
}

test "a toe that's 6 mm above its crest is listed, and one that's 5 mm above isn't" with scenarios {
  level = "slope level, crest, 0 0 4.1, 50 0 4.1, toe, 0 -5 4.105, 50 -5 4.105"
  reversed = "slope, crest, 0 20 4.1, 50 20 4.1, toe, 0 15 4.106, 50 15 4.106"
  with_tool(() => {
    expect list_for("{level}, {reversed}")
      == "slope 2: the toe is up to 0.01 m above the crest from 0.00 20.00 to 50.00 20.00\n"
  })
}

test "a pit's toe is listed as running against its crest, whatever direction is stated"
    with scenarios {
  crest = "0 0 2, 30 0 2, 26 20 2, 0 20 2, 0 0 2"
  toe = "5 5 0, 5 15 0, 21 15 0, 23 5 0, 5 5 0"
  with_tool(() => {
    expect list_for("slope pond, crest, {crest}, toe forward, {toe}")
      == "slope pond: the toe runs against the crest, which passes 15.00 0.00\n"
  })
}

test "a gap of 0.5 m closes an edge, and one of 0.501 m is listed" with scenarios {
  crest = "-5 -5 3, 5 -5 3, 5 5 3, -5 5 3, -5 -4.499 3"
  toe = "-15 -15 0, 15 -15 0, 15 15 0, -15 15 0, -15 -14.5 0"
  with_tool(() => {
    expect list_for("slope terp, crest, {crest}, toe, {toe}")
      == "slope terp: only the toe is closed\n"
  })
}

test "a ramp across a dike is listed for each of its slopes" with scenarios {
  crossing = "ramp crossing, 60 -7 -0.5, 80 -7 5, 80 11 6.5, 60 11 2"
  water_side = "slope water side, crest, 0 4 4, 120 4 4, toe, 0 18 0, 120 18 0"
  with_tool(() => {
    expect list_for("{crossing}, {water_side}, {land_side}").lines() == [
      "ramp crossing: up to 2.50 m above slope water side at 80.00 11.00",
      "ramp crossing: up to 1.00 m above slope land side at 80.00 -7.00",
      "ramp crossing: up to 0.50 m below slope land side at 60.00 -7.00",
    ]
  })
}

test "a run that can't write its plan lists nothing" with scenarios {
  (survey, options, exit_code, word): (Str, Str, u8, Str) = each(
    ("slope, crest, 0 0 4, 1200 0 4, toe, 0 -12 0, 1200 -12 0", "--out plan", 2, "--sheet"),
    ("slope ditch, crest, 0 0 0, 40 0 0, toe, 0 -6 2, 40 -6 2", "--out missing/plan", 3, "missing"),
    ("label km 3.2, 0 0, 10 0, 10 4, 0 4", "--sheet 0,0,50,50 --out plan", 1, "slopes"),
  )
  with_tool(() => {
    scenarios.write_file("survey.txt", survey.replace(", ", "\n"))
    outcome = run_command("survey.txt --scale 500 {options}")
    expect outcome.exit_code == exit_code and outcome.stdout == "" and outcome.stderr.contains(word)
    expect read_file_bytes("plan") is none and read_file_bytes("missing/plan") is none
  })
}

test "each refusal has its code, and writes no plan" with scenarios {
  with_tool(() => {
    expect run_command("- -s 500 -o plan", input: "slope\ncrest\n1 2\n")
      == refusal(1, "line 3: a point of an edge needs an easting, a northing and a height")
    expect run_command("- -s 500 -o plan", input: "") == refusal(1, "the survey has no slopes")
    expect run_command("x -s 500 -o plan") == refusal(2, "\"x\": no such file or folder")
    expect run_command("dike -s 500 -o dike") == refusal(2, "the plan would overwrite the survey")
    expect run_command("dike -s 20 -o plan")
      == refusal(2, "that's over 2 m of paper, so give a --sheet, at most \"-1,-9,41,1\"")
    expect run_command("dike -s 500 -o x/plan") == refusal(3, "\"x/plan\": no such file or folder")
    for options in ["", "-s 0", "-s 500 --dpi 0", "-s 500 --sheet 5,0,1,9"] {
      expect run_command("dike -o plan {options}").exit_code == 2
    }

    expect read_file_bytes("plan") is none and read_file_bytes("dike") == dike.bytes
  })
}

test "a label or a ramp whose outline is tangled is refused, and no plan is written"
    with scenarios {
  (outline, message) = each(
    ("label km 3.2\n10 1\n10 -8\n30 1\n30 -8\n", "crosses itself, so check its corners' order"),
    ("ramp\n{"10 2\n30 2\n30 -8\n10 -8\n".repeat(2)}", "runs along itself"),
    ("label\n5 5\n5 5\n5.0001 5\n", "has all its corners in one place"),
  )
  with_tool(() => {
    expect run_command("- -s 500 -o plan", input: "{dike}{outline}")
      == refusal(1, "line 8: this outline {message}")
    expect read_file_bytes("plan") is none
  })
}

test "an empty survey is refused with a sheet too, and the last plan is kept" with scenarios {
  with_tool(() => {
    expect run_command("dike -s 5000 --sheet 0,-9,40,1 -o plan").exit_code == 0
    last_plan = read_file_bytes("plan")
    expect run_command("- -s 5000 --sheet 0,-9,40,1 -o plan", input: "")
      == refusal(1, "the survey has no slopes")
    expect read_file_bytes("plan") == last_plan
  })
}

table Piece | text: Str {
  comment   | "# km 3\n"
  upright   | dike
  reversed  | "slope\ncrest\n0 50 0\n40 50 0\ntoe\n0 58 2\n40 58 2\n"
  cut_off   | "slope\ncrest\n0 0 4\n"
  ramp      | "ramp\n0 0\n9 0\n9 -8\n"
  label     | "label\n0 0\n9 0\n9 -8\n"
}

type Pieces = List<Piece> where it.size <= 3

test "a sheet has no say in whether a survey is refused, or what's listed" (pieces: Pieces)
    with scenarios {
  survey = pieces.map(piece => piece.text).join("")
  with_tool(() => {
    expect run_command("- -s 10000 --sheet 0,-9,40,1 -o plan", input: survey)
      == run_command("- -s 10000 -o plan", input: survey)
  })
}

test "whatever fails, the plan is whole or missing" with scenarios {
  with_tool(() => check_all_or_nothing("dike -s 10000 -o plan"))
}

type Source = dash | dike | twin
type Target = dike | twin | other | longer | shorter

test "a file is replaced by the plan unless it holds the survey, however that was given" (
  source: Source,
  target: Target,
  position: u8,
) with scenarios {
  // The other file has the survey's size, and all but one of its bytes.
  at = Int(position) % dike.size
  var other = copy dike.bytes
  other[at] = '!'
  with_tool(() => {
    scenarios.write_file("twin", dike)
    scenarios.write_file("other", other)
    scenarios.write_file("longer", "{dike}\n")
    scenarios.write_file("shorter", dike[..at])
    (survey, out) = (if source is :dash { "-" } else { source.name }, target.name)
    is_the_survey = read_file_bytes("{out}") == dike.bytes
    outcome = run_command("{survey} -s 10000 -o ./{out}", input: dike)
    expect read_file_bytes("dike") == dike.bytes and read_file_bytes("twin") == dike.bytes
    if is_the_survey {
      expect outcome == refusal(2, "the plan would overwrite the survey")
    } else {
      expect outcome == CommandResult {} and (read_file_bytes("{out}") else []).starts_with("P4")
    }
  })
}

test "a copy of the survey isn't replaced by the plan" with scenarios {
  survey = "slope land side\ncrest\n0 0 4\n40 0 4\ntoe\n0 -12 0\n40 -12 0\n"
  with_tool(() => {
    for name in ["survey.txt", "copy.txt"] { scenarios.write_file(name, survey) }
    expect run_command("survey.txt --scale 500 --out copy.txt")
      == refusal(2, "the plan would overwrite the survey")
    expect read_file_bytes("copy.txt") == survey.bytes
  })
}

// Returns the saved plan's header, and its black pixels' columns and rows on the shared grid.
fn saved_plan() -> (Text, Set<(Int, Int)>) {
  file = read_file_bytes("plan") else panic("a plan was saved")
  header = file.split('\n').list()[..3].map(line => "{line.utf8_lossy()}\n").join("")
  [left, top, width, _] = header.words().filter_map(word => word.to_int()).last_items(4)
    else panic("the header ends with four numbers")
  stride = width.ceil_div(8)
  var black = Set<(Int, Int)>()
  for at, byte in file[header.size..] {
    if byte == 0 { continue }
    for bit in 0..8 {
      if (byte >> (7 - bit)) & 1 == 1 {
        black.add((left + at % stride * 8 + bit, top + at / stride))
      }
    }
  }

  (header, black)
}

// Returns the pixels of a cross on each of the columns in each of the rows.
fn crosses(columns: [Int], rows: [Int], arm: Int, radius: Int = 0) -> Set<(Int, Int)> {
  var pixels = Set<(Int, Int)>()
  for (x, y) in columns.flat_map(x => rows.map(y => (x, y))) {
    for along in -arm..=arm {
      for beside in -radius..=radius {
        pixels.extend([(x + along, y + beside), (x + beside, y + along)])
      }
    }
  }

  pixels
}

// Takes a survey with commas between its lines. The grid may change nothing but those pixels.
fn expect_grid_adds(survey: Str, options: Str, spacing: Int, added: Set<(Int, Int)>) {
  input = survey.replace(", ", "\n")
  outcome = run_command("- -o plan {options}", input: input)
  (header, black) = saved_plan()
  expect outcome.exit_code == 0
  expect run_command("- -o plan {options} --grid {spacing}", input: input) == outcome
  expect saved_plan() == (header, black.union(added))
}

const short_slope = "slope land side, crest, 10 30 4, 40 30 4, toe, 10 18 0, 40 18 0"

test "a grid has its crosses even with only the ticks, but not in a label" with scenarios {
  options = "--scale 1000 --dpi 254 --sheet=-25,-25,75,75 --ticks-only"
  four = crosses([0, 500], [0, -500], 20)
  expect four.size == 4 * 81
  with_tool(() => {
    expect_grid_adds(short_slope, options, 50, four)
    labeled = "{short_slope}, label km 3.2, 40 45, 60 45, 60 55, 40 55"
    expect_grid_adds(labeled, options, 50, four.difference(crosses([500], [-500], 20)))
  })
}

test "crosses go over a crest and its ticks, and leave the list alone" with scenarios {
  ditch =
    "slope ditch, crest, 155010 463020 0, 155090 463020 0, toe, 155010 463008 2, 155090 463008 2"
  on_crest = crosses([3_661_889, 3_662_362, 3_662_834, 3_663_307], [-10_937_481], 24)
  with_tool(() => {
    expect_grid_adds(ditch, "--scale 500", 20, on_crest)
    expect list_for(ditch, "--grid 20")
      == "slope ditch: the toe is up to 2.00 m above the crest from 155010.00 463020.00 to 155090.00 463020.00\n"
  })
}

test "a sheet west and south of 0, with no slope on it, has its crosses" with scenarios {
  six = crosses([-355, -237, -119], [118, 236], 24)
  with_tool(
    () => expect_grid_adds(short_slope, "--scale 500 --sheet=-17.5,-12.5,-2.5,-2.5", 5, six)
  )
}

test "a sheet's border cuts a cross short, on either side of its center" with scenarios {
  // The sheet has columns 0 to 489, and rows -495 to -1.
  var cut = crosses([0, 500], [0, -500], 20)
  cut.retain(((x, y)) => 0 <= x < 490 and -495 <= y < 0)
  expect cut.size == 20 + 16
  var stubs = crosses([0, 500], [0], 20)
  stubs.retain(((x, y)) => 5 <= x < 490 and -5 <= y < 5)
  with_tool(() => {
    expect_grid_adds(short_slope, "-s 1000 --dpi 254 --sheet 0,0,49,49.5", 50, cut)
    expect_grid_adds(short_slope, "-s 1000 --dpi 254 --sheet 0.5,-0.5,49,0.5", 50, stubs)
  })
}

test "a cross is as wide as a toe's line" with scenarios {
  (dpi, arm, radius) = each((100, 12, 0), (507, 40, 0), (508, 40, 1), (1200, 94, 2))
  with_tool(() => {
    // This sheet is one column, across the toe and beside the ticks.
    expect list_for(short_slope, "--dpi {dpi} --sheet 10.02,17,10.021,19") == ""
    expect saved_plan().1.size == 2 * radius + 1
    options = "-s 500 --dpi {dpi} --sheet=-2,-2,2,2"
    expect_grid_adds(short_slope, options, 100_000, crosses([0], [0], arm, radius))
  })
}

test "a grid has to be whole meters, from 1 to 100,000" with scenarios {
  with_tool(() => {
    for spacing in ["0", "-5", "12.5", "100001"] {
      outcome = run_command("dike -s 500 --grid {spacing} -o plan")
      expect outcome.exit_code == 2 and outcome.stdout == "" and outcome.stderr.contains("--grid")
    }

    expect read_file_bytes("plan") is none
  })
}

test "a grid whose crosses are too close is refused, whatever the survey" with scenarios {
  (options, least) = each(("--grid 4", 5), ("--dpi 100 --grid 5", 8), ("--dpi 100 --grid 7", 8))
  refused = refusal(2, "at this scale and dpi, --grid needs at least {least} m between crosses")
  with_tool(() => {
    expect run_command("dike -s 500 {options} -o plan") == refused
    expect run_command("- -s 500 {options} -o plan", input: "slope\n") == refused
    expect read_file_bytes("plan") is none
    expect run_command("dike -s 500 {options} --grid {least} -o plan") == CommandResult {}
  })
}

// Tells the ticks of a layout apart, for the tests in drawings/, and tests the order that they're
// placed in.
import random
import vectors { vec2 }
import ./drawings/checks { expect_no_touching, heads_in, is_well_inside }
import ./edge { Edge }
import ./outlines
import ./paper { Pixels }
import ./places { Place, Point }
import ./plain_geometry { at_height, closed, heights_at, is_inside, on_ground }
import ./samples {
  Degrees, Shape, any_groyne, any_slope, berm, border_of, coarse, divided_survey, farm, land_side,
  off_grid, pixel_size, ramps_on, ring_through, slope_of, stairs_past_crest, stairs_past_toe,
  standard, stated, survey_of, surveyed, tangled_survey, terp, terp_ramp, to_millimeters,
  turned_bank, turned_line, turned_strip, with_waves,
}
import ./survey { Ramp }

// A tick that was placed, with the index of its slope and its pixels.
pub data Drawn { slope: Int, tick: Tick, pixels: List<(Int, Int)>, paper: Paper }

fn center_of(pixel: (Int, Int)) -> Pixels { vec2(F64(pixel.0), F64(pixel.1)) + 0.5 }

// Returns the middles of its pixels, on the ground.
pub fn Drawn.ink(self) -> List<Place> { @pixels.map(pixel => on_ground(center_of(pixel), @paper)) }

// Returns the place on the ground that's this many pixels along it.
pub fn Drawn.place_at(self, pixels: F64) -> Place {
  on_ground(@tick.start + @tick.direction * pixels, @paper)
}

pub fn Drawn.start(self) -> Place { on_ground(@tick.start, @paper) }

pub fn Drawn.tip(self) -> Place { @place_at(@reach()) }

// Returns how many pixels along it its ink goes.
pub fn Drawn.reach(self) -> F64 {
  offsets = @pixels.map(pixel => center_of(pixel) - @tick.start)
  offsets.map(offset => offset.dot(@tick.direction)).max_by(along => along) else 0.0
}

// A length is rounded down to whole pixels, and the last pixel is within a diagonal of the tip.
pub fn Drawn.is_whole(self) -> Bool { @reach() > @tick.length.floor() - 1.42 }

// Returns the widths in pixels that its slope may have. A tick goes half of the way down, or all
// but 0.3 mm, or nine tenths.
pub fn Drawn.possible_widths(self) -> [F64; 3] {
  [@tick.length * 2.0, @tick.length + @paper.pen(0.3), @tick.length / 0.9]
}

pub const everywhere = Rect { left: -99_999, top: -99_999, right: 99_999, bottom: 99_999 }

fn layout_of(survey: Survey, paper: Paper) -> Layout {
  Layout.new(survey, survey.slopes.map(pairing.pair), paper)
}

// Returns every tick that's tried, with the index of its slope.
pub fn queued(survey: Survey, paper: Paper) -> List<(Int, Tick)> {
  layout_of(survey, paper).queue.map(entry => (Int(entry.slope), entry.tick))
}

// Places every tick, and tells their pixels apart.
pub fn drawn(survey: Survey, paper: Paper = coarse) -> List<Drawn> {
  layout = layout_of(survey, paper)
  interiors = layout.grounds.map(ground => Interior.new(ground, everywhere))
  var placer = Placer.new(layout.rules, everywhere), found = List<Drawn>()
  for entry in layout.queue {
    placer.place(entry.tick, interiors[entry.slope])
    pixels = placer.runs.flat_map(run => List.filled_by(run.width(), i => (run.left + i, run.top)))
    if not pixels.is_empty() {
      found.push(Drawn { slope: entry.slope, tick: entry.tick, pixels, paper })
    }
  }

  found
}

test "the plan has the pixels that these tests judge, and no others" (seed: u32) {
  survey = tangled_survey(seed)
  var ink = Bitmap.new()
  layout_of(survey, coarse).draw(everywhere, edit ink)
  for (x, y) in drawn(survey).flat_map(one => one.pixels) {
    expect ink.is_black(x, y)
    ink.erase(Rect.run(y, x, x + 1))
  }

  expect ink.is_blank(Rect { left: -999, top: -999, right: 999, bottom: 999 })
}

test "a small window on a long dike needs few of its ticks" {
  dike = slope_of("0 0 9, 9000 9000 9", "9 -9 0, 9009 8991 0")
  window = Rect { left: 20_000, top: -20_050, right: 20_050, bottom: -20_000 }
  expect 0 < layout_of(Survey { slopes: [dike] }, coarse).ticks_that_matter(window).0.size < 100
}

test "the slope below a ramp with heights has ticks, which run south" {
  below = heads_in("{land_side}, {farm}").filter(((start, _)) => start.y < -0.001)
  expect below.size is 31..=37 and below.all(((_, way)) => way.y < -0.999)
}

// Returns how many ticks start on the land side's crest, and how many below the berm road.
fn counts_beside_berm(others: Str) -> (Int, Int) {
  heads = heads_in("{land_side}, {berm}{others}")
  (heads.count(((start, _)) => start.y == 0.0), heads.count(((start, _)) => start.y == -9.0))
}

test "a berm road has ticks above and below it, and a label only stops those of its own part" {
  expect counts_beside_berm("") == (69, 180)
  keyword = each("label", "ramp")
  expect counts_beside_berm(", {keyword}, -1 1, 121 1, 121 -2, -1 -2") == (0, 180)
  expect counts_beside_berm(", {keyword}, -1 -8, 121 -8, 121 -10, -1 -10") == (69, 0)
  expect counts_beside_berm(", {keyword}, -1 -7, 121 -7, 121 -9.01, -1 -9.01") == (69, 180)
}

expect heads_in(each(stairs_past_toe, stairs_past_crest)).size == 96

test "a ramp that overlaps the crest by 5 cm has ticks from its side" {
  slope = "slope ramp side, crest, 0 0 4, 40 0 1, toe, 0 -10 0, 40 -3 0"
  heads = heads_in("{slope}, ramp 5, 0 -0.05 4, 40 -0.05 1, 40 4 1, 0 4 4")
  expect heads.size is 43..=46 and heads.all(((start, _)) => start.y.is_near(-0.05, 1e-6))
}

// In millimeters.
type Offset = Int where -150 <= it <= 150

test "a slope has evenly spaced ticks where a ramp's side wanders to and fro across its crest" (
  offsets: [Offset; 12],
) {
  side = List.filled_by(12, at => "{11 * at} {F64(offsets[at]) / 1000.0} 4").join(", ")
  heads = heads_in("{land_side}, ramp, {side}, 121 4 4, 0 4 4")
    .map(((start, _)) => start.x)
    .sorted_by(x => x)

  // They're about 1.12 m apart, and a little closer where the ramp makes the slope steeper.
  expect heads.size is 107 | 108
  for at in 1..heads.size { expect 1.1 < heads[at] - heads[at - 1] < 1.14 }
}

test "below a ramp whose side slope is surveyed, only that slope has ticks" {
  side = "slope ramp side, crest, 10 0 4, 50 -14 0, toe, 10 -14 0, 50 -14 0"
  slopes = each("{land_side}, {side}", "{side}, {land_side}")
  below = heads_in("{slopes}, {farm}").filter(((start, _)) => start.y < -0.001)
  expect below.size > 30 and below == heads_in("{side}, ramp, 10 0, 22 0, 62 -14, 50 -14")
}

type QuarterMeters = Int where 2 <= it <= 200

// In centimeters.
type Overlap = Int where -9 <= it <= 9

test "a ramp's side keeps its ticks beyond its side slope, wherever that is and however it's named" (
  first: QuarterMeters,
  length: QuarterMeters,
  overlap: Overlap,
  is_toe_higher: Bool,
) {
  (from, to, y) = (F64(first) / 4.0, F64(first + length) / 4.0, F64(overlap) / 100.0 - 9.0)
  (high, low) = ("{from} {y} 3, {to} {y} 3", "{from} -12 1, {to} -12 1")
  side = if is_toe_higher { "crest, {low}, toe, {high}" } else { "crest, {high}, toe, {low}" }
  queue = queued(survey_of("{land_side}, slope, {side}, {berm}"), coarse)
  alone = queued(survey_of("{land_side}, {berm}"), coarse)
  for (_, tick) in alone {
    (x, is_below) = (on_ground(tick.start, coarse).x, tick.start.y > 1.0)
    is_kept =
      queue.any(((slope, other)) => slope == 0 and (other.start - tick.start).length() < 0.01)
    if is_below and from <= x <= to { expect not is_kept }
    if not (is_below and from - 0.1 <= x <= to + 0.1) { expect is_kept }
  }

  expect queue.any(((slope, _)) => slope == 1)
}

test "a slope whose higher edge isn't within 10 cm of a ramp's side takes no ticks from that side" {
  side = each(
    "crest, 20 -9.11 3, 60 -9.11 3, toe, 20 -12 1, 60 -12 1",
    "crest, 20 -9 3, 60 -9 3, toe, 20 -12 5, 60 -12 5",
  )
  queue = queued(survey_of("{land_side}, slope, {side}, {berm}"), standard)
  expect queue.count(((slope, _)) => slope == 0) == 69 + 180
}

test "a mound has ticks below its ramp, and none on its top" {
  text = "{terp}, {terp_ramp}"
  expect heads_in(text).count(((start, _)) => start.y < -10.001) > 30
  expect_ticks_in_their_parts(survey_of(text))
}

// Returns the heights at a place, of the slopes' edges and of the ramps that have them.
fn known_heights(survey: Survey, place: Place) -> List<F64> {
  lines = survey.slopes.flat_map(slope => [slope.crest, slope.toe].map(edge => edge))
    + survey.ramps.filter(ramp => ramp.has_every_height()).map(border_of)
  lines.flat_map(line => heights_at(place, line))
}

// Expects each tick to run from an edge or a ramp to a lower one, with no ramp between, and its ink
// to begin within 4 pixels. None of it may be beyond a ramp, or outside the slope.
fn expect_ticks_in_their_parts(survey: Survey) {
  expect_no_touching(survey)
  borders = survey.ramps.filter(ramp => ramp.has_every_height()).map(border_of)
  (found, grounds) = (drawn(survey), survey.slopes.map(outlines.allowed_for))
  for one in found {
    highs = known_heights(survey, one.start())
    width = one.possible_widths().first_where(each => {
      known_heights(survey, one.place_at(each)).any(low => highs.any(high => high > low + 0.0049))
    }) else panic("{one.tick} doesn't run downhill")

    expect one.ink().any(place => (place - one.start()).length() < 4.0 * pixel_size)

    // A ramp that's on an edge may overlap it by a centimeter, which is more at a slant. And where
    // the line leaves the slope, it may pass a ramp that the ink never reaches.
    is_stray = outlines.is_left_by(one.start(), one.place_at(width), grounds[one.slope])
    length = if is_stray { one.reach() } else { (width - 0.25).max_ignoring_nan(one.reach()) }
    (from, to) = (one.place_at(0.25), one.place_at(length))
    expect not borders.any(border => outlines.crosses(from, to, border))
  }

  for index, allowed in grounds {
    ink = found.filter(one => one.slope == index).flat_map(one => one.ink())
    expect allowed.any(ground => ink.all(place => is_well_inside(place, ground)))
  }
}

test "on any divided slope, each tick runs down its own part" (
  seed: u32,
  shape: Shape,
  has_waves: Bool,
) {
  var rng = random.new(seed)
  plain = any_slope(edit rng, shape)
  slope = if has_waves { with_waves(edit rng, plain) } else { plain }
  expect_ticks_in_their_parts(Survey { slopes: [slope], ramps: ramps_on(edit rng, slope) })
}

test "on divided slopes that cross and fold, each tick runs down its own part" (seed: u32) {
  expect_ticks_in_their_parts(off_grid(divided_survey(seed), seed))
}

test "a tick runs down its own part where an edge is under a ramp, and the line from it is astray" {
  expect_ticks_in_their_parts(off_grid(divided_survey(1_025_761_187), 1_025_761_187))
}

// Returns a strip across the northings, at one height. It's turned with the slope.
fn road(from: F64, to: F64, height: F64, degrees: Degrees) -> Ramp {
  Ramp {
    name: "road",
    outline: turned_strip(degrees, from, to, beyond: 5.0).map(to_millimeters),
    heights: List.filled(4, height),
  }
}

// In centimeters.
type Gap = Int where 2 <= it <= 200

// In millimeters.
type Thickness = Int where 2 <= it <= 200

test "thin ramps have ticks below them, and none that started above" (
  degrees: Degrees,
  gap: Gap,
  width: Thickness,
) {
  (clear, thin) = (F64(gap) / 100.0, F64(width) / 1000.0)
  survey = Survey {
    slopes: [turned_bank(degrees, 0.0, -9.0)],
    ramps: [1.0, 2.0].map(
      n => road(-n * clear - (n - 1.0) * thin, -n * (clear + thin), 3.0 - n / 10.0, degrees)
    ),
  }

  expect_ticks_in_their_parts(survey)
  ladder = pairing.pair(survey.slopes[0])
  lowest = ticks.along(Splitter.new(survey, [ladder]).rows_of(survey, 0, ladder)[2], coarse)
  found = drawn(survey)
  expect lowest.size >= 8
    and lowest.all(tick => found.any(one => one.tick.start == tick.start and one.is_whole()))
}

test "a ramp brings no ticks to a crown, wherever the toe starts and stops" (seed: u32) {
  expect_bare_crown_with_ramps(seed)
}

test "a ramp brings no ticks to a crown that the slope's outline takes in" {
  expect_bare_crown_with_ramps(1_986_547)
}

fn expect_bare_crown_with_ramps(seed: u32) {
  var rng = random.new(seed)
  groyne = any_groyne(edit rng, false)
  first = rng.below(groyne.toe.size - 1)
  toe = groyne.toe[first..first + 2 + rng.below(groyne.toe.size - first - 1)]
  slope = stated(surveyed(groyne.crest, toe), false)
  ink = drawn(Survey { slopes: [slope], ramps: ramps_on(edit rng, slope) })
    .flat_map(one => one.ink())
  expect ink.all(place => not is_inside(place, closed(groyne.flanked)))
}

const wide_dike = "slope dike, crest, 0 0 6, 50 0 6, toe, 0 -24 0, 50 -24 0"

test "a dike's ticks stop at a washout in its slope, whichever is first in the file" {
  (low_rim, floor, count) = each((1.5, 0.0, 102), (4.5, 4.0, 32))
  rim = "15 -6 4.5, 35 -6 4.5, 35 -18 {low_rim}, 15 -18 {low_rim}, 15 -6 4.5"
  bottom = ["18 -9", "32 -9", "32 -15", "18 -15", "18 -9"].map(corner => "{corner} {floor}")
  washout = "slope washout, crest, {rim}, toe, {bottom.join(", ")}"
  (text, dike) = each(("{wide_dike}, {washout}", 0), ("{washout}, {wide_dike}", 1))
  found = drawn(survey_of(text), standard)

  // The floor is columns 425 to 755, and rows 212 to 354.
  expect found.all(one => one.pixels.all(((x, y)) => not (425 <= x <= 755 and 212 <= y <= 354)))
  expect found.count(one => one.slope == dike) == 40
  own = found.filter(one => one.slope != dike).map(one => one.pixels)
  expect own.size == count and own == drawn(survey_of(washout), standard).map(one => one.pixels)
}

fn square(half: Int, height: Int) -> Text {
  [(-1, -1), (1, -1), (1, 1), (-1, 1), (-1, -1)]
    .map(((x, y)) => "{x * half} {y * half} {height}")
    .join(", ")
}

test "two tiers and a pond on top of them keep all their ticks" {
  lower = "slope lower tier, crest, {square(20, 2)}, toe, {square(26, 0)}"
  upper = "slope upper tier, crest, {square(14, 5)}, toe, {square(20, 2)}"
  pond = "slope pond, crest, {square(8, 5)}, toe, {square(4, 3)}"
  expect heads_in("{lower}, {upper}, {pond}").size == 414
}

test "no tick enters a mound or a pit from outside, whatever the slopes and their order" (
  seed: u32,
  shape: Shape,
  has_ramps: Bool,
) {
  var rng = random.new(seed)
  slope = with_waves(edit rng, any_slope(edit rng, shape))
  rungs = pairing.pair(slope).rungs
  var slopes: List<(Slope, List<Point>)> = [
    (slope, if shape is :mound { slope.toe } else if shape is :pit { slope.crest } else { [] }),
  ]
  for _ in 0..=rng.below(3) {
    slopes.push(ring_through(edit rng, rungs[rng.below(rungs.size)].place_at(rng.float().powi(3))))
  }

  rng.shuffle(edit slopes)
  ramps: List<Ramp> = if has_ramps { ramps_on(edit rng, slope) } else { [] }
  for one in drawn(Survey { slopes: slopes.map(each => each.0), ramps }) {
    for (_, edge) in slopes {
      if edge.is_empty() or Edge.new(edge).covers(one.start()) { continue }
      expect one.ink().all(place => not is_inside(place, edge))
    }
  }
}

// In millimeters.
type Setback = Int where -20 <= it <= 9000

test "a tick goes right up to a mound or a pit, and isn't stopped if it starts on it or inside" (
  degrees: Degrees,
  setback: Setback,
  is_pit: Bool,
) {
  near = F64(setback) / 1000.0
  (crest, toe) = (turned_line(degrees, 0.0), turned_line(degrees, -20.0))
  [outer, inner] = [0.0, 2.0].map(inset => {
    corners = turned_strip(degrees, -near - inset, inset - near - 5.0, beyond: 5.0 - inset)
    corners + corners[..1]
  }) else panic("there are two")

  (top, foot) = if is_pit { (outer, inner) } else { (inner, outer) }
  dike = Slope { name: "dike", crest: at_height(crest, 9.0), toe: at_height(toe, 0.0) }
  ring = Slope { name: "ring", crest: at_height(top, 3.0), toe: at_height(foot, 0.0) }
  alone = drawn(Survey { slopes: [dike] }).map(one => one.pixels)
  found = drawn(Survey { slopes: [dike, ring] }).filter(one => one.slope == 0)
  if setback <= 0 {
    expect found.map(one => one.pixels) == alone
    return
  }

  // The shortest tick is 4 pixels, and its clearance has to stay off the edge's own pixels.
  room = near / pixel_size
  expect found.size == alone.size or room < 7.0
  expect found.all(one => room - 5.0 < one.reach() < room)
}

expect ruler_order(7) == [0, 4, 2, 6, 1, 5, 3]

test "ruler order has every tick once, and each short one after the long ones beside it" {
  count: Size = each(0, 1, 63, 64, 65, 300)
  order = ruler_order(count)
  turns = List.filled_by(count, at => order.find(at) else panic("tick {at} is missing"))
  expect order.size == count
  for at in 1..count { expect (turns[at] > turns[at - 1]) == (at % 2 == 1) }
}

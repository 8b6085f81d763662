import random
import vectors { vec2 }
import ./pairing
import ./paper { Dpi }
import ./reversals
import ./samples { divided_survey, nested_rings, reversed_if, surveyed, tangled_survey }
import ./survey { Slope }

fn rows_of(ink: Bitmap, window: Rect) -> List<List<u8>> {
  var rows = List<List<u8>>()
  ink.each_packed_row(window, row => rows.push(copy row))
  rows
}

// The plain version is one window around everything, in which no tick and no side is left out.
test "every sheet is a part of the whole plan" (seed: u32, is_fine: Bool, content: Content) {
  expect_sheets_match(tangled_survey(seed), is_fine, content)
}

test "every sheet is a part of the whole plan if ramps divide the slopes" (
  seed: u32,
  is_fine: Bool,
  content: Content,
) {
  expect_sheets_match(divided_survey(seed), is_fine, content)
}

test "every sheet is a part of the whole plan with a grid" (
  seed: u32,
  is_fine: Bool,
  content: Content,
  spacing: Close,
) {
  expect_sheets_match(tangled_survey(seed), is_fine, content, spacing)
}

// In meters. These put several crosses on a sample survey.
type Close = Int where 10 <= it <= 25

fn expect_sheets_match(survey: Survey, is_fine: Bool, content: Content, grid: Spacing? = none) {
  ladders = survey.slopes.map(pairing.pair)
  dpi: Dpi = if is_fine { 254 } else { 127 }
  paper = Paper { scale: 1000, dpi }
  var plan = Plan.new(survey, ladders, paper, content)
  if grid is some(spacing) { plan.add_grid(spacing, paper) }
  whole = plan.draw(Rect { left: -999, top: -999, right: 999, bottom: 999 })
  side = dpi / 4
  for top in -5 * side + 3..0 by side {
    for left in -3..5 * side - 3 by side {
      window = Rect { left, top, right: left + side + 5, bottom: top + side + 5 }
      expect rows_of(plan.draw(window), window) == rows_of(whole, window)
    }
  }
}

fn plan_and_list(slope: Slope) -> (List<List<u8>>, List<Text>) {
  ladder = pairing.pair(slope)
  (paper, window) =
    (Paper { scale: 1000, dpi: 127 }, Rect { left: -130, top: -130, right: 130, bottom: 130 })
  ink = Plan.new(Survey { slopes: [slope] }, [ladder], paper, :everything).draw(window)
  (rows_of(ink, window), reversals.report(slope, ladder))
}

// In millimeters, east or north. Two of these make just under half a meter.
type Miss = Int where -350 <= it <= 350

fn missing_by(miss: (Miss, Miss), ring: [Place]) -> List<Place> {
  ring[..ring.size - 1] + [ring[0] + vec2(F64(miss.0), F64(miss.1)) / 1000.0]
}

test "any ring with small gaps is drawn and listed as if its edges ended with their first points" (
  seed: u32,
  is_pit: Bool,
  is_toe_backward: Bool,
  crest_miss: (Miss, Miss),
  toe_miss: (Miss, Miss),
) {
  var rng = random.new(seed)
  (inner, outer) = nested_rings(edit rng)
  crest = missing_by(crest_miss, if is_pit { outer } else { inner })
  toe = missing_by(toe_miss, reversed_if(is_toe_backward, if is_pit { inner } else { outer }))
  closed = [crest, toe].map(edge => if edge.last() == edge[0] { edge } else { edge + [edge[0]] })
  found = plan_and_list(surveyed(crest, toe))
  expect found.1.size == Int(is_toe_backward)
  expect found == plan_and_list(surveyed(closed[0], closed[1]))
}

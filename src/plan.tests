import ./pairing
import ./paper { Dpi }
import ./samples { tangled_survey }

fn rows_of(ink: Bitmap, window: Rect) -> List<List<u8>> {
  var rows = List<List<u8>>()
  ink.each_packed_row(window, row => rows.push(copy row))
  rows
}

// The plain version is one window around everything, in which no tick and no side is left out.
test "every sheet is a part of the whole plan" (seed: u32, is_fine: Bool, content: Content) {
  survey = tangled_survey(seed)
  ladders = survey.slopes.map(pairing.pair)
  dpi: Dpi = if is_fine { 254 } else { 127 }
  paper = Paper { scale: 1000, dpi }
  whole =
    draw(survey, ladders, paper, Rect { left: -999, top: -999, right: 999, bottom: 999 }, content)
  side = dpi / 4
  for top in -5 * side + 3..0 by side {
    for left in -3..5 * side - 3 by side {
      window = Rect { left, top, right: left + side + 5, bottom: top + side + 5 }
      expect rows_of(draw(survey, ladders, paper, window, content), window)
        == rows_of(whole, window)
    }
  }
}

// Tells the ticks of a layout apart, for the tests in drawings/, and tests the order that they're
// placed in.
import vectors { vec2 }
import ./paper { Pixels }
import ./places { Place }
import ./plain_geometry { on_ground }
import ./samples { coarse, slope_of, tangled_survey }

// A tick that was placed, with the index of its slope and its pixels.
pub data Drawn { slope: Int, tick: Tick, pixels: List<(Int, Int)>, paper: Paper }

fn center_of(pixel: (Int, Int)) -> Pixels { vec2(F64(pixel.0), F64(pixel.1)) + 0.5 }

// Returns the middles of its pixels, on the ground.
pub fn Drawn.ink(self) -> List<Place> { @pixels.map(pixel => on_ground(center_of(pixel), @paper)) }

// Returns the place on the ground that's this many pixels along it.
pub fn Drawn.place_at(self, pixels: F64) -> Place {
  on_ground(@tick.start + @tick.direction * pixels, @paper)
}

pub fn Drawn.start(self) -> Place { on_ground(@tick.start, @paper) }

pub fn Drawn.tip(self) -> Place { @place_at(@reach()) }

// Returns how many pixels along it its ink goes.
pub fn Drawn.reach(self) -> F64 {
  offsets = @pixels.map(pixel => center_of(pixel) - @tick.start)
  offsets.map(offset => offset.dot(@tick.direction)).max_by(along => along) else 0.0
}

// A length is rounded down to whole pixels, and the last pixel is within a diagonal of the tip.
pub fn Drawn.is_whole(self) -> Bool { @reach() > @tick.length.floor() - 1.42 }

// Returns the widths in pixels that its slope may have. A tick goes half of the way down, or all
// but 0.3 mm, or nine tenths.
pub fn Drawn.possible_widths(self) -> [F64; 3] {
  [@tick.length * 2.0, @tick.length + @paper.pen(0.3), @tick.length / 0.9]
}

pub const everywhere = Rect { left: -99_999, top: -99_999, right: 99_999, bottom: 99_999 }

fn layout_of(survey: Survey, paper: Paper) -> Layout {
  Layout.new(survey, survey.slopes.map(pairing.pair), paper)
}

// Returns every tick that's tried, with the index of its slope.
pub fn queued(survey: Survey, paper: Paper) -> List<(Int, Tick)> {
  layout_of(survey, paper).queue.map(entry => (Int(entry.slope), entry.tick))
}

// Places every tick, and tells their pixels apart.
pub fn drawn(survey: Survey, paper: Paper = coarse) -> List<Drawn> {
  layout = layout_of(survey, paper)
  interiors = layout.grounds.map(ground => Interior.new(ground, everywhere))
  var placer = Placer.new(layout.rules, everywhere), found = List<Drawn>()
  for entry in layout.queue {
    placer.place(entry.tick, interiors[entry.slope])
    pixels = placer.runs.flat_map(run => List.filled_by(run.width(), i => (run.left + i, run.top)))
    if not pixels.is_empty() {
      found.push(Drawn { slope: entry.slope, tick: entry.tick, pixels, paper })
    }
  }

  found
}

test "the plan has the pixels that these tests judge, and no others" (seed: u32) {
  survey = tangled_survey(seed)
  var ink = Bitmap.new()
  layout_of(survey, coarse).draw(everywhere, edit ink)
  for (x, y) in drawn(survey).flat_map(one => one.pixels) {
    expect ink.is_black(x, y)
    ink.erase(Rect.run(y, x, x + 1))
  }

  expect ink.is_blank(Rect { left: -999, top: -999, right: 999, bottom: 999 })
}

test "a small window on a long dike needs few of its ticks" {
  dike = slope_of("0 0 9, 9000 9000 9", "9 -9 0, 9009 8991 0")
  window = Rect { left: 20_000, top: -20_050, right: 20_050, bottom: -20_000 }
  expect 0 < layout_of(Survey { slopes: [dike] }, coarse).ticks_that_matter(window).0.size < 100
}

expect ruler_order(7) == [0, 4, 2, 6, 1, 5, 3]

test "ruler order has every tick once, and each short one after the long ones beside it" {
  count: Size = each(0, 1, 63, 64, 65, 300)
  order = ruler_order(count)
  turns = List.filled_by(count, at => order.find(at) else panic("tick {at} is missing"))
  expect order.size == count
  for at in 1..count { expect (turns[at] > turns[at - 1]) == (at % 2 == 1) }
}

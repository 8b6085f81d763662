// What holds of every tick, even on tangled surveys: it's inside its slope, touches nothing, and
// begins at the higher edge.
import random
import ../layout { drawn }
import ../outlines
import ../pairing
import ../samples {
  any_groyne, nested_rings, off_grid, stated, surveyed, tangled_survey, winding_dike, with_waves,
}
import ../survey { Slope, Survey }
import ./checks {
  expect_ink_at_higher_edges, expect_ink_near, expect_no_touching, is_well_inside, listed,
}

test "every pixel of a tick is inside its slope" (seed: u32, is_on_grid: Bool) {
  survey = if is_on_grid { tangled_survey(seed) } else { off_grid(tangled_survey(seed), seed) }
  found = drawn(survey)
  for index, slope in survey.slopes {
    ink = found.filter(one => one.slope == index).flat_map(one => one.ink())
    expect outlines.allowed_for(slope)
      .any(borders => ink.all(place => is_well_inside(place, borders)))
  }
}

test "a stated direction gives any open slope its outline, and changes nothing on a ring" (
  seed: u32,
  is_toe_backward: Bool,
) {
  plain = tangled_survey(seed).slopes[0]
  slope = stated(plain, is_toe_backward)
  found = drawn(Survey { slopes: [slope] })
  if pairing.pair(plain).is_ring() {
    expect found == drawn(Survey { slopes: [plain] })
    expect listed(slope) == listed(Slope { ..plain, name: slope.name })
    return
  }

  back = if is_toe_backward { slope.toe } else { slope.toe.reversed() }
  outline = slope.crest + back + slope.crest[..1]
  expect found.all(one => one.ink().all(place => is_well_inside(place, [outline])))
  expect listed(slope).all(line => line.contains("above the crest"))
  turned = stated(Slope { ..plain, toe: plain.toe.reversed() }, not is_toe_backward)
  expect found == drawn(Survey { slopes: [turned] }) and listed(slope) == listed(turned)
}

test "no tick touches another, a ramp or a label" (seed: u32) {
  expect_no_touching(tangled_survey(seed))
}

test "a tick's ink begins at the higher edge" (seed: u32, is_crest_higher: Bool) {
  var survey = tangled_survey(seed)
  for edit slope in survey.slopes {
    for edit point in slope.crest {
      point.z += if is_crest_higher { 5.0 } else { -5.0 }
    }
  }

  for one in drawn(survey) {
    slope = survey.slopes[one.slope]
    higher = if is_crest_higher { slope.crest } else { slope.toe }
    expect_ink_near(higher, one, survey, 2.5)
  }
}

test "a tick's ink begins at the higher edge where the edges cross in height" (
  seed: u32,
  is_on_grid: Bool,
) {
  survey = if is_on_grid { tangled_survey(seed) } else { off_grid(tangled_survey(seed), seed) }
  expect_ink_at_higher_edges(survey, 2.5)
}

test "ink begins at the higher edge even if a tick would cross a few pixels of other ground first" {
  expect_ink_at_higher_edges(off_grid(tangled_survey(1), 1), 2.5)
}

test "a tick's ink may begin further out where a corner lies just behind its edge" {
  expect_ink_at_higher_edges(tangled_survey(1972), 2.5)
}

// A pixel's center is at most 1.59 from any part of the pixel beside it.
test "on a dike, a groyne or a mound, a tick's ink begins in the very next pixel" (seed: u32) {
  var rng = random.new(seed)
  dike = winding_dike(edit rng)
  groyne = any_groyne(edit rng, seed % 2 == 0)
  (top, foot) = nested_rings(edit rng)
  for (crest, toe) in [(dike.crest, dike.toe), (groyne.crest, groyne.toe), (top, foot)] {
    slope = with_waves(edit rng, surveyed(crest, toe))
    expect_ink_at_higher_edges(Survey { slopes: [slope] }, 1.59)
  }
}

// Finds the ramps whose heights seem mistyped, or are partly missing.
import ./ground { Ground }
import ./listing { place_text, ramp_heading, slope_heading }
import ./pairing { Ladder, Rung }
import ./parts { Dividers, Slice }
import ./places { Place, Point }
import ./survey { Ramp, Slope, Survey }

// In meters. Floats get a micrometer to spare, both at the limit of 0.10 and in a tie.
const tolerance = 0.100001
const tie = 0.000001

type Way = above | below

// A place where a part ends on a ramp, and the meters that it's beyond both of its pair's heights.
data Excess { place: Place, amount: F64 }

// Returns the lines for each ramp in turn. There's a ladder for each slope.
pub fn report(survey: Survey, ladders: [Ladder]) -> List<Text> {
  var by_ramp = survey.ramps.map(remarks_on)
  dividers = Dividers.new(survey.ramps)
  for at, slope in survey.slopes {
    found = excesses_on(slope, ladders[at], dividers)
    for way in Way.all {
      for (ramp, its_way), excesses in found {
        if its_way == way {
          by_ramp[ramp].push(line_for(survey.ramps[ramp], way, slope, worst_of(excesses)))
        }
      }
    }
  }

  by_ramp.flat_map(lines => lines)
}

fn remarks_on(ramp: Ramp) -> List<Text> {
  if ramp.heights.is_empty() or ramp.has_every_height() { return [] }
  ["{ramp_heading(ramp.name)}: some corners have no height"]
}

// Returns them by their ramps' indexes, in order along the crest.
fn excesses_on(slope: Slope, ladder: Ladder, dividers: Dividers) -> Map<(Int, Way), List<Excess>> {
  var found = Map<(Int, Way), List<Excess>>()
  if dividers.is_empty() { return found }
  ground = Ground.new(slope, ladder)

  // A ring's pairs don't start at its crest's first point.
  turned: Ladder? = if ladder.is_ring() { ladder.started_at(slope.crest[0]) } else { none }
  dividers.each_slice(slope, turned else ladder, slice => {
    for fraction in extremes_of(slice) {
      for part in slice.parts {
        for (end, from, to) in [
          (part.ends.crest, part.from.crest, part.to.crest),
          (part.ends.toe, part.from.toe, part.to.toe),
        ] {
          if end is :side(at)
              and excess_near(fraction, from, to, slice, ground) is some((way, excess)) {
            found.get_or_insert((dividers.ramp_of(at), way), []).push(excess)
          }
        }
      }
    }
  })

  found
}

// Takes the points that a part's end moves between, through a slice. Where the pairs' lines stray,
// it may leave the slope on the way, and then it's judged where it does.
fn excess_near(
  fraction: F64,
  from: Point,
  to: Point,
  slice: Slice,
  ground: Ground,
) -> (Way, Excess)? {
  _ = try excess_of(from.mix(to, fraction), slice.from.mix(slice.to, fraction))
  portion = try ground.portion_between(from.xy(), to.xy())
  nearest = fraction.clamp(portion.from, portion.to)
  end = from.mix(to, nearest)
  (way, amount) = try excess_of(end, slice.from.mix(slice.to, nearest))
  (way, Excess { place: end.xy(), amount })
}

// Heights change evenly through a slice, so a ramp is at its worst at one of its ends, or where the
// edges cross in height.
fn extremes_of(slice: Slice) -> List<F64> {
  level = slice.from.fall() / (slice.from.fall() - slice.to.fall())
  if 0.0 < level < 1.0 { [0.0, level, 1.0] } else { [0.0, 1.0] }
}

fn excess_of(end: Point, pair: Rung) -> (Way, F64)? {
  // It's found exactly if it's over 0.10 m above both heights, or that far below both.
  claim (result is some((:above, _)))
    == [pair.crest, pair.toe].all(edge => end.z - edge.z > 0.100001)
  claim (result is some((:below, _)))
    == [pair.crest, pair.toe].all(edge => end.z - edge.z < -0.100001)

  (over_crest, over_toe) = (end.z - pair.crest.z, end.z - pair.toe.z)
  if over_crest > tolerance and over_toe > tolerance {
    return (:above, over_crest.min_ignoring_nan(over_toe))
  }

  if over_crest < -tolerance and over_toe < -tolerance {
    return (:below, -over_crest.max_ignoring_nan(over_toe))
  }

  none
}

// Returns the first of those that tie.
fn worst_of(excesses: [Excess]) -> Excess {
  // It never makes light of a place.
  claim every excess in excesses { not (excess.amount > result.amount + 0.000001) }

  var most = 0.0
  for at, excess in excesses {
    invariant most >= 0.0 and every earlier in excesses[..at] { not (earlier.amount > most) }

    most = most.max_ignoring_nan(excess.amount)
  }

  excesses.first_where(excess => excess.amount + tie >= most) else panic("one of them is the worst")
}

fn line_for(ramp: Ramp, way: Way, slope: Slope, worst: Excess) -> Text {
  // Rounding first keeps a speck from showing as -0.00.
  place = place_text(worst.place.map(meters => meters.round_to(2)))
  amount = "up to {worst.amount.to_fixed(2)} m {way.name}"
  "{ramp_heading(ramp.name)}: {amount} {slope_heading(slope.name)} at {place}"
}

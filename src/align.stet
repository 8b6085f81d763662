// Matches up two rows of evenly spaced places, by dynamic time warping.
//
// Picture one walker on each row. At each step, exactly one of them moves on to its next place. The
// best walk has the least sum of costs, such as the distances between the two. A walk is given as
// the first walker's index after each number of steps, and the second's index is the rest of that
// number.
import ./edge { Side }
import ./places { Place }

// How many indexes are tried at each step. It's the bits in a u32.
const band = 32

// A line that runs along a row, and not across it, costs this many times its length more.
const slant_cost = 30.0

pub fn best_walk(first: [Place], second: [Place]) -> List<Int> {
  cheapest_walk(first, second, (a, b) => (a - b).length())
}

// The second row is on the given side of the first. By distance alone, the walker on a small loop
// would go all the way around while the other is close by, and the line between them would then
// pass through that loop. So this also keeps the line square to both rows.
pub fn best_square_walk(first: [Place], second: [Place], side: Side) -> List<Int> {
  cheapest_walk(with_normals(first, side), with_normals(second, side), (a, b) => {
    span = b.place - a.place
    length = span.length()
    if length == 0.0 { return 0.0 }
    length * (1.0 + slant_cost * (slant(a.normal, span / length) + slant(b.normal, span / length)))
  })
}

// A place in a row, and the direction that's square to the row there.
data Sample { place: Place, normal: Place }

fn with_normals(row: [Place], side: Side) -> List<Sample> {
  List.filled_by(row.size, at => {
    along = row[min(at + 1, row.size - 1)] - row[max(at - 1, 0)]
    Sample { place: row[at], normal: side.across(along).normalize_or_zero() }
  })
}

// This is 0 along the normal, 1 at a right angle to it and 16 against it. It rises slowly at first,
// so that the two sides of a hollow share the slant that can't be avoided.
fn slant(normal: Place, direction: Place) -> F64 {
  deviation = 1.0 - normal.dot(direction)
  (deviation * deviation) * (deviation * deviation)
}

// The time is linear, because it only looks near the best walk for every second place.
fn cheapest_walk<T: Copy>(first: [T], second: [T], cost: fn(T, T) -> F64) -> List<Int> {
  require first.size >= 2, second.size >= 2

  steps = first.size + second.size - 2
  if steps < band {
    return walk_in_band(first, second, List.filled(steps + 1, 0), cost)
  }

  rough = cheapest_walk(halved(first), halved(second), cost)
  band_starts =
    List.filled_by(steps + 1, step => rough[step / 2] + rough[(step + 1) / 2] - band / 2)
  walk_in_band(first, second, band_starts, cost)
}

// Keeps every second place, and the last.
fn halved<T: Copy>(places: [T]) -> List<T> {
  List.filled_by(places.size / 2 + 1, at => places[min(at * 2, places.size - 1)])
}

// The band has to hold both ends of the walk, and move on by 0 or 1 at each step.
fn walk_in_band<T>(
  first: [T],
  second: [T],
  band_starts: [Int],
  cost: fn(T, T) -> F64,
) -> List<Int> {
  // Lane k's cost is at k + 1, so that the lanes on either side of the band can be read too.
  var costs = [F64.infinity(); band + 2]
  costs[1 - band_starts[0]] = 0.0

  // For each step, this has a bit for each lane that's best reached by moving the first walker.
  var first_moved = List.filled(band_starts.size, u32(0))
  for step in 1..band_starts.size {
    start = band_starts[step]
    shift = start - band_starts[step - 1]
    var next = [F64.infinity(); band + 2], moved = u32(0)
    for at in max(start, max(0, step - second.size + 1))..min(
      start + band,
      min(first.size, step + 1),
    ) {
      lane = at - start
      (by_first, by_second) = (costs[lane + shift], costs[lane + shift + 1])
      moved |= u32(Int(by_first < by_second)) << lane
      cheaper = if by_first < by_second { by_first } else { by_second }
      next[lane + 1] = cheaper + cost(first[at], second[step - at])
    }

    costs = next
    first_moved[step] = moved
  }

  var walk = List.filled(band_starts.size, 0), at = first.size - 1
  for step in reverse 1..band_starts.size {
    walk[step] = at
    at -= Int((first_moved[step] >> (at - band_starts[step])) & 1)
  }

  walk
}

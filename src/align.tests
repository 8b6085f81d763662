import random
import vectors { vec2 }

// The plain version tries every pair of places.
fn plain_least_cost(first: [Place], second: [Place]) -> F64 {
  var costs = List.filled(second.size, F64.infinity())
  costs[0] = 0.0
  for place in first {
    for j, other in second {
      if j > 0 and costs[j - 1] < costs[j] { costs[j] = costs[j - 1] }
      costs[j] += (place - other).length()
    }
  }

  costs[second.size - 1]
}

fn is_walk(walk: [Int], first_size: Int, second_size: Int) -> Bool {
  walk.size == first_size + second_size - 1
    and walk[0] == 0
    and walk.last() == first_size - 1
    and (walk.size - 1).all_below(step => walk[step + 1] - walk[step] is 0..=1)
}

fn expect_best(first: [Place], second: [Place]) {
  walk = best_walk(first, second)
  expect is_walk(walk, first.size, second.size)
  var cost = 0.0
  for step, at in walk { cost += (first[at] - second[step - at]).length() }
  expect cost.is_near(plain_least_cost(first, second), 1e-6)
}

type Count = Int where 2 <= it <= 150

test "any places give a walk from the start to the end" (seed: u32, first: Count, second: Count) {
  var rng = random.new(seed)
  places = List.filled_by(first + second, _ => vec2(F64(rng.below(9)), F64(rng.below(9))))
  expect is_walk(best_walk(places[..first], places[first..]), first, second)
}

test "on a winding dike, it finds the best walk of all" (seed: u32, size: Count) {
  var rng = random.new(seed), place = vec2(0.0, 0.0), heading = 0.0, turn = 0.0
  var crest = List<Place>(), toe = List<Place>()
  for at in 0..size * 2 {
    if at % 20 == 0 { turn = (rng.float() - 0.5) / 5.0 }
    heading += turn
    forward = vec2(heading.cos(), heading.sin())
    place += forward
    crest.push(place)
    if at < 2 or rng.below(4) > 0 { toe.push(place + forward.perpendicular() * 4.0) }
  }

  expect_best(crest, toe)
}

test "a long detour of one edge doesn't throw the rest out" {
  crest = List.filled_by(200, at => vec2(F64(at), 0.0))
  var toe = List.filled_by(50, at => vec2(F64(at), 4.0))
  for at in 0..200 {
    toe.push(vec2(50.0 + F64(at / 100), F64(104 - (at - 100).abs())))
  }

  for at in 52..200 { toe.push(vec2(F64(at), 4.0)) }
  expect_best(crest, toe)
}

import ./pairing
import ./samples { slope_of }

fn listed(crest: Str, toe: Str) -> List<Text> {
  report("a", pairing.pair(slope_of(crest, toe)))
    .map(line => "{line.trim_prefix("slope a: the toe ")}")
}

test "a slope that's upright, or level to within 5 mm, isn't listed" {
  expect listed("0 0 1, 50 0 3", each("0 5 0, 50 5 0", "0 5 1, 50 5 3", "0 5 1.004, 50 5 3")) == []
}

expect listed("0 0 1, 50 0 1", "0 5 1.01, 50 5 1.01")
  == ["is up to 0.01 m above the crest from 0.00 0.00 to 50.00 0.00"]

test "each stretch is listed, with the places where the heights cross" {
  expect listed("0 0 1, 90 0 1", "0 5 2.005, 20 5 0.005, 40 5 0.005, 80 5 4.005, 90 5 4.2") == [
    "is up to 1.00 m above the crest from 0.00 0.00 to 10.00 0.00",
    "is up to 3.20 m above the crest from 50.00 0.00 to 90.00 0.00",
  ]
}

test "one low point is found, though it's far narrower than the samples" {
  expect listed("0 0 2.995, 50.3 0 2.995, 50.34 0 -3.005, 50.38 0 2.995, 99 0 3", "0 40 0, 99 40 0")
    == ["is up to 3.00 m above the crest from 50.32 0.00 to 50.36 0.00"]
}

test "a stretch that passes a ring's first rung is listed once" {
  crest = "0 0 -1.005, 40 0 -1.005, 40 20 0.995, 0 20 0.995, 0 0 -1.005"
  expect listed(crest, "-5 -5 0, 45 -5 0, 45 25 0, -5 25 0, -5 -5 0")
    == ["is up to 1.00 m above the crest from 0.00 10.00 to 40.00 10.00"]
}

test "a ring is listed by the middle of its crest's longest side, wherever its toe is" {
  expect listed(
    "0 0 3, 8 0 3, 6 4 3, 0 4 3, 0 0 3",
    "-1 -20 0, -1 20 0, 30 20 0, 30 -20 0, -1 -20 0",
  ) == ["runs against the crest, which passes 4.00 0.00"]
}

test "a name can't send control codes to the terminal" {
  lines = report("\u{1b}[2J", pairing.pair(slope_of("0 0 0, 9 0 0", "0 5 1, 9 5 1")))
  expect lines.size == 1 and not lines[0].contains("\u{1b}")
}

type Height = Int where 0 <= it <= 3
type Sections = List<(Height, Height)> where 2 <= it.size <= 12

test "a surveyed section is in a listed stretch exactly if its toe is higher" (sections: Sections) {
  crest = List.filled_by(sections.size, at => "{at * 10} 0 {sections[at].0}")
  toe = List.filled_by(sections.size, at => "{at * 10} 6 {sections[at].1}")
  found = find(pairing.pair(slope_of(crest.join(", "), toe.join(", "))))
  for at, (crest_height, toe_height) in sections {
    count = found.count(reversal => reversal.from.x <= F64(at * 10) <= reversal.to.x)
    expect count == Int(toe_height > crest_height)
  }
}

import ./samples { survey_of }

fn listed(text: Str) -> List<Text> { report(survey_of(text)) }

test "a ramp is listed if only some of its corners have heights, and a label never is" (
  has_height: [Bool; 3],
) {
  [a, b, c] = has_height.map(has => if has { " 0" } else { "" }) else panic("there are three")
  corners = "0 0{a}, 4 0{b}, 4 4{c}"
  expect listed("ramp farm, 9 9, 9 8, 8 8, label, {corners}, ramp, {corners}")
    == if has_height.count(has => has) is 1 | 2 {
      ["ramp 2: some corners have no height"]
    } else {
      []
    }
}

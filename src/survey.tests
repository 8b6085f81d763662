import vectors { vec2 }
import ./samples { slope_of }

const sample = """
  # A comment, and then a blank line

  slope  Land side  # The name stops here.
  toe
    0 -12 1.0004
    50.5 -12 1e0
  crest
    0\t0\t5
    50 0 5.25
  ramp
    10 0 5
    14 0 5
    12 -12
  label km 3.2
    20 -4
    30 -4
    30 -7
  """

test "a survey with one of everything" {
  expect parse(each(sample, "\u{feff}{sample.replace("\n", "\r\n")}")) == Survey {
    slopes: [
      Slope {
        name: "Land side",
        crest: [vec3(0.0, 0.0, 5.0), vec3(50.0, 0.0, 5.25)],
        toe: [vec3(0.0, -12.0, 1.0), vec3(50.5, -12.0, 1.0)],
      },
    ],
    ramps: [
      Ramp {
        name: "1",
        outline: [vec2(10.0, 0.0), vec2(14.0, 0.0), vec2(12.0, -12.0)],
        heights: [5.0, 5.0],
      },
    ],
    labels: [[vec2(20.0, -4.0), vec2(30.0, -4.0), vec2(30.0, -7.0)]],
  }
}

const unnamed = "slope\ncrest\n0 0 2\n9 0 2\ntoe\n0 5 0\n9 5 0\n"

expect parse("") == Survey {}
expect parse(unnamed.repeat(2)).slopes.map(slope => slope.name) == ["1", "2"]

fn direction_in(word: Str) -> Direction? {
  slope_of("0 0 2, 9 0 2", "0 5 0, 9 5 0", word).stated_direction
}

test direction_in {
  ""                           => none
  "forward"                    => :forward
  "\tbackward  # from the sea" => :backward
}

// Returns how many points the crest and the toe have, once they've been read.
fn point_counts(crest: Str, toe: Str) -> (Int, Int) {
  slope = slope_of(crest, toe)
  (slope.crest.size, slope.toe.size)
}

const closed_toe = "-9 -9 0, 19 -9 0, 0 19 0, -9 -9 0"

test "a gap of up to 0.5 m in plan is closed, anywhere on the map grid" (x: i32, y: i32) {
  (east, north) = (F64(x) / 100.0, F64(y) / 100.0)
  (dx, dy, count) = each(
    (0.0, 0.0, 4),
    (0.001, 0.0, 5),
    (0.0, -0.5, 5),
    (0.3, 0.4, 5),
    (0.3, 0.401, 4),
    (0.5, 0.001, 4),
  )
  crest = "{east} {north} 3, 5 0 3, 0 5 3, {east + dx} {north + dy} 9"
  expect point_counts(crest, closed_toe) == (count, 4)
  expect point_counts(closed_toe, crest) == (4, count)
}

test "gaps are only closed if both edges count as closed" {
  nearly = "-9 -9 0, 19 -9 0, 0 19 0, -9 -8.9 0"
  expect point_counts("0 0 3, 5 0 3, 0 5 3, 0 0.1 3", nearly) == (5, 5)
  expect point_counts("0 0 3, 5 0 3, 0 5 3, 0 0.6 3", nearly) == (4, 4)
  expect point_counts("0 0 3, 5 0 3, 0 0 3", nearly) == (3, 5)
  expect point_counts("0 0 3, 5 0 3, 0 0.1 3", nearly) == (3, 4)
}

fn mistake_in(text: [u8]) -> (Int, Problem)? {
  _ = parse(text) catch e { return (e.line, e.problem) }
  none
}

test mistake_in {
  "1 2 3"                                  => (1, :stray_point)
  "slope\n1 2 3"                           => (2, :stray_point)
  "crest"                                  => (1, :stray_edge)
  "{unnamed}toe"                           => (8, :stray_edge)
  "slope\ncrest 1 2 3"                     => (2, :text_after_edge)
  "slope\ncrest forward"                   => (2, :text_after_edge)
  "slope\ntoe Forward"                     => (2, :text_after_edge)
  "slope\ntoe forward 1 2 3"               => (2, :text_after_edge)
  "slope\ncrest\n1 2"                      => (3, :bad_point)
  "slope\ncrest\n1 2 3 4"                  => (3, :bad_point)
  "label\n1"                               => (2, :bad_corner)
  "ramp\n1 2 3 4"                          => (2, :bad_corner)
  "\nlabel\n1 2\n3 4"                      => (2, :few_corners)
  "slope\ntoe\n0 0 0\n1 1 1"               => (1, :short_crest)
  "slope\ncrest\n0 0 0\n0.0001 0 1"        => (1, :short_crest)
  "slope\ncrest\n0 0 0\n1 1 1\ntoe\n5 5 0" => (1, :short_toe)
  "dike"                                   => (1, :bad_number)
}

test "a corner on the same line as its keyword isn't taken as a name" {
  expect mistake_in("{unnamed}ramp 5 0\n9 0\n15 -12\n11 -12")?.0 == 8
}

table Word | text: Str    | is_number: Bool {
  whole    | "5"          | true
  signed   | "-12.5"      | true
  exponent | "+4.6e5"     | true
  mistyped | "5900000000" | true
  unit     | "km"         | false
  suffixed | "3a"         | false
  nan      | "nan"        | false
}

type Name = List<Word> where it.size <= 4

test "a label's or a ramp's name may be anything but two or three numbers" (name: Name) {
  heading = "{each("label", "ramp")} {name.map(word => word.text).join(each(" ", "\t "))}"
  is_corner = name.size is 2..=3 and name.all(word => word.is_number)
  expect mistake_in("\n{heading} # 7\n0 0\n4 0\n4 4")?.0 == if is_corner { 2 } else { none }
}

expect parse(unnamed.replace("slope", "slope 5 0")).slopes[0].name == "5 0"

test "an outline may touch itself at a point, repeat a corner, or end on its first one" {
  corners = each(
    "0 0, 4 0, 4 4, 2 0, 0 4",
    "0 0, 2 2, 4 0, 4 4, 2 2, 0 4",
    "0 0, 9 0, 9 9, 0 9, 0 0, 2 5, 5 2",
    "0 0, 4 0, 4 0 1, 4 4",
    "0 0, 0 0, 4 0, 4 4, 0 0, 0 0",
  )
  expect mistake_in("ramp, {corners}".replace(", ", "\n")) is none
}

test "a number has to be finite and in range" {
  word = each("nan", "inf", "-inf", "1e9", "-100000000.5", "1,5", "1m")
  expect mistake_in("label\n0 {word}") == (2, :bad_number)
}

expect mistake_in(concat(["\nslope ", [u8(0xff)]])) == (2, :not_utf8)

test "damaged text is read or refused at one of its lines" (position: u16, new_byte: u8?) {
  var text = copy sample.bytes
  at = Int(position) % text.size
  if new_byte is some(byte) { text[at] = byte } else { text.truncate(at) }
  line = mistake_in(text)?.0 else 1
  expect 1 <= line <= text.split('\n').count()
}

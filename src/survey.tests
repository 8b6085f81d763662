import vectors { vec2 }

const sample = """
  # A comment, and then a blank line

  slope  Land side  # The name stops here.
  toe
    0 -12 1.0004
    50.5 -12 1e0
  crest
    0\t0\t5
    50 0 5.25
  ramp
    10 0 5
    14 0 5
    12 -12
  label km 3.2
    20 -4
    30 -4
    30 -7
  """

test "a survey with one of everything" {
  expect parse(each(sample, "\u{feff}{sample.replace("\n", "\r\n")}")) == Survey {
    slopes: [
      Slope {
        name: "Land side",
        crest: [vec3(0.0, 0.0, 5.0), vec3(50.0, 0.0, 5.25)],
        toe: [vec3(0.0, -12.0, 1.0), vec3(50.5, -12.0, 1.0)],
      },
    ],
    ramps: [[vec2(10.0, 0.0), vec2(14.0, 0.0), vec2(12.0, -12.0)]],
    labels: [[vec2(20.0, -4.0), vec2(30.0, -4.0), vec2(30.0, -7.0)]],
  }
}

const unnamed = "slope\ncrest\n0 0 2\n9 0 2\ntoe\n0 5 0\n9 5 0\n"

expect parse("") == Survey {}
expect parse(unnamed.repeat(2)).slopes.map(slope => slope.name) == ["1", "2"]

fn mistake_in(text: [u8]) -> (Int, Problem)? {
  _ = parse(text) catch e { return (e.line, e.problem) }
  none
}

test mistake_in {
  "1 2 3"                                  => (1, :stray_point)
  "slope\n1 2 3"                           => (2, :stray_point)
  "crest"                                  => (1, :stray_edge)
  "{unnamed}toe"                           => (8, :stray_edge)
  "slope\ncrest 1 2 3"                     => (2, :text_after_edge)
  "slope\ncrest\n1 2"                      => (3, :bad_point)
  "slope\ncrest\n1 2 3 4"                  => (3, :bad_point)
  "label\n1"                               => (2, :bad_corner)
  "ramp\n1 2 3 4"                          => (2, :bad_corner)
  "\nlabel\n1 2\n3 4"                      => (2, :few_corners)
  "slope\ntoe\n0 0 0\n1 1 1"               => (1, :short_crest)
  "slope\ncrest\n0 0 0\n0.0001 0 1"        => (1, :short_crest)
  "slope\ncrest\n0 0 0\n1 1 1\ntoe\n5 5 0" => (1, :short_toe)
  "dike"                                   => (1, :bad_number)
}

test "a number has to be finite and in range" {
  word = each("nan", "inf", "-inf", "1e9", "-100000000.5", "1,5", "1m")
  expect mistake_in("label\n0 {word}") == (2, :bad_number)
}

expect mistake_in(concat(["\nslope ", [u8(0xff)]])) == (2, :not_utf8)

test "damaged text is read or refused at one of its lines" (position: u16, new_byte: u8?) {
  var text = copy sample.bytes
  at = Int(position) % text.size
  if new_byte is some(byte) { text[at] = byte } else { text.truncate(at) }
  line = mistake_in(text)?.0 else 1
  expect 1 <= line <= text.split('\n').count()
}

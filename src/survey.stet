// A survey, and the text that it's read from. README.md describes the format.
import vectors { vec3 }
import ./crossing { tangle_of }
import ./exact { Millimeters }
import ./places { Outline, Place, Point }

// In meters. It's more than any map grid needs, even with a zone's number in front of an easting,
// and it keeps a float's error far below a pixel.
const max_coordinate = 100_000_000.0

// In millimeters. A first point that's measured again never comes out quite the same.
const widest_closing_gap = 500

// Whether a toe runs the same way as its crest, or the other way.
pub type Direction = forward | backward

// Each edge has points in at least two places. In a ring, both end exactly where they start in
// plan.
pub data Slope {
  name: Text,
  crest: List<Point>,
  toe: List<Point>,
  stated_direction: Direction? = none,
}

// The heights are those of the corners that have one, in order.
pub data Ramp { name: Text, outline: Outline, heights: List<F64> = [] }

pub fn Ramp.has_every_height(self) -> Bool { @heights.size == @outline.size }

pub data Survey { slopes: List<Slope> = [], ramps: List<Ramp> = [], labels: List<Outline> = [] }

// Returns what every tick has to keep clear of.
pub fn Survey.outlines(self) -> List<Outline> { @ramps.map(ramp => ramp.outline) + @labels }

pub table Problem | message: LogLine {
  not_utf8        | "the line isn't UTF-8"
  bad_number      | "expected a keyword, or numbers from -100000000 to 100000000"
  bad_point       | "a point of an edge needs an easting, a northing and a height"
  bad_corner      | "a corner needs an easting and a northing, and may have a height"
  stray_point     | "a point has to follow crest, toe, ramp or label"
  stray_edge      | "a slope has one crest and one toe, which have to follow it"
  text_after_edge | "nothing may follow crest on its line, and only forward or backward may follow toe"
  short_crest     | "this slope needs a crest with points in at least two places"
  short_toe       | "this slope needs a toe with points in at least two places"
  corner_as_name  | "a name can't be just two or three numbers, and a corner needs a line of its own"
  few_corners     | "this outline needs at least three corners"
  one_place       | "this outline has all its corners in one place"
  crossed         | "this outline crosses itself, so check its corners' order"
  retraced        | "this outline runs along itself"
}

pub data Invalid { line: Int, problem: Problem }

type Keyword = slope | crest | toe | ramp | label

// A line that begins with a keyword, and the points that follow it.
data Block {
  line: Int,
  keyword: Keyword,
  name: Text,
  points: List<Point> = [],
  ramp_heights: List<F64> = [],
}

pub fn parse(text: [u8]) -> Survey fails Invalid {
  blocks = read_blocks(text)
  var survey = Survey {}, at = 0
  while at < blocks.size {
    block = blocks[at]
    at += 1
    match block.keyword {
      :slope => {
        edge_count = blocks[at..].find_where(next => not next.is_edge()) else (blocks.size - at)
        survey.slopes.push(to_slope(block, blocks[at..at + edge_count], survey.slopes.size + 1))
        at += edge_count
      }
      :ramp => survey.ramps.push(to_ramp(block, survey.ramps.size + 1))
      :label => survey.labels.push(to_outline(block))
      :crest | :toe => fail Invalid { line: block.line, problem: :stray_edge }
    }
  }

  survey
}

// Reads a number of meters, to the nearest millimeter.
pub fn parse_meters(word: Str) -> F64? {
  meters = try word.to_float()
  if meters.abs() <= max_coordinate { (meters * 1000.0).round() / 1000.0 } else { none }
}

fn Block.is_edge(self) -> Bool { @keyword is :crest | :toe }

// A slope or a ramp that has no name is known by its number among the file's slopes or ramps.
fn Block.name_or(self, number: Int) -> Text {
  if @name.is_empty() { "{number}" } else { @name }
}

fn Block.direction(self) -> Direction? {
  if @keyword is :toe { Direction.from_name(@name) } else { none }
}

fn read_blocks(text: [u8]) -> List<Block> {
  var blocks = List<Block>(), line = 0
  for bytes in (text.strip_prefix("\u{feff}") else text).split('\n') {
    line += 1
    read_line(edit blocks, line, bytes.cut('#').0.trim()) catch problem {
      fail Invalid { line, problem }
    }
  }

  blocks
}

fn read_line(edit blocks: List<Block>, line: Int, bytes: [u8]) {
  text = bytes.utf8() else fail Problem.not_utf8
  first_word = text.words().first() else return
  if Keyword.from_name(first_word) is some(keyword) {
    block = Block { line, keyword, name: text[first_word.size..].trim() }
    if block.is_edge() and not block.name.is_empty() and block.direction() is none {
      fail Problem.text_after_edge
    }

    blocks.push(block)
    return
  }

  var numbers = [0.0; 3], count = 0
  for word in text.words() {
    number = parse_meters(word) else fail Problem.bad_number
    if count < numbers.size { numbers[count] = number }
    count += 1
  }

  edit block = blocks.last() else fail Problem.stray_point
  match block.keyword {
    :slope => fail Problem.stray_point
    :crest | :toe => if count != 3 { fail Problem.bad_point }
    :ramp | :label => if count is not 2..=3 { fail Problem.bad_corner }
  }

  block.points.push(vec3(numbers[0], numbers[1], numbers[2]))
  if block.keyword is :ramp and count == 3 { block.ramp_heights.push(numbers[2]) }
}

fn to_slope(heading: Block, edges: [Block], number: Int) -> Slope {
  for at, edge in edges {
    if edges[..at].any(earlier => earlier.keyword == edge.keyword) {
      fail Invalid { line: edge.line, problem: :stray_edge }
    }
  }

  line = heading.line
  var crest = edge_points(edges, :crest) else fail Invalid { line, problem: :short_crest }
  var toe = edge_points(edges, :toe) else fail Invalid { line, problem: :short_toe }
  if counts_as_closed(crest) and counts_as_closed(toe) {
    close(edit crest)
    close(edit toe)
  }

  Slope {
    name: heading.name_or(number),
    crest,
    toe,
    stated_direction: edges.filter_map(edge => edge.direction()).first(),
  }
}

pub fn counts_as_closed(edge: [Point]) -> Bool {
  gap = squared_gap(edge)
  gap == 0 or (edge.size >= 4 and gap <= widest_closing_gap * widest_closing_gap)
}

fn close(edit edge: List<Point>) {
  if squared_gap(edge) > 0 { edge.push(edge[0]) }
}

fn squared_gap(edge: [Point]) -> i128 {
  gap = Millimeters.of(edge[0]).to(Millimeters.of(edge[edge.size - 1]))
  gap.dot(gap)
}

// Returns none if the edge is missing, or has no length.
fn edge_points(edges: [Block], keyword: Keyword) -> List<Point>? {
  edge = try edges.first_where(block => block.keyword == keyword)
  first = try edge.points.first()
  if edge.points.any(point => point.xy() != first.xy()) { edge.points } else { none }
}

fn to_ramp(block: Block, number: Int) -> Ramp {
  Ramp { name: block.name_or(number), outline: to_outline(block), heights: block.ramp_heights }
}

fn to_outline(block: Block) -> Outline {
  if block.outline_problem() is some(problem) { fail Invalid { line: block.line, problem } }
  block.points.map(point => point.xy())
}

fn Block.outline_problem(self) -> Problem? {
  if looks_like_a_corner(@name) { return :corner_as_name }
  if @points.size < 3 { return :few_corners }
  if @points.all(point => point.xy() == @points[0].xy()) { return :one_place }
  match tangle_of(@points) {
    :clear => none
    :retraced => :retraced
    :crossed => :crossed
  }
}

// A number that's out of range counts too, since that would be a mistyped corner.
fn looks_like_a_corner(name: Str) -> Bool {
  name.words().count() is 2..=3
    and name.words().all(word => word.to_float() is some(number) and number.is_finite())
}

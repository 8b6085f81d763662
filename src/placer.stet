// Gives one tick after another as much of its length as there's room for.
import ./bitmap { Bitmap }
import ./occupancy { Occupancy }
import ./raster { Interior, Polygon }
import ./rect { Rect, agree_around, covers, touches }
import ./stroke { Nib }
import ./tick { Tick }

part proofs/placer

// What every tick is drawn with, and has to keep clear of. A mound, which may be a pit, only stops
// the ticks whose list has its index.
pub data Rules {
  nib: Nib,
  wide_nib: Nib,
  obstacles: List<Polygon>,
  mound_polygons: List<Polygon> = [],
  stop_lists: List<List<Int>> = [],
}

// Returns a rectangle that holds the tick and its clearance.
pub fn Rules.area_of(self, tick: Tick) -> Rect { @wide_nib.bounds(tick) }

// It only knows about the obstacles in its reach and a pixel beyond. `runs` holds the pixels of the
// last tick.
pub type Placer {
  pub readonly rules: Rules,
  pub readonly reach: Rect,
  pub readonly ink: ProofOnly<List<Rect>>,
  pub readonly runs: List<Rect>,
  occupancy: Occupancy,
  mound_pixels: MoundPixels,
}
  claim @rules.is_recorded(@ink, @occupancy, @reach)
  claim @rules.are_filled(@mound_pixels, @reach)

// A mound's pixels are only worked out when a tick has to stop at it.
type MoundPixels = Map<Int, Bitmap>

pub fn Placer.new(take rules: Rules, reach: Rect) -> Placer {
  claim identical(result.rules, rules) and result.reach == reach and result.ink == []

  var occupancy = Occupancy.new()
  for obstacle in rules.obstacles { occupancy.reserve(obstacle.covered_runs(reach.grown(1))) }

  Placer { rules, reach, ink: proof_only([]), runs: [], occupancy, mound_pixels: Map() }
}

// Leaves `runs` empty if the tick is dropped.
pub fn Placer.place(edit self, tick: Tick, slope: Interior) {
  require @reach.holds(@rules.area_of(tick))
  claim @runs == @rules.placed(tick, slope.polygon, old @ink) and @ink == old @ink + @runs
  claim identical(@rules, old @rules) and @reach == old @reach

  @rules.fill_mound_pixels(tick, @reach, edit @mound_pixels)
  @rules.trace_longest(tick, slope, @occupancy, @mound_pixels, @ink, edit @runs)
  if not @occupancy.try_take(@runs) { panic("a tick that fits has room") }
  @ink = proof_only(@ink + @runs)
}

fn Rules.fill_mound_pixels(self, tick: Tick, reach: Rect, edit mound_pixels: MoundPixels) {
  proved require @are_filled(mound_pixels, reach)
  claim @are_filled(mound_pixels, reach)

  list = tick.stop_list else return
  for index in @stop_lists[Int(list)] {
    if mound_pixels.has(index) { continue }
    var pixels = Bitmap.new()
    pixels.fill_all(@mound_polygons[index].covered_runs(reach))
    mound_pixels[index] = pixels
  }
}

// Whatever is shorter than a length that fits should fit too, so this searches by halves.
fn Rules.trace_longest(
  self,
  tick: Tick,
  slope: Interior,
  occupancy: Occupancy,
  mound_pixels: MoundPixels,
  ink: ProofOnly<List<Rect>>,
  edit runs: List<Rect>,
) {
  proved require @is_recorded(ink, occupancy, @area_of(tick))
  proved require @are_filled(mound_pixels, @area_of(tick))
  claim runs == @placed(tick, slope.polygon, ink)

  var good = @nib.shortest, bad = @nib.full_length(tick)
  if @try_length(tick, bad, slope, occupancy, mound_pixels, ink, edit runs) { return }
  if not @try_length(tick, good, slope, occupancy, mound_pixels, ink, edit runs) {
    return runs.clear()
  }

  while bad - good > 1 {
    invariant @search(tick, good, bad, slope.polygon, ink)
      == @search(tick, @nib.shortest, @nib.full_length(tick), slope.polygon, ink)

    middle = good + (bad - good) / 2
    if @try_length(tick, middle, slope, occupancy, mound_pixels, ink, edit runs) {
      good = middle
    } else {
      bad = middle
    }
  }

  // The last length that was tried may not be the one that was chosen.
  _ = @nib.trace(tick, good, @area_of(tick), slope, edit runs)
}

// The wide shape doesn't always cover the narrow one, as they may pass a notch on different sides.
fn Rules.try_length(
  self,
  tick: Tick,
  length: Size,
  slope: Interior,
  occupancy: Occupancy,
  mound_pixels: MoundPixels,
  ink: ProofOnly<List<Rect>>,
  edit runs: List<Rect>,
) -> Bool {
  proved require @is_recorded(ink, occupancy, @area_of(tick))
  proved require @are_filled(mound_pixels, @area_of(tick))
  claim result == @fits(tick, length, slope.polygon, ink)
  claim if result {
    runs == @nib.shape(tick, length, @area_of(tick), slope.polygon)
  }

  area = @area_of(tick)
  @wide_nib.trace(tick, length, area, slope, edit runs)
    and occupancy.has_room(runs)
    and @is_off_mounds(tick, runs, mound_pixels)
    and @nib.trace(tick, length, area, slope, edit runs)
    and occupancy.has_room(runs)
    and @is_off_mounds(tick, runs, mound_pixels)
}

fn Rules.is_off_mounds(self, tick: Tick, runs: [Rect], mound_pixels: MoundPixels) -> Bool {
  proved require @are_filled(mound_pixels, @area_of(tick))
  proved require every run in runs { @area_of(tick).holds(run) }
  claim result == @stops_in_time(tick, runs)

  list = tick.stop_list else return true
  @stop_lists[Int(list)].all(index => {
    pixels = mound_pixels.get(index) else panic("a tick's mounds have been filled")
    runs.all(run => pixels.is_blank(run))
  })
}

// The rest is the plain version. `ink` is the pixels of the earlier ticks.

// Whether the bitmap is right in and around an area.
spec fn Rules.is_recorded(self, ink: [Rect], occupancy: Occupancy, area: Rect) -> Bool {
  every x: Int, y: Int {
    not area.is_on_or_beside(x, y) or occupancy.is_taken(x, y) == @is_taken(ink, x, y)
  }
}

spec fn Rules.are_filled(self, mound_pixels: MoundPixels, area: Rect) -> Bool {
  every index, pixels in mound_pixels, x: Int, y: Int {
    not area.has(x, y) or pixels.is_black(x, y) == @is_on_mound(index, x, y)
  }
}

pub spec fn Rules.stops_of(self, tick: Tick) -> [Int] {
  list = tick.stop_list else return []
  @stop_lists.get(Int(list)) else []
}

pub spec fn Rules.is_on_mound(self, index: Int, x: Int, y: Int) -> Bool {
  @mound_polygons.get(index) is some(mound) and mound.is_on(x, y)
}

pub spec fn Rules.stops_in_time(self, tick: Tick, shape: [Rect]) -> Bool {
  every index in @stops_of(tick), x: Int, y: Int {
    not (covers(shape, x, y) and @is_on_mound(index, x, y))
  }
}

pub spec fn Rules.is_taken(self, ink: [Rect], x: Int, y: Int) -> Bool {
  covers(ink, x, y) or any obstacle in @obstacles { obstacle.is_on(x, y) }
}

pub spec fn Rules.has_room(self, shape: [Rect], ink: [Rect]) -> Bool {
  every x: Int, y: Int { not (touches(shape, x, y) and @is_taken(ink, x, y)) }
}

// Whether a tick can start in its slope at this length, and has room for itself and its clearance.
pub spec fn Rules.fits(self, tick: Tick, length: Size, ground: Polygon, ink: [Rect]) -> Bool {
  opaque

  wide = @wide_nib.shape(tick, length, @area_of(tick), ground)
  narrow = @nib.shape(tick, length, @area_of(tick), ground)
  wide.size > 0
    and narrow.size > 0
    and @has_room(wide, ink)
    and @has_room(narrow, ink)
    and @stops_in_time(tick, wide)
    and @stops_in_time(tick, narrow)
}

// Returns the tick's pixels.
pub spec fn Rules.placed(self, tick: Tick, ground: Polygon, ink: [Rect]) -> [Rect] {
  length = @length_of(tick, ground, ink) else return []
  @nib.shape(tick, length, @area_of(tick), ground)
}

pub spec fn Rules.length_of(self, tick: Tick, ground: Polygon, ink: [Rect]) -> Size? {
  full = @nib.full_length(tick)
  if @fits(tick, full, ground, ink) { return full }
  if not @fits(tick, @nib.shortest, ground, ink) { return none }
  @search(tick, @nib.shortest, full, ground, ink)
}

spec fn Rules.search(
  self,
  tick: Tick,
  good: Size,
  bad: Size,
  ground: Polygon,
  ink: [Rect],
) -> Size {
  decreases max(bad - good, 0)

  if bad - good <= 1 { return good }
  middle = good + (bad - good) / 2
  if @fits(tick, middle, ground, ink) {
    @search(tick, middle, bad, ground, ink)
  } else {
    @search(tick, good, middle, ground, ink)
  }
}

// Finds the boxes that overlap, without looking at distant ones.
import ./rect { Rect }

// The first level has the boxes that were given. The next has a box around each two of those, and
// so on. That's only quick if boxes that follow each other are usually close together.
pub type BoxTree { pub readonly levels: List<List<Rect>> }

pub fn BoxTree.new(take boxes: List<Rect>) -> BoxTree {
  var levels = List<List<Rect>>(), level = boxes
  while level.size > 1 {
    next = level.chunks(2).map(two => two[0].joined(two[two.size - 1]))
    levels.push(replace(edit level, next))
  }

  levels.push(level)
  BoxTree { levels }
}

// Returns the indexes of the given boxes that overlap the area, in order.
pub fn BoxTree.overlapping(self, area: Rect) -> List<Int> {
  var found = List<Int>()
  @search(@levels.size - 1, 0, area, edit found)
  found
}

fn BoxTree.search(self, level: Int, at: Int, area: Rect, edit found: List<Int>) {
  boxes = @levels[level]
  if not (at < boxes.size and boxes[at].overlaps(area)) { return }
  if level == 0 { return found.push(at) }
  @search(level - 1, 2 * at, area, edit found)
  @search(level - 1, 2 * at + 1, area, edit found)
}

test "it finds what a look at every box would" (corners: List<(i8, i8)>, x: i8, y: i8) {
  boxes = corners.map(((left, top)) => Rect.run(top, left, Int(left) + 9).grown(5))
  area = Rect.run(y, x, Int(x) + 1).grown(20)
  expect BoxTree.new(boxes).overlapping(area)
    == List.filled_by(boxes.size, at => at).filter(at => boxes[at].overlaps(area))
}

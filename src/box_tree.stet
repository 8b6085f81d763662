// Finds the boxes that overlap, without looking at distant ones.
import ./bounds { Bounds }

// The first level has the boxes that were given. The next has a box around each two of those, and
// so on. That's only quick if boxes that follow each other are usually close together.
pub type BoxTree { pub readonly levels: List<List<Bounds>> }

pub fn BoxTree.new(take boxes: List<Bounds>) -> BoxTree {
  var levels = List<List<Bounds>>(), level = boxes
  while level.size > 1 {
    next = level.chunks(2).map(two => two[0].joined(two[two.size - 1]))
    levels.push(replace(edit level, next))
  }

  levels.push(level)
  BoxTree { levels }
}

// Returns the indexes of the given boxes that overlap the area, in order.
pub fn BoxTree.overlapping(self, area: Bounds) -> List<Int> {
  var found = List<Int>()
  @search(@levels.size - 1, 0, area, edit found)
  found
}

fn BoxTree.search(self, level: Int, at: Int, area: Bounds, edit found: List<Int>) {
  boxes = @levels[level]
  if not (at < boxes.size and boxes[at].overlaps(area)) { return }
  if level == 0 { return found.push(at) }
  @search(level - 1, 2 * at, area, edit found)
  @search(level - 1, 2 * at + 1, area, edit found)
}

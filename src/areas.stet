// Finds out whether a place is inside any outlines, by looking at only a few of their sides.
import ./bounds { Bounds }
import ./box_tree { BoxTree }
import ./places { Outline, Place, fraction_to_line }
import ./walls { Walls }

// There's a box around each outline, and `outlines` says which one.
pub type Areas { pub readonly walls: Walls, boxes: BoxTree, outlines: List<Int> }

pub fn Areas.new(outlines: [Outline]) -> Areas {
  walls = Walls.of(outlines)
  var boxes = List<Bounds>(), order = List<Int>()
  for wall in walls.all {
    box = Bounds.around(wall.from, wall.to).grown_by_meters(1)
    if order.last() == wall.outline {
      boxes[boxes.size - 1] = boxes[boxes.size - 1].joined(box)
    } else {
      boxes.push(box)
      order.push(wall.outline)
    }
  }

  Areas { walls, boxes: BoxTree.new(boxes), outlines: order }
}

// Returns the indexes of the outlines that go around the place. One that it's exactly on may count
// or not.
pub fn Areas.around(self, place: Place) -> List<Int> {
  @boxes.overlapping(Bounds.around(place, place)).filter_map(at => {
    outside = @boxes.levels[0][at].nearest_on_border(place)
    crossed = @walls.near(Bounds.around(place, outside)).count(index => {
      wall = @walls.all[index]
      wall.outline == @outlines[at]
        and fraction_to_line(wall.from, wall.to, place, outside) is some(fraction)
        and (wall.from.mix(wall.to, fraction) - place).dot(outside - place) > 0.0
    })

    if crossed % 2 == 1 { @outlines[at] } else { none }
  })
}

pub fn Areas.count_around(self, place: Place) -> Int { @around(place).size }

import vectors { vec2 }

fn box_at(west: i8, south: i8, width: F64) -> Bounds {
  corner = vec2(F64(west), F64(south))
  Bounds.around(corner, corner + vec2(width, 0.0))
}

test "the tree finds what a look at every box would" (corners: List<(i8, i8)>, x: i8, y: i8) {
  boxes = corners.map(((west, south)) => box_at(west, south, 8.0).grown_by_meters(5))
  area = box_at(x, y, 0.0).grown_by_meters(20)
  expect BoxTree.new(boxes).overlapping(area)
    == List.filled_by(boxes.size, at => at).filter(at => boxes[at].overlaps(area))
}

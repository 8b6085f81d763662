test "a pixel is refused on or around a taken one, and nowhere else" {
  for y in 60..68 {
    for x in -4..4 {
      var occupancy = Occupancy.new()
      occupancy.reserve([Rect.run(64, 0, 1)])
      expect occupancy.try_take([Rect.run(y, x, x + 1)]) == (x.abs() > 1 or (y - 64).abs() > 1)
    }
  }
}

test "a shape is taken whole or not at all" {
  var occupancy = Occupancy.new()
  expect occupancy.try_take([Rect.run(0, 0, 3), Rect.run(1, 2, 5)])
  expect not occupancy.try_take([Rect.run(9, 0, 3), Rect.run(2, 5, 6)])
  expect occupancy.try_take([Rect.run(9, 0, 3)])
}

import vectors { vec2 }
import ./paper { Paper }
import ./raster { Ring, Vertex }

const style = Paper { scale: 1000, dpi: 150 }
const reach = Rect { left: -50, top: -50, right: 50, bottom: 50 }

// It goes through the middles of the pixels at its borders.
fn band(top: Int, bottom: Int) -> Polygon {
  ring: Ring = [(-20, top), (20, top), (20, bottom), (-20, bottom)].map(((x, y)) => Vertex {
    x: x * 256 + 128,
    y: y * 256 + 128,
  })

  Polygon.new([ring])
}

test "a tick gets the longest length that fits" {
  (nib, wide_nib) = (Nib.new(style), Nib.with_clearance(style))
  expect nib.shortest == 4
  for room in 0..20 {
    for full in 4..18 {
      // The clearance covers no further row, but a row has to be left white above the obstacle.
      var placer = Placer.new(Rules { nib, wide_nib, obstacles: [band(room + 2, 30)] }, reach)
      tick = Tick { start: vec2(0.5, 0.6), direction: vec2(0.0, 1.0), length: F64(full) }
      placer.place(tick, Interior.new(band(0, 40), reach))
      expect placer.runs.size == if room < 4 { 0 } else { min(room, full) }
    }
  }
}

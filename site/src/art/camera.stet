// Chooses which part of a drawing a canvas shows.
import vectors
import ../rules/pose { Vec2 }

// `zoom` is how many pixels a millimeter covers.
pub data Camera { center: Vec2, zoom: F64 }

// The closest view of these points that leaves `margin` millimeters round them.
pub fn Camera.framing(points: [Vec2], margin: F64, pixels: Vec2) -> Camera {
  var low = points[0], high = points[0]
  for point in points {
    low = low.min(point)
    high = high.max(point)
  }

  zooms = pixels.over((high - low).map(side => side + 2.0 * margin))
  Camera { center: low.mix(high, 0.5), zoom: min(zooms.x, zooms.y) }
}

// Where a camera that's gliding to this view has got to, after this long. The first view is
// instant.
pub fn Camera.approached_from(self, previous: Camera?, seconds: F64) -> Camera {
  from = previous else return self
  left = (-4.0 * seconds).exp()
  Camera { center: @center.mix(from.center, left), zoom: @zoom + (from.zoom - @zoom) * left }
}

test "a view is limited by its tighter side" {
  points = [vectors.vec2(0.0, 0.0), vectors.vec2(80.0, 20.0)]
  shot = Camera.framing(points, 10.0, vectors.vec2(200.0, 200.0))
  expect shot == Camera { center: vectors.vec2(40.0, 10.0), zoom: 2.0 }
}

import vectors { vec3 }

const slab = Block(:pine, box((-50, 50), (0, 20), (-100, 100)))
const pyramid = Block(:gold, ring([(0, 0), (30, 0), (30, 20), (0, 20)], 100) + ring([(9, 9)], 150))

test "a box has six square-on faces, each listed counterclockwise" {
  expect slab.faces.size == 6
  for face in slab.faces {
    [a, b, c, d] =
      face.corners.map(corner => corner.vector()) else panic("a box's face has four corners")
    expect face.normal.max_abs_component() == 1.0 and face.height_of(vec3(0.0, 10.0, 0.0)) < 0.0
    expect (b - a).cross(c - b).dot(face.normal) > 0.0 and a + c == b + d
  }
}

test "a pyramid has a base and four triangles" {
  expect pyramid.faces.map(face => face.corners.size).sorted() == [3, 3, 3, 3, 4]
}

test "a solid's measurements cover all its blocks" {
  both = Solid([slab, pyramid])
  expect both.corners.size == 13
  expect both.liters.is_near(0.4 + 0.01, 1e-9)
  expect both.span().is_near(vec3(59.0, 11.0, 250.0).length(), 1e-9)
}

test "a corner that two blocks share counts once" {
  expect Solid([slab, Block(:oak, box((-50, 50), (20, 30), (-100, 100)))]).corners.size == 12
}

test "the nearer block is painted last" {
  both = Solid([slab, pyramid])
  expect both.blocks_toward(vec3(0.9, 0.0, 0.1)) == [slab, pyramid]
  expect both.blocks_toward(vec3(0.9, 0.0, -0.1)) == [pyramid, slab]
}

import vectors { vec2 }
import ./block { flatness }

test "every stored pose has more than a millimeter to spare, so a hand can find it" (meal: Meal) {
  expect fit.narrowest_gap(meal.solid().corners, stored_pose(meal)).width > 100
}

test "no meal can be swallowed just by nudging it from where it arrives" (meal: Meal) {
  for right in -40..=40 by 2 {
    for up in -40..=40 by 2 {
      expect not meal.fits(meal.first_pose().nudged(vec2(F64(right), F64(up))))
    }
  }
}

test "every block is a closed polyhedron, and each of its corners is a real one" (meal: Meal) {
  for piece in meal.solid().blocks_toward(vectors.vec3(0.0, 0.0, 1.0)) {
    edges = piece.faces.sum(face => face.corners.size) / 2
    expect piece.corners.size + piece.faces.size == edges + 2
    for corner in piece.corners {
      expect piece.faces.count(face => face.height_of(corner.vector()) > -flatness) >= 3
    }
  }
}

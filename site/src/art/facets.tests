import ../rules/meals { Meal }
import ../rules/pose { Pose }

// A facet that's seen edge-on covers nothing.
fn covers(facet: Facet, point: Vec2) -> Bool {
  sides = List.filled_by(facet.points.size, i => {
    (from, to) = (facet.points[i], facet.points[(i + 1) % facet.points.size])
    (to - from).cross(point - from)
  })

  sides.all(side => side > -1e-6) and sides.any(side => side > 1e-6)
}

test "in any pose, every meal's corners are drawn where they're judged to be" (held: Pose) {
  for meal in Meal.all {
    for corner in meal.solid().corners {
      drawn = drawn_at(corner, held.turn.rotation(), held.offset())
      expect (drawn - held.project(corner).vector()).length() < 1e-9
    }
  }
}

test "the facets that face the viewer cover the whole meal" (meal: Meal, held: Pose) {
  all = facets_of(meal.solid(), held.turn.rotation(), held.offset())
  front = all.filter(facet => facet.faces_viewer())
  for facet in all {
    for point in facet.points + [facet.points[0].mix(facet.points[2], 0.5)] {
      expect front.any(it => covers(it, point))
    }
  }
}

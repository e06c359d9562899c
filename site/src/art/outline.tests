import ../plain_geometry { Side, beyond, hull_of, place_of }
import ../rules/meals { Meal, stored_pose }
import ./facets { facets_of }

// How many times a polygon goes counterclockwise round a point.
fn turns_round(outline: [Vec2], point: Vec2) -> F64 {
  angle =
    edges_of(outline).sum(edge => space.signed_angle_between(edge.from - point, edge.to - point))
  (angle / tau).round()
}

test "each stored pose's outline has the meal just inside it, and none of it outside" {
  set_time_limit(120s)
  meal = each(Meal.all)
  held = stored_pose(meal)
  outline = outline_of(facets_of(meal.solid(), held.turn.rotation(), held.offset()))
  blocks = meal.solid().blocks_toward(vectors.vec3(0.0, 0.0, 1.0))
  hulls = blocks.map(piece => hull_of(piece.corners.map(corner => place_of(corner, held))))

  for edge in edges_of(outline) {
    step = Side { from: edge.from, to: edge.to }.outward() * 1e-4
    for share in [0.1, 0.5, 0.9] {
      place = edge.from.mix(edge.to, share)
      expect hulls.any(hull => beyond(hull, place - step) < 0.0)
      expect hulls.all(hull => beyond(hull, place + step) > 0.0)

      // No part of it is inside the rest, as the rim of a hole would be.
      expect turns_round(outline, place + step) == 0.0
    }
  }

  for side in hulls.flat_map(hull => copy hull) {
    expect turns_round(outline, side.from.mix(side.to, 0.5) - side.outward() * 1e-4) == 1.0
  }
}

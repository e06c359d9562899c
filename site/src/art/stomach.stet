// Lays out the side view, in which the lips are at x = 0 and the fish's body runs to the right.
import math { pi, tau }
import vectors { vec2, vec3 }
import extra/space { direction }
import ../rules/meals { Meal }
import ../rules/pose { Pose, Rotation, Vec2 }
import ./brush { ease, points_of }

pub data Placed { meal: Meal, rotation: Rotation, center: Vec2 }

pub fn Placed.corners(self) -> List<Vec2> {
  @meal.solid().corners.map(corner => @rotation.rotate(corner.vector()).xy() + @center)
}

// Where each meal comes to rest, in the order of eating.
const berths = points_of([
  (122, -50), (150, -106), (252, -58), (282, -122), (128, -156), (258, -186),
  (384, -92), (402, -160), (142, -214), (216, -250), (368, -228), (280, -296),
])

expect berths.size == Meal.all.size

// The belly holds only what's farther than this from the lips.
const behind_jaw = 36.0

// Where a meal is on its way down. It slides straight in until all of it is past the lips, and only
// then sinks to its berth.
pub fn place(meal: Meal, held: Pose, berth: Int, gulp: F64) -> Placed {
  clear_of_lips = meal.solid().reach + 12.0
  sliding = vec2(clear_of_lips * (2.0 * ease(gulp, 0.0, 0.52) - 1.0), held.offset().y)
  clear_of_jaw = meal.solid().reach + behind_jaw + 1.0
  resting = berths[berth].max(vec2(clear_of_jaw, berths[berth].y))
  sunk = sunk_by(gulp)
  tilt = Rotation.from_rotation_vector(vec3(0.6, 0.3, 0.2 * F64(berth * 2 + 1).sin()) * sunk)
  side_on = Rotation.from_rotation_vector(vec3(0.0, -pi / 2.0, 0.0)).times(held.turn.rotation())
  Placed { meal, rotation: tilt.times(side_on), center: sliding.mix(resting, sunk) }
}

// How far a meal has sunk to its berth, from 0 to 1.
pub fn sunk_by(gulp: F64) -> F64 { ease(gulp, 0.52, 0.9) }

const empty_stomach = points_of([(44, -30), (60, 20), (160, 24), (100, -14)])
const skin_slack = 15.0

// The skin is pulled tight over whichever corner reaches farthest in each direction.
pub fn skin_around(contents: [Placed]) -> List<Vec2> {
  points = empty_stomach + contents.flat_map(it => it.corners()).filter(it => it.x > behind_jaw)
  taut = List.filled_by(24, i => {
    outward = direction(tau * F64(i) / 24.0)
    farthest = points.max_by(point => point.dot(outward)) else panic("the stomach has points")
    farthest + outward * skin_slack
  })

  List.filled_by(taut.size, i => sag(taut[i], taut[(i + 1) % taut.size])).flat_map(it => it)
}

// Between two corners, the skin bulges a little.
fn sag(from: Vec2, to: Vec2) -> List<Vec2> {
  bulge = (from - to).perpendicular() * 0.055
  [from, from.mix(to, 0.25) + bulge, from.mix(to, 0.75) + bulge]
}

// A slow, plain model of where a meal appears and what sticks out. It uses none of the program's
// geometry, so that a slip there can't change both.
import vectors { vec2, vec3 }
import ./rules/pose { Corner, Pose, Vec2 }

// This is Rodrigues' rotation formula.
pub fn place_of(corner: Corner, held: Pose) -> Vec2 {
  along = vec3(F64(held.turn.x), F64(held.turn.y), F64(held.turn.z))
  (axis, angle) = (along.normalize_or_zero(), 2.0 * along.length().atan2(F64(held.turn.w)))
  start = vec3(F64(corner.x), F64(corner.y), F64(corner.z))
  turned = start * angle.cos()
    + axis.cross(start) * angle.sin()
    + axis * axis.dot(start) * (1.0 - angle.cos())
  turned.xy() + vec2(F64(held.right), F64(held.up)) / 100.0
}

// A side of a convex polygon, which is on its left.
pub data Side { from: Vec2, to: Vec2 }

pub fn Side.outward(self) -> Vec2 { vec2(@to.y - @from.y, @from.x - @to.x).normalize_or_zero() }

// The sides of the smallest convex polygon that holds these points.
pub fn hull_of(points: [Vec2]) -> List<Side> {
  pairs = points.flat_map(from => points.map(to => Side { from, to }))
  pairs.filter(side => {
    (side.to - side.from).length() > 1e-6 and points.all(point => beyond([side], point) < 1e-6)
  })
}

// How far a point is past the line of any of these sides. That's negative inside their polygon.
pub fn beyond(sides: [Side], point: Vec2) -> F64 {
  sides.map(side => side.outward().dot(point - side.from)).max() else panic("there are no sides")
}

const right_of_mouth = [vec2(0.0, 38.0), vec2(36.0, 23.0), vec2(52.0, -7.0), vec2(28.0, -39.0)]
pub const mouth = hull_of(right_of_mouth + right_of_mouth.map(point => vec2(-point.x, point.y)))

// How a meal is held in front of the mouth, and where that puts its corners. The z axis points
// straight out of the mouth, at the player.
import json { Json }
import vectors
import extra/space
import ./mouth { Point }

pub type Vec2 = vectors.Vec2<F64>
pub type Vec3 = vectors.Vec3<F64>
pub type Rotation = space.Quat<F64>

// A corner of a meal, in millimeters from its middle.
pub data Corner { x: Coordinate, y: Coordinate, z: Coordinate }
pub type Coordinate = Int where -250 <= it <= 250

pub fn Corner.vector(self) -> Vec3 { vectors.vec3(F64(@x), F64(@y), F64(@z)) }

// A rotation, as a quaternion of whole numbers. Any four that aren't all zero give a true rotation,
// so no amount of tumbling can wear a meal down.
pub data Turn { x: Part = 0, y: Part = 0, z: Part = 0, w: Part = 1 }
  where x != 0 or y != 0 or z != 0 or w != 0

pub Turn is Json

const largest_part = 30_000
type Part = Int where -largest_part <= it <= largest_part

pub fn Turn.nearest(rotation: Rotation) -> Turn {
  [x, y, z, w] = rotation.parts
  Turn { x: whole_part(x), y: whole_part(y), z: whole_part(z), w: whole_part(w) }
}

fn whole_part(part: F64) -> Part {
  (part * F64(largest_part)).round().to_int_clamped(-largest_part, largest_part)
}

pub fn Turn.rotation(self) -> Rotation {
  Rotation { parts: [F64(@x), F64(@y), F64(@z), F64(@w)] }.normalize()
    else panic("a turn is never all zeros")
}

// A corner that has been turned. Its coordinates are fractions, as a Point's are.
data TurnedCorner { x: Int, y: Int, z: Int, scale: Int }

fn Turn.apply(self, corner: Corner) -> TurnedCorner {
  (x, y, z, w) = (Int(@x), Int(@y), Int(@z), Int(@w))
  (a, b, c) = (Int(corner.x), Int(corner.y), Int(corner.z))
  TurnedCorner {
    x: (w * w + x * x - y * y - z * z) * a + 2 * (x * y - w * z) * b + 2 * (x * z + w * y) * c,
    y: 2 * (x * y + w * z) * a + (w * w - x * x + y * y - z * z) * b + 2 * (y * z - w * x) * c,
    z: 2 * (x * z - w * y) * a + 2 * (y * z + w * x) * b + (w * w - x * x - y * y + z * z) * c,
    scale: w * w + x * x + y * y + z * z,
  }
}

// A meal is never squeezed to make it fit: each corner stays exactly as far from its middle.
pub proof fn turning_keeps_distances(turn: Turn, corner: Corner) {
  spec turned = turn.apply(corner)
  claim squares(turned.x, turned.y, turned.z)
    == turned.scale * turned.scale * squares(corner.x, corner.y, corner.z)
}

spec fn squares(x: Int, y: Int, z: Int) -> Int { x * x + y * y + z * z }

// A meal is turned about its middle, and then moved sideways.
pub data Pose { turn: Turn = Turn {}, right: Offset = 0, up: Offset = 0 }
pub Pose is Json

// An offset is in hundredths of a millimeter. Its limit keeps a meal from being pushed out of
// sight.
const largest_offset = 8000
type Offset = Int where -largest_offset <= it <= largest_offset

// The textbook's rotation by a quaternion q, which is q v q*. It comes out stretched by the square
// of q's length.
spec fn rotated(corner: Corner, turn: Turn) -> Quaternion {
  q = Quaternion { x: turn.x, y: turn.y, z: turn.z, w: turn.w }
  v = Quaternion { x: corner.x, y: corner.y, z: corner.z, w: 0 }
  q.times(v).times(Quaternion { x: -q.x, y: -q.y, z: -q.z, w: q.w })
}

spec data Quaternion { x: Int, y: Int, z: Int, w: Int }

spec fn Quaternion.times(self, other: Quaternion) -> Quaternion {
  Quaternion {
    x: @w * other.x + @x * other.w + @y * other.z - @z * other.y,
    y: @w * other.y - @x * other.z + @y * other.w + @z * other.x,
    z: @w * other.z + @x * other.y - @y * other.x + @z * other.w,
    w: @w * other.w - @x * other.x - @y * other.y - @z * other.z,
  }
}

// Where a corner appears, seen head-on.
pub fn Pose.project(self, corner: Corner) -> Point {
  spec wanted = rotated(corner, @turn)
  spec stretch = squares(@turn.x, @turn.y, @turn.z) + @turn.w * @turn.w
  claim result.scale == 100 * stretch
  claim result.x == 100 * wanted.x + @right * stretch and result.y == 100 * wanted.y + @up * stretch

  turned = @turn.apply(corner)
  Point {
    x: 100 * turned.x + @right * turned.scale,
    y: 100 * turned.y + @up * turned.scale,
    scale: 100 * turned.scale,
  }
}

// Turns the meal about an axis that's fixed to the mouth. The vector's length is the angle.
pub fn Pose.turned(self, radians: Vec3) -> Pose {
  rotation = Rotation.from_rotation_vector(radians).times(@turn.rotation())
  Pose { ..self, turn: Turn.nearest(rotation) }
}

pub fn Pose.nudged(self, millimeters: Vec2) -> Pose {
  to = @offset() + millimeters
  Pose { ..self, right: whole_offset(to.x), up: whole_offset(to.y) }
}

fn whole_offset(millimeters: F64) -> Offset {
  (millimeters * 100.0).round().to_int_clamped(-largest_offset, largest_offset)
}

// How far the meal's middle is from the mouth's, in millimeters.
pub fn Pose.offset(self) -> Vec2 { vectors.vec2(F64(@right), F64(@up)) / 100.0 }

// The pose that's this share of the way to another, by the shortest turn.
pub fn Pose.toward(self, goal: Pose, share: F64) -> Pose {
  turn = Turn.nearest(@turn.rotation().slerp(goal.turn.rotation(), share))
  Pose { turn }.nudged(@offset().mix(goal.offset(), share))
}

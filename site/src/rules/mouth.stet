// The fish's mouth, which is one fixed polygon. It's seen head-on, with x to the right and y up,
// and is measured in millimeters.
import vectors { Vec2, vec2 }

// The point (x / scale, y / scale). Keeping the fraction means that no rounding ever decides which
// side of a lip a point is on.
pub data Point { x: Numerator, y: Numerator, scale: Denominator = 1 }

// These limits hold any corner in any pose, and leave room in an Int to measure its gaps.
type Numerator = Int where -300_000_000_000_000 <= it <= 300_000_000_000_000
type Denominator = Int where 1 <= it <= 400_000_000_000

pub fn Point.vector(self) -> Vec2<F64> { vec2(F64(@x), F64(@y)) / F64(@scale) }

// One side of the polygon. The mouth is on its left.
pub data Lip { from_x: i8, from_y: i8, to_x: i8, to_y: i8, length: u8 } where length > 0

pub fn Lip.start(self) -> Vec2<F64> { vec2(F64(@from_x), F64(@from_y)) }
pub fn Lip.end(self) -> Vec2<F64> { vec2(F64(@to_x), F64(@to_y)) }

// The corners are placed so that every lip has a whole length, which keeps distances exact too.
pub const lips = [
  Lip { from_x: 0, from_y: 38, to_x: -36, to_y: 23, length: 39 },
  Lip { from_x: -36, from_y: 23, to_x: -52, to_y: -7, length: 34 },
  Lip { from_x: -52, from_y: -7, to_x: -28, to_y: -39, length: 40 },
  Lip { from_x: -28, from_y: -39, to_x: 28, to_y: -39, length: 56 },
  Lip { from_x: 28, from_y: -39, to_x: 52, to_y: -7, length: 40 },
  Lip { from_x: 52, from_y: -7, to_x: 36, to_y: 23, length: 34 },
  Lip { from_x: 36, from_y: 23, to_x: 0, to_y: 38, length: 39 },
]

// The same mouth, described without the table of lips so that each checks the other. It has a flat
// bottom, and three slopes that are mirrored left and right.
pub spec fn is_in_mouth(x: Int, y: Int, scale: Int) -> Bool {
  y >= -39 * scale and is_under_slopes(x, y, scale) and is_under_slopes(-x, y, scale)
}

spec fn is_under_slopes(x: Int, y: Int, scale: Int) -> Bool {
  5 * x + 12 * y <= 456 * scale and 15 * x + 8 * y <= 724 * scale and 4 * x - 3 * y <= 229 * scale
}

// How far the point is on the mouth's side of this lip, in hundredths of a millimeter, rounded
// down.
pub fn Lip.gap_to(self, point: Point) -> Int {
  across = (Int(@to_x) - @from_x) * (point.y - @from_y * point.scale)
    - (Int(@to_y) - @from_y) * (point.x - @from_x * point.scale)
  (across * 100).floor_div(@length * point.scale)
}

// Whether a point is at least `room` inside every side. All three are in parts of `scale`. A
// slope's equation measures distances 13, 17 or 5 times over, since those are the lengths of
// (5, 12), (15, 8) and (4, -3).
spec fn has_room(x: Int, y: Int, room: Int, scale: Int) -> Bool {
  y - room >= -39 * scale
    and 5 * max(x, -x) + 12 * y + 13 * room <= 456 * scale
    and 15 * max(x, -x) + 8 * y + 17 * room <= 724 * scale
    and 4 * max(x, -x) - 3 * y + 5 * room <= 229 * scale
}

// A point's smallest gap is all the room that it has, and no more.
pub proof fn smallest_gap_is_exact(point: Point, hundredths: Int) {
  claim has_room(100 * point.x, 100 * point.y, hundredths * point.scale, 100 * point.scale)
    == every lip in lips { lip.gap_to(point) >= hundredths }

  gap_without_division(lips[0], point, hundredths)
  gap_without_division(lips[1], point, hundredths)
  gap_without_division(lips[2], point, hundredths)
  gap_without_division(lips[3], point, hundredths)
  gap_without_division(lips[4], point, hundredths)
  gap_without_division(lips[5], point, hundredths)
  gap_without_division(lips[6], point, hundredths)
}

proof fn gap_without_division(lip: Lip, point: Point, hundredths: Int) {
  spec across = (lip.to_x - lip.from_x) * (point.y - lip.from_y * point.scale)
    - (lip.to_y - lip.from_y) * (point.x - lip.from_x * point.scale)
  claim (lip.gap_to(point) >= hundredths) == (across * 100 >= hundredths * lip.length * point.scale)
}

// A point that's exactly on a lip doesn't stick out.
pub fn sticks_out(point: Point) -> Bool {
  claim result == not is_in_mouth(point.x, point.y, point.scale)

  lips.any(lip => lip.gap_to(point) < 0)
}

// If three points are in the mouth, so is every weighted average of them, which is the whole
// triangle between them. An outline is covered by the triangles between a solid's corners, so
// testing the corners is enough.
pub proof fn triangles_stay_inside(a: Point, b: Point, c: Point, i: Size, j: Size, k: Size) {
  require not sticks_out(a), not sticks_out(b), not sticks_out(c)
  claim is_in_mouth(
    i * a.x + j * b.x + k * c.x,
    i * a.y + j * b.y + k * c.y,
    i * a.scale + j * b.scale + k * c.scale,
  )
}

// The closest place on the lips, for showing how far a corner sticks out.
pub fn nearest_on_lips(point: Vec2<F64>) -> Vec2<F64> {
  lips.map(lip => lip.nearest_to(point)).min_by(place => (place - point).length())
    else panic("the mouth has lips")
}

pub fn Lip.nearest_to(self, point: Vec2<F64>) -> Vec2<F64> {
  along = @end() - @start()
  @start() + along * ((point - @start()).dot(along) / along.length_squared()).clamp(0.0, 1.0)
}

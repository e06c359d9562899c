// A block is a convex piece of a meal. It's given by its corners, and its faces are worked out.
import ./pose { Corner, Vec3 }

pub table Material | hue: F64 | saturation: F64 | lightness: F64 {
  pine             | 32.0     | 58.0            | 56.0
  oak              | 22.0     | 48.0            | 42.0
  cheese           | 48.0     | 92.0            | 62.0
  gold             | 42.0     | 85.0            | 52.0
  quartz           | 195.0    | 60.0            | 74.0
  fluorite         | 172.0    | 62.0            | 50.0
  amethyst         | 274.0    | 66.0            | 66.0
  sapphire         | 220.0    | 85.0            | 62.0
  iron             | 208.0    | 18.0            | 56.0
  velvet           | 96.0     | 36.0            | 50.0
  ebony            | 235.0    | 16.0            | 46.0
  ivory            | 45.0     | 45.0            | 86.0
  sandstone        | 36.0     | 42.0            | 70.0
}

// The corners go counterclockwise, seen from outside, and the normal is a unit vector that points
// out.
pub data Face { corners: List<Corner>, normal: Vec3 }

pub type Block {
  pub readonly material: Material,
  pub readonly corners: List<Corner>,
  pub readonly faces: List<Face>,
}
  // The faces have all of the block's corners, and no others.
  claim every face in @faces {
    every corner in face.corners { @corners.has(corner) }
  }
  claim every corner in @corners {
    any face in @faces { face.corners.has(corner) }
  }

// Corners are whole millimeters, so one that's this close to a plane is on it.
pub const flatness = 1e-7

pub fn Block.new(material: Material, corners: [Corner]) -> Block {
  points = corners.map(corner => corner.vector())
  var faces = List<Face>()
  for i, a in points {
    for j, b in points[..i] {
      for c in points[..j] {
        face = face_through(a, b, c, corners) else continue
        if not faces.any(known => (known.normal - face.normal).length() < flatness) {
          faces.push(face)
        }
      }
    }
  }

  if not corners.all(corner => faces.any(face => face.corners.has(corner))) {
    panic("a corner is inside the block, where it would never be drawn")
  }

  Block { material, corners, faces }
}

// Three corners are on a face if no corner is beyond their plane.
fn face_through(a: Vec3, b: Vec3, c: Vec3, corners: [Corner]) -> Face? {
  claim if result is some(face) {
    every corner in face.corners { corners.has(corner) }
  }

  points = corners.map(corner => corner.vector())
  var normal = try (b - a).cross(c - a).normalize()
  if normal.dot(middle(points) - a) > 0.0 { normal = -normal }
  if points.any(point => normal.dot(point - a) > flatness) { return none }

  on_plane = corners.filter(corner => normal.dot(corner.vector() - a) > -flatness)
  center = middle(on_plane.map(corner => corner.vector()))
  east = a - center
  north = normal.cross(east)
  in_order = on_plane.sorted_by(corner => {
    outward = corner.vector() - center
    north.dot(outward).atan2(east.dot(outward))
  })

  Face { corners: from_longest_side(in_order), normal }
}

// Starting every face this way lets a pattern, such as a piano's keys, run along it.
fn from_longest_side(corners: [Corner]) -> List<Corner> {
  claim every corner in result { corners.has(corner) }

  orders = List.filled_by(corners.size, i => corners[i..] + corners[..i])
  orders.max_by(order => (order[1].vector() - order[0].vector()).length())
    else panic("a face has corners")
}

pub fn middle(points: [Vec3]) -> Vec3 {
  var total = Vec3.zero()
  for point in points { total += point }

  total / F64(points.size)
}

// How far a point is outside the face's plane.
pub fn Face.height_of(self, point: Vec3) -> F64 { @normal.dot(point - @corners[0].vector()) }

// In cubic millimeters. Each triangle of the surface makes a tetrahedron with the origin.
pub fn Block.volume(self) -> F64 {
  var total = 0.0
  for face in @faces {
    points = face.corners.map(corner => corner.vector())
    for i in 2..points.size { total += points[0].dot(points[i - 1].cross(points[i])) / 6.0 }
  }

  total
}

// A solid is made of blocks that may touch but don't overlap.
import ./block { Block, Face, flatness }
import ./pose { Coordinate, Corner, Vec3 }

// The blocks are split into two groups by a plane, and each group is split again. That gives an
// order to paint them in from any direction.
type Layers = one(Block) | split(normal: Vec3, below: Layers, above: Layers)

spec fn Layers.blocks(self) -> [Block] {
  match self {
    :one(piece) => [piece]
    :split(_, below, above) => below.blocks() + above.blocks()
  }
}

// Whether the faces of these blocks have all of these corners, and no others.
pub spec fn have_corners(blocks: [Block], corners: [Corner]) -> Bool {
  are_all_listed = every piece in blocks {
    every face in piece.faces {
      every corner in face.corners { corners.has(corner) }
    }
  }

  are_all_on_faces = every corner in corners {
    any piece in blocks {
      any face in piece.faces { face.corners.has(corner) }
    }
  }

  are_all_listed and are_all_on_faces
}

pub type Solid {
  pub readonly corners: List<Corner>,
  pub readonly liters: F64,
  pub readonly reach: F64,  // This is how far the farthest corner is from the middle.
  layers: Layers,
}
  claim have_corners(@layers.blocks(), @corners)

pub fn Solid.new(blocks: [Block]) -> Solid {
  corners = distinct_corners(blocks)
  liters = blocks.sum(piece => piece.volume()) / 1e6
  reach = corners.map(corner => corner.vector().length()).max() else panic("a solid has corners")
  Solid { corners, liters, reach, layers: layer(blocks) }
}

fn distinct_corners(blocks: [Block]) -> List<Corner> {
  claim have_corners(blocks, result)

  all = blocks.flat_map(piece => piece.corners)
  var corners = List<Corner>()
  for done, corner in all {
    invariant every seen in all[..done] { corners.has(seen) }

    if not corners.has(corner) { corners.push(corner) }
  }

  corners
}

fn layer(blocks: [Block]) -> Layers {
  claim every piece in blocks {
    any kept in result.blocks() { identical(piece, kept) }
  }

  claim every piece in result.blocks() {
    any kept in blocks { identical(piece, kept) }
  }

  if blocks is [only] { return :one(only) }
  for face in blocks.flat_map(piece => piece.faces) {
    below = blocks.filter(piece => is_below(piece, face))
    above = blocks.filter(piece => not is_below(piece, face))
    if not above.is_empty() and above.all(piece => is_above(piece, face)) {
      return :split(face.normal, layer(below), layer(above))
    }
  }

  panic("no face's plane separates these blocks")
}

fn is_below(piece: Block, face: Face) -> Bool {
  piece.corners.all(corner => face.height_of(corner.vector()) < flatness)
}

fn is_above(piece: Block, face: Face) -> Bool {
  piece.corners.all(corner => face.height_of(corner.vector()) > -flatness)
}

// The blocks from back to front, for someone far away in this direction.
pub fn Solid.blocks_toward(self, viewer: Vec3) -> List<Block> {
  // The faces to draw have the very corners that the fit is judged from.
  claim have_corners(result, @corners)

  @layers.toward(viewer)
}

fn Layers.toward(self, viewer: Vec3) -> List<Block> {
  claim is_permutation(result, @blocks())

  match self {
    :one(piece) => [piece]
    :split(normal, below, above) if normal.dot(viewer) > 0.0 =>
      below.toward(viewer) + above.toward(viewer)
    :split(_, below, above) => above.toward(viewer) + below.toward(viewer)
  }
}

// The distance between the two corners that are farthest apart, in millimeters.
pub fn Solid.span(self) -> F64 {
  var longest = 0.0
  for a in @corners {
    for b in @corners { longest = max(longest, (a.vector() - b.vector()).length()) }
  }

  longest
}

pub type Pair = (Coordinate, Coordinate)

// The corners of a box, given where it starts and ends along each axis.
pub fn box(x: Pair, y: Pair, z: Pair) -> List<Corner> {
  prism([(x.0, y.0), (x.1, y.0), (x.1, y.1), (x.0, y.1)], z)
}

pub fn prism(section: [Pair], z: Pair) -> List<Corner> { ring(section, z.0) + ring(section, z.1) }

// A polygon's corners, all at one depth.
pub fn ring(section: [Pair], z: Coordinate) -> List<Corner> {
  section.map(((x, y)) => Corner { x, y, z })
}

// A solid is made of blocks that may touch but don't overlap.
import ./block { Block, Face, flatness }
import ./pose { Coordinate, Corner, Vec3 }

// The blocks are split into two groups by a plane, and each group is split again. That gives an
// order to paint them in from any direction.
type Layers = one(Block) | split(normal: Vec3, below: Layers, above: Layers)

pub type Solid {
  pub readonly corners: List<Corner>,
  pub readonly liters: F64,
  pub readonly reach: F64,  // This is how far the farthest corner is from the middle.
  layers: Layers,
}

pub fn Solid.new(blocks: [Block]) -> Solid {
  var corners = List<Corner>()
  for corner in blocks.flat_map(piece => piece.corners) {
    if not corners.has(corner) { corners.push(corner) }
  }

  liters = blocks.sum(piece => piece.volume()) / 1e6
  reach = corners.map(corner => corner.vector().length()).max() else panic("a solid has corners")
  Solid { corners, liters, reach, layers: layer(blocks) }
}

fn layer(blocks: [Block]) -> Layers {
  if blocks is [only] { return :one(only) }
  for face in blocks.flat_map(piece => piece.faces) {
    below = blocks.filter(piece => heights(piece, face).all(height => height < flatness))
    above = blocks.filter(piece => heights(piece, face).all(height => height > -flatness))
    if not above.is_empty() and below.size + above.size == blocks.size {
      return :split(face.normal, layer(below), layer(above))
    }
  }

  panic("no face's plane separates these blocks")
}

fn heights(piece: Block, face: Face) -> List<F64> {
  piece.corners.map(corner => face.height_of(corner.vector()))
}

// The blocks from back to front, for someone far away in this direction.
pub fn Solid.blocks_toward(self, viewer: Vec3) -> List<Block> { @layers.toward(viewer) }

fn Layers.toward(self, viewer: Vec3) -> List<Block> {
  match self {
    :one(piece) => [piece]
    :split(normal, below, above) if normal.dot(viewer) > 0.0 =>
      below.toward(viewer) + above.toward(viewer)
    :split(_, below, above) => above.toward(viewer) + below.toward(viewer)
  }
}

// The distance between the two corners that are farthest apart, in millimeters.
pub fn Solid.span(self) -> F64 {
  var longest = 0.0
  for a in @corners {
    for b in @corners { longest = max(longest, (a.vector() - b.vector()).length()) }
  }

  longest
}

pub type Pair = (Coordinate, Coordinate)

// The corners of a box, given where it starts and ends along each axis.
pub fn box(x: Pair, y: Pair, z: Pair) -> List<Corner> {
  prism([(x.0, y.0), (x.1, y.0), (x.1, y.1), (x.0, y.1)], z)
}

pub fn prism(section: [Pair], z: Pair) -> List<Corner> { ring(section, z.0) + ring(section, z.1) }

// A polygon's corners, all at one depth.
pub fn ring(section: [Pair], z: Coordinate) -> List<Corner> {
  section.map(((x, y)) => Corner { x, y, z })
}

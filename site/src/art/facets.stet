// Draws a solid with flat shading, and with no perspective, so that its outline is the true one.
import vectors { vec3 }
import ./finishes { draw_finish }
import ../rules/block { Block, Material }
import ../rules/pose { Corner, Rotation, Vec2, Vec3 }
import ../rules/solid { Solid }
import ./brush { Pen, fill, polygon, stroke }

const toward_light = vec3(-0.42, 0.66, 0.62)

// A face as it appears on the canvas.
pub data Facet { points: List<Vec2>, normal: Vec3, material: Material }

pub fn Facet.faces_viewer(self) -> Bool { @normal.z > 0.0 }

fn drawn_at(corner: Corner, rotation: Rotation, center: Vec2) -> Vec2 {
  rotation.rotate(corner.vector()).xy() + center
}

// All of a solid's faces, in the order to paint them.
pub fn facets_of(shape: Solid, rotation: Rotation, center: Vec2) -> List<Facet> {
  // Their points are the solid's corners, with none added and none left out.
  claim every facet in result {
    every point in facet.points {
      any corner in shape.corners { identical(point, drawn_at(corner, rotation, center)) }
    }
  }

  claim every corner in shape.corners { has_point(result, drawn_at(corner, rotation, center)) }

  blocks = shape.blocks_toward(rotation.inverse().rotate(vec3(0.0, 0.0, 1.0)))
  var found = List<Facet>()
  for done, piece in blocks {
    invariant every earlier in 0..done { shows_corners(found, blocks[earlier], rotation, center) }

    found.append(facets_of_block(piece, rotation, center))
  }

  found
}

fn facets_of_block(piece: Block, rotation: Rotation, center: Vec2) -> List<Facet> {
  claim shows_corners(result, piece, rotation, center)

  piece.faces.map(face => Facet {
    points: face.corners.map(corner => drawn_at(corner, rotation, center)),
    normal: rotation.rotate(face.normal),
    material: piece.material,
  })
}

spec fn shows_corners(all: [Facet], piece: Block, rotation: Rotation, center: Vec2) -> Bool {
  every face in piece.faces {
    every corner in face.corners { has_point(all, drawn_at(corner, rotation, center)) }
  }
}

spec fn has_point(all: [Facet], wanted: Vec2) -> Bool {
  any facet in all {
    any point in facet.points { identical(point, wanted) }
  }
}

pub fn draw_facets(pen: Pen, all: [Facet], edge_width: F64) {
  for facet in all {
    if not facet.faces_viewer() { continue }
    light = 0.66 + 0.4 * facet.normal.dot(toward_light)
    polygon(pen, facet.points)
    fill(pen, tint(facet.material, light))
    stroke(pen, tint(facet.material, light + 0.3), edge_width)
    draw_finish(pen, facet.material, facet.points)
  }
}

fn tint(material: Material, light: F64) -> Text {
  "hsl({material.hue} {material.saturation}% {min(material.lightness * light, 96.0).round()}%)"
}

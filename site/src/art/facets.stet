// Draws a solid with flat shading, and with no perspective, so that its outline is the true one.
import vectors { vec3 }
import ./finishes { draw_finish }
import ../rules/block { Material }
import ../rules/pose { Rotation, Vec2, Vec3 }
import ../rules/solid { Solid }
import ./brush { Pen, fill, polygon, stroke }

const toward_light = vec3(-0.42, 0.66, 0.62)

// A face as it appears on the canvas.
pub data Facet { points: List<Vec2>, normal: Vec3, material: Material }

pub fn Facet.faces_viewer(self) -> Bool { @normal.z > 0.0 }

// All of a solid's faces, in the order to paint them.
pub fn facets_of(shape: Solid, rotation: Rotation, center: Vec2) -> List<Facet> {
  var found = List<Facet>()
  for piece in shape.blocks_toward(rotation.inverse().rotate(vec3(0.0, 0.0, 1.0))) {
    for face in piece.faces {
      points = face.corners.map(corner => rotation.rotate(corner.vector()).xy() + center)
      found.push(Facet { points, normal: rotation.rotate(face.normal), material: piece.material })
    }
  }

  found
}

pub fn draw_facets(pen: Pen, all: [Facet], edge_width: F64) {
  for facet in all {
    if not facet.faces_viewer() { continue }
    light = 0.66 + 0.4 * facet.normal.dot(toward_light)
    polygon(pen, facet.points)
    fill(pen, tint(facet.material, light))
    stroke(pen, tint(facet.material, light + 0.3), edge_width)
    draw_finish(pen, facet.material, facet.points)
  }
}

fn tint(material: Material, light: F64) -> Text {
  "hsl({material.hue} {material.saturation}% {min(material.lightness * light, 96.0).round()}%)"
}

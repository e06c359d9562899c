// The patterns that tell wood from cheese from crystal. Each stays within the face that it's on.
import vectors { vec2 }
import ../rules/block { Material }
import ../rules/pose { Vec2 }
import ./brush { Pen, blob, fill, line, polygon, stroke }

const groove = "rgb(40 15 0 / 0.4)"

pub fn draw_finish(pen: Pen, material: Material, face: [Vec2]) {
  match material {
    :pine | :oak if face.size == 4 => draw_braced_panel(pen, face)
    :cheese => draw_holes(pen, face)
    :quartz | :fluorite | :amethyst | :sapphire => draw_glint(pen, face)
    :velvet | :gold | :sandstone => draw_panel(pen, face)
    :ivory if face.size == 4 => draw_keys(pen, face)
    else => return
  }
}

fn middle(face: [Vec2]) -> Vec2 {
  vec2(face.sum(point => point.x), face.sum(point => point.y)) / F64(face.size)
}

// A smaller copy of the face, drawn toward a point inside it.
fn shrunk(face: [Vec2], toward: Vec2, size: F64) -> List<Vec2> {
  face.map(point => toward.mix(point, size))
}

fn draw_braced_panel(pen: Pen, face: [Vec2]) {
  panel = shrunk(face, middle(face), 0.84)
  polygon(pen, panel)
  fill(pen, "rgb(40 15 0 / 0.14)")
  stroke(pen, groove, 0.5)

  // A brace runs from corner to corner.
  [a, b, c, d] = panel else panic("a brace needs a face with four corners")
  polygon(pen, [a.mix(d, 0.1), a, a.mix(b, 0.1), c.mix(b, 0.1), c, c.mix(d, 0.1)])
  fill(pen, "rgb(255 215 160 / 0.16)")
  stroke(pen, groove, 0.5)
}

// The keys run across the face, between its two longer sides.
fn draw_keys(pen: Pen, face: [Vec2]) {
  for i in 1..14 {
    along = F64(i) / 14.0
    line(pen, face[0].mix(face[1], along), face[3].mix(face[2], along))
    stroke(pen, "#15121f", 0.9)
  }
}

fn draw_holes(pen: Pen, face: [Vec2]) {
  for i, corner in face {
    (out, size) = [(0.55, 0.2), (0.75, 0.11), (0.4, 0.14)][i % 3]
    blob(pen, shrunk(face, middle(face).mix(corner, out), size))
    fill(pen, "rgb(150 85 0 / 0.36)")
  }
}

fn draw_glint(pen: Pen, face: [Vec2]) {
  for size in [0.8, 0.45] {
    polygon(pen, shrunk(face, middle(face).mix(face[0], 0.6), size))
    fill(pen, "rgb(255 255 255 / 0.1)")
  }
}

fn draw_panel(pen: Pen, face: [Vec2]) {
  polygon(pen, shrunk(face, middle(face), 0.84))
  fill(pen, "rgb(255 255 255 / 0.08)")
  stroke(pen, "rgb(0 0 0 / 0.2)", 0.5)
}

// The colors and parts that the fish has from the front and from the side.
import browser
import vectors { vec2 }
import extra/space { direction }
import ../rules/pose { Vec2 }
import ./brush { Pen, circle, fill, fill_radial, line, polygon, stroke }

pub const lit_skin = "#2f3763"
pub const dark_skin = "#0b0d20"
pub const rim_light = "rgb(110 165 255 / 0.55)"
pub const lip_color = "#584a86"
pub const glow_color = "#8ff0ff"

// `gaze` is at most 1 long, and the eye is shut in a smile once `squint` passes a half.
pub fn draw_eye(pen: Pen, center: Vec2, radius: F64, gaze: Vec2, squint: F64) {
  circle(pen, center, radius * 1.22)
  fill(pen, "#191d3d")
  stroke(pen, rim_light, radius * 0.04)
  if squint > 0.5 {
    pen.begin_path()
    pen.arc(center.x, center.y - radius * 0.35, radius * 0.75, 0.4, 2.74)
    stroke(pen, glow_color, radius * 0.18)
    return
  }

  circle(pen, center, radius)
  fill_radial(pen, center, radius, "#f4fff9", "#6fc3d8")
  pupil = center + gaze * radius * 0.36
  circle(pen, pupil, radius * 0.58)
  fill(pen, "#04050d")
  circle(pen, pupil + vec2(-0.2, 0.24) * radius, radius * 0.16)
  fill(pen, "white")
}

// A fan of rays with a web between them. The angles are in radians.
pub fn draw_fin(pen: Pen, root: Vec2, angle: F64, spread: F64, length: F64) {
  var web: List<Vec2> = [root]
  for step in -6..=6 {
    across = F64(step) / 6.0
    is_ray = step % 2 == 0
    reach = length * (1.0 - 0.2 * across * across) * (if is_ray { 1.0 } else { 0.86 })
    tip = root + direction(angle + across * spread / 2.0) * reach
    web.push(tip)
    if is_ray {
      line(pen, root, tip)
      stroke(pen, rim_light, 0.6)
    }
  }

  polygon(pen, web)
  fill_radial(pen, root, length, "rgb(30 36 80 / 0.95)", "rgb(80 120 220 / 0.25)")
}

// `along` runs from the middle of the tooth's root to one side of it.
pub fn draw_tooth(pen: Pen, root: Vec2, along: Vec2, tip: Vec2) {
  polygon(pen, [root - along, tip, root + along])
  fill(pen, "rgb(222 238 245 / 0.88)")
}

// A pulse of light runs along each row of pores.
pub fn pore_color(index: Int, seconds: F64) -> Text {
  "rgb(143 240 255 / {0.4 + 0.3 * (seconds * 1.6 - F64(index)).sin()})"
}

// The fish, seen head-on.
import browser
import vectors { vec2 }
import ../rules/mouth { lips }
import ../rules/pose { Vec2 }
import ./anatomy { dark_skin, draw_eye, draw_fin, draw_tooth, lip_color, lit_skin, rim_light }
import ./brush { Pen, blob, circle, fill, fill_radial, points_of, polygon, stroke }

pub data Expression {
  seconds: F64,
  looking_at: Vec2,
  teeth: F64,   // This goes from 0, when they're folded flat, to 1.
  grin: F64,    // This goes from 0, when the mouth is open, to 1.
  liters: F64,  // This is how much the belly holds.
}

pub const mouth_outline: List<Vec2> = lips.map(lip => lip.start())

const right_of_head = points_of([(20, 76), (58, 62), (74, 24), (80, -14), (52, -56), (18, -64)])
const head = right_of_head + right_of_head.reversed().map(point => vec2(-point.x, point.y))
const pores = points_of([(67, 8), (68, -6), (64, -20), (56, -33), (46, -45), (33, -53), (12, -56)])

pub fn draw_face(pen: Pen, expression: Expression) {
  draw_tail(pen, expression.seconds)
  draw_paunch(pen, expression.liters)
  draw_fins(pen, expression.seconds)
  blob(pen, head)
  stroke(pen, "rgb(80 140 255 / 0.08)", 7.0)
  stroke(pen, rim_light, 1.4)
  fill_radial(pen, vec2(-14.0, 58.0), 130.0, lit_skin, dark_skin)

  for side in [-1.0, 1.0] {
    eye = vec2(side * 47.0, 54.0)
    draw_eye(pen, eye, 12.0, (expression.looking_at - eye).normalize_or_zero(), expression.grin)
    circle(pen, vec2(side * 9.0, 56.0), 1.7)
    fill(pen, dark_skin)
    draw_pores(pen, side, expression.seconds)
  }

  opening = jaws(expression.grin)
  draw_mouth(pen, opening)
  pen.save()
  polygon(pen, opening)
  pen.clip()
  draw_gullet(pen)
  draw_teeth(pen, opening, expression.teeth)
  pen.restore()
}

// The body curves away behind the head.
fn draw_tail(pen: Pen, seconds: F64) {
  sway = (seconds * 1.3).sin()
  wrist = vec2(104.0 + 3.0 * sway, 50.0 - 3.0 * sway)
  pen.global_alpha = 0.55
  draw_fin(pen, wrist, 0.75 - 0.2 * sway, 1.3, 30.0)
  pen.global_alpha = 1
  pen.begin_path()
  pen.move_to(40, 50)
  pen.quadratic_curve_to(84, 38, wrist.x, wrist.y + 4.0)
  pen.line_to(wrist.x + 4.0, wrist.y)
  pen.quadratic_curve_to(100, 0, 60, -34)
  stroke(pen, "rgb(110 165 255 / 0.3)", 1.2)
  fill(pen, "#0d1330")
}

fn draw_paunch(pen: Pen, liters: F64) {
  radius = 45.0 + 14.0 * liters
  center = vec2(0.0, 26.0 - radius)
  circle(pen, center, radius)
  stroke(pen, rim_light, 1.0)
  fill_radial(pen, center, radius, "#6a2f6e", "#171840")
}

fn draw_fins(pen: Pen, seconds: F64) {
  draw_fin(pen, vec2(0.0, 48.0), 1.57 + 0.08 * (seconds * 1.1).sin(), 0.75, 48.0)
  flap = 0.16 * (seconds * 1.9).sin() - 0.2
  draw_fin(pen, vec2(62.0, -14.0), flap, 0.95, 66.0)
  draw_fin(pen, vec2(-62.0, -14.0), 3.14 - flap, 0.95, 66.0)
}

fn draw_pores(pen: Pen, side: F64, seconds: F64) {
  for i, pore in pores {
    circle(pen, vec2(side * pore.x, pore.y), 1.1)
    fill(pen, anatomy.pore_color(i, seconds))
  }
}

// The polygon only changes once a meal is through it, when it shuts into a grin.
fn jaws(shut: F64) -> List<Vec2> {
  mouth_outline.map(point => {
    grin = vec2(point.x * 1.08, point.y * 0.16 + point.x * point.x / 150.0 - 14.0)
    point.mix(grin, shut)
  })
}

// The throat is painted over the inner half of each stroke, so the lips end exactly at the polygon.
fn draw_mouth(pen: Pen, opening: [Vec2]) {
  polygon(pen, opening)
  stroke(pen, "#07081a", 20.0)
  stroke(pen, "#3a3163", 17.0)
  stroke(pen, lip_color, 12.0)
  stroke(pen, "#7865ab", 4.5)
  fill_radial(pen, vec2(0.0, -3.0), 58.0, "#030008", "#45132f")
}

fn draw_gullet(pen: Pen) {
  for depth in [0.8, 0.6, 0.42, 0.27] {
    blob(pen, mouth_outline.map(point => point * depth))
    stroke(pen, "rgb(230 100 150 / {depth * 0.16})", 0.8)
  }
}

// A black swallower's teeth are hinged, and fold back to let a meal by.
fn draw_teeth(pen: Pen, opening: [Vec2], raised: F64) {
  if raised == 0.0 { return }
  for side, start in opening {
    end = opening[(side + 1) % opening.size]
    along = (end - start).normalize_or_zero()
    for i, length in [4.5, 8.5, 5.5, 8.5, 4.5] {
      root = start.mix(end, (F64(i) + 1.0) / 6.0)
      draw_tooth(pen, root, along * 1.7, root + along.perpendicular() * length * raised)
    }
  }
}

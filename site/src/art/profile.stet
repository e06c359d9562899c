// The fish, seen from the side, with its meals showing through its belly.
import browser
import vectors { vec2 }
import ../rules/pose { Vec2 }
import ./anatomy { dark_skin, draw_eye, draw_fin, draw_tooth, lip_color, lit_skin, rim_light }
import ./brush { Pen, blob, circle, fill, fill_radial, line, points_of, polygon, stroke }
import ./facets { draw_facets, facets_of }
import ./stomach { Placed }

// A view that takes in these points shows the whole fish, apart from its belly.
pub const extremes = points_of([(-8, -56), (270, 100)])

const hinge = vec2(56.0, 4.0)

const body =
  points_of([(22, 72), (80, 74), (160, 52), (226, 43), (226, 29), (160, 18), (100, -6), (62, -44)])

pub fn draw_profile(pen: Pen, meals: [Placed], skin: [Vec2], grin: F64, seconds: F64) {
  upper_lip = vec2(0.0, 42.0 - 28.0 * grin)
  lower_lip = vec2(0.0, -43.0 + 38.0 * grin)
  polygon(pen, [upper_lip, hinge, lower_lip])
  fill_radial(pen, hinge, 70.0, "#0a0210", "#45132f")
  blob(pen, skin)
  fill_radial(pen, hinge, 480.0, "#2b1a4a", "#5d2a66")
  for it in meals {
    draw_facets(pen, facets_of(it.meal.solid(), it.rotation, it.center), 0.9)
  }

  draw_skin(pen, skin)
  draw_body(pen, upper_lip, lower_lip, seconds)
  draw_jaw(pen, upper_lip, -1.0)
  draw_jaw(pen, lower_lip, 1.0)
  draw_eye(pen, vec2(34.0, 52.0 - 6.0 * grin), 11.0, vec2(-0.9, -0.3), grin)
}

// Veins fan out from the body, and a film over the meals puts them inside.
fn draw_skin(pen: Pen, skin: [Vec2]) {
  pen.save()
  blob(pen, skin)
  stroke(pen, "rgb(220 140 255 / 0.12)", 9.0)
  stroke(pen, "rgb(220 165 255 / 0.8)", 1.6)
  fill(pen, "rgb(120 60 150 / 0.24)")
  pen.clip()
  for vein in 0..9 {
    spread = F64(vein)
    pen.begin_path()
    pen.move_to(60.0 + 11.0 * spread, 20)
    pen.quadratic_curve_to(
      40.0 + 9.0 * spread * spread,
      -110.0 + 8.0 * spread,
      90.0 + 64.0 * spread,
      -400,
    )
    stroke(pen, "rgb(255 170 235 / 0.16)", 1.4)
  }

  pen.restore()
}

fn draw_body(pen: Pen, upper_lip: Vec2, lower_lip: Vec2, seconds: F64) {
  draw_fin(pen, vec2(216.0, 36.0), 0.16 * (seconds * 2.6).sin(), 1.3, 50.0)
  draw_fin(pen, vec2(78.0, 58.0), 1.05, 1.0, 42.0)
  draw_fin(pen, vec2(128.0, 48.0), 0.45, 0.65, 62.0)

  // A point that's given twice stays sharp.
  blob(pen, body + [lower_lip, lower_lip, hinge, hinge, upper_lip, upper_lip])
  stroke(pen, rim_light, 2.4)
  fill_radial(pen, vec2(70.0, 80.0), 190.0, lit_skin, dark_skin)
  for pore in 0..9 {
    circle(pen, vec2(78.0 + 15.0 * F64(pore), 44.0 - F64(pore)), 1.4)
    fill(pen, anatomy.pore_color(pore, seconds))
  }

  draw_fin(pen, vec2(78.0, 16.0), -0.1 + 0.2 * (seconds * 1.9).sin(), 0.75, 48.0)
}

// `bite` is 1 if the teeth point up, and -1 if they point down.
fn draw_jaw(pen: Pen, lip: Vec2, bite: F64) {
  along = (hinge - lip).normalize_or_zero()
  for i, length in [14.0, 10.0, 13.0, 9.0, 9.0] {
    root = lip.mix(hinge, 0.06 + 0.15 * F64(i))
    draw_tooth(pen, root, along * 2.8, root + vec2(2.0, bite * length))
  }

  line(pen, lip, hinge)
  stroke(pen, lip_color, 7.0)
}

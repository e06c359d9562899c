// The marks that show how a meal's outline stands against the lips. They keep their size on the
// screen, so each takes `pixel`, which is how many millimeters a pixel covers.
import browser
import ../rules/mouth
import ../rules/pose { Vec2 }
import ./brush { Pen, add_polygon, circle, fill, line, polygon, stroke }
import ./face { mouth_outline }
import ./facets { Facet, draw_facets }

const flag_color = "#ff4060"
const fit_color = "#6dffb8"
const guide_color = "#ffe066"

// The flags are drawn last, so that nothing lies over one.
pub fn draw_against_lips(pen: Pen, meal: [Facet], ghost: [Vec2]?, flags: [Vec2], pixel: F64) {
  color = if flags.is_empty() { fit_color } else { "#e4f8ff" }

  // The faces cover every stroke but those around the outline.
  silhouette(pen, meal)
  stroke(pen, color, 3.0 * pixel)
  draw_facets(pen, meal, pixel)
  draw_hidden_edges(pen, meal, pixel)
  tint_overhang(pen, meal)
  if ghost is some(outline) { draw_ghost(pen, outline, pixel) }

  polygon(pen, mouth_outline)
  stroke(pen, if flags.is_empty() { "#6dffb840" } else { "#04081460" }, 7.0 * pixel)
  stroke(pen, color, 1.5 * pixel)
  worst = flags.max_by(flag => (flag - mouth.nearest_on_lips(flag)).length())
  if worst is some(corner) { draw_tether(pen, corner, pixel) }
  for flag in flags { draw_flag(pen, flag, pixel) }
}

fn silhouette(pen: Pen, meal: [Facet]) {
  pen.begin_path()
  for facet in meal {
    if facet.faces_viewer() { add_polygon(pen, facet.points) }
  }
}

// A corner at the back can stick out too, and its flag needs something to sit on.
fn draw_hidden_edges(pen: Pen, meal: [Facet], pixel: F64) {
  pen.begin_path()
  for facet in meal { add_polygon(pen, facet.points) }
  stroke(pen, "rgb(255 255 255 / 0.12)", pixel)
}

fn tint_overhang(pen: Pen, meal: [Facet]) {
  pen.save()
  polygon(pen, mouth_outline)
  pen.rect(-500, -500, 1000, 1000)
  pen.clip(:evenodd)
  silhouette(pen, meal)
  fill(pen, "rgb(150 10 60 / 0.2)")
  pen.restore()
}

fn draw_tether(pen: Pen, corner: Vec2, pixel: F64) {
  pen.set_line_dash([2.0 * pixel, 4.0 * pixel])
  line(pen, corner, mouth.nearest_on_lips(corner))
  stroke(pen, "#ffe3e8", 1.6 * pixel)
  pen.set_line_dash(List<F64>())
}

fn draw_flag(pen: Pen, corner: Vec2, pixel: F64) {
  circle(pen, corner, 4.5 * pixel)
  stroke(pen, "white", 2.5 * pixel)
  fill(pen, flag_color)
}

// A trace of the outline that went through, with a ring around the place where it came closest.
pub fn draw_trace(pen: Pen, meal: [Facet], corner: Vec2, pixel: F64) {
  silhouette(pen, meal)
  stroke(pen, fit_color, 2.0 * pixel)
  fill(pen, "#10221f")
  draw_gap(pen, corner, pixel)
}

// A ring around the gap between this corner and the nearest lip.
pub fn draw_gap(pen: Pen, corner: Vec2, pixel: F64) {
  on_lip = mouth.nearest_on_lips(corner)
  line(pen, corner, on_lip)
  stroke(pen, guide_color, 3.0 * pixel)
  circle(pen, corner.mix(on_lip, 0.5), (corner - on_lip).length() / 2.0 + 13.0 * pixel)
  stroke(pen, guide_color, 2.0 * pixel)
}

// The outline of a pose to aim for. Its dark rim lets it show against the cheese.
fn draw_ghost(pen: Pen, outline: [Vec2], pixel: F64) {
  polygon(pen, outline)
  stroke(pen, "#04081490", 5.0 * pixel)
  stroke(pen, guide_color, 2.0 * pixel)
}

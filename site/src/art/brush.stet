// What every drawing shares. Drawings are in millimeters, with y up, as the rules are.
import browser
import math { tau }
import vectors { vec2 }
import ./camera { Camera }
import ../rules/pose { Vec2 }

pub type Pen = CanvasRenderingContext2D

// A blank canvas, and its size in CSS pixels.
pub data Sheet { pen: Pen, size: Vec2 }

// Clears the canvas, and gives it as many pixels as it covers on the screen.
pub fn fresh_sheet(canvas: HTMLCanvasElement) -> Sheet? {
  size = vec2(F64(canvas.client_width), F64(canvas.client_height))
  if size.x == 0.0 or size.y == 0.0 { return none }

  density = min(window.device_pixel_ratio, 2.0)
  (width, height) = ((size.x * density).to_int_clamped(), (size.y * density).to_int_clamped())
  if canvas.width != width { canvas.width = width }
  if canvas.height != height { canvas.height = height }

  pen = try canvas.get_context("2d")
  pen.set_transform(density, 0, 0, density, 0, 0)
  pen.clear_rect(0, 0, size.x, size.y)
  pen.line_join = :round
  pen.line_cap = :round
  Sheet { pen, size }
}

pub fn Sheet.look_through(self, shot: Camera) {
  @pen.translate(@size.x / 2.0, @size.y / 2.0)
  @pen.scale(shot.zoom, -shot.zoom)
  @pen.translate(-shot.center.x, -shot.center.y)
}

// Adds a polygon to the current path.
pub fn add_polygon(pen: Pen, points: [Vec2]) {
  for i, point in points {
    if i == 0 { pen.move_to(point.x, point.y) } else { pen.line_to(point.x, point.y) }
  }

  pen.close_path()
}

// The functions from here to `fill` each begin a new path.
pub fn polygon(pen: Pen, points: [Vec2]) {
  pen.begin_path()
  add_polygon(pen, points)
}

// A closed curve that rounds off each of these corners.
pub fn blob(pen: Pen, points: [Vec2]) {
  start = points[0].mix(points[points.size - 1], 0.5)
  pen.begin_path()
  pen.move_to(start.x, start.y)
  for i, point in points {
    end = point.mix(points[(i + 1) % points.size], 0.5)
    pen.quadratic_curve_to(point.x, point.y, end.x, end.y)
  }
}

pub fn line(pen: Pen, from: Vec2, to: Vec2) {
  pen.begin_path()
  pen.move_to(from.x, from.y)
  pen.line_to(to.x, to.y)
}

pub fn circle(pen: Pen, center: Vec2, radius: F64) {
  pen.begin_path()
  pen.arc(center.x, center.y, radius, 0, tau)
}

pub fn fill(pen: Pen, color: Str) {
  pen.fill_style = color
  pen.fill()
}

pub fn stroke(pen: Pen, color: Str, width: F64) {
  pen.stroke_style = color
  pen.line_width = width
  pen.stroke()
}

// Fills the current path with a color that changes from `center` outward.
pub fn fill_radial(pen: Pen, center: Vec2, radius: F64, inner: Str, outer: Str) {
  gradient = pen.create_radial_gradient(center.x, center.y, 0, center.x, center.y, radius)
  gradient.add_color_stop(0, inner)
  gradient.add_color_stop(1, outer)
  pen.fill_style = gradient
  pen.fill()
}

// A short way to write a drawing's points.
pub fn points_of(pairs: [(Int, Int)]) -> List<Vec2> { pairs.map(((x, y)) => vec2(F64(x), F64(y))) }

// Rises smoothly from 0 to 1 as `value` goes from `from` to `to`.
pub fn ease(value: F64, from: F64, to: F64) -> F64 {
  share = ((value - from) / (to - from)).clamp(0.0, 1.0)
  share * share * (3.0 - 2.0 * share)
}

// The time for fins and snow, which hold still for someone who has asked for less motion.
pub fn idle_time(seconds: F64) -> F64 {
  if Window.matches_media("(prefers-reduced-motion: reduce)") { 0.0 } else { seconds }
}

// The few shapes that all the pictures are made of.
import browser
import math { tau }
import ./point { Point }

pub type Pen = CanvasRenderingContext2D

pub const ink = "#3a2f2c"

const typeface = `ui-rounded, "Arial Rounded MT Bold", "Trebuchet MS", system-ui, sans-serif`

pub fn oval(pen: Pen, center: Point, radii: Point, color: Str, tilt: F64 = 0.0) {
  pen.fill_style = color
  pen.begin_path()
  pen.ellipse(center.x, center.y, radii.x, radii.y, tilt, 0, tau)
  pen.fill()
}

pub fn disc(pen: Pen, center: Point, radius: F64, color: Str) {
  oval(pen, center, Point(radius, radius), color)
}

pub fn line(pen: Pen, points: [Point], width: F64, color: Str) {
  pen.begin_path()
  for point in points { pen.line_to(point.x, point.y) }
  outline(pen, width, color)
}

pub fn curve(pen: Pen, from: Point, bend: Point, to: Point, width: F64, color: Str) {
  pen.begin_path()
  pen.move_to(from.x, from.y)
  pen.quadratic_curve_to(bend.x, bend.y, to.x, to.y)
  outline(pen, width, color)
}

// Draws round the shape that was last made.
pub fn outline(pen: Pen, width: F64, color: Str) {
  pen.line_width = width
  pen.line_cap = :round
  pen.line_join = :round
  pen.stroke_style = color
  pen.stroke()
}

const usual_scallops = 9
const turn_per_seed = 2.4

// A scallop curves from one dip to the next, and is pulled toward a bulge between them. These are
// shares of the oval's radii.
const dip_radius = 0.88
const bulge_radius = 1.2

// An oval with a scalloped edge. Each seed turns the scallops a little differently.
pub fn puff(
  pen: Pen,
  center: Point,
  radii: Point,
  color: Str,
  seed: Int = 0,
  scallops: Int = usual_scallops,
) {
  step = tau / F64(scallops)
  pen.begin_path()
  for index in 0..=scallops {
    angle = F64(seed) * turn_per_seed + F64(index) * step
    dip = on_oval(center, radii * dip_radius, angle)
    bulge = if index == 0 { dip } else { on_oval(center, radii * bulge_radius, angle - step / 2.0) }
    pen.quadratic_curve_to(bulge.x, bulge.y, dip.x, dip.y)
  }

  pen.fill_style = color
  pen.fill()
}

pub fn is_in_puff(point: Point, center: Point, radii: Point, seed: Int) -> Bool {
  (x, y) = ((point.x - center.x) / radii.x, (point.y - center.y) / radii.y)
  step = tau / F64(usual_scallops)

  // Turned so that it bulges along the x axis, the nearest scallop is a parabola.
  angle = (y.atan2(x) - F64(seed) * turn_per_seed).floor_mod(step) - step / 2.0
  turned = Point(angle.cos(), angle.sin()) * x.hypot(y)
  dip = Point((step / 2.0).cos(), (step / 2.0).sin()) * dip_radius
  turned.x <= dip.x + (bulge_radius - dip.x) / 2.0 * (1.0 - (turned.y / dip.y).powi(2))
}

fn on_oval(center: Point, radii: Point, angle: F64) -> Point {
  center + Point(radii.x * angle.cos(), radii.y * angle.sin())
}

pub fn label(pen: Pen, text: Str, center: Point, size: Int, color: Str) {
  pen.font = "700 {size}px {typeface}"
  pen.text_align = :center
  pen.fill_style = color
  pen.fill_text(text, center.x, center.y + F64(size) * 0.36)
}

// A number from 0 to 1 that looks random, and is always the same for the same seed.
pub fn scatter(seed: Int) -> F64 {
  ((F64(seed) * 12.9898 + 1.0).sin() * 43758.5453).floor_mod(1.0)
}

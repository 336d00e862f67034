// The sheep itself, without its coat.
import browser
import ../tag { Breed }
import ./point { Point }
import ./shapes { Pen, curve, disc, ink, line, outline, oval, puff }
import ./stage { Stage, barrel_radius, leg_length }

const dark_hair = "#4a3d3a"
const skin = "#f3c0b4"
const trimmings = "#f4ead6"

pub fn draw_body(pen: Pen, stage: Stage, seconds: F64) {
  for end in [-1.0, 1.0] {
    draw_leg(pen, stage, end, -1.0, seconds)
    draw_leg(pen, stage, end, 1.0, seconds)
  }

  tail = Point(stage.half_length(), -55.0 + 5.0 * (seconds * 3.0).sin())
  puff(pen, tail, Point(46.0, 40.0), trimmings)

  (half_length, half_height) = (stage.half_length() - 24.0, barrel_radius - 18.0)
  pen.begin_path()
  pen.round_rect(-half_length, -half_height, 2.0 * half_length, 2.0 * half_height, [180.0])
  pen.fill_style = skin_shading(pen)
  pen.fill()
  outline(pen, 4.0, "#cf9084")
}

fn skin_shading(pen: Pen) -> CanvasGradient {
  shading = pen.create_linear_gradient(0, -barrel_radius, 0, barrel_radius)
  shading.add_color_stop(0, skin)
  shading.add_color_stop(0.3, "#fad6cb")
  shading.add_color_stop(1, "#e0a094")
  shading
}

// `end` is -1 for a foreleg, and `side` is -1 for a far one. Legs that are off the ground splay out
// and kick. They're always drawn behind the body, so that they never hide a letter.
fn draw_leg(pen: Pen, stage: Stage, end: F64, side: F64, seconds: F64) {
  freedom = min(1.0 - stage.turn().cos(), 1.0)
  splay = side * freedom * (0.2 + 0.95 * stage.turn().sin().abs())
  reach = (stage.turn() + splay).cos()
  kick = freedom * (end * 25.0 + 16.0 * (seconds * 4.0 + end + 2.0 * side).sin())

  hip = Point(end * stage.half_length() * 0.5 + side * 38.0, reach * barrel_radius * 0.6)
  hoof = Point(hip.x + kick, reach * (barrel_radius + leg_length - 22.0))
  line(pen, [hip, hoof], 42.0, if side > 0.0 { "#5a4b47" } else { dark_hair })
  line(pen, [hip.toward(hoof, 0.94), hoof], 48.0, "#2b2321")
}

// The face is turned to the shearer, and goes round with the body. `temper` runs from 0, for a
// sheep with all its patience, to 1. `gaze` is a direction, no more than 1 long.
pub fn draw_head(pen: Pen, stage: Stage, breed: Breed, temper: F64, gaze: Point, seconds: F64) {
  pen.save()
  pen.translate(-stage.half_length() - 78.0, -30.0 * stage.turn().cos())
  for y in [-62.0, 62.0, 0.0] { puff(pen, Point(52.0, y), Point(56.0, 56.0), trimmings) }

  // A head that's on its side needs more room, or its nose would be in the wool.
  pen.translate(-14.0 * stage.turn().sin().abs(), 0)
  pen.rotate(stage.turn() + 0.03 * (seconds * 1.3).sin())

  for side in [-1.0, 1.0] {
    droop = side * (0.15 + 0.6 * temper + 0.05 * (seconds * 2.0 + side).sin())
    ear = Point(side * 82.0, -42.0 + 16.0 * temper)
    oval(pen, ear, Point(38.0, 19.0), dark_hair, tilt: droop)
    oval(pen, ear, Point(25.0, 9.0), "#dd9c94", tilt: droop)
  }

  if breed == :ram { draw_horns(pen) }
  oval(pen, Point {}, Point(68.0, 90.0), dark_hair)
  oval(pen, Point(0.0, 48.0), Point(50.0, 44.0), "#6a5955")
  puff(pen, Point(0.0, -80.0), Point(60.0, 36.0), "#fffaf0")

  is_blinking = seconds.floor_mod(4.3) > 4.15
  for side in [-1.0, 1.0] {
    draw_eye(pen, side, if is_blinking { 1.0 } else { temper / 2.0 }, gaze)
  }

  draw_muzzle(pen, temper)
  pen.restore()
}

fn draw_horns(pen: Pen) {
  for side in [-1.0, 1.0] {
    for ring in 0..20 {
      along = F64(ring) / 20.0
      (angle, radius) = (-2.4 + 6.0 * along, 42.0 - 26.0 * along)
      center = Point(side * (78.0 + radius * angle.cos()), -72.0 + radius * angle.sin())
      disc(pen, center, 19.0 - 12.0 * along, if ring % 2 == 0 { "#dfbd82" } else { "#c9a364" })
    }
  }
}

fn draw_eye(pen: Pen, side: F64, closed: F64, gaze: Point) {
  center = Point(side * 28.0, -16.0)
  disc(pen, center, 19.0, "#ffffff")
  disc(pen, center + gaze * 8.0, 9.5, ink)
  disc(pen, center + gaze * 8.0 + Point(3.0, -3.0), 3.0, "#ffffff")
  pen.fill_style = dark_hair
  pen.fill_rect(center.x - 20.0, center.y - 20.0, 40.0, 40.0 * closed)
}

fn draw_muzzle(pen: Pen, temper: F64) {
  oval(pen, Point(0.0, 32.0), Point(15.0, 9.0), "#eaa9a0")
  corners = 56.0 + 14.0 * temper
  middle = Point(0.0, 78.0 - 28.0 * temper)
  curve(pen, Point(-22.0, corners), middle, Point(22.0, corners), 5.0, "#2b2321")
}

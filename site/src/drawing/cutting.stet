// What a cut looks like: the shears run along the stroke, its wool lifts off, and scraps fall.
import browser
import math { pi, tau }
import ../grid { Tuft }
import ../shearing { Shearing }
import ./motion { seconds_per_snip }
import ./point { Point }
import ./shapes { Pen, disc, line, outline, puff, scatter }
import ./stage { Stage }
import ./tufts { Dye }

const seconds_in_air = 0.7

pub fn draw_last_cut(pen: Pen, stage: Stage, shearing: Shearing, seconds: F64) {
  stroke = shearing.coat.strokes.last() else return
  for step, tuft in stroke {
    flown = max(seconds - F64(step) * seconds_per_snip, 0.0) / seconds_in_air
    if flown >= 1.0 { continue }

    center = stage.center(tuft) + Point(520.0 * flown.powi(3), -260.0 * flown)
    pen.global_alpha = 1.0 - flown.powi(4)
    tufts.draw_wool(pen, center, :natural, tuft)
    tufts.draw_letter(pen, center, shearing.letters[tuft])
  }

  pen.global_alpha = 1
  snips = seconds / seconds_per_snip
  reached = snips.floor().to_int_clamped(0, stroke.size)
  if reached + 1 < stroke.size {
    (from, to) = (stage.center(stroke[reached]), stage.center(stroke[reached + 1]))
    draw_shears(pen, from, to, snips - F64(reached))
  }
}

fn draw_shears(pen: Pen, from: Point, to: Point, share: F64) {
  pivot = from.toward(to, share)
  opening = 0.12 + 0.3 * (share * pi).sin()
  for side in [-1.0, 1.0] {
    pen.save()
    pen.translate(pivot.x, pivot.y)
    pen.rotate((to.y - from.y).atan2(to.x - from.x) + side * opening)
    blade = [Point(-45.0, 0.0), Point(105.0, 0.0), Point(10.0, side * 10.0), Point(-45.0, 0.0)]
    line(pen, blade, 11.0, if side > 0.0 { "#aab6bf" } else { "#7f8d98" })
    pen.begin_path()
    pen.ellipse(-72, -side * 8.0, 26, 17, 0, 0, tau)
    outline(pen, 11.0, "#c8452f")
    pen.restore()
  }

  disc(pen, pivot, 6.0, "#46525b")
}

// Every scrap lies on the grass, and those from the last cut drop there.
pub fn draw_scraps(pen: Pen, stage: Stage, scraps: [Tuft], fresh: [Tuft], seconds: F64) {
  ground = (stage.ground() - stage.origin().y) / stage.scale()
  for tuft in scraps {
    across = (2.0 * scatter(tuft) - 1.0) * stage.half_length()
    resting = Point(across, ground + 25.0 + 25.0 * scatter(tuft + 200))
    fallen = if fresh.has(tuft) { ((seconds - 0.4) / seconds_in_air).clamp(0.0, 1.0) } else { 1.0 }
    center = stage.center(tuft).toward(resting, fallen * fallen)
    radii = Point(50.0, 48.0).toward(Point(34.0, 22.0), fallen)
    puff(pen, center, radii, Dye.scrap.fill, seed: tuft)
    outline(pen, 3.0, "#8a7a6c")
  }
}

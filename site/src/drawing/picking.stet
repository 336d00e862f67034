// Finds the tuft under the pointer.
import ../grid { Tuft }
import ../shearing { Shearing }
import ./point { Point }
import ./stage { Stage }
import ./tufts

// How near a tuft's center the pointer has to be, in the stage's units.
const press_reach = 62.0
const drag_reach = 40.0

// A press takes the wool that's drawn under it. In a gap or on bare skin, it goes by distance.
pub fn pressed(stage: Stage, shearing: Shearing, pixel: Point) -> Tuft? {
  wool_under(stage, shearing, pixel) else nearest(stage, pixel, press_reach)
}

// A drag has to come near a tuft's center, or it would pick up each one whose corner it clipped.
// It passes over bare skin, and over wool that's out of reach.
pub fn dragged_over(stage: Stage, shearing: Shearing, pixel: Point) -> Tuft? {
  tuft = try nearest(stage, pixel, drag_reach)
  if shearing.can_reach(tuft) { tuft } else { none }
}

// Where two tufts overlap, it's the one with a letter, or else the nearer.
fn wool_under(stage: Stage, shearing: Shearing, pixel: Point) -> Tuft? {
  point = (pixel - stage.origin()) / stage.scale()
  covering = stage.drawn_tufts().filter(tuft => {
    shearing.coat.is_uncut(tuft)
      and tufts.is_on_wool(point, stage.center(tuft), tuft, stage.height_of(tuft))
  })

  covering.min_by(tuft => (not shearing.is_in_view(tuft), stage.center(tuft).distance_to(point)))
}

// Distance doesn't depend on what's drawn, so this takes in the whole near side. A press just off
// the sheep's outline can then find the row that lies along it, which is too thin to draw.
fn nearest(stage: Stage, pixel: Point, reach: F64) -> Tuft? {
  closest = try stage.near_side().min_by(tuft => stage.pixel(tuft).distance_to(pixel))
  if stage.pixel(closest).distance_to(pixel) <= reach * stage.scale() { closest } else { none }
}

// Where things are in the picture. The sheep is drawn in units of a hundredth of a tuft, from the
// middle of its body, which is a barrel lying on its side.
import math { tau }
import ../grid { Grid, Tuft, rows_in_view }
import ../shearing { first_top_row }
import ./point { Point }

pub const tuft_width = 100.0
pub const barrel_radius = 250.0
pub const leg_length = 85.0

// The rows are spaced alike on every breed, so that the five in view can always be read.
const radians_per_row = 0.37

const room_for_head = 215.0
const room_for_tail = 65.0
const least_height = 780.0

// The size is the canvas's, in CSS pixels. `top_row` lies between two rows while the sheep rolls.
pub data Stage { width: F64, height: F64, grid: Grid, top_row: F64 }

pub fn Stage.half_length(self) -> F64 { (F64(@grid.columns) + 0.5) * tuft_width / 2.0 }

// How many pixels there are to a unit.
pub fn Stage.scale(self) -> F64 {
  min(@width / (2.0 * @half_length() + room_for_head + room_for_tail), @height / least_height)
}

// How far down the canvas the sheep's hooves are, in pixels.
pub fn Stage.ground(self) -> F64 { @height / 2.0 + 305.0 * @scale() }

// How far the sheep has been rolled from standing, in radians.
pub fn Stage.turn(self) -> F64 {
  (@top_row - F64(first_top_row(@grid))) * tau / F64(@grid.rows)
}

// The middle of the body, in pixels. It sinks as the legs go from under it.
pub fn Stage.origin(self) -> Point {
  above_ground = barrel_radius + leg_length * max(@turn().cos(), 0.0)
  x = (@width + (room_for_head - room_for_tail) * @scale()) / 2.0
  Point(x, @ground() - above_ground * @scale())
}

// How many rows a tuft is below the one that faces the shearer, by the shorter way round.
pub fn Stage.rows_from_middle(self, tuft: Tuft) -> F64 {
  rows = F64(@grid.rows)
  offset = F64(@grid.spot(tuft).row) - @top_row - F64(rows_in_view - 1) / 2.0
  (offset + rows / 2.0).floor_mod(rows) - rows / 2.0
}

// This is 1 for a tuft that's face on, and falls to 0 at the sheep's outline.
pub fn Stage.facing(self, tuft: Tuft) -> F64 { (@rows_from_middle(tuft) * radians_per_row).cos() }

pub fn Stage.center(self, tuft: Tuft) -> Point {
  x = F64(@grid.spot(tuft).half_steps() + 1) * tuft_width / 2.0 - @half_length()
  y = barrel_radius * (@rows_from_middle(tuft) * radians_per_row).sin()

  // The barrel narrows toward its ends, which are rounded.
  Point(
    x * (1.0 - 0.6 * (1.0 - @facing(tuft)).powi(2)),
    y * (1.0 - 0.11 * (x / @half_length()).powi(2)),
  )
}

pub fn Stage.pixel(self, tuft: Tuft) -> Point { @origin() + @center(tuft) * @scale() }

// How tall a tuft is drawn, as a share of its width.
pub fn Stage.height_of(self, tuft: Tuft) -> F64 { 0.3 + 0.66 * @facing(tuft) }

// The tufts on the half of the sheep that's turned toward the shearer.
pub fn Stage.near_side(self) -> List<Tuft> { @grid.tufts().filter(tuft => @facing(tuft) > 0.0) }

// A row at the very outline is almost edge on, so it's left out of the picture. The farthest rows
// come first, so that nearer ones overlap them.
pub fn Stage.drawn_tufts(self) -> List<Tuft> {
  @grid.tufts().filter(tuft => @facing(tuft) > 0.15).sorted_by(tuft => @facing(tuft))
}

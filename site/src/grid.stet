// The shape of a coat. Its rows run from the neck to the tail, and are stacked around the body, so
// the last row meets the first at a seam. Odd rows sit half a tuft nearer the tail, as in a
// honeycomb, which gives a tuft up to six neighbors and none that it meets only at a corner.

// Tufts are numbered from 0, row by row.
pub type Tuft = Int

// How many rows face the shearer at once.
pub const rows_in_view = 5

// The number of rows is even, or the honeycomb wouldn't fit together at the seam.
pub data Grid { columns: Int, rows: Int }
  where 2 <= columns <= 12 and rows_in_view < rows <= 16 and rows % 2 == 0

// A place on a honeycomb that has no seam and no ends.
pub data Spot { row: Int, column: Int }

pub fn Grid.size(self) -> Int { @columns * @rows }

pub fn Grid.tufts(self) -> List<Tuft> { List.filled_by(@size(), tuft => tuft) }

pub fn Grid.spot(self, tuft: Tuft) -> Spot {
  Spot { row: tuft / @columns, column: tuft % @columns }
}

pub fn Grid.is_at_neck(self, tuft: Tuft) -> Bool { @spot(tuft).column == 0 }

// The distance from the neck, in half tufts.
pub fn Spot.half_steps(self) -> Int { 2 * @column + @row.floor_mod(2) }

// Whether two spots are neighbors when they lie flat.
pub fn Spot.touches(self, other: Spot) -> Bool {
  claim result == is_one_of_six(self, other.row - @row, other.column - @column)

  along = (@half_steps() - other.half_steps()).abs()
  around = (@row - other.row).abs()
  (around == 0 and along == 2) or (around == 1 and along == 1)
}

// The six steps from a spot to its neighbors: two along its row, and two into each row beside it.
pub spec fn is_one_of_six(from: Spot, down: Int, along: Int) -> Bool {
  slant = if from.row % 2 == 0 { -1 } else { 1 }
  (down == 0 and (along == -1 or along == 1))
    or ((down == -1 or down == 1) and (along == 0 or along == slant))
}

pub fn Spot.moved(self, rows: Int) -> Spot { Spot { row: @row + rows, column: @column } }

// Whether two spots are neighbors once they're wrapped around the body.
fn Grid.spots_touch(self, a: Spot, b: Spot) -> Bool {
  a.touches(b) or a.touches(b.moved(@rows)) or a.touches(b.moved(-@rows))
}

pub fn Grid.touches(self, a: Tuft, b: Tuft) -> Bool { @spots_touch(@spot(a), @spot(b)) }

pub fn Grid.neighbors(self, tuft: Tuft) -> List<Tuft> {
  @tufts().filter(other => @touches(tuft, other))
}

// How many rows a tuft lies below `top_row`, going round the body.
pub fn Grid.rows_below(self, top_row: Int, tuft: Tuft) -> Int {
  (@spot(tuft).row - top_row).floor_mod(@rows)
}

pub fn Grid.is_in_view(self, top_row: Int, tuft: Tuft) -> Bool {
  claim if 0 <= tuft < @columns * @rows { result == faces_the_shearer(self, top_row, tuft) }

  proof counts_round(self, top_row, tuft)
  @rows_below(top_row, tuft) < rows_in_view
}

proof fn counts_round(grid: Grid, top_row: Int, tuft: Tuft) {
  spec below = (tuft / grid.columns - top_row).floor_mod(grid.rows)
  claim if 0 <= tuft < grid.columns * grid.rows {
    faces_the_shearer(grid, top_row, tuft) == (below < 5)
  }

  if 0 <= tuft < grid.columns * grid.rows {
    prove tuft / grid.columns == (top_row + below).floor_mod(grid.rows)
  }
}

// The view is the top row and the four after it, counted round the body.
pub spec fn faces_the_shearer(grid: Grid, top_row: Int, tuft: Tuft) -> Bool {
  any below in 0..5 {
    tuft / grid.columns == (top_row + below).floor_mod(grid.rows)
  }
}

// Tufts touch just when they're neighbors in a honeycomb whose last row lies above its first.
pub proof fn the_coat_is_a_honeycomb(grid: Grid, a: Tuft, b: Tuft) {
  require 0 <= a < grid.size() and 0 <= b < grid.size()

  spec from = Spot { row: a / grid.columns, column: a % grid.columns }
  claim grid.touches(a, b) == any down in -1..=1 {
    b / grid.columns == (from.row + down).floor_mod(grid.rows)
      and is_one_of_six(from, down, b % grid.columns - from.column)
  }
}

pub proof fn touching_is_mutual(grid: Grid, a: Tuft, b: Tuft) {
  require 0 <= a < grid.size() and 0 <= b < grid.size()
  claim grid.touches(a, b) == grid.touches(b, a)
  claim not grid.touches(a, a)
}

// The seam is like anywhere else. If c and d are a and b moved two rows round the body, which is
// one repeat of the honeycomb, then they touch just when a and b do.
pub proof fn the_seam_makes_no_difference(grid: Grid, a: Tuft, b: Tuft, c: Tuft, d: Tuft) {
  require 0 <= a < grid.size() and 0 <= b < grid.size()
  require is_two_rows_on(grid, a, c) and is_two_rows_on(grid, b, d)
  claim grid.touches(a, b) == grid.touches(c, d)
}

spec fn is_two_rows_on(grid: Grid, from: Tuft, to: Tuft) -> Bool {
  grid.spot(to).row == (grid.spot(from).row + 2) % grid.rows
    and grid.spot(to).column == grid.spot(from).column
}

import ../shearing { Move }
import ../tag { Breed }

test "a press or a drag near the middle of a tuft in view finds it, and one on the sky finds none" {
  grid = each(Breed.all).grid()
  (width, height) = each((900.0, 560.0), (320.0, 300.0))
  top_row = each(-3, 0, 7, 20)
  stage = Stage { width, height, grid, top_row: F64(top_row) }
  blank = Shearing(grid, List.filled(grid.size(), u8('a')), [], 20)
  rolls = List.filled((top_row - blank.top_row).floor_mod(grid.rows), Move.roll(:up))
  shearing = blank.after(rolls) else panic("there's patience for a whole turn")
  for tuft in shearing.reachable() {
    pixel = stage.pixel(tuft) + Point(5.0, 5.0)
    expect pressed(stage, shearing, pixel) == tuft
    expect dragged_over(stage, shearing, pixel) == tuft
  }

  sky = Point(1.0, 1.0)
  expect pressed(stage, shearing, sky) is none and dragged_over(stage, shearing, sky) is none
}

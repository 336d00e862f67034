import ../tag { Breed }

test "every tuft in view is on the canvas, in the five middle rows of the picture" {
  grid = each(Breed.all).grid()
  (width, height) = each((900.0, 560.0), (320.0, 300.0))
  top_row = each(-3, 0, 7, 20)
  stage = Stage { width, height, grid, top_row: F64(top_row) }
  for tuft in grid.tufts() {
    expect grid.is_in_view(top_row, tuft) == (stage.rows_from_middle(tuft).abs() < 2.5)
    if not grid.is_in_view(top_row, tuft) { continue }

    pixel = stage.pixel(tuft)
    expect 0.0 < pixel.x < width and 0.0 < pixel.y < height
  }
}

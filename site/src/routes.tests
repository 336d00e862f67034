import ./samples { sample }

test "a word is found by each of its routes, through open tufts only" {
  (grid, letters) = (sample().coat.grid, sample().letters)
  expect spelling("lambs", grid, letters, grid.tufts()) == [[6, 10, 11, 14, 15]]
  expect spelling("la", grid, letters, grid.tufts()) == [[6, 3], [6, 10]]
  expect spelling("la", grid, letters, [6, 10]) == [[6, 10]]
  expect spelling("lal", grid, letters, grid.tufts()).is_empty()
}

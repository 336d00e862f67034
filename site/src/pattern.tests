test "carvings often succeed, and each takes every tuft once, in strokes of a word's length" {
  grid = each(Grid { columns: 5, rows: 8 }, Grid { columns: 8, rows: 12 })
  var rng = random.new(1), successes = 0
  for _ in 0..20 {
    moves = carve(grid, edit rng) else continue
    successes += 1

    var taken = List<Tuft>()
    for move in moves {
      :cut(stroke) = move else continue
      expect 4 <= stroke.size <= 7
      taken.extend(stroke)
    }

    expect taken.sorted() == grid.tufts()
  }

  expect successes >= 5
}

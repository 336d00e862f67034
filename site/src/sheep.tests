import ./tag { Breed, Number }

test "a sheep's pattern takes off the whole coat, and none of its words can be mistraced" (
  breed: Breed,
  number: Number,
) {
  set_time_limit(120s)
  sheep = Sheep(Tag { breed, number })
  var shearing = sheep.unshorn
  expect shearing.coat.count(:uncut) == breed.columns * breed.rows

  for move in sheep.pattern {
    if move is :cut(stroke) {
      uncut = shearing.coat.tufts(:uncut)
      found = routes.spelling(shearing.spelling(stroke), breed.grid(), shearing.letters, uncut)
      expect found.has(stroke) and found.all(route => route.all(tuft => stroke.has(tuft)))
    }

    expect shearing.play(move)
  }

  expect shearing.coat.count(:scrap) == 0 and shearing.coat.count(:uncut) == 0
  expect shearing.patience == breed.spare_patience
}

test "most patterns have a word that runs across the seam" {
  breed = each(Breed.all)
  grid = breed.grid()
  crossings = List.filled_by(20, index => Sheep(Tag { breed, number: index + 1 })).count(sheep => {
    sheep.strokes().any(stroke => {
      rows = stroke.map(tuft => grid.spot(tuft).row)
      rows.has(0) and rows.has(grid.rows - 1)
    })
  })

  expect crossings >= 18
}

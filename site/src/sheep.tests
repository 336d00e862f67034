import codec
import sha256 { Sha256 }
import ./tag { Breed, Number, flock_size }

test "a sheep's pattern takes off the whole coat, and no word can be mistraced in its turn" (
  breed: Breed,
  number: Number,
) {
  set_time_limit(120s)
  sheep = Sheep(Tag { breed, number })
  var shearing = sheep.unshorn
  expect shearing.coat.count(:uncut) == breed.columns * breed.rows

  for move in sheep.pattern {
    if move is :cut(stroke) {
      uncut = shearing.coat.tufts(:uncut)
      found = routes.spelling(shearing.spelling(stroke), breed.grid(), shearing.letters, uncut)
      expect found.has(stroke) and found.all(route => route.all(tuft => stroke.has(tuft)))
    }

    expect shearing.play(move)
  }

  expect shearing.coat.count(:scrap) == 0 and shearing.coat.count(:uncut) == 0
  expect shearing.patience == breed.spare_patience
}

test "most patterns have a word that runs across the seam" {
  breed = each(Breed.all)
  grid = breed.grid()
  crossings = List.filled_by(20, index => Sheep(Tag { breed, number: index + 1 })).count(sheep => {
    sheep.unshorn.card.any(stroke => {
      rows = stroke.map(tuft => grid.spot(tuft).row)
      rows.has(0) and rows.has(grid.rows - 1)
    })
  })

  expect crossings >= 18
}

// All that a link or a save relies on: the name, the theme, the letters, the patience and the card.
fn description(sheep: Sheep) -> Text {
  moves = sheep.pattern.map(move => match move {
    :cut(stroke) => stroke.map(tuft => "{tuft}").join(",")
    :roll(direction) => "{direction.name}"
    :undo => "undo"
  })

  unshorn = sheep.unshorn
  "{sheep.name()}; {sheep.theme}; {unshorn.letters.utf8_lossy()}; "
    + "{unshorn.coat.grid.columns} columns; from row {unshorn.top_row}; "
    + "patience {unshorn.patience}; {moves.join(" ")}"
}

fn fingerprint(breed: Breed, numbers: [Int]) -> Text {
  var hash = Sha256()
  for number in numbers { hash.add("{description(Sheep(Tag { breed, number }))}\n") }
  codec.hex(hash.digest())[..16]
}

// slow/every_sheep.sh checks the whole flock, in nine blocks.
pub fn block(index: Int) -> List<Int> { List.filled_by(1111, offset => 1111 * index + offset + 1) }

// If this fails, links now lead to other sheep and saves are lost, so don't just paste in the new
// values. Every 97th number takes in each theme and each name.
test "a number gives the same sheep as it always has" {
  set_time_limit(120s)
  numbers = List.filled_by(104, index => 97 * index + 1) + [flock_size]
  (breed, expected) = each(
    (Breed.lamb, "ea1dd775c54c5fa5"),
    (Breed.ewe, "9cf434906fe12d2d"),
    (Breed.ram, "db030923867831f5"),
  )

  expect fingerprint(breed, numbers) == expected
}

// This one is written out, to show what has changed when a fingerprint does.
expect description(Sheep(Tag { breed: :lamb, number: 9999 }))
  == "Truffle; In the bakery; tyntsaeocbrtsnufacinflwigveupceoacanesek; 5 columns; from row 3; "
    + "patience 9; 22,16,15,20,21,26 31,25,30,35 23,17,18,19,24 up 33,27,28,29,34,39,38 up up "
    + "1,36,32,37,3 4,8,7,2,6 0,5,10,11 9,14,13,12"

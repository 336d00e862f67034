import random
import ./coat { Stroke }
import ./sheep { Sheep }
import ./tag { Breed, Number, Tag }

test "a fleece lies flat in one piece, with no overlaps and no broken words" (
  breed: Breed,
  number: Number,
) {
  set_time_limit(120s)
  sheep = Sheep(Tag { breed, number })
  shorn = sheep.unshorn.after(sheep.pattern) else panic("a sheep's pattern can be played")

  var down = List<Spot>()
  for index, stroke in flat(shorn.coat) {
    spots = stroke.map(laid => laid.spot)
    expect stroke.map(laid => laid.tuft) == shorn.coat.strokes[index]
    expect every step in 1..spots.size { spots[step - 1].touches(spots[step]) }
    expect index == 0 or spots.any(spot => down.any(other => spot.touches(other)))
    down.extend(spots)
  }

  expect Set.of(down).size == breed.columns * breed.rows
}

// A coat that's been hacked at with no thought for words or scraps.
fn hacked(grid: Grid, seed: Int) -> Coat {
  var coat = Coat(grid), rng = random.new(seed)
  for _ in 0..60 {
    var stroke: Stroke = rng.sample(coat.tufts(:uncut), 1)
    if stroke.is_empty() { break }
    for _ in 0..rng.between(2, 7) {
      ways = grid.neighbors(stroke[stroke.size - 1])
      stroke.extend(
        rng.sample(ways.filter(tuft => coat.is_uncut(tuft) and not stroke.has(tuft)), 1)
      )
    }

    if coat.runs_along_edge(stroke) { coat = coat.after(stroke) }
  }

  coat
}

fn expect_one_flat_piece(coat: Coat) {
  laid = flat(coat).flat_map(stroke => stroke)
  spots = laid.map(one => one.spot)
  expect laid.map(one => one.tuft).sorted() == coat.tufts(:fleece)

  // A spot is only reached once, so this also finds any that has two tufts on it.
  var reached: List<Spot> = copy spots[..min(spots.size, 1)]
  for step in 0..spots.size {
    from = copy reached.get(step) else break
    for spot in spots {
      if from.touches(spot) and not reached.has(spot) { reached.push(spot) }
    }
  }

  expect reached.size == spots.size
}

test "a fleece of any strokes at all lies flat in one piece" (breed: Breed, seed: u32) {
  set_time_limit(120s)
  expect_one_flat_piece(hacked(breed.grid(), seed))
}

test "a fleece with scraps and holes, cut right round the body, lies flat in one piece" {
  grid = each(Breed.all).grid()
  coats = List.filled_by(10, seed => hacked(grid, seed)).filter(coat => {
    has_hole = coat.tufts(:scrap).any(tuft => {
      grid.neighbors(tuft).count(other => coat.wool[other] == :fleece) == 6
    })

    rows = flat(coat).flat_map(stroke => stroke.map(laid => laid.spot.row))
    has_hole and Set.of(rows).size > grid.rows
  })

  expect not coats.is_empty()
  for coat in coats { expect_one_flat_piece(coat) }
}

//  0   1   2   3
//    4   5   6   7
//  8   9  10  11
//   12  13  14  15
// 16  17  18  19
//   20  21  22  23
test "a stroke that closes the ring goes at the end that it touches most" {
  coat = Coat(Grid { columns: 4, rows: 6 }).after([0, 4, 8, 12, 16])
  expect flat(coat.after([1, 20, 21]))[1].map(laid => laid.spot.row) == [0, -1, -1]
  expect flat(coat.after([20, 17, 13]))[1].map(laid => laid.spot.row) == [5, 4, 3]
}

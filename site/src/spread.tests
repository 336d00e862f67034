import ./sheep { Sheep }
import ./tag { Breed, Number, Tag }

test "a fleece lies flat in one piece, with no overlaps and no broken words" (
  breed: Breed,
  number: Number,
) {
  set_time_limit(120s)
  sheep = Sheep(Tag { breed, number })
  shorn = sheep.unshorn.after(sheep.pattern) else panic("a sheep's pattern can be played")

  var down = List<Spot>()
  for index, stroke in flat(shorn.coat) {
    spots = stroke.map(laid => laid.spot)
    expect stroke.map(laid => laid.tuft) == shorn.coat.strokes[index]
    expect every step in 1..spots.size { spots[step - 1].touches(spots[step]) }
    expect index == 0 or spots.any(spot => down.any(other => spot.touches(other)))
    down.extend(spots)
  }

  expect Set.of(down).size == breed.columns * breed.rows
}

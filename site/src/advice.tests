import random
import ./price { Price }
import ./samples { sample }
import ./shearing { Move }
import ./sheep { block }
import ./tag { Breed, Number, Tag }

fn hinted_move(sheep: Sheep, shearing: Shearing) -> Move? {
  match try hint(sheep, shearing) {
    :look_for(stroke) => :cut(stroke)
    :roll(way) => :roll(way)
  }
}

// Takes hints until there are none, and expects each to be allowed.
fn follow_hints(sheep: Sheep, edit shearing: Shearing) {
  while hinted_move(sheep, shearing) is some(move) { expect shearing.play(move) }
}

// What the card fetches, if each roll is the page's, or a hint's where the page names none.
fn price_as_advised(sheep: Sheep) -> Int {
  var shearing = copy sheep.unshorn
  for stroke in sheep.unshorn.card {
    while hint(sheep, shearing) is some(:roll(way)) {
      expect not stroke.all(tuft => shearing.is_in_view(tuft))
      expect guided_way(sheep, shearing) == if sheep.tag.breed == :ram { none } else { way }
      expect shearing.play(:roll(way))
    }

    expect guided_way(sheep, shearing) is none and shearing.play(:cut(stroke))
  }

  Price(sheep.tag.breed, shearing, 0).coins()
}

fn missing_par(breed: Breed, numbers: [Int]) -> List<Int> {
  numbers.filter(number => price_as_advised(Sheep(Tag { breed, number })) != price.par(breed))
}

// Only a lamb is small enough that the other way round is often the shorter.
test "following the card, and rolling as advised, pays par on every lamb" {
  set_time_limit(120s)
  expect missing_par(:lamb, block(each(0..9))) == []
}

test "following the card, and rolling as advised, pays par on a sheep of any breed" (
  breed: Breed,
  number: Number,
) {
  set_time_limit(120s)
  expect price_as_advised(Sheep(Tag { breed, number })) == price.par(breed)
}

test "a player who strays is led to the next word, whenever there's the patience to reach it" (
  number: Number,
  seed: u32,
) {
  set_time_limit(120s)
  var rng = random.new(seed)
  sheep = Sheep(Tag { breed: if rng.below(4) == 0 { :ewe } else { :lamb }, number })
  var shearing = copy sheep.unshorn
  for _ in 0..24 {
    move: Move? = match rng.below(8) {
      0 => :roll(:up)
      1 => :roll(:down)
      2 => if rng.below(2) == 0 {
        :undo
      } else {
        rng.choice(cuttable(shearing)).map(stroke => Move.cut(stroke))
      }
      else => hinted_move(sheep, shearing)
    }

    _ = shearing.play(move else continue)
    entry = card.next(shearing) else continue
    is_within_reach = any rows in -shearing.patience..=shearing.patience {
      entry.stroke.all(tuft => shearing.coat.grid.is_in_view(shearing.top_row + rows, tuft))
    }

    var led = copy shearing
    while guided_way(sheep, led) is some(way) {
      expect is_within_reach and not entry.is_in_view(led) and led.play(:roll(way))
    }

    expect entry.is_in_view(led) == is_within_reach
  }
}

test "hints alone lead to a whole fleece" (breed: Breed, number: Number) {
  set_time_limit(120s)
  sheep = Sheep(Tag { breed, number })
  var shearing = copy sheep.unshorn
  follow_hints(sheep, edit shearing)
  expect shearing.is_whole_fleece()
}

test "after careless cuts, hints go on until no word is left" (number: Number, seed: u32) {
  set_time_limit(120s)
  sheep = Sheep(Tag { breed: :lamb, number })
  var shearing = copy sheep.unshorn, rng = random.new(seed)
  for _ in 0..3 {
    if rng.choice(cuttable(shearing)) is some(stroke) { expect shearing.play(:cut(stroke)) }
  }

  follow_hints(sheep, edit shearing)
  for direction in Direction.all {
    var rolled = copy shearing
    expect not has_a_word(rolled)
    while rolled.play(:roll(direction)) { expect not has_a_word(rolled) }
  }
}

test "the search finds the same three-letter strokes as trying every three tufts" {
  shearing = sample()
  var expected = List<Stroke>()
  for code in 0..24 * 24 * 24 {
    stroke: Stroke = [code / 576, code / 24 % 24, code % 24]
    if shearing.refusal(stroke) is none { expected.push(stroke) }
  }

  expect expected.has([12, 16, 17])
  expect cuttable(shearing).filter(stroke => stroke.size == 3).sorted() == expected
}

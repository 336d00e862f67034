import random
import ./samples { sample }
import ./shearing { Direction }
import ./tag { Breed, Number, Tag }

// Takes hints until there are none, and expects each to be allowed.
fn follow_hints(sheep: Sheep, edit shearing: Shearing) {
  while hint(sheep, shearing) is some(move) { expect shearing.play(move) }
}

test "hints alone lead to a whole fleece" (breed: Breed, number: Number) {
  set_time_limit(120s)
  sheep = Sheep(Tag { breed, number })
  var shearing = copy sheep.unshorn
  follow_hints(sheep, edit shearing)
  expect shearing.is_whole_fleece()
}

test "after careless cuts, hints go on until no word is left" (number: Number, seed: u32) {
  set_time_limit(120s)
  sheep = Sheep(Tag { breed: :lamb, number })
  var shearing = copy sheep.unshorn, rng = random.new(seed)
  for _ in 0..3 {
    if rng.choice(cuttable(shearing)) is some(stroke) { expect shearing.play(:cut(stroke)) }
  }

  follow_hints(sheep, edit shearing)
  for direction in Direction.all {
    var rolled = copy shearing
    expect not has_a_word(rolled)
    while rolled.play(:roll(direction)) { expect not has_a_word(rolled) }
  }
}

test "the search finds the same three-letter strokes as trying every three tufts" {
  shearing = sample()
  var expected = List<Stroke>()
  for code in 0..24 * 24 * 24 {
    stroke: Stroke = [code / 576, code / 24 % 24, code % 24]
    if shearing.refusal(stroke) is none { expected.push(stroke) }
  }

  expect expected.has([12, 16, 17])
  expect cuttable(shearing).filter(stroke => stroke.size == 3).sorted() == expected
}

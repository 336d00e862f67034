import random
import ./advice
import ./playing { banter, lamb, threaten }
import ./samples { sample }
import ./sheep { Sheep }
import ./tag { Number, Tag }

const wool: Stroke = [4, 8, 5, 6]
const cat: Stroke = [12, 16, 17]
const lambs: Stroke = [6, 10, 11, 14, 15]
const pens: Stroke = [20, 21, 22, 0]
const hen: Stroke = [1, 21, 22]

test "a stroke is refused for each rule that it can break" {
  expect sample().refusal(wool) == :not_a_path
  expect sample().refusal(pens) == :not_a_path
  expect sample().refusal(hen) == :out_of_view
  expect sample().refusal([16, 17]) == :too_short
  expect sample().refusal([]) == :too_short
  expect sample().refusal([17, 16, 12]) == :not_a_word
  expect sample().refusal(lambs) == :away_from_edge
  expect sample().refusal(cat) is none
}

test "a word can't be cut twice" {
  var shearing = sample()
  expect shearing.play(:cut(cat))
  expect not shearing.play(:cut(cat))
  expect shearing.coat.tufts(:fleece) == cat
}

test "a word can run across the seam once the sheep has been rolled" {
  hep: Stroke = [1, 21, 20]
  expect sample().after([:cut(cat), :cut(hep)]) is none
  expect sample().after([:cut(cat), :roll(:down), :cut(hep)]) is none
  expect sample().after([:cut(cat), :roll(:up), :cut(hep)])?.coat.count(:fleece) == 6
}

test "a sheep with no patience won't roll, but can still be shorn" {
  var shearing = sample(patience: 2)
  expect shearing.play(:roll(:up))
  expect shearing.play(:roll(:down))
  expect not shearing.play(:roll(each(Direction.up, Direction.down)))
  expect shearing.play(:cut(cat))
}

test "the shortest way to a row is found, unless it takes too much patience" {
  expect sample().shortest_way(rolled => not rolled.is_in_view(8)) == :up
  expect sample().shortest_way(rolled => not rolled.is_in_view(16)) == :down
  expect sample(patience: 1).shortest_way(rolled => not rolled.is_in_view(8)) is none
}

test "a long game replays to where it was played, unless one of its moves is refused" (seed: u32) {
  var played = sample(patience: 80), rng = random.new(seed)
  while played.patience > 0 {
    rolls = Direction.all.map(direction => Move.roll(direction))
    choices = rolls + advice.cuttable(played).map(stroke => Move.cut(stroke))
    expect played.play(choices[rng.below(choices.size)])
  }

  expect sample(patience: 80).after(played.moves) == played
  expect sample(patience: 79).after(played.moves) is none
  last_roll = played.moves.size - 1
  expect sample(patience: 79).as_far_as_allowed(played.moves).moves == played.moves[..last_roll]

  // This is a path along the neck, but it spells no word.
  var damaged = copy played.moves
  kept = rng.below(damaged.size + 1)
  damaged.insert(kept, :cut([8, 12, 16]))
  expect sample(patience: 80).after(damaged) is none
  expect sample(patience: 80).as_far_as_allowed(damaged)
    == sample(patience: 80).after(played.moves[..kept])
}

test "an undo needs a stroke and patience, and leaves the view where it is" {
  expect sample().after([:undo]) is none
  expect sample().after([:roll(:up), :undo]) is none
  expect sample().after([:cut(cat), :undo, :undo]) is none
  expect sample(patience: 1).after([:cut(cat), :roll(:up), :undo]) is none

  undone = sample().after([:cut(cat), :roll(:up), :undo]) else panic("the moves are allowed")
  expect undone.coat == sample().coat
  expect undone.patience == 1 and undone.top_row == sample().top_row + 1
}

test "after any cuts, rolls and undos, the coat is what the standing strokes alone would give" (
  seed: u32,
) {
  var played = sample(patience: 30), rng = random.new(seed), strokes = List<Stroke>()
  var soothed = List<Bool>()
  while played.patience > 0 {
    var choices: List<Move> = [:undo, :undo, :roll(:up), :roll(:down)]
    choices.extend(rng.sample(advice.cuttable(played), 4).map(stroke => Move.cut(stroke)))
    move = choices[rng.below(choices.size)]
    is_allowed = match move {
      :cut(stroke) => {
        strokes.push(stroke)
        soothed.push(stroke.size >= 5 and played.patience < 30)
        true
      }
      :roll(_) => true
      :undo if soothed.last() == true and played.patience == 1 => false
      :undo => soothed.pop() is not none and strokes.pop() is not none
    }

    expect played.play(move) == is_allowed
    var model = Coat(played.coat.grid)
    for stroke in strokes { model = model.after(stroke) }
    expect played.coat == model
  }

  expect sample(patience: 30).after(played.moves) == played
}

fn patience_after(tag: Tag, moves: [Move]) -> Int? { Sheep(tag).unshorn.after(moves)?.patience }

fn up_and_down(times: Size) -> List<Move> {
  List.filled_by(2 * times, at => Move.roll(if at % 2 == 0 { :up } else { :down }))
}

test "a long find soothes, but not while the sheep has all its patience" {
  expect patience_after(lamb(1), [:roll(:down), :cut(threaten)]) == 12
  expect patience_after(lamb(6), [:cut(banter)]) == 10
  expect patience_after(lamb(6), [:cut(banter), :roll(:up)]) == 9
}

test "a find of four letters doesn't soothe, and nor does a stroke on the card" {
  // These are PLOD, and WARTS through the tufts of the card's STRAW.
  expect patience_after(Tag { breed: :ewe, number: 1 }, up_and_down(1) + [:cut([57, 63, 56, 49])])
    == 14

  expect patience_after(lamb(12), up_and_down(1) + [:cut([15, 20, 25, 30, 35])])
    == patience_after(lamb(12), up_and_down(1))

  expect patience_after(lamb(1), Sheep(lamb(1)).pattern) == 6
}

test "undoing a find takes back just the patience that it won, and needs enough for that" {
  expect patience_after(lamb(6), up_and_down(1) + [:cut(banter), :undo]) == 7
  expect patience_after(lamb(6), [:cut(banter), :roll(:up), :undo]) == 8
  expect patience_after(lamb(6), up_and_down(4) + [:cut(banter), :roll(:up), :undo]) == 0
  expect patience_after(lamb(6), up_and_down(5) + [:cut(banter), :undo]) is none
}

test "after any cuts, rolls and undos, patience is what a plain model says" (
  number: Number,
  seed: u32,
) {
  set_time_limit(120s)
  sheep = Sheep(lamb(number))
  card = sheep.unshorn.card.map(stroke => stroke.sorted())
  var played = copy sheep.unshorn, rng = random.new(seed)
  var patience = sheep.unshorn.patience, won = List<Int>()
  for _ in 0..20 {
    strokes = advice.cuttable(played)
    long = strokes.filter(stroke => stroke.size >= 5)
    var choices: List<Move> = [:undo, :undo, :roll(:up), :roll(:down)]
    choices.extend((rng.sample(strokes, 1) + rng.sample(long, 3)).map(stroke => Move.cut(stroke)))
    move = choices[rng.below(choices.size)]
    change = match move {
      :cut(stroke) if stroke.size < 5 or card.has(stroke.sorted()) => 0
      :cut(_) => min(sheep.unshorn.patience - patience, 1)
      :roll(_) => -1
      :undo => -1 - (won.last() else 0)
    }

    is_allowed = patience + change >= 0 and not (move == :undo and won.is_empty())
    expect played.play(move) == is_allowed
    if not is_allowed { continue }

    patience += change
    if move is :cut(_) { won.push(change) }
    if move == :undo { _ = won.pop() }
    expect played.patience == patience
  }

  expect sheep.unshorn.after(played.moves) == played
}

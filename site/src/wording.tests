import ./shearing { Move }
import ./sheep { Sheep }
import ./tag { Tag }

fn nudge_after(sheep: Sheep, moves: [Move]) -> Text? {
  nudge(advice.unasked(sheep, sheep.unshorn.after(moves) else panic("the moves are allowed")))
}

test "a ewe's shearer is told when to roll, and a ram's isn't" {
  away = List.filled(4, Move.roll(:down))
  (ewe, ram) = (Sheep(Tag { breed: :ewe, number: 1 }), Sheep(Tag { breed: :ram, number: 1 }))
  expect nudge_after(ewe, away) == "Roll up for the next word on the card."
  expect not (nudge_after(ram, away) else "").contains("card")
}

test "with no word in view, the advice is to roll, or to stop once patience has run out" {
  lamb = Sheep(Tag { breed: :lamb, number: 1 })

  // These spell sheath, rayon, midi and wad.
  var moves: List<Move> = [
    :cut([27, 26, 22, 21, 20, 15]),
    :cut([28, 23, 24, 19, 18]),
    :cut([33, 38, 37, 32]),
    :cut([30, 31, 25]),
  ]

  for _ in 0..5 { moves.extend([:roll(:up), :roll(:down)]) }
  expect nudge_after(lamb, moves) == "No word can be cut from this side, so roll the sheep."
  moves.extend([:roll(:up), :roll(:down)])
  expect nudge_after(lamb, moves) == "No more words can be cut, so spread the fleece."
}

import ./tag { Tag }

fn nudge_after(sheep: Sheep, moves: [Move]) -> Text? {
  nudge(sheep, sheep.unshorn.after(moves) else panic("the moves are allowed"))
}

test "a ewe's shearer is told when to roll, and a ram's isn't" {
  ewe = Sheep(Tag { breed: :ewe, number: 1 })
  expect any count in 0..ewe.pattern.size {
    nudge_after(ewe, ewe.pattern[..count]) == "Roll up for the next word on the card."
  }

  ram = Sheep(Tag { breed: :ram, number: 1 })
  expect every count in 0..ram.pattern.size {
    nudge_after(ram, ram.pattern[..count]) != "Roll up for the next word on the card."
  }
}

test "with no word in view, the advice is to roll, or to stop once patience has run out" {
  lamb = Sheep(Tag { breed: :lamb, number: 1 })

  // These spell sheath, rayon, midi and wad.
  var moves: List<Move> = [
    :cut([27, 26, 22, 21, 20, 15]),
    :cut([28, 23, 24, 19, 18]),
    :cut([33, 38, 37, 32]),
    :cut([30, 31, 25]),
  ]

  for _ in 0..5 { moves.extend([:roll(:up), :roll(:down)]) }
  expect nudge_after(lamb, moves) == "No word can be cut from this side, so roll the sheep."
  moves.extend([:roll(:up), :roll(:down)])
  expect nudge_after(lamb, moves) == "No more words can be cut, so spread the fleece."
}

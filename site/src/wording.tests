import test_tabs { BrowserTab, css, wait }
import ./playing {
  Counts, Step, banter, bill, counts, drag, enter, lamb, open_at, open_lamb, own_words_on_lamb_3,
  play, reading, spell, steps_for, summary, threaten, way_named,
}
import ./tag { Tag }

fn nudge_after(sheep: Sheep, moves: [Move]) -> Text? {
  nudge(sheep, sheep.unshorn.after(moves) else panic("the moves are allowed"))
}

test "a ewe's shearer is told when to roll, and a ram's isn't" {
  away = List.filled(4, Move.roll(:down))
  (ewe, ram) = (Sheep(Tag { breed: :ewe, number: 1 }), Sheep(Tag { breed: :ram, number: 1 }))
  expect nudge_after(ewe, away) == "Roll up for the next word on the card."
  expect not (nudge_after(ram, away) else "").contains("card")
}

test "with no word in view, the advice is to roll, or to stop once patience has run out" {
  lamb = Sheep(Tag { breed: :lamb, number: 1 })

  // These spell sheath, rayon, midi and wad.
  var moves: List<Move> = [
    :cut([27, 26, 22, 21, 20, 15]),
    :cut([28, 23, 24, 19, 18]),
    :cut([33, 38, 37, 32]),
    :cut([30, 31, 25]),
  ]

  for _ in 0..5 { moves.extend([:roll(:up), :roll(:down)]) }
  expect nudge_after(lamb, moves) == "No word can be cut from this side, so roll the sheep."
  moves.extend([:roll(:up), :roll(:down)])
  expect nudge_after(lamb, moves) == "No more words can be cut, so spread the fleece."
}

test "cutting the card's words, and rolling only as the page says, fetches par" with test_tabs {
  set_time_limit(120s)
  sheep = Sheep(lamb(each(949, 542, 5286)))
  tab = open_at("/?sheep={sheep.tag.code()}")
  for stroke in sheep.strokes() {
    while way_named(tab) is some(way) { play(tab, [:roll(way)]) }
    enter(tab, sheep.unshorn.spelling(stroke))
  }

  expect counts(tab) == Counts { fleece: 40, scraps: 0, uncut: 0, patience: 6, price: 56 }
  wait(2s)
  expect summary(tab).ends_with("It fetched 56 coins. Par is 56.")
}

test "a player who finds a shorter way round keeps the extra coins" with test_tabs {
  set_time_limit(120s)
  tab = open_at("/?sheep=lamb-5286")
  play(tab, [
    :enter("soprano"), :enter("chord"), :roll(:up), :enter("tuba"), :enter("ukulele"),
    :enter("horn"), :roll(:down), :roll(:down), :roll(:down), :enter("harmony"), :enter("octave"),
  ])

  wait(2s)
  expect summary(tab).ends_with("It fetched 58 coins. Par is 56.")
}

test "a find that soothes says so before and after the cut" with test_tabs {
  tab = open_lamb()
  tab.click("Roll down")
  wait(2s)
  drag(tab, threaten, top_row: 2)
  expect reading(tab) == [
    "THREATEN",
    "A find of your own! It earns 28 coins, and soothes Clover. Press Cut to take it.",
  ]
  expect counts(tab).patience == 11 and tab.count(css(".pip.spent")) == 1

  tab.click("Cut")
  expect counts(tab) == Counts { fleece: 8, scraps: 0, uncut: 32, patience: 12, price: 28 }
  expect tab.count(css(".pip.spent")) == 0
  expect reading(tab)[0].starts_with("THREATEN came away cleanly. Clover is soothed.")
}

test "nothing is said of soothing while the sheep has all its patience" with test_tabs {
  tab = open_at("/?sheep=lamb-6")
  drag(tab, banter)
  expect reading(tab) == ["BANTER", "A find of your own! It earns 15 coins. Press Cut to take it."]
  tab.click("Cut")
  expect counts(tab).patience == 10 and not reading(tab)[0].contains("sooth")
  tab.click("Roll up")
  expect counts(tab).patience == 9
}

test "nor of a short find, or a long word on the card" with test_tabs {
  (sheep, word, patience, offer) = each(
    ("ewe-1", "plod", 14, "A find of your own! It earns 6 coins. Press Cut to take it."),
    ("lamb-1", "thread", 10, "That's on the card! It earns 6 coins. Press Cut to take it."),
  )

  tab = open_at("/?sheep={sheep}")
  play(tab, [:roll(:up), :roll(:down)])
  spell(tab, word)
  expect reading(tab)[1] == offer
  tab.press("enter")
  expect counts(tab).patience == patience
  advised = if word == "plod" { " Roll up for the next word on the card." } else { "" }
  expect reading(tab) == ["{word.upper_ascii()} came away cleanly.{advised}"]
}

// The patience that's shown after each step.
fn patience_along(tab: BrowserTab, steps: [Step]) -> List<Int?> {
  steps.map(step => {
    play(tab, [step])
    counts(tab).patience
  })
}

test "a find that leaves scraps soothes too, and the patience is paid for" with test_tabs {
  set_time_limit(120s)
  tab = open_at("/?sheep=lamb-3")
  steps = steps_for(own_words_on_lamb_3)
  expect patience_along(tab, steps[..7]) == [10, 10, 10, 9, 8, 7, 8]

  drag(tab, [13, 7, 12, 6, 2], top_row: 6)
  expect reading(tab) == [
    "ROUND",
    "A find of your own! It earns 10 coins, and soothes Nutmeg. Careful: this would leave 1 scrap.",
  ]

  tab.click("Cut")
  expect reading(tab)[0].starts_with("ROUND left 1 scrap. Nutmeg is soothed.")
  expect counts(tab).patience == 9
  expect patience_along(tab, steps[8..]) == [8, 9]
  tab.click("Spread the fleece")
  expect summary(tab).ends_with("It fetched 100 coins. Par is 56.")
  expect bill(tab) == ["Your own words +93", "Patience left +9", "Scraps −2"]
}

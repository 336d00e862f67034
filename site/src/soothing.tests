// Winning back patience with a long find.
import test_tabs { BrowserTab, css, wait }
import ./playing {
  Counts, Step, banter, bill, counts, drag, enter, open_at, open_lamb, own_words_on_lamb_3, play,
  reading, saved_moves, spell, steps_for, summary, threaten,
}

with test_tabs

test "a find that soothes says so before and after the cut" {
  tab = open_lamb()
  tab.click("Roll down")
  wait(2s)
  drag(tab, threaten, top_row: 2)
  expect reading(tab) == [
    "THREATEN",
    "A find of your own! It earns 28 coins, and soothes Clover. Press Cut to take it.",
  ]
  expect counts(tab).patience == 11 and tab.count(css(".pip.spent")) == 1

  tab.click("Cut")
  expect counts(tab) == Counts { fleece: 8, scraps: 0, uncut: 32, patience: 12, price: 28 }
  expect tab.count(css(".pip.spent")) == 0
  expect reading(tab)[0].starts_with("THREATEN came away cleanly. Clover is soothed.")
}

test "nothing is said of soothing while the sheep has all its patience" {
  tab = open_at("/?sheep=lamb-6")
  drag(tab, banter)
  expect reading(tab) == ["BANTER", "A find of your own! It earns 15 coins. Press Cut to take it."]
  tab.click("Cut")
  expect counts(tab).patience == 10 and not reading(tab)[0].contains("sooth")
  tab.click("Roll up")
  expect counts(tab).patience == 9
}

test "nothing is said of soothing for a short find, or for a long word on the card" {
  (sheep, word, patience, offer) = each(
    ("ewe-1", "plod", 14, "A find of your own! It earns 6 coins. Press Cut to take it."),
    ("lamb-1", "thread", 10, "That's on the card! It earns 6 coins. Press Cut to take it."),
  )

  tab = open_at("/?sheep={sheep}")
  play(tab, [:roll(:up), :roll(:down)])
  spell(tab, word)
  expect reading(tab)[1] == offer
  tab.press("enter")
  expect counts(tab).patience == patience
  advised = if word == "plod" { " Roll up for the next word on the card." } else { "" }
  expect reading(tab) == ["{word.upper_ascii()} came away cleanly.{advised}"]
}

// The patience that's shown after each step.
fn patience_along(tab: BrowserTab, steps: [Step]) -> List<Int?> {
  steps.map(step => {
    play(tab, [step])
    counts(tab).patience
  })
}

test "a long find soothes even if it leaves scraps, and the price counts that patience" {
  set_time_limit(120s)
  tab = open_at("/?sheep=lamb-3")
  steps = steps_for(own_words_on_lamb_3)
  expect patience_along(tab, steps[..7]) == [10, 10, 10, 9, 8, 7, 8]

  drag(tab, [13, 7, 12, 6, 2], top_row: 6)
  expect reading(tab) == [
    "ROUND",
    "A find of your own! It earns 10 coins, and soothes Nutmeg. Careful: this would leave 1 scrap.",
  ]

  tab.click("Cut")
  expect reading(tab)[0].starts_with("ROUND left 1 scrap. Nutmeg is soothed.")
  expect counts(tab).patience == 9
  expect patience_along(tab, steps[8..]) == [8, 9]
  tab.click("Spread the fleece")
  expect summary(tab).ends_with("It fetched 100 coins. Par is 56.")
  expect bill(tab) == ["Your own words +93", "Patience left +9", "Scraps −2"]
}

test "a sheep with no patience rolls again once it's soothed, in any tab" {
  tab = open_at("/?sheep=lamb-6")
  for _ in 0..5 { play(tab, [:roll(:up), :roll(:down)]) }
  expect counts(tab).patience == 0 and tab.is_disabled("Roll up") and tab.is_disabled("Roll down")
  expect reading(tab)[0].starts_with("Parsnip has had enough of rolling.")
  enter(tab, "banter")
  expect saved_moves(tab).last() == :cut(banter)
  expect counts(tab).patience == 1 and tab.is_enabled("Roll up") and tab.is_enabled("Roll down")
  expect tab.count(css(".pip")) == 10 and tab.count(css(".pip.spent")) == 9

  // Taking BANTER back would cost that patience, and one more.
  tab.press("ctrl+z")
  expect tab.is_disabled("Undo") and tab.texts(css("#undo-cost")) == ["−2 patience"]

  tab.reload()
  other = open_at("/?sheep=lamb-6")
  expect counts(tab).patience == 1 and counts(other).patience == 1
  tab.click("Roll up")
  expect counts(tab).patience == 0 and counts(other).patience == 0
}

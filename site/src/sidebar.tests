import test_tabs { BrowserTab, css }
import ./advice
import ./playing {
  best_of, counts, drag, enter, had, open_at, open_lamb, reading, save_elsewhere, shawl, thread,
}
import ./saves { Progress }
import ./sheep { Sheep }
import ./tag { Breed, Tag }

with test_tabs

test "the card ticks off each word, points to the next, and says when to roll" {
  tab = open_lamb()
  expect tab.texts(css(".clue"))
    == ["THREAD", "SHAWL", "PLAID", "THIMBLE", "BUTTON", "BLANKET", "YARN"]
  drag(tab, thread)
  drag(tab, shawl)
  expect tab.texts(css(".is-cut .clue")) == ["THREAD", "SHAWL"]
  expect tab.texts(css("[aria-current] .clue")) == ["PLAID"]
  expect reading(tab) == ["SHAWL came away cleanly. Roll up for the next word on the card."]
}

test "a word off the card spoils the one that it cuts into, and the tally adds up" {
  tab = open_lamb()
  expect tab.texts(css(".tally li")) == ["Fleece 0", "Scraps 0", "Uncut 40", "of 40"]
  drag(tab, had)
  tab.click("Cut")
  expect tab.texts(css(".tally li")) == ["Fleece 3", "Scraps 1", "Uncut 36", "of 40"]
  expect tab.texts(css(".is-spoiled .clue")) == ["THREAD"]
  expect tab.texts(css("[aria-current] .clue")) == ["SHAWL"]
}

fn promises_whole_fleece(tab: BrowserTab) -> Bool {
  tab.has_text(css(".word-card"), "whole fleece")
}

test "a spoiled word keeps its clue, even if it's spread early, and an undone word goes back to it" {
  tab = open_at("/?sheep=ewe-1")
  expect promises_whole_fleece(tab)
  drag(tab, [57, 63, 56, 49], top_row: 5)
  tab.click("Cut")
  expect counts(tab).price == 6 and not promises_whole_fleece(tab)
  expect tab.texts(css(".is-spoiled .clue")) == ["D____", "P_____"]
  tab.click("Spread the fleece")
  expect tab.texts(css(".is-spoiled .clue")) == ["D____", "P_____"]
  expect tab.texts(css(".clue"))[..3] == ["D____", "P_____", "R______"]

  tab.click("Keep shearing")
  tab.click("Undo")
  enter(tab, "daisy")
  expect counts(tab).price == 5 and tab.texts(css(".clue"))[0] == "DAISY"
  tab.click("Undo")
  expect tab.texts(css(".clue"))[0] == "D____" and promises_whole_fleece(tab)
  expect counts(tab).patience == 14 and counts(tab).price == 0
  tab.click("Spread the fleece")
  expect best_of(tab) == 6
}

// Cuts words that aren't on the card for as long as there are any in view, with no patience left.
// Any that's won back goes on a roll, unless the game is from before there was soothing.
fn dead_end(sheep: Sheep, is_older: Bool = false) -> Progress {
  var shearing = copy sheep.unshorn
  while shearing.play(:roll(:up)) { _ = shearing.play(:roll(:down)) }
  while advice.cuttable(shearing).min_by(stroke => shearing.has_on_card(stroke)) is some(stroke) {
    expect shearing.play(:cut(stroke))
    if not is_older { _ = shearing.play(:roll(:up)) }
  }

  Progress { tag: sheep.tag, moves: shearing.moves }
}

test "missed words are given away only by spreading a fleece with no more words to cut" {
  sheep = Sheep(Tag { breed: each(Breed.ewe, Breed.ram), number: 1 })
  tab = open_at("/?sheep={sheep.tag.code()}")
  clues = tab.texts(css(".clue"))
  save_elsewhere(tab, [dead_end(sheep)])
  expect reading(tab)[0].starts_with("No more words can be cut")
  expect tab.count(css(".is-spoiled")) > 0 and tab.count(css(".is-waiting")) > 0
  expect tab.texts(css(".clue")) == clues

  tab.click("Spread the fleece")
  expect tab.texts(css(".clue"))
    == sheep.unshorn.card.map(stroke => sheep.unshorn.spelling(stroke).upper_ascii())

  expect not tab.is_visible("Keep shearing")
  tab.click("Start over")
  tab.click("Discard the fleece")
  expect tab.texts(css(".clue")) == clues and promises_whole_fleece(tab)
}

test "an older save's spread is no longer final if soothing brings a word within reach" {
  tab = open_at("/?sheep=ewe-1")
  clues = tab.texts(css(".clue"))
  older = dead_end(Sheep(Tag { breed: :ewe, number: 1 }), is_older: true)
  save_elsewhere(tab, [Progress { ..older, is_spread: true }])
  expect tab.texts(css(".clue")) == clues
  tab.click("Keep shearing")
  expect counts(tab).patience == 1
  expect reading(tab) == ["No word can be cut from this side, so roll the sheep."]
}

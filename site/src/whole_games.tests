// Games that are played from a full coat to the verdict.
import test_tabs { BrowserTab, css, wait }
import ./playing {
  Counts, bill, counts, enter, lamb, open_at, open_lamb, own_words_on_lamb_3, play, reading,
  rosette_color, steps_for, summary, verdict_figures, way_named, whole_card,
}
import ./sheep { Sheep }
import ./tag { Tag }

with test_tabs

test "following the card gives one whole fleece, and a gold rosette" {
  set_time_limit(120s)
  tab = open_lamb()
  play(tab, whole_card(lamb(1)))
  wait(2s)
  expect tab.texts(css(".verdict h2")) == ["One whole fleece!"]
  expect verdict_figures(tab) == "100% of the coat, in 7 words, with no hints."
  expect rosette_color(tab) == "#f6c744"
  expect not tab.is_visible("Keep shearing")

  tab.click("Start over")
  tab.click("Discard the fleece")
  wait(3s)
  expect counts(tab) is Counts { fleece: 0, scraps: 0, uncut: 40, patience: 12, .. }
}

test "the first sheep in README.md can be shorn just as it says" {
  set_time_limit(120s)
  tab = open_lamb()
  enter(tab, "thread")
  expect reading(tab) == ["THREAD came away cleanly."]
  enter(tab, "shawl")
  expect reading(tab) == ["SHAWL came away cleanly. Roll up for the next word on the card."]

  tab.press("up")
  play(tab, [:enter("plaid"), :enter("thimble")])
  for _ in 0..3 { tab.press("up") }
  play(tab, [:enter("button"), :enter("blanket")])
  for _ in 0..2 { tab.press("up") }
  enter(tab, "yarn")
  wait(2s)
  expect tab.texts(css(".verdict h2")) == ["One whole fleece!"]
  expect summary(tab).ends_with("It fetched 56 coins. Par is 56.")
}

const words_on_ewe_1 =
  "DAISY POLLEN RHUBARB POND ORCHID FERN SHEARS ROSE POPPY PUMPKIN JASMINE SOIL HEDGE"

const words_on_ram_1 = """
  GRAPE BANANA LEEK PEACH TURNIP FIGS MELON PICKLES KALE APPLE HONEY POTATO CHERRY COCONUT PEPPER
  ORANGE PEAR MANGO
  """

// Plays a whole card, and reads the message and the tally back after each of its words.
fn expect_clean_cuts(tab: BrowserTab, tag: Tag, words: Str) {
  var waiting = words.words().list(), fleece = 0
  for step in whole_card(tag) {
    play(tab, [step])
    if step is not :cut(_) { continue }

    word = waiting.remove(0)
    fleece += word.size
    expect reading(tab)[0].starts_with("{word} came away cleanly.")
    shown = counts(tab)
    expect shown == Counts { ..shown, fleece, scraps: 0, uncut: tag.breed.grid().size() - fleece }
  }
}

test "a ewe can be shorn to one whole fleece" {
  set_time_limit(120s)
  tab = open_at("/?sheep=ewe-1")
  expect counts(tab).patience == 16
  expect_clean_cuts(tab, Tag { breed: :ewe, number: 1 }, words_on_ewe_1)
  expect counts(tab).patience == 6
  wait(2s)
  expect tab.texts(css(".verdict h2")) == ["One whole fleece!"]
  expect verdict_figures(tab) == "100% of the coat, in 13 words, with no hints."
  expect summary(tab).ends_with("It fetched 96 coins. Par is 96.")
  expect tab.texts(css(".is-cut .clue")).join(" ") == words_on_ewe_1
}

test "a ram can be shorn to one whole fleece on a phone, which outlasts a reload" {
  set_time_limit(120s)
  tab = open_at("/?sheep=ram-1")
  tab.resize(390, 800)
  expect counts(tab).patience == 12
  expect_clean_cuts(tab, Tag { breed: :ram, number: 1 }, words_on_ram_1)
  expect counts(tab).patience == 4
  wait(2s)
  expect tab.texts(css(".verdict h2")) == ["One whole fleece!"]
  tab.reload()
  expect verdict_figures(tab) == "100% of the coat, in 18 words, with no hints."
  expect summary(tab).ends_with("It fetched 130 coins. Par is 130.")
  expect tab.texts(css(".is-cut .clue")).join(" ") == words_on_ram_1.replace("\n", " ")
}

test "cutting the card's words, and rolling only as the page says, fetches par" {
  set_time_limit(120s)
  sheep = Sheep(lamb(each(949, 542, 5286)))
  tab = open_at("/?sheep={sheep.tag.code()}")
  for stroke in sheep.unshorn.card {
    while way_named(tab) is some(way) { play(tab, [:roll(way)]) }
    enter(tab, sheep.unshorn.spelling(stroke))
  }

  expect counts(tab) == Counts { fleece: 40, scraps: 0, uncut: 0, patience: 6, price: 56 }
  wait(2s)
  expect summary(tab).ends_with("It fetched 56 coins. Par is 56.")
}

test "a player who finds a shorter way round keeps the extra coins" {
  set_time_limit(120s)
  tab = open_at("/?sheep=lamb-5286")
  play(tab, [
    :enter("soprano"), :enter("chord"), :roll(:up), :enter("tuba"), :enter("ukulele"),
    :enter("horn"), :roll(:down), :roll(:down), :roll(:down), :enter("harmony"), :enter("octave"),
  ])

  wait(2s)
  expect summary(tab).ends_with("It fetched 58 coins. Par is 56.")
}

test "after an undo, the page names the shortest way to roll, and not the one that par counts" {
  set_time_limit(120s)
  tab = open_at("/?sheep=lamb-5286")
  play(tab, [
    :enter("soprano"), :enter("chord"), :roll(:up), :enter("tuba"), :enter("ukulele"),
    :enter("horn"),
  ])

  expect reading(tab) == ["HORN came away cleanly. Roll up for the next word on the card."]
  play(tab, [:click("Undo"), :enter("horn")])
  expect reading(tab) == ["HORN came away cleanly. Roll down for the next word on the card."]
  tab.reload()
  expect reading(tab) == ["Roll down for the next word on the card."]

  play(tab, [:roll(:down), :roll(:down), :roll(:down), :enter("harmony"), :enter("octave")])
  expect counts(tab) == Counts { fleece: 40, scraps: 0, uncut: 0, patience: 7, price: 57 }
  wait(2s)
  expect tab.texts(css(".verdict h2")) == ["One whole fleece!"]
  expect summary(tab).ends_with("It fetched 57 coins. Par is 56.")
}

test "with no more words to cut, the player can undo, or else spread the fleece for good" {
  set_time_limit(120s)
  tab = open_at("/?sheep=lamb-3")
  steps = steps_for(own_words_on_lamb_3)
  play(tab, steps[..3])
  expect counts(tab).price == 52
  play(tab, steps[3..])
  expect counts(tab) == Counts { fleece: 36, scraps: 1, uncut: 3, patience: 9, price: 100 }
  expect reading(tab)[0].ends_with("No more words can be cut. Undo a word, or spread the fleece.")
  tab.click("Undo")
  expect counts(tab) == Counts { fleece: 29, scraps: 1, uncut: 10, patience: 7, price: 70 }

  play(tab, [steps[steps.size - 1], :click("Spread the fleece")])
  expect tab.texts(css(".verdict h2")) == ["Champion"] and not tab.is_visible("Keep shearing")
  expect summary(tab)
    == "90% of the coat, in 6 words, with no hints. It fetched 99 coins. Par is 56."

  expect bill(tab) == ["Your own words +93", "Patience left +8", "Scraps −2"]
}

test "a bare sheep with scraps waits for as long as a stroke can be undone" {
  tab = open_lamb()

  // RAY, in place of YARN, leaves the N as a scrap.
  play(tab, [
    :enter("thread"), :enter("shawl"), :roll(:up), :enter("plaid"), :enter("thimble"),
    :enter("ray"), :roll(:up), :roll(:up), :roll(:up), :enter("button"), :enter("blanket"),
  ])

  wait(3s)
  expect counts(tab) == Counts { fleece: 39, scraps: 1, uncut: 0, patience: 8, price: 45 }
  expect reading(tab)[0].ends_with("the last of the wool! Undo a word, or spread the fleece.")

  for _ in 0..8 { tab.click("Roll up") }
  wait(2s)
  expect summary(tab).ends_with("It fetched 37 coins. Par is 56.")
}

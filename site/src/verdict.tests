import test_tabs { BrowserTab, css, wait }
import ./coat { Stroke }
import ./drawing/point { Point }
import ./playing {
  Counts, best_of, bill, color_at, counts, drag, enter, had, lamb, open_at, open_lamb, open_with,
  own_words_on_lamb_3, reading, save_elsewhere, shear_whole_lamb, summary, verdict_figures,
}
import ./saves { Progress }
import ./tag { Breed }

with test_tabs

fn rosette_color(tab: BrowserTab) -> Text {
  wait(7s)
  width = tab.bounding_box(css("#judging")).width
  color_at(tab, "#judging", Point(0.89, 0.178) * width)
}

// How many of the four places in the bottom row of the scrap heap are filled.
fn scraps_on_table(tab: BrowserTab) -> Int {
  box = tab.bounding_box(css("#judging"))
  [0.835, 0.872, 0.908, 0.945].count(across => {
    color_at(tab, "#judging", Point(across * box.width, box.height - 0.036 * box.width))
      == "#b9aa9c"
  })
}

test "following the card gives one whole fleece, and a gold rosette" {
  set_time_limit(120s)
  tab = open_lamb()
  shear_whole_lamb(tab)
  wait(2s)
  expect tab.texts(css(".verdict h2")) == ["One whole fleece!"]
  expect verdict_figures(tab) == "100% of the coat, in 7 words, with no hints."
  expect rosette_color(tab) == "#f6c744"
  expect not tab.is_visible("Keep shearing")

  tab.click("Start over")
  tab.click("Discard the fleece")
  wait(3s)
  expect counts(tab) is Counts { fleece: 0, scraps: 0, uncut: 40, patience: 12, .. }
}

test "a fleece that's spread early is graded as it is, and can be taken up again" {
  tab = open_lamb()
  tab.click("Hint")
  tab.click("Hint")
  drag(tab, had)
  tab.click("Cut")
  tab.click("Spread the fleece")
  expect tab.texts(css(".verdict h2")) == ["Ragged"]
  expect tab.texts(css(".awarded")) == ["Ragged from 0%"]
  expect verdict_figures(tab) == "7% of the coat, in 1 word, with 1 hint."
  expect rosette_color(tab) == "#b4ada4" and scraps_on_table(tab) == 1

  tab.click("Share")
  shared = (tab.copied() else "").lines()
  expect shared[0]
    == "I sheared Clover the lamb: 7% of the coat, in 1 word, with 1 hint. "
      + "It fetched 0 coins. Par is 56."
  expect shared[1].starts_with("http") and shared[1].ends_with("/?sheep=lamb-1")

  tab.click("Keep shearing")
  expect counts(tab) is Counts { fleece: 3, scraps: 1, uncut: 36, .. } and tab.is_visible("Roll up")
}

test "one stray tap on Start over doesn't lose the fleece" {
  tab = open_lamb()
  enter(tab, "thread")
  tab.click("Spread the fleece")
  tab.click("Start over")
  tab.press("escape")
  tab.reload()
  expect counts(tab) is Counts { fleece: 6, scraps: 0, uncut: 34, .. }
}

test "agreeing to discard a fleece doesn't discard what another tab has cut since" {
  tab = open_lamb()
  tab.click("Spread the fleece")
  tab.click("Start over")
  save_elsewhere(tab, [Progress { tag: lamb(1), moves: [:cut(had)] }])
  tab.click("Discard the fleece")
  expect counts(tab) is Counts { fleece: 3, scraps: 1, uncut: 36, .. }
}

test "going back to a fleece that's been spread shows its own picture" {
  set_time_limit(120s)
  tab = open_lamb()
  drag(tab, had)
  tab.click("Cut")
  tab.click("Spread the fleece")
  tab.click("Next sheep")
  tab.click("Today's ewe")
  tab.click("Spread the fleece")
  wait(7s)
  expect scraps_on_table(tab) == 0
  tab.back()
  wait(7s)
  expect scraps_on_table(tab) == 1
}

// The cards of ewe no. 1 and ram no. 1. Each word has the number of rolls that come before it.
const ewe_card: List<(Int, Str, Stroke)> = [
  (0, "DAISY", [49, 42, 35, 43, 36]),
  (0, "POLLEN", [57, 56, 63, 64, 65, 58]),
  (0, "RHUBARB", [37, 44, 50, 51, 45, 38, 39]),
  (1, "POND", [52, 59, 60, 53]),
  (1, "ORCHID", [7, 0, 1, 2, 8, 9]),
  (1, "FERN", [4, 3, 66, 67]),
  (1, "SHEARS", [14, 15, 16, 17, 10, 11]),
  (1, "ROSE", [13, 6, 5, 12]),
  (2, "POPPY", [18, 19, 20, 27, 26]),
  (1, "PUMPKIN", [22, 21, 28, 29, 30, 31, 23]),
  (0, "JASMINE", [32, 24, 25, 33, 34, 40, 41]),
  (2, "SOIL", [46, 47, 48, 54]),
  (0, "HEDGE", [55, 62, 69, 68, 61]),
]

const ram_card: List<(Int, Str, Stroke)> = [
  (0, "GRAPE", [72, 80, 88, 81, 73]),
  (0, "BANANA", [66, 65, 64, 56, 57, 58]),
  (0, "LEEK", [74, 67, 59, 60]),
  (0, "PEACH", [61, 69, 68, 76, 75]),
  (1, "TURNIP", [71, 70, 77, 78, 79, 87]),
  (1, "FIGS", [95, 94, 86, 85]),
  (0, "MELON", [83, 84, 92, 91, 4]),
  (1, "PICKLES", [82, 90, 89, 2, 1, 0, 8]),
  (1, "KALE", [9, 10, 3, 11]),
  (0, "APPLE", [93, 5, 6, 7, 15]),
  (1, "HONEY", [23, 14, 13, 12, 21]),
  (1, "POTATO", [39, 31, 30, 22, 29, 28]),
  (0, "CHERRY", [20, 19, 18, 17, 16, 24]),
  (1, "COCONUT", [33, 34, 25, 26, 27, 35, 36]),
  (1, "PEPPER", [32, 40, 48, 49, 50, 41]),
  (0, "ORANGE", [46, 38, 37, 45, 44, 43]),
  (0, "PEAR", [47, 55, 63, 62]),
  (0, "MANGO", [42, 51, 52, 53, 54]),
]

// Drags through each word, and reads the tally back after it.
fn follow_card(tab: BrowserTab, breed: Breed, card: [(Int, Str, Stroke)]) {
  var top_row = breed.rows - 5, shorn = 0
  for (rolls, word, stroke) in card {
    for _ in 0..rolls { tab.click("Roll up") }
    top_row += rolls
    wait(1s)
    drag(tab, stroke, top_row: top_row, breed: breed)
    shorn += word.size
    expect reading(tab)[0].starts_with("{word} came away cleanly.")
    shown = counts(tab)
    expect shown == Counts { ..shown, fleece: shorn, scraps: 0, uncut: breed.grid().size() - shorn }
  }
}

test "a ewe can be shorn to one whole fleece" {
  set_time_limit(120s)
  tab = open_at("/?sheep=ewe-1")
  expect counts(tab).patience == 16
  follow_card(tab, :ewe, ewe_card)
  expect counts(tab).patience == 6
  wait(2s)
  expect tab.texts(css(".verdict h2")) == ["One whole fleece!"]
  expect verdict_figures(tab) == "100% of the coat, in 13 words, with no hints."
  expect summary(tab).ends_with("It fetched 96 coins. Par is 96.")
  expect tab.texts(css(".is-cut .clue")) == ewe_card.map(((_, word, _)) => "{word}")
}

test "so can a ram, on a phone, and its fleece outlasts a reload" {
  set_time_limit(120s)
  tab = open_at("/?sheep=ram-1")
  tab.resize(390, 800)
  expect counts(tab).patience == 12
  follow_card(tab, :ram, ram_card)
  expect counts(tab).patience == 4
  wait(2s)
  expect tab.texts(css(".verdict h2")) == ["One whole fleece!"]
  tab.reload()
  expect verdict_figures(tab) == "100% of the coat, in 18 words, with no hints."
  expect summary(tab).ends_with("It fetched 130 coins. Par is 130.")
  expect tab.texts(css(".is-cut .clue")) == ram_card.map(((_, word, _)) => "{word}")
}

const hints_still_count = "Hints already taken will still count."

// Spreads the fleece and agrees to start over. Returns the question that was asked.
fn start_over(tab: BrowserTab) -> Text {
  tab.click("Spread the fleece")
  tab.click("Start over")
  question = tab.texts(css("dialog")).join(" ")
  tab.click("Discard the fleece")
  question
}

test "hints from before starting over count in the verdict, and in what's shared" {
  set_time_limit(120s)
  tab = open_lamb()
  tab.click("Hint")
  enter(tab, "thread")
  tab.click("Hint")
  expect start_over(tab).contains("This fleece will be lost. {hints_still_count}")
  tab.reload()
  shear_whole_lamb(tab)
  wait(2s)
  expect verdict_figures(tab) == "100% of the coat, in 7 words, with 2 hints."
  tab.click("Share")
  expect (tab.copied() else "").lines()[0]
    == "I sheared Clover the lamb: 100% of the coat, in 7 words, with 2 hints. "
      + "It fetched 50 coins. Par is 56."
}

test "starting over drops a standing hint, so asking again counts as a new one" {
  tab = open_lamb()
  tab.click("Hint")
  expect start_over(tab).contains(hints_still_count)
  expect reading(tab)[0].starts_with("Start at the neck")
  tab.click("Hint")
  tab.click("Spread the fleece")
  expect verdict_figures(tab) == "0% of the coat, in 0 words, with 2 hints."
}

test "with no hints taken, the question says nothing of them" {
  tab = open_lamb()
  enter(tab, "thread")
  question = start_over(tab)
  expect question.contains("This fleece will be lost.")
  expect not question.lower_ascii().contains("hint")
  tab.click("Spread the fleece")
  expect verdict_figures(tab) == "0% of the coat, in 0 words, with no hints."
}

test "the verdict itemizes the price, and keeps the best after starting over" {
  set_time_limit(120s)
  tab = open_lamb()
  shear_whole_lamb(tab)
  wait(2s)
  expect bill(tab) == ["Card words +40", "Patience left +6", "Whole fleece +10"]
  expect summary(tab)
    == "100% of the coat, in 7 words, with no hints. It fetched 56 coins. Par is 56."

  tab.click("Share")
  expect (tab.copied() else "").lines()[0] == "I sheared Clover the lamb: {summary(tab)}"

  tab.click("Start over")
  tab.click("Discard the fleece")
  tab.click("Hint")
  enter(tab, "thread")
  tab.click("Spread the fleece")
  expect bill(tab) == ["Card words +6", "Hints −3"]
  expect summary(tab).ends_with("It fetched 3 coins. Par is 56.")
  expect tab.texts(css(".best")) == ["Your best is 56 coins."]
  tab.reload()
  expect summary(tab).ends_with("It fetched 3 coins. Par is 56.") and best_of(tab) == 56
}

test "a fleece can fetch a single coin or none, and an empty one has nothing to itemize" {
  tab = open_lamb()
  tab.click("Spread the fleece")
  expect bill(tab).is_empty() and summary(tab).ends_with("It fetched 0 coins. Par is 56.")
  tab.click("Keep shearing")
  enter(tab, "had")
  tab.click("Spread the fleece")
  expect bill(tab) == ["Your own words +3", "Scraps −2"]
  expect summary(tab).ends_with("It fetched 1 coin. Par is 56.")
}

test "a save with the most hints that one can hold still opens, and fetches nothing" {
  saved = `{"recent":[{"tag":{"breed":"lamb","number":1},"hints_taken":72057594037927935}]}`
  tab = open_with(saved, "/?sheep=lamb-1")
  tab.click("Spread the fleece")
  expect bill(tab) == ["Hints −216172782113783805"]
  expect summary(tab).ends_with("It fetched 0 coins. Par is 56.")
}

test "with no more words to cut, the player can undo, or else spread the fleece for good" {
  set_time_limit(120s)
  tab = open_at("/?sheep=lamb-3")
  var top_row = 3
  for at, move in own_words_on_lamb_3 {
    if at == 3 { expect counts(tab).price == 52 }
    if move is :cut(stroke) {
      wait(1s)
      drag(tab, stroke, top_row: top_row)
      tab.click("Cut")
    } else {
      tab.click("Roll up")
      top_row += 1
    }
  }

  expect counts(tab) == Counts { fleece: 36, scraps: 1, uncut: 3, patience: 9, price: 100 }
  expect reading(tab)[0].ends_with("No more words can be cut. Undo a word, or spread the fleece.")
  tab.click("Undo")
  expect counts(tab) == Counts { fleece: 29, scraps: 1, uncut: 10, patience: 7, price: 70 }

  drag(tab, [4, 38, 3, 8, 9, 14, 18], top_row: top_row)
  tab.click("Cut")
  tab.click("Spread the fleece")
  expect tab.texts(css(".verdict h2")) == ["Champion"] and not tab.is_visible("Keep shearing")
  expect summary(tab)
    == "90% of the coat, in 6 words, with no hints. It fetched 99 coins. Par is 56."

  expect bill(tab) == ["Your own words +93", "Patience left +8", "Scraps −2"]
}

test "a bare sheep with scraps waits for as long as a stroke can be undone" {
  tab = open_lamb()

  // RAY, in place of YARN, leaves the N as a scrap.
  for word in ["thread", "shawl", "", "plaid", "thimble", "ray", "", "", "", "button", "blanket"] {
    if word.is_empty() { tab.click("Roll up") } else { enter(tab, word) }
  }

  wait(3s)
  expect counts(tab) == Counts { fleece: 39, scraps: 1, uncut: 0, patience: 8, price: 45 }
  expect reading(tab)[0].ends_with("the last of the wool! Undo a word, or spread the fleece.")

  for _ in 0..8 { tab.click("Roll up") }
  wait(2s)
  expect summary(tab).ends_with("It fetched 37 coins. Par is 56.")
}

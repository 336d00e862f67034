import test_tabs { BrowserTab, css, wait }
import ./drawing/point { Point }
import ./playing {
  Counts, best_of, bill, color_at, counts, drag, enter, had, lamb, open_at, open_lamb, open_with,
  own_words_on_lamb_3, play, reading, save_elsewhere, steps_for, summary, verdict_figures,
  whole_card,
}
import ./saves { Progress }
import ./tag { Tag }

with test_tabs

fn rosette_color(tab: BrowserTab) -> Text {
  wait(7s)
  width = tab.bounding_box(css("#judging")).width
  color_at(tab, "#judging", Point(0.89, 0.178) * width)
}

// How many of the four places in the bottom row of the scrap heap are filled.
fn scraps_on_table(tab: BrowserTab) -> Int {
  box = tab.bounding_box(css("#judging"))
  [0.835, 0.872, 0.908, 0.945].count(across => {
    color_at(tab, "#judging", Point(across * box.width, box.height - 0.036 * box.width))
      == "#b9aa9c"
  })
}

test "following the card gives one whole fleece, and a gold rosette" {
  set_time_limit(120s)
  tab = open_lamb()
  play(tab, whole_card(lamb(1)))
  wait(2s)
  expect tab.texts(css(".verdict h2")) == ["One whole fleece!"]
  expect verdict_figures(tab) == "100% of the coat, in 7 words, with no hints."
  expect rosette_color(tab) == "#f6c744"
  expect not tab.is_visible("Keep shearing")

  tab.click("Start over")
  tab.click("Discard the fleece")
  wait(3s)
  expect counts(tab) is Counts { fleece: 0, scraps: 0, uncut: 40, patience: 12, .. }
}

test "a fleece that's spread early is graded as it is, and can be taken up again" {
  tab = open_lamb()
  tab.click("Hint")
  tab.click("Hint")
  drag(tab, had)
  tab.click("Cut")
  tab.click("Spread the fleece")
  expect tab.texts(css(".verdict h2")) == ["Ragged"]
  expect tab.texts(css(".awarded")) == ["Ragged from 0%"]
  expect verdict_figures(tab) == "7% of the coat, in 1 word, with 1 hint."
  expect rosette_color(tab) == "#b4ada4" and scraps_on_table(tab) == 1

  tab.click("Share")
  shared = (tab.copied() else "").lines()
  expect shared[0]
    == "I sheared Clover the lamb: 7% of the coat, in 1 word, with 1 hint. "
      + "It fetched 0 coins. Par is 56."
  expect shared[1].starts_with("http") and shared[1].ends_with("/?sheep=lamb-1")

  tab.click("Keep shearing")
  expect counts(tab) is Counts { fleece: 3, scraps: 1, uncut: 36, .. } and tab.is_visible("Roll up")
}

test "one stray tap on Start over doesn't lose the fleece" {
  tab = open_lamb()
  enter(tab, "thread")
  tab.click("Spread the fleece")
  tab.click("Start over")
  tab.press("escape")
  tab.reload()
  expect counts(tab) is Counts { fleece: 6, scraps: 0, uncut: 34, .. }
}

test "agreeing to discard a fleece doesn't discard what another tab has cut since" {
  tab = open_lamb()
  tab.click("Spread the fleece")
  tab.click("Start over")
  save_elsewhere(tab, [Progress { tag: lamb(1), moves: [:cut(had)] }])
  tab.click("Discard the fleece")
  expect counts(tab) is Counts { fleece: 3, scraps: 1, uncut: 36, .. }
}

test "going back to a fleece that's been spread shows its own picture" {
  set_time_limit(120s)
  tab = open_lamb()
  drag(tab, had)
  tab.click("Cut")
  tab.click("Spread the fleece")
  tab.click("Next sheep")
  tab.click("Today's ewe")
  tab.click("Spread the fleece")
  wait(7s)
  expect scraps_on_table(tab) == 0
  tab.back()
  wait(7s)
  expect scraps_on_table(tab) == 1
}

const words_on_ewe_1 =
  "DAISY POLLEN RHUBARB POND ORCHID FERN SHEARS ROSE POPPY PUMPKIN JASMINE SOIL HEDGE"

const words_on_ram_1 = """
  GRAPE BANANA LEEK PEACH TURNIP FIGS MELON PICKLES KALE APPLE HONEY POTATO CHERRY COCONUT PEPPER
  ORANGE PEAR MANGO
  """

// Plays a whole card, and reads the message and the tally back after each of its words.
fn expect_clean_cuts(tab: BrowserTab, tag: Tag, words: Str) {
  var waiting = words.words().list(), fleece = 0
  for step in whole_card(tag) {
    play(tab, [step])
    if step is not :cut(_) { continue }

    word = waiting.remove(0)
    fleece += word.size
    expect reading(tab)[0].starts_with("{word} came away cleanly.")
    shown = counts(tab)
    expect shown == Counts { ..shown, fleece, scraps: 0, uncut: tag.breed.grid().size() - fleece }
  }
}

test "a ewe can be shorn to one whole fleece" {
  set_time_limit(120s)
  tab = open_at("/?sheep=ewe-1")
  expect counts(tab).patience == 16
  expect_clean_cuts(tab, Tag { breed: :ewe, number: 1 }, words_on_ewe_1)
  expect counts(tab).patience == 6
  wait(2s)
  expect tab.texts(css(".verdict h2")) == ["One whole fleece!"]
  expect verdict_figures(tab) == "100% of the coat, in 13 words, with no hints."
  expect summary(tab).ends_with("It fetched 96 coins. Par is 96.")
  expect tab.texts(css(".is-cut .clue")).join(" ") == words_on_ewe_1
}

test "so can a ram, on a phone, and its fleece outlasts a reload" {
  set_time_limit(120s)
  tab = open_at("/?sheep=ram-1")
  tab.resize(390, 800)
  expect counts(tab).patience == 12
  expect_clean_cuts(tab, Tag { breed: :ram, number: 1 }, words_on_ram_1)
  expect counts(tab).patience == 4
  wait(2s)
  expect tab.texts(css(".verdict h2")) == ["One whole fleece!"]
  tab.reload()
  expect verdict_figures(tab) == "100% of the coat, in 18 words, with no hints."
  expect summary(tab).ends_with("It fetched 130 coins. Par is 130.")
  expect tab.texts(css(".is-cut .clue")).join(" ") == words_on_ram_1.replace("\n", " ")
}

const hints_still_count = "Hints already taken will still count."

// Spreads the fleece and agrees to start over. Returns the question that was asked.
fn start_over(tab: BrowserTab) -> Text {
  tab.click("Spread the fleece")
  tab.click("Start over")
  question = tab.texts(css("dialog")).join(" ")
  tab.click("Discard the fleece")
  question
}

test "hints from before starting over count in the verdict, and in what's shared" {
  set_time_limit(120s)
  tab = open_lamb()
  tab.click("Hint")
  enter(tab, "thread")
  tab.click("Hint")
  expect start_over(tab).contains("This fleece will be lost. {hints_still_count}")
  tab.reload()
  play(tab, whole_card(lamb(1)))
  wait(2s)
  expect verdict_figures(tab) == "100% of the coat, in 7 words, with 2 hints."
  tab.click("Share")
  expect (tab.copied() else "").lines()[0]
    == "I sheared Clover the lamb: 100% of the coat, in 7 words, with 2 hints. "
      + "It fetched 50 coins. Par is 56."
}

test "starting over drops a standing hint, so asking again counts as a new one" {
  tab = open_lamb()
  tab.click("Hint")
  expect start_over(tab).contains(hints_still_count)
  expect reading(tab)[0].starts_with("Start at the neck")
  tab.click("Hint")
  tab.click("Spread the fleece")
  expect verdict_figures(tab) == "0% of the coat, in 0 words, with 2 hints."
}

test "with no hints taken, the question says nothing of them" {
  tab = open_lamb()
  enter(tab, "thread")
  question = start_over(tab)
  expect question.contains("This fleece will be lost.")
  expect not question.lower_ascii().contains("hint")
  tab.click("Spread the fleece")
  expect verdict_figures(tab) == "0% of the coat, in 0 words, with no hints."
}

test "the verdict itemizes the price, and keeps the best after starting over" {
  set_time_limit(120s)
  tab = open_lamb()
  play(tab, whole_card(lamb(1)))
  wait(2s)
  expect bill(tab) == ["Card words +40", "Patience left +6", "Whole fleece +10"]
  expect summary(tab)
    == "100% of the coat, in 7 words, with no hints. It fetched 56 coins. Par is 56."

  tab.click("Share")
  expect (tab.copied() else "").lines()[0] == "I sheared Clover the lamb: {summary(tab)}"

  tab.click("Start over")
  tab.click("Discard the fleece")
  tab.click("Hint")
  enter(tab, "thread")
  tab.click("Spread the fleece")
  expect bill(tab) == ["Card words +6", "Hints −3"]
  expect summary(tab).ends_with("It fetched 3 coins. Par is 56.")
  expect tab.texts(css(".best")) == ["Your best is 56 coins."]
  tab.reload()
  expect summary(tab).ends_with("It fetched 3 coins. Par is 56.") and best_of(tab) == 56
}

test "a fleece can fetch a single coin or none, and an empty one has nothing to itemize" {
  tab = open_lamb()
  tab.click("Spread the fleece")
  expect bill(tab).is_empty() and summary(tab).ends_with("It fetched 0 coins. Par is 56.")
  tab.click("Keep shearing")
  enter(tab, "had")
  tab.click("Spread the fleece")
  expect bill(tab) == ["Your own words +3", "Scraps −2"]
  expect summary(tab).ends_with("It fetched 1 coin. Par is 56.")
}

test "a save with the most hints that one can hold still opens, and fetches nothing" {
  saved = `{"recent":[{"tag":{"breed":"lamb","number":1},"hints_taken":72057594037927935}]}`
  tab = open_with(saved, "/?sheep=lamb-1")
  tab.click("Spread the fleece")
  expect bill(tab) == ["Hints −216172782113783805"]
  expect summary(tab).ends_with("It fetched 0 coins. Par is 56.")
}

test "with no more words to cut, the player can undo, or else spread the fleece for good" {
  set_time_limit(120s)
  tab = open_at("/?sheep=lamb-3")
  steps = steps_for(own_words_on_lamb_3)
  play(tab, steps[..3])
  expect counts(tab).price == 52
  play(tab, steps[3..])
  expect counts(tab) == Counts { fleece: 36, scraps: 1, uncut: 3, patience: 9, price: 100 }
  expect reading(tab)[0].ends_with("No more words can be cut. Undo a word, or spread the fleece.")
  tab.click("Undo")
  expect counts(tab) == Counts { fleece: 29, scraps: 1, uncut: 10, patience: 7, price: 70 }

  play(tab, [steps[steps.size - 1], :click("Spread the fleece")])
  expect tab.texts(css(".verdict h2")) == ["Champion"] and not tab.is_visible("Keep shearing")
  expect summary(tab)
    == "90% of the coat, in 6 words, with no hints. It fetched 99 coins. Par is 56."

  expect bill(tab) == ["Your own words +93", "Patience left +8", "Scraps −2"]
}

test "a bare sheep with scraps waits for as long as a stroke can be undone" {
  tab = open_lamb()

  // RAY, in place of YARN, leaves the N as a scrap.
  play(tab, [
    :enter("thread"), :enter("shawl"), :roll(:up), :enter("plaid"), :enter("thimble"),
    :enter("ray"), :roll(:up), :roll(:up), :roll(:up), :enter("button"), :enter("blanket"),
  ])

  wait(3s)
  expect counts(tab) == Counts { fleece: 39, scraps: 1, uncut: 0, patience: 8, price: 45 }
  expect reading(tab)[0].ends_with("the last of the wool! Undo a word, or spread the fleece.")

  for _ in 0..8 { tab.click("Roll up") }
  wait(2s)
  expect summary(tab).ends_with("It fetched 37 coins. Par is 56.")
}

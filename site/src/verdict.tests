import test_tabs { BrowserTab, css, wait }
import ./drawing/point { Point }
import ./playing {
  Counts, best_of, bill, color_at, counts, drag, enter, had, lamb, open_lamb, play, rosette_color,
  save_elsewhere, summary, verdict_figures, whole_card,
}
import ./saves { Progress }

with test_tabs

// How many of the four places in the bottom row of the scrap heap are filled.
fn scraps_on_table(tab: BrowserTab) -> Int {
  box = tab.bounding_box(css("#judging"))
  [0.835, 0.872, 0.908, 0.945].count(across => {
    color_at(tab, "#judging", Point(across * box.width, box.height - 0.036 * box.width))
      == "#b9aa9c"
  })
}

test "a fleece that's spread early is graded as it is, and can be taken up again" {
  tab = open_lamb()
  tab.click("Hint")
  tab.click("Hint")
  drag(tab, had)
  tab.click("Cut")
  tab.click("Spread the fleece")
  expect tab.texts(css(".verdict h2")) == ["Ragged"]
  expect tab.texts(css(".awarded")) == ["Ragged from 0%"]
  expect verdict_figures(tab) == "7% of the coat, in 1 word, with 1 hint."
  expect rosette_color(tab) == "#b4ada4" and scraps_on_table(tab) == 1

  tab.click("Share")
  shared = (tab.copied() else "").lines()
  expect shared[0]
    == "I sheared Clover the lamb: 7% of the coat, in 1 word, with 1 hint. "
      + "It fetched 0 coins. Par is 56."
  expect shared[1].starts_with("http") and shared[1].ends_with("/?sheep=lamb-1")

  tab.click("Keep shearing")
  expect counts(tab) is Counts { fleece: 3, scraps: 1, uncut: 36, .. } and tab.is_visible("Roll up")
}

test "over half the coat is graded Fair, and over three quarters Fine" {
  set_time_limit(120s)
  tab = open_lamb()
  play(tab, [:enter("thread"), :enter("shawl"), :roll(:up), :enter("plaid"), :enter("thimble")])
  tab.click("Spread the fleece")
  expect tab.texts(css(".verdict hgroup > *"))[..3] == [
    "Fair",
    "Enough for a sweater with short sleeves.",
    "57% of the coat, in 4 words, with no hints. It fetched 23 coins. Par is 56.",
  ]

  tab.click("Keep shearing")
  play(tab, [:enter("yarn"), :roll(:up), :roll(:up), :roll(:up), :enter("button")])
  tab.click("Spread the fleece")
  expect tab.texts(css(".verdict hgroup > *"))[..3] == [
    "Fine",
    "Any spinner would be glad of it.",
    "82% of the coat, in 6 words, with no hints. It fetched 33 coins. Par is 56.",
  ]

  expect tab.texts(css(".awarded")) == ["Fine from 75%"]
}

test "Share says that it has copied, but only for a few seconds" {
  tab = open_lamb()
  play(tab, [:click("Spread the fleece"), :click("Share")])
  expect tab.is_visible("Copied") and not tab.is_visible("Share")
  wait(4s)
  expect tab.is_visible("Share") and not tab.is_visible("Copied")
}

test "one stray tap on Start over doesn't lose the fleece" {
  tab = open_lamb()
  enter(tab, "thread")
  tab.click("Spread the fleece")
  tab.click("Start over")
  tab.press("escape")
  tab.reload()
  expect counts(tab) is Counts { fleece: 6, scraps: 0, uncut: 34, .. }
}

test "agreeing to discard a fleece doesn't discard what another tab has cut since" {
  tab = open_lamb()
  tab.click("Spread the fleece")
  tab.click("Start over")
  save_elsewhere(tab, [Progress { tag: lamb(1), moves: [:cut(had)] }])
  tab.click("Discard the fleece")
  expect counts(tab) is Counts { fleece: 3, scraps: 1, uncut: 36, .. }
}

test "going back to a fleece that's been spread shows its own picture" {
  set_time_limit(120s)
  tab = open_lamb()
  drag(tab, had)
  tab.click("Cut")
  tab.click("Spread the fleece")
  tab.click("Next sheep")
  tab.click("Today's ewe")
  tab.click("Spread the fleece")
  wait(7s)
  expect scraps_on_table(tab) == 0
  tab.back()
  wait(7s)
  expect scraps_on_table(tab) == 1
}

test "the verdict itemizes the price, and keeps the best after starting over" {
  set_time_limit(120s)
  tab = open_lamb()
  play(tab, whole_card(lamb(1)))
  wait(2s)
  expect bill(tab) == ["Card words +40", "Patience left +6", "Whole fleece +10"]
  expect summary(tab)
    == "100% of the coat, in 7 words, with no hints. It fetched 56 coins. Par is 56."

  tab.click("Share")
  expect (tab.copied() else "").lines()[0] == "I sheared Clover the lamb: {summary(tab)}"

  tab.click("Start over")
  tab.click("Discard the fleece")
  tab.click("Hint")
  enter(tab, "thread")
  tab.click("Spread the fleece")
  expect bill(tab) == ["Card words +6", "Hints −3"]
  expect summary(tab).ends_with("It fetched 3 coins. Par is 56.")
  expect tab.texts(css(".best")) == ["Your best is 56 coins."]
  tab.reload()
  expect summary(tab).ends_with("It fetched 3 coins. Par is 56.") and best_of(tab) == 56
}

test "a fleece can fetch a single coin or none, and an empty one has nothing to itemize" {
  tab = open_lamb()
  tab.click("Spread the fleece")
  expect bill(tab).is_empty() and summary(tab).ends_with("It fetched 0 coins. Par is 56.")
  tab.click("Keep shearing")
  enter(tab, "had")
  tab.click("Spread the fleece")
  expect bill(tab) == ["Your own words +3", "Scraps −2"]
  expect summary(tab).ends_with("It fetched 1 coin. Par is 56.")
}

test "only spreading sets a best price, and each sheep has its own" {
  tab = open_lamb()
  enter(tab, "thread")
  tab.click("Undo")
  tab.click("Spread the fleece")
  expect best_of(tab) == 0
  tab.click("Keep shearing")
  enter(tab, "thread")
  tab.click("Spread the fleece")
  expect best_of(tab) == 6

  play(tab, [:click("Next sheep"), :click("Today's ewe"), :click("Spread the fleece")])
  expect best_of(tab) == 0
  tab.back()
  expect best_of(tab) == 6
}

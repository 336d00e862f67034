import test_tabs { BrowserTab, css }
import time
import ./playing {
  Counts, best_of, counts, drag, had, lamb, open_at, open_lamb, open_with, play, save_elsewhere,
  summary, thread,
}

with test_tabs

test "the page opens on today's lamb, unless its address names a sheep" {
  tab = open_at(each("/", "/?sheep=goat-3"))
  expect tab.address() == "/?sheep={Tag.of_the_day(:lamb, time.date(Clock.now())).code()}"
}

test "a ewe's card gives first letters, and a ram's gives none" {
  tab = open_at("/?sheep=ewe-1")
  expect tab.is_visible("Tuppence the ewe, no. 1")
  expect tab.texts(css(".clue"))[..3] == ["D____", "P_____", "R______"]
  tab.visit("/?sheep=ram-1")
  expect tab.texts(css(".clue"))[..3] == ["_____", "______", "____"]
}

test "choosing a sheep drops a half-made stroke, and Back returns to the last sheep" {
  tab = open_lamb()
  drag(tab, had)
  tab.click("New sheep")
  tab.click("Any ram")
  expect counts(tab) is Counts { fleece: 0, scraps: 0, uncut: 96, .. } and tab.is_disabled("Clear")
  expect tab.address().starts_with("/?sheep=ram-")
  tab.back()
  expect tab.is_visible("Clover the lamb, no. 1")
}

fn listed(tab: BrowserTab) -> List<Text> {
  tab.click("New sheep")
  rows = tab.texts(css(".kept li"))
  tab.click("Close")
  rows
}

// This is written out as it was saved before there were prices. Lamb no. 8 has STUMP, and lamb
// no. 1 its whole card.
const save_without_prices = """
  \{"recent":[\{"tag":\{"breed":"lamb","number":8},"moves":[\{"cut":[21,16,15,20,25]}],
  "hints_taken":0,"has_hint":false,"is_spread":false},\{"tag":\{"breed":"lamb","number":1},
  "moves":[\{"cut":[20,15,16,22,21,25]},\{"cut":[27,26,31,30,35]},\{"roll":"up"},
  \{"cut":[0,1,36,32,37]},\{"cut":[2,3,38,33,34,39,4]},\{"roll":"up"},\{"roll":"up"},
  \{"roll":"up"},\{"cut":[7,8,9,14,19,18]},\{"cut":[10,5,6,11,12,13,17]},\{"roll":"up"},
  \{"roll":"up"},\{"cut":[24,23,28,29]}],"hints_taken":2,"has_hint":false,"is_spread":true}]}
  """

test "kept sheep are listed with their best prices, latest played first, and open as they were" {
  tab = open_with(save_without_prices, "/?sheep=lamb-1")
  expect summary(tab).contains("It fetched 50 coins.") and best_of(tab) == 50
  (clover, tuppence) =
    ("Clover the lamb, no. 1 best 50 coins", "Tuppence the lamb, no. 8 not yet spread")

  expect listed(tab) == [tuppence, clover]
  expect tab.stored(:local, "saves") == save_without_prices

  tab.click("Start over")
  tab.click("Discard the fleece")
  expect listed(tab) == [clover, tuppence]

  saved = tab.stored(:local, "saves")
  tab.click("New sheep")
  tab.click(tuppence)
  expect tab.address() == "/?sheep=lamb-8"
  expect counts(tab) == Counts { fleece: 5, scraps: 0, uncut: 35, patience: 9, price: 5 }
  expect listed(tab) == [clover, tuppence] and tab.stored(:local, "saves") == saved
}

test "the list starts empty, and tells a best of nothing from a sheep that's never been spread" {
  tab = open_lamb()
  expect listed(tab).is_empty()
  save_elsewhere(tab, [
    Progress { tag: lamb(2), is_spread: true },
    Progress { tag: lamb(3), moves: [:cut([])], is_spread: true },
    Progress { tag: Tag { breed: :ram, number: 1 }, moves: [:cut(thread)], best_price: 1 },
  ])

  expect listed(tab) == [
    "Pudding the lamb, no. 2 best 0 coins",
    "Nutmeg the lamb, no. 3 not yet spread",
    "Crumpet the ram, no. 1 best 1 coin",
  ]
}

test "a full list fits a small phone" {
  tab = open_lamb()
  tab.resize(320, 640)
  save_elsewhere(tab, List.filled_by(30, index => Progress { tag: lamb(9999 - index) }))
  tab.click("New sheep")
  expect tab.count(css(".kept li")) == 30 and not tab.overflows_horizontally(css("dialog"))
  tab.click(css(".kept button", showing: "no. 9970"))
  expect tab.address() == "/?sheep=lamb-9970"
}

// This is written out as it was saved before there was soothing. Three of its words now soothe.
const save_without_soothing = """
  \{"recent":[\{"tag":\{"breed":"lamb","number":3},"moves":[\{"cut":[15,20,25,21,16]},
  \{"cut":[30,35,31,26,27,22,17]},\{"cut":[19,24,23,28,33,32,37]},\{"roll":"up"},\{"roll":"up"},
  \{"roll":"up"},\{"cut":[10,11,5,0,1]},\{"cut":[13,7,12,6,2]},\{"roll":"up"},
  \{"cut":[4,38,3,8,9,14,18]}],"hints_taken":0,"has_hint":false,"is_spread":true,"best_price":97}]}
  """

test "a save from before soothing that now fetches more has that price as its best" {
  nutmeg = "Nutmeg the lamb, no. 3 best 100 coins"
  tab = open_with(save_without_soothing, "/?sheep=lamb-1")
  expect listed(tab) == [nutmeg]
  tab.visit("/?sheep=lamb-3")
  expect summary(tab).contains("It fetched 100 coins.") and best_of(tab) == 100
  expect listed(tab) == [nutmeg] and tab.stored(:local, "saves") == save_without_soothing

  play(tab, [:click("Start over"), :click("Discard the fleece")])
  expect counts(tab).patience == 10 and listed(tab) == [nutmeg]
  tab.reload()
  expect counts(tab).patience == 10 and listed(tab) == [nutmeg]
  tab.click("Spread the fleece")
  expect best_of(tab) == 100
}

// Saves that earlier versions of the page wrote. Each stays written out as it was saved.
import test_tabs { css }
import ./playing {
  Counts, best_of, counts, open_with, play, sheep_listed, summary, verdict_figures,
}

with test_tabs

// This is written out as the first release saved it. HAD isn't on the card, and leaves a scrap.
const old_save = """
  \{"recent":[\{"tag":\{"breed":"lamb","number":1},"moves":[\{"cut":[15,21,25]},\{"roll":"up"}],
  "hints_taken":2,"is_spread":false},\{"tag":\{"breed":"ram","number":1},
  "moves":[\{"cut":[72,80,88,81,73]},\{"roll":"down"}],"hints_taken":0,"is_spread":true}]}
  """

test "a save from the first release gives the same wool, view and patience" {
  tab = open_with(old_save, "/")
  expect counts(tab) is Counts { fleece: 3, scraps: 1, uncut: 36, patience: 11, .. }
  expect tab.texts(css("#rows li"))[0] == "bare, bare, blue E, A, Y"
  tab.click("Spread the fleece")
  expect verdict_figures(tab) == "7% of the coat, in 1 word, with 2 hints."

  tab.visit("/?sheep=ram-1")
  expect verdict_figures(tab) == "5% of the coat, in 1 word, with no hints."
  expect tab.name_of(css("#judging")) == "A fleece of grape"
}

test "an older save that opens spread counts at its price, whatever is done next" {
  set_time_limit(120s)
  older = """
    \{"recent":[\{"tag":\{"breed":"lamb","number":1},"moves":[\{"cut":[20,15,16,22,21,25]}],
    "hints_taken":1,"is_spread":true}]}
    """

  tab = open_with(older, "/?sheep=lamb-1")
  expect best_of(tab) == 3 and tab.stored(:local, "saves") == older
  (first, second) =
    each(("Keep shearing", "Hint"), ("Keep shearing", "Undo"), ("Start over", "Discard the fleece"))

  play(tab, [:click(first), :click(second)])
  tab.reload()
  tab.click("Spread the fleece")
  expect summary(tab).contains("It fetched 0 coins.") and best_of(tab) == 3
}

// This is written out as it was saved before there were prices. Lamb no. 8 has STUMP, and lamb
// no. 1 its whole card.
const save_without_prices = """
  \{"recent":[\{"tag":\{"breed":"lamb","number":8},"moves":[\{"cut":[21,16,15,20,25]}],
  "hints_taken":0,"has_hint":false,"is_spread":false},\{"tag":\{"breed":"lamb","number":1},
  "moves":[\{"cut":[20,15,16,22,21,25]},\{"cut":[27,26,31,30,35]},\{"roll":"up"},
  \{"cut":[0,1,36,32,37]},\{"cut":[2,3,38,33,34,39,4]},\{"roll":"up"},\{"roll":"up"},
  \{"roll":"up"},\{"cut":[7,8,9,14,19,18]},\{"cut":[10,5,6,11,12,13,17]},\{"roll":"up"},
  \{"roll":"up"},\{"cut":[24,23,28,29]}],"hints_taken":2,"has_hint":false,"is_spread":true}]}
  """

test "kept sheep are listed with their best prices, latest played first, and open as they were" {
  tab = open_with(save_without_prices, "/?sheep=lamb-1")
  expect summary(tab).contains("It fetched 50 coins.") and best_of(tab) == 50
  (clover, tuppence) =
    ("Clover the lamb, no. 1 best 50 coins", "Tuppence the lamb, no. 8 not yet spread")

  expect sheep_listed(tab) == [tuppence, clover]
  expect tab.stored(:local, "saves") == save_without_prices

  tab.click("Start over")
  tab.click("Discard the fleece")
  expect sheep_listed(tab) == [clover, tuppence]

  saved = tab.stored(:local, "saves")
  tab.click("New sheep")
  tab.click(tuppence)
  expect tab.address() == "/?sheep=lamb-8"
  expect counts(tab) == Counts { fleece: 5, scraps: 0, uncut: 35, patience: 9, price: 5 }
  expect sheep_listed(tab) == [clover, tuppence] and tab.stored(:local, "saves") == saved
}

// This is written out as it was saved before there was soothing. Three of its words now soothe.
const save_without_soothing = """
  \{"recent":[\{"tag":\{"breed":"lamb","number":3},"moves":[\{"cut":[15,20,25,21,16]},
  \{"cut":[30,35,31,26,27,22,17]},\{"cut":[19,24,23,28,33,32,37]},\{"roll":"up"},\{"roll":"up"},
  \{"roll":"up"},\{"cut":[10,11,5,0,1]},\{"cut":[13,7,12,6,2]},\{"roll":"up"},
  \{"cut":[4,38,3,8,9,14,18]}],"hints_taken":0,"has_hint":false,"is_spread":true,"best_price":97}]}
  """

test "a save from before soothing that now fetches more has that price as its best" {
  nutmeg = "Nutmeg the lamb, no. 3 best 100 coins"
  tab = open_with(save_without_soothing, "/?sheep=lamb-1")
  expect sheep_listed(tab) == [nutmeg]
  tab.visit("/?sheep=lamb-3")
  expect summary(tab).contains("It fetched 100 coins.") and best_of(tab) == 100
  expect sheep_listed(tab) == [nutmeg] and tab.stored(:local, "saves") == save_without_soothing

  play(tab, [:click("Start over"), :click("Discard the fleece")])
  expect counts(tab).patience == 10 and sheep_listed(tab) == [nutmeg]
  tab.reload()
  expect counts(tab).patience == 10 and sheep_listed(tab) == [nutmeg]
  tab.click("Spread the fleece")
  expect best_of(tab) == 100
}

import random
import test_tabs { BrowserTab, css, wait }
import ./advice
import ./playing {
  Counts, banter, counts, drag, dyed, enter, had, lamb, open_at, open_lamb, open_with, play,
  reading, save_elsewhere, saved_hints, saved_moves, shawl, spell, summary, thread, verdict_figures,
  way_named, whole_card,
}
import ./saves { Progress }
import ./shearing { Move }
import ./sheep { Sheep }
import ./tag { Breed, Tag }

with test_tabs

test "rolling shows a new row, and a word can be traced across the seam" {
  tab = open_lamb()
  drag(tab, thread)
  drag(tab, shawl)
  drag(tab, [1])
  expect reading(tab) == ["That wool is out of reach. Roll up for the next word on the card."]

  tab.click("Roll up")
  expect dyed(tab, :edge, top_row: 4) == [0, 1, 23, 28, 32, 33, 36]
  drag(tab, [0, 1, 36, 32, 37], top_row: 4)
  expect reading(tab) == ["PLAID came away cleanly."]
}

test "each roll costs patience, and a sheep with none can be shorn but not rolled" {
  tab = open_lamb()
  expect counts(tab).patience == 12
  drag(tab, had)
  tab.click("Roll down")
  expect counts(tab).patience == 11 and tab.count(css(".pip.spent")) == 1
  expect tab.is_disabled("Cut")

  for _ in 0..5 { tab.click("Roll down") }
  for _ in 0..6 { tab.click("Roll up") }
  expect tab.is_disabled("Roll up") and tab.is_disabled("Roll down")
  expect reading(tab) == ["Clover has had enough of rolling."]

  wait(2s)
  drag(tab, thread)
  expect reading(tab) == ["THREAD came away cleanly."]
}

test "the bar shows par, what a hint costs, and the price that spreading now would fetch" {
  tab = open_lamb()
  expect tab.texts(css(".takings > *")) == ["Price 0 coins", "Par 56"]
  expect tab.texts(css("#hint-cost")) == ["−3 coins"]
  enter(tab, "thread")
  expect counts(tab).price == 6
  tab.click("Hint")
  tab.click("Hint")
  expect counts(tab).price == 3

  tab.visit("/?sheep=ram-1")
  expect tab.texts(css(".takings > *")) == ["Price 0 coins", "Par 130"]
}

fn hint_cost(tab: BrowserTab) -> Text { tab.texts(css("#hint-cost"))[0] }

test "a hint that repeats the page's way to roll is free, and the next one isn't" {
  tab = open_lamb()
  play(tab, [:enter("thread"), :enter("shawl")])
  expect hint_cost(tab) == "Free"
  tab.click("Hint")
  expect reading(tab) == ["Try rolling up."] and counts(tab).price == 11
  tab.reload()
  expect reading(tab) == ["Try rolling up."] and counts(tab).price == 11
  expect hint_cost(tab) == "Free"

  tab.click("Roll up")
  expect hint_cost(tab) == "−3 coins"
  tab.click("Hint")
  expect reading(tab) == ["Look for PLAID, from the orange tuft."] and counts(tab).price == 8
  tab.click("Spread the fleece")
  expect verdict_figures(tab) == "27% of the coat, in 2 words, with 1 hint."
}

test "the way to roll a ewe is free, and the way to roll a ram is paid for" {
  (sheep, is_named, cost, hints) =
    each(("ewe-1", true, "Free", "no hints"), ("ram-2", false, "−3 coins", "1 hint"))

  tab = open_at("/?sheep={sheep}")
  tab.click("Roll up")
  expect (reading(tab) == ["Roll down for the next word on the card."]) == is_named
  expect hint_cost(tab) == cost
  tab.click("Hint")
  expect reading(tab) == ["Try rolling down."]
  tab.click("Spread the fleece")
  expect verdict_figures(tab) == "0% of the coat, in 0 words, with {hints}."
}

test "wherever a game has got to, a hint is free just when the page has named the way to roll" {
  set_time_limit(120s)
  breed = each(Breed.all)
  var rng = random.new(Int(breed)), free = 0
  sheep = Sheep(Tag { breed, number: rng.between(1, 9999) })
  tab = open_at("/?sheep={sheep.tag.code()}")
  var shearing = copy sheep.unshorn
  for _ in 0..16 {
    cuts = advice.cuttable(shearing).map(stroke => Move.cut(stroke))
    moves = if rng.below(3) == 0 { cuts } else { [Move.roll(:up), Move.roll(:down), Move.undo] }
    if not shearing.play(rng.choice(moves) else continue) { continue }

    hints_taken = saved_hints(tab)
    save_elsewhere(tab, [Progress { tag: sheep.tag, moves: shearing.moves, hints_taken }])
    named = way_named(tab)
    expect hint_cost(tab) == if named is none { "−3 coins" } else { "Free" }
    tab.click("Hint")
    if named is some(way) {
      free += 1
      expect reading(tab) == ["Try rolling {way.name}."] and saved_hints(tab) == hints_taken
    } else if advice.can_cut_more(shearing) {
      expect saved_hints(tab) == hints_taken + 1
    }
  }

  expect (free > 0) == (breed != :ram) and saved_hints(tab) > 0
}

test "no button moves when a hint becomes free" {
  tab = open_lamb()
  tab.resize(each(320, 1280), 700)
  enter(tab, "thread")
  before = tab.bounding_boxes(css(".controls button"))
  enter(tab, "shawl")
  expect hint_cost(tab) == "Free" and tab.bounding_boxes(css(".controls button")) == before
}

test "a hint that was counted before it became free stays counted" {
  saved = """
    \{"recent":[\{"tag":\{"breed":"lamb","number":1},"moves":[\{"cut":[20,15,16,22,21,25]},
    \{"cut":[27,26,31,30,35]}],"hints_taken":1,"has_hint":true}]}
    """

  tab = open_with(saved, "/?sheep=lamb-1")
  tab.click("Hint")
  expect reading(tab) == ["Try rolling up."] and counts(tab).price == 8
}

test "Undo puts a word and its scrap back, and the card can then be followed for a coin less" {
  set_time_limit(120s)
  tab = open_lamb()
  expect tab.is_disabled("Undo") and tab.texts(css("#undo-cost")) == ["−1 patience"]
  drag(tab, had)
  tab.click("Cut")
  expect counts(tab) == Counts { fleece: 3, scraps: 1, uncut: 36, patience: 12, price: 1 }
  expect not tab.has_text(css(".word-card"), "whole fleece")

  tab.click("Undo")
  expect counts(tab) == Counts { fleece: 0, scraps: 0, uncut: 40, patience: 11, price: 0 }
  expect reading(tab) == ["HAD is back on the sheep."]
  expect dyed(tab, :edge) == [15, 20, 25, 30, 35] and tab.count(css(".is-spoiled")) == 0
  expect tab.is_disabled("Undo") and tab.name_of(css("#fleece")) == "An empty table"

  play(tab, whole_card(lamb(1)))
  wait(2s)
  expect summary(tab)
    == "100% of the coat, in 7 words, with no hints. It fetched 55 coins. Par is 56."
}

test "an undo drops the trace and the hint, leaves the view alone, and outlasts a reload" {
  tab = open_lamb()
  play(tab, [:enter("thread"), :enter("shawl")])
  tab.click("Roll up")
  tab.click("Hint")
  spell(tab, "pl")
  tab.press("ctrl+z")
  expect counts(tab) == Counts { fleece: 6, scraps: 0, uncut: 34, patience: 10, price: 3 }
  expect reading(tab) == ["SHAWL is back on the sheep."]

  tab.click("Undo")
  tab.reload()
  expect counts(tab) == Counts { fleece: 0, scraps: 0, uncut: 40, patience: 9, price: 0 }
  enter(tab, "thread")
  expect counts(tab) == Counts { fleece: 0, scraps: 0, uncut: 40, patience: 9, price: 0 }
  tab.click("Roll down")
  enter(tab, "thread")
  expect counts(tab) == Counts { fleece: 6, scraps: 0, uncut: 34, patience: 8, price: 3 }
}

test "with no patience there's no undo, and a save that has one anyway loses it" {
  tab = open_lamb()
  play(tab, [:enter("thread"), :enter("shawl")])
  for _ in 0..11 { tab.click("Roll up") }
  tab.click("Undo")
  expect counts(tab) == Counts { fleece: 6, scraps: 0, uncut: 34, patience: 0, price: 6 }
  expect tab.is_disabled("Undo")
  expect reading(tab)[0]
    .starts_with("SHAWL is back on the sheep. Clover has had enough of rolling.")
  saved = tab.stored(:local, "saves") else ""
  tab.press("ctrl+z")
  expect counts(tab) == Counts { fleece: 6, scraps: 0, uncut: 34, patience: 0, price: 6 }
  expect tab.stored(:local, "saves") == saved

  tab.store(:local, "saves", saved.replace(`"undo"]`, `"undo","undo"]`))
  tab.reload()
  expect counts(tab) == Counts { fleece: 6, scraps: 0, uncut: 34, patience: 0, price: 6 }
  expect reading(tab)[0].starts_with("Some saved moves couldn't be replayed.")
}

test "a sheep with no patience rolls again once it's soothed, in any tab" {
  tab = open_at("/?sheep=lamb-6")
  for _ in 0..5 { play(tab, [:roll(:up), :roll(:down)]) }
  expect counts(tab).patience == 0 and tab.is_disabled("Roll up") and tab.is_disabled("Roll down")
  expect reading(tab)[0].starts_with("Parsnip has had enough of rolling.")
  enter(tab, "banter")
  expect saved_moves(tab).last() == :cut(banter)
  expect counts(tab).patience == 1 and tab.is_enabled("Roll up") and tab.is_enabled("Roll down")
  expect tab.count(css(".pip")) == 10 and tab.count(css(".pip.spent")) == 9

  // Taking BANTER back would cost that patience, and one more.
  tab.press("ctrl+z")
  expect tab.is_disabled("Undo") and tab.texts(css("#undo-cost")) == ["−2 patience"]

  tab.reload()
  other = open_at("/?sheep=lamb-6")
  expect counts(tab).patience == 1 and counts(other).patience == 1
  tab.click("Roll up")
  expect counts(tab).patience == 0 and counts(other).patience == 0
}

test "cutting a word that soothes and undoing it leaves one patience less, as Undo says" {
  tab = open_lamb()
  tab.click("Roll down")
  enter(tab, "threaten")
  expect counts(tab) == Counts { fleece: 8, scraps: 0, uncut: 32, patience: 12, price: 28 }
  expect tab.texts(css("#undo-cost")) == ["−2 patience"]
  if each(true, false) { tab.reload() }
  tab.click("Undo")
  expect counts(tab) == Counts { fleece: 0, scraps: 0, uncut: 40, patience: 10, price: 0 }
  expect tab.texts(css("#undo-cost")) == ["−1 patience"]
}

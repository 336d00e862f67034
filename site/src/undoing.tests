import test_tabs { css, wait }
import ./playing {
  Counts, counts, drag, dyed, enter, had, lamb, open_lamb, play, reading, spell, summary,
  whole_card,
}

with test_tabs

test "Undo puts a word and its scrap back, and the card can then be followed for a coin less" {
  set_time_limit(120s)
  tab = open_lamb()
  expect tab.is_disabled("Undo") and tab.texts(css("#undo-cost")) == ["−1 patience"]
  drag(tab, had)
  tab.click("Cut")
  expect counts(tab) == Counts { fleece: 3, scraps: 1, uncut: 36, patience: 12, price: 1 }
  expect not tab.has_text(css(".word-card"), "whole fleece")

  tab.click("Undo")
  expect counts(tab) == Counts { fleece: 0, scraps: 0, uncut: 40, patience: 11, price: 0 }
  expect reading(tab) == ["HAD is back on the sheep."]
  expect dyed(tab, :edge) == [15, 20, 25, 30, 35] and tab.count(css(".is-spoiled")) == 0
  expect tab.is_disabled("Undo") and tab.name_of(css("#fleece")) == "An empty table"

  play(tab, whole_card(lamb(1)))
  wait(2s)
  expect summary(tab)
    == "100% of the coat, in 7 words, with no hints. It fetched 55 coins. Par is 56."
}

test "an undo drops the trace and the hint, leaves the view alone, and outlasts a reload" {
  tab = open_lamb()
  play(tab, [:enter("thread"), :enter("shawl")])
  tab.click("Roll up")
  tab.click("Hint")
  spell(tab, "pl")
  tab.press("ctrl+z")
  expect counts(tab) == Counts { fleece: 6, scraps: 0, uncut: 34, patience: 10, price: 3 }
  expect reading(tab) == ["SHAWL is back on the sheep."]

  tab.click("Undo")
  tab.reload()
  expect counts(tab) == Counts { fleece: 0, scraps: 0, uncut: 40, patience: 9, price: 0 }
  enter(tab, "thread")
  expect counts(tab) == Counts { fleece: 0, scraps: 0, uncut: 40, patience: 9, price: 0 }
  tab.click("Roll down")
  enter(tab, "thread")
  expect counts(tab) == Counts { fleece: 6, scraps: 0, uncut: 34, patience: 8, price: 3 }
}

test "with no patience there's no undo, and a save that has one anyway loses it" {
  tab = open_lamb()
  play(tab, [:enter("thread"), :enter("shawl")])
  for _ in 0..11 { tab.click("Roll up") }
  tab.click("Undo")
  expect counts(tab) == Counts { fleece: 6, scraps: 0, uncut: 34, patience: 0, price: 6 }
  expect tab.is_disabled("Undo")
  expect reading(tab)[0]
    .starts_with("SHAWL is back on the sheep. Clover has had enough of rolling.")
  saved = tab.stored(:local, "saves") else ""
  tab.press("ctrl+z")
  expect counts(tab) == Counts { fleece: 6, scraps: 0, uncut: 34, patience: 0, price: 6 }
  expect tab.stored(:local, "saves") == saved

  tab.store(:local, "saves", saved.replace(`"undo"]`, `"undo","undo"]`))
  tab.reload()
  expect counts(tab) == Counts { fleece: 6, scraps: 0, uncut: 34, patience: 0, price: 6 }
  expect reading(tab)[0].starts_with("Some saved moves couldn't be replayed.")
}

test "cutting a word that soothes and undoing it leaves one patience less, as Undo says" {
  tab = open_lamb()
  tab.click("Roll down")
  enter(tab, "threaten")
  expect counts(tab) == Counts { fleece: 8, scraps: 0, uncut: 32, patience: 12, price: 28 }
  expect tab.texts(css("#undo-cost")) == ["−2 patience"]
  if each(true, false) { tab.reload() }
  tab.click("Undo")
  expect counts(tab) == Counts { fleece: 0, scraps: 0, uncut: 40, patience: 10, price: 0 }
  expect tab.texts(css("#undo-cost")) == ["−1 patience"]
}

import test_tabs { BrowserTab, css }
import time
import ./playing {
  Counts, counts, drag, had, lamb, open_at, open_lamb, save_elsewhere, sheep_listed, thread,
}

with test_tabs

test "the page opens on today's lamb, unless its address names a sheep" {
  tab = open_at(each("/", "/?sheep=goat-3"))
  expect tab.address() == "/?sheep={Tag.of_the_day(:lamb, time.date(Clock.now())).code()}"
}

test "a ewe's card gives first letters, and a ram's gives none" {
  tab = open_at("/?sheep=ewe-1")
  expect tab.is_visible("Tuppence the ewe, no. 1")
  expect tab.texts(css(".clue"))[..3] == ["D____", "P_____", "R______"]
  tab.visit("/?sheep=ram-1")
  expect tab.texts(css(".clue"))[..3] == ["_____", "______", "____"]
}

test "choosing a sheep drops a half-made stroke, and Back returns to the last sheep" {
  tab = open_lamb()
  drag(tab, had)
  tab.click("New sheep")
  tab.click("Any ram")
  expect counts(tab) is Counts { fleece: 0, scraps: 0, uncut: 96, .. } and tab.is_disabled("Clear")
  expect tab.address().starts_with("/?sheep=ram-")
  tab.back()
  expect tab.is_visible("Clover the lamb, no. 1")
}

test "the list of kept sheep starts empty, and tells a best of 0 from never having been spread" {
  tab = open_lamb()
  expect sheep_listed(tab).is_empty()
  save_elsewhere(tab, [
    Progress { tag: lamb(2), is_spread: true },
    Progress { tag: lamb(3), moves: [:cut([])], is_spread: true },
    Progress { tag: Tag { breed: :ram, number: 1 }, moves: [:cut(thread)], best_price: 1 },
  ])

  expect sheep_listed(tab) == [
    "Pudding the lamb, no. 2 best 0 coins",
    "Nutmeg the lamb, no. 3 not yet spread",
    "Crumpet the ram, no. 1 best 1 coin",
  ]
}

test "a full list of kept sheep fits a small phone" {
  tab = open_lamb()
  tab.resize(320, 640)
  save_elsewhere(tab, List.filled_by(30, index => Progress { tag: lamb(9999 - index) }))
  tab.click("New sheep")
  expect tab.count(css(".kept li")) == 30 and not tab.overflows_horizontally(css("dialog"))
  tab.click(css(".kept button", showing: "no. 9970"))
  expect tab.address() == "/?sheep=lamb-9970"
}

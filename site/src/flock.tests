import test_tabs { css }
import time
import ./playing { drag, had, open_at, open_lamb }

with test_tabs

test "the page opens on today's lamb, unless its address names a sheep" {
  tab = open_at(each("/", "/?sheep=goat-3"))
  expect tab.address() == "/?sheep={Tag.of_the_day(:lamb, time.date(Clock.now())).code()}"
}

test "a ewe's card gives first letters, and a ram's gives none" {
  tab = open_at("/?sheep=ewe-1")
  expect tab.is_visible("Tuppence the ewe, no. 1")
  expect tab.texts(css(".clue"))[..3] == ["D____", "P_____", "R______"]
  tab.visit("/?sheep=ram-1")
  expect tab.texts(css(".clue"))[..3] == ["_____", "______", "____"]
}

test "choosing a sheep drops a half-made stroke, and Back returns to the last sheep" {
  tab = open_lamb()
  drag(tab, had)
  tab.click("New sheep")
  tab.click("Any ram")
  expect tab.texts(css(".tally b")) == ["0", "0", "96"] and tab.is_disabled("Clear")
  expect tab.address().starts_with("/?sheep=ram-")
  tab.back()
  expect tab.is_visible("Clover the lamb, no. 1")
}

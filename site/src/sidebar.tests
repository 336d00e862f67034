import test_tabs { css }
import ./playing { drag, had, open_lamb, reading, shawl, thread }

with test_tabs

test "the card ticks off each word, points to the next, and says when to roll" {
  tab = open_lamb()
  expect tab.texts(css(".clue"))
    == ["THREAD", "SHAWL", "PLAID", "THIMBLE", "BUTTON", "BLANKET", "YARN"]
  drag(tab, thread)
  drag(tab, shawl)
  expect tab.texts(css(".is-cut .clue")) == ["THREAD", "SHAWL"]
  expect tab.texts(css("[aria-current] .clue")) == ["PLAID"]
  expect reading(tab) == ["SHAWL came away cleanly. Roll up for the next word on the card."]
}

test "a word off the card spoils the one that it cuts into, and the tally adds up" {
  tab = open_lamb()
  expect tab.texts(css(".tally li")) == ["Fleece 0", "Scraps 0", "Uncut 40", "of 40"]
  drag(tab, had)
  tab.click("Cut")
  expect tab.texts(css(".tally li")) == ["Fleece 3", "Scraps 1", "Uncut 36", "of 40"]
  expect tab.texts(css(".is-spoiled .clue")) == ["THREAD"]
  expect tab.texts(css("[aria-current] .clue")) == ["SHAWL"]
}

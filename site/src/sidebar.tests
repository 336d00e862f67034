import test_tabs { css }
import ./playing { drag, dyed, had, open_lamb, reading, shawl, thread }

with test_tabs

test "the card ticks off each word, points to the next, and says when to roll" {
  tab = open_lamb()
  expect tab.texts(css(".clue"))
    == ["THREAD", "SHAWL", "PLAID", "THIMBLE", "BUTTON", "BLANKET", "YARN"]
  drag(tab, thread)
  drag(tab, shawl)
  expect tab.texts(css(".is-cut .clue")) == ["THREAD", "SHAWL"]
  expect tab.texts(css("[aria-current] .clue")) == ["PLAID"]
  expect reading(tab) == ["SHAWL came away cleanly. Roll up for the next word on the card."]
}

test "a word off the card spoils the one that it cuts into, and the tally adds up" {
  tab = open_lamb()
  expect tab.texts(css(".tally li")) == ["Fleece 0", "Scraps 0", "Uncut 40", "of 40"]
  drag(tab, had)
  tab.click("Cut")
  expect tab.texts(css(".tally li")) == ["Fleece 3", "Scraps 1", "Uncut 36", "of 40"]
  expect tab.texts(css(".is-spoiled .clue")) == ["THREAD"]
  expect tab.texts(css("[aria-current] .clue")) == ["SHAWL"]
}

test "a hint names the next word and marks where it starts, until the next move" {
  tab = open_lamb()
  drag(tab, thread)
  tab.click("Hint")
  expect reading(tab) == ["Look for SHAWL, from the orange tuft."]
  expect dyed(tab, :hinted) == [27]
  drag(tab, shawl)
  tab.click("Hint")
  expect reading(tab) == ["Try rolling up."]
}

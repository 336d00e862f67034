import test_tabs { BrowserTab, css, wait }
import ./playing { counts, drag, dyed, enter, had, open_lamb, reading, shawl, thread }

with test_tabs

test "rolling shows a new row, and a word can be traced across the seam" {
  tab = open_lamb()
  drag(tab, thread)
  drag(tab, shawl)
  drag(tab, [1])
  expect reading(tab) == ["That wool is out of reach. Roll up for the next word on the card."]

  tab.click("Roll up")
  expect dyed(tab, :edge, top_row: 4) == [0, 1, 23, 28, 32, 33, 36]
  drag(tab, [0, 1, 36, 32, 37], top_row: 4)
  expect reading(tab) == ["PLAID came away cleanly."]
}

test "each roll costs patience, and a sheep with none can be shorn but not rolled" {
  tab = open_lamb()
  expect counts(tab).patience == 12
  drag(tab, had)
  tab.click("Roll down")
  expect counts(tab).patience == 11 and tab.count(css(".pip.spent")) == 1
  expect tab.is_disabled("Cut")

  for _ in 0..5 { tab.click("Roll down") }
  for _ in 0..6 { tab.click("Roll up") }
  expect tab.is_disabled("Roll up") and tab.is_disabled("Roll down")
  expect reading(tab) == ["Clover has had enough of rolling."]

  wait(2s)
  drag(tab, thread)
  expect reading(tab) == ["THREAD came away cleanly."]
}

test "the bar shows par, what a hint costs, and the price that spreading now would fetch" {
  tab = open_lamb()
  expect tab.texts(css(".takings > *")) == ["Price 0 coins", "Par 56"]
  expect tab.texts(css("#hint-cost")) == ["−3 coins"]
  enter(tab, "thread")
  expect counts(tab).price == 6
  tab.click("Hint")
  tab.click("Hint")
  expect counts(tab).price == 3

  tab.visit("/?sheep=ram-1")
  expect tab.texts(css(".takings > *")) == ["Price 0 coins", "Par 130"]
}

import test_tabs
import ./playing { counts, open_lamb }

test "keys don't reach the sheep while the rules are open" with test_tabs {
  tab = open_lamb()
  tab.click("How to play")
  expect tab.is_visible("Take back a letter")
  expect tab.is_visible("Undo a stroke")
  expect tab.is_visible("Soothe the sheep.")
  tab.press("up")
  tab.press("t")
  tab.click("Got it")
  expect counts(tab).patience == 12 and tab.is_disabled("Clear")
}

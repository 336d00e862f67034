import test_tabs
import ./playing { counts, open_lamb }

test "the page stays muted after a reload, and can still be played" with test_tabs {
  tab = open_lamb()
  tab.click("Mute")
  tab.reload()
  tab.click("Roll up")
  expect tab.is_visible("Unmute") and counts(tab).patience == 11
}

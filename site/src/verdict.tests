import test_tabs { BrowserTab, css, wait }
import ./drawing/point { Point }
import ./playing { color_at, drag, had, open_lamb, shear_whole_lamb }

with test_tabs

fn rosette_color(tab: BrowserTab) -> Text {
  wait(7s)
  width = tab.bounding_box(css("#judging")).width
  color_at(tab, "#judging", Point(0.89, 0.178) * width)
}

// How many of the four places in the bottom row of the scrap heap are filled.
fn scraps_on_table(tab: BrowserTab) -> Int {
  box = tab.bounding_box(css("#judging"))
  [0.835, 0.872, 0.908, 0.945].count(across => {
    color_at(tab, "#judging", Point(across * box.width, box.height - 0.036 * box.width))
      == "#b9aa9c"
  })
}

test "following the card gives one whole fleece, and a gold rosette" {
  set_time_limit(120s)
  tab = open_lamb()
  shear_whole_lamb(tab)
  wait(2s)
  expect tab.texts(css(".verdict h2")) == ["One whole fleece!"]
  expect tab.texts(css(".figures")) == ["100% of the coat, in 7 words, with no hints."]
  expect rosette_color(tab) == "#f6c744"
  expect not tab.is_visible("Keep shearing")

  tab.click("Start over")
  wait(3s)
  expect tab.texts(css(".tally b")) == ["0", "0", "40"] and tab.is_visible("Patience 12")
}

test "a fleece that's spread early is graded as it is, and can be taken up again" {
  tab = open_lamb()
  tab.click("Hint")
  tab.click("Hint")
  drag(tab, had)
  tab.click("Cut")
  tab.click("Spread the fleece")
  expect tab.texts(css(".verdict h2")) == ["Ragged"]
  expect tab.texts(css(".awarded")) == ["Ragged from 0%"]
  expect tab.texts(css(".figures")) == ["7% of the coat, in 1 word, with 1 hint."]
  expect rosette_color(tab) == "#b4ada4" and scraps_on_table(tab) == 1

  tab.click("Share")
  shared = (tab.copied() else "").lines()
  expect shared[0] == "I sheared Clover the lamb: 7% of the coat, in 1 word, with 1 hint."
  expect shared[1].starts_with("http") and shared[1].ends_with("/?sheep=lamb-1")

  tab.click("Keep shearing")
  expect tab.texts(css(".tally b")) == ["3", "1", "36"] and tab.is_visible("Roll up")
}

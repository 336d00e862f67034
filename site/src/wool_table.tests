import test_tabs { css, wait }
import ./drawing/point { Point }
import ./playing { color_at, drag, had, open_lamb }

with test_tabs

test "a word that's cut is stitched on the table" {
  tab = open_lamb()
  box = tab.bounding_box(css("#fleece"))

  // HAD makes a V, whose point is just below the middle.
  below_middle =
    Point(box.width / 2.0, box.height / 2.0 + 49.0 * min(box.width / 700.0, box.height / 520.0))
  expect color_at(tab, "#fleece", below_middle) == "#a9784b"
  drag(tab, had)
  tab.click("Cut")
  wait(1s)
  expect color_at(tab, "#fleece", below_middle) == "#ffd966"
  expect tab.name_of(css("#fleece")) == "A fleece of had"
}

import test_tabs { TestColor, css, open_tab, wait }
import ./drawing/stage { Stage }
import ./tag { Breed }

test "a new sheep has blue wool at its neck, and white wool elsewhere" with test_tabs {
  tab = open_tab("/")
  wait(100ms)
  box = tab.bounding_box(css("#sheep"))
  stage = Stage { width: box.width, height: box.height, grid: Breed.lamb.grid(), top_row: 3.0 }
  (neck, flank) = (stage.pixel(25), stage.pixel(27))
  expect tab.color_at(css("#sheep"), neck.x + 23.0, neck.y)
    == TestColor { r: 207, g: 231, b: 250, a: 255 }
  expect tab.color_at(css("#sheep"), flank.x + 23.0, flank.y)
    == TestColor { r: 255, g: 250, b: 240, a: 255 }
}

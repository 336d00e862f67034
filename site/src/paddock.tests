import test_tabs { BrowserTab, css, wait }
import ./drawing/shapes { ink }
import ./drawing/tufts { Dye }
import ./grid { Tuft }
import ./playing { color_at, drag, had, open_lamb, stage_in }

with test_tabs

// A T or an I has ink at its center, and an O or a D has none.
fn inked(tab: BrowserTab, among: [Tuft], top_row: Int) -> List<Tuft> {
  wait(2s)
  stage = stage_in(tab, top_row)
  among.filter(tuft => color_at(tab, "#sheep", stage.pixel(tuft)) == ink)
}

test "each tuft shows its own letter, but only while it's in view" {
  tab = open_lamb()
  expect inked(tab, [2, 17, 19, 20, 25, 32, 37, 38], 3) == [17, 20, 32, 38]
  tab.click("Roll up")
  expect inked(tab, [2, 17, 19, 20, 25, 32, 37, 38], 4) == [2, 20, 32, 38]
}

fn has_scrap_on_grass(tab: BrowserTab) -> Bool {
  wait(3s)
  stage = stage_in(tab, 3)
  y = stage.ground() + 37.0 * stage.scale()
  points = List.filled_by(20, step => Point(250.0 + 25.0 * F64(step), y))
  points.any(point => color_at(tab, "#sheep", point) == Dye.scrap.fill)
}

test "a scrap falls on the grass" {
  tab = open_lamb()
  drag(tab, had)
  expect not has_scrap_on_grass(tab)
  tab.click("Cut")
  expect has_scrap_on_grass(tab)
}

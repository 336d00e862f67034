import math { tau }
import random
import test_tabs { BrowserTab, css, wait }
import ./advice
import ./drawing/shapes { ink }
import ./drawing/tufts { Dye }
import ./grid { Tuft }
import ./playing { color_at, had, open_at, open_lamb, reading, stage_in }
import ./sheep { Sheep }
import ./tag { Breed, Tag }

with test_tabs

// A T or an I has ink at its center, and an O or a D has none.
fn inked(tab: BrowserTab, among: [Tuft], top_row: Int) -> List<Tuft> {
  wait(2s)
  stage = stage_in(tab, top_row)
  among.filter(tuft => color_at(tab, "#sheep", stage.pixel(tuft)) == ink)
}

test "each tuft shows its own letter, but only while it's in view" {
  tab = open_lamb()
  expect inked(tab, [2, 17, 19, 20, 25, 32, 37, 38], 3) == [17, 20, 32, 38]
  tab.click("Roll up")
  expect inked(tab, [2, 17, 19, 20, 25, 32, 37, 38], 4) == [2, 20, 32, 38]
}

fn has_scrap_on_grass(tab: BrowserTab) -> Bool {
  wait(3s)
  stage = stage_in(tab, 3)
  y = stage.ground() + 37.0 * stage.scale()
  points = List.filled_by(20, step => Point(250.0 + 25.0 * F64(step), y))
  points.any(point => color_at(tab, "#sheep", point) == Dye.scrap.fill)
}

test "a scrap falls on the grass" {
  tab = open_lamb()
  playing.drag(tab, had)
  expect not has_scrap_on_grass(tab)
  tab.click("Cut")
  expect has_scrap_on_grass(tab)
}

// A finger seldom lifts just where it came down.
fn wobbly_tap(tab: BrowserTab, pixel: Point, angle: F64) {
  lifted = pixel + Point(angle.cos(), angle.sin()) * 7.0
  tab.point_at(css("#sheep"), pixel.x, pixel.y)
  tab.pointer_down()
  tab.point_at(css("#sheep"), lifted.x, lifted.y)
  tab.pointer_up()
}

test "no taps cut a word, whether they spell it, go past it or come back to it" {
  set_time_limit(120s)
  breed = each(Breed.all)
  var rng = random.new(Int(breed))
  sheep = Sheep(Tag { breed, number: rng.between(1, 9999) })
  tab = open_at("/?sheep={sheep.tag.code()}")
  tab.resize(375, 667)
  stage = stage_in(tab, sheep.unshorn.top_row, breed: breed)
  any_word = rng.choice(advice.cuttable(sheep.unshorn)) else panic("a sheep has a first word")
  for stroke in [sheep.strokes()[0], any_word] {
    last = stroke[stroke.size - 1]
    beyond = stage.grid.neighbors(last).filter(tuft => sheep.unshorn.is_in_view(tuft))
    for tuft in stroke { wobbly_tap(tab, stage.pixel(tuft), rng.float() * tau) }
    expect reading(tab)[0] == sheep.unshorn.spelling(stroke).upper_ascii()

    for tuft in beyond.flat_map(neighbor => [neighbor, last]) + [last, last] {
      wobbly_tap(tab, stage.pixel(tuft), rng.float() * tau)
    }

    expect tab.stored(:local, "saves") is none and tab.texts(css(".tally b"))[0] == "0"
    tab.press("escape")
  }
}

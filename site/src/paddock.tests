import json
import math { tau }
import random
import test_tabs { BrowserTab, css, wait }
import ./advice
import ./drawing/shapes { ink }
import ./drawing/tufts { Dye }
import ./grid { Tuft }
import ./playing { color_at, counts, had, hold, open_at, open_lamb, open_with, pixel_of, reading, stage_in, tap_each }
import ./saves { Progress, Saves }
import ./sheep { Sheep }
import ./tag { Breed, Tag }

with test_tabs

// A T or an I has ink at its center, and an O or a D has none.
fn inked(tab: BrowserTab, among: [Tuft], top_row: Int) -> List<Tuft> {
  wait(2s)
  stage = stage_in(tab, top_row)
  among.filter(tuft => color_at(tab, "#sheep", stage.pixel(tuft)) == ink)
}

test "each tuft shows its own letter, but only while it's in view" {
  tab = open_lamb()
  expect inked(tab, [2, 17, 19, 20, 25, 32, 37, 38], 3) == [17, 20, 32, 38]
  tab.click("Roll up")
  expect inked(tab, [2, 17, 19, 20, 25, 32, 37, 38], 4) == [2, 20, 32, 38]
}

fn has_scrap_on_grass(tab: BrowserTab) -> Bool {
  wait(3s)
  stage = stage_in(tab, 3)
  y = stage.ground() + 37.0 * stage.scale()
  points = List.filled_by(20, step => Point(250.0 + 25.0 * F64(step), y))
  points.any(point => color_at(tab, "#sheep", point) == Dye.scrap.fill)
}

test "a scrap falls on the grass" {
  tab = open_lamb()
  playing.drag(tab, had)
  expect not has_scrap_on_grass(tab)
  tab.click("Cut")
  expect has_scrap_on_grass(tab)
}

// A finger seldom lifts just where it came down.
fn wobbly_tap(tab: BrowserTab, pixel: Point, angle: F64) {
  lifted = pixel + Point(angle.cos(), angle.sin()) * 7.0
  tab.point_at(css("#sheep"), pixel.x, pixel.y)
  tab.pointer_down()
  tab.point_at(css("#sheep"), lifted.x, lifted.y)
  tab.pointer_up()
}

test "no taps cut a word, whether they spell it, go past it or come back to it" {
  set_time_limit(120s)
  breed = each(Breed.all)
  var rng = random.new(Int(breed))
  sheep = Sheep(Tag { breed, number: rng.between(1, 9999) })
  tab = open_at("/?sheep={sheep.tag.code()}")
  tab.resize(375, 667)
  stage = stage_in(tab, sheep.unshorn.top_row)
  any_word = rng.choice(advice.cuttable(sheep.unshorn)) else panic("a sheep has a first word")
  for stroke in [sheep.strokes()[0], any_word] {
    last = stroke[stroke.size - 1]
    beyond = stage.grid.neighbors(last).filter(tuft => sheep.unshorn.is_in_view(tuft))
    for tuft in stroke { wobbly_tap(tab, stage.pixel(tuft), rng.float() * tau) }
    expect reading(tab)[0] == sheep.unshorn.spelling(stroke).upper_ascii()

    for tuft in beyond.flat_map(neighbor => [neighbor, last]) + [last, last] {
      wobbly_tap(tab, stage.pixel(tuft), rng.float() * tau)
    }

    expect tab.stored(:local, "saves") is none and counts(tab).fleece == 0
    tab.press("escape")
  }
}

// The point is measured from the window's top left corner.
fn press_at(tab: BrowserTab, x: F64, y: F64) {
  box = tab.bounding_box(css("#sheep"))
  tab.point_at(css("#sheep"), x - box.x, y - box.y)
  tab.pointer_down()
}

test "a click on the outer wool of the top or bottom row picks its tuft, but not one beyond it" {
  tab = open_lamb()
  for (first, x, y, expected) in [
    (20, 400.0, 190.0, "TH"),
    (30, 400.0, 489.0, "WL"),
    (20, 515.0, 155.0, "That wool is out of reach."),
  ] {
    tab.press("escape")
    tap_each(tab, [first])
    press_at(tab, x, y)
    tab.pointer_up()
    expect reading(tab)[0] == expected
  }
}

test "a drag can start on the outer wool of a tuft" {
  tab = open_lamb()
  press_at(tab, 400.0, 190.0)
  for tuft in had[1..] {
    tab.point_at(css("#sheep"), pixel_of(tab, tuft).x, pixel_of(tab, tuft).y)
  }

  tab.pointer_up()
  expect reading(tab)[0] == "HAD"
}

test "on a phone, a touch above the middle of a tuft in the top row picks it" {
  tab = open_lamb()
  tab.resize(375, 667)
  for pixel in [pixel_of(tab, 20), pixel_of(tab, 15) - Point(0.0, 11.0)] {
    tab.finger_down(css("#sheep"), pixel.x, pixel.y)
    tab.finger_up()
  }

  expect reading(tab)[0] == "TH"
}

test "a drag passes by a tuft whose corner it only clips" {
  tab = open_lamb()
  (from, corner, to) = (pixel_of(tab, 20), pixel_of(tab, 21), pixel_of(tab, 25))

  // This is on the wool of the A, which is tuft 21.
  clipped = corner.toward(from.toward(to, 0.5), 0.5)
  expect color_at(tab, "#sheep", clipped) == Dye.natural.fill
  hold(tab, [20])
  for pixel in [clipped, to] { tab.point_at(css("#sheep"), pixel.x, pixel.y) }
  expect reading(tab)[0] == "TD"
}

// The picture says what's right here, by its color under the pointer.
test "a press on lettered wool picks its tuft, and one on unlettered wool is out of reach" {
  set_time_limit(120s)
  (breed, width, words_cut) = each((Breed.lamb, 1280, 2), (Breed.ewe, 375, 1), (Breed.ram, 1280, 0))
  sheep = Sheep(Tag { breed, number: 1 })
  moves = sheep.pattern[..words_cut]
  shearing = sheep.unshorn.after(moves) else panic("the card's moves are allowed")
  saved = json.encode(Saves { recent: [Progress { tag: sheep.tag, moves }] })
  tab = open_with(saved, "/?sheep={sheep.tag.code()}")
  tab.resize(width, 800)
  wait(2s)

  // These are near the rims of the tufts, where a press is most likely to go astray.
  stage = stage_in(tab, shearing.top_row)
  var rng = random.new(width + words_cut), samples = List<(Point, Text)>()
  for tuft in shearing.coat.tufts(:uncut).filter(tuft => stage.facing(tuft) > 0.4) {
    for _ in 0..if stage.facing(tuft) < 0.8 { 2 } else { 1 } {
      angle = rng.float() * tau
      rim = Point(angle.cos(), angle.sin() * stage.facing(tuft)) * (40.0 + 8.0 * rng.float())
      pixel = stage.pixel(tuft) + rim * stage.scale()
      samples.push((pixel, color_at(tab, "#sheep", pixel)))
    }
  }

  lettered = [Dye.natural, Dye.edge].flat_map(dye => [dye.fill, dye.border])
  expect samples.count(((_, color)) => lettered.has(color)) >= 10
  expect samples.count(((_, color)) => color == Dye.shaded.fill) >= 3
  for (pixel, color) in samples {
    if not lettered.has(color) and color != Dye.shaded.fill { continue }
    tab.point_at(css("#sheep"), pixel.x, pixel.y)
    tab.pointer_down()
    tab.pointer_up()
    if color == Dye.shaded.fill {
      expect reading(tab)[0].starts_with("That wool is out of reach.")
    } else {
      under = shearing.reachable()
        .filter(tuft => { stage.pixel(tuft).distance_to(pixel) < 54.0 * stage.scale() })

      expect under.map(tuft => shearing.spelling([tuft]).upper_ascii()).has(reading(tab)[0])
      tab.press("escape")
    }
  }
}

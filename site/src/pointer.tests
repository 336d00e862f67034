// Tracing with a mouse or a finger: drags, then taps, and then which tuft a press picks.
import json
import math { tau }
import random
import test_tabs { BrowserTab, css, wait }
import ./advice
import ./drawing/point { Point }
import ./drawing/tufts { Dye }
import ./playing {
  Counts, color_at, counts, drag, dyed, enter, had, hold, open_at, open_lamb, open_with, pixel_of,
  play, reading, stage_in, tap_each, thread, threaten,
}
import ./saves { Progress, Saves }
import ./sheep { Sheep }
import ./tag { Breed, Tag }

with test_tabs

test "a word on the card turns gold, is cut on release, and moves the blue edge" {
  tab = open_lamb()
  expect dyed(tab, :edge) == [15, 20, 25, 30, 35]
  hold(tab, thread)
  expect reading(tab) == ["THREAD", "That's on the card! It earns 6 coins."]
  expect dyed(tab, :on_card) == thread.sorted()
  tab.pointer_up()
  expect reading(tab) == ["THREAD came away cleanly."]
  expect dyed(tab, :edge) == [17, 23, 26, 27, 30, 31]
  expect dyed(tab, :natural).size == 13
}

test "a dragged word that isn't on the card waits for Cut, and shows its scraps first" {
  tab = open_lamb()
  drag(tab, had)
  expect reading(tab)
    == ["HAD", "A find of your own! It earns 3 coins. Careful: this would leave 1 scrap."]
  expect dyed(tab, :word) == had and dyed(tab, :scrap) == [20]
  tab.click("Cut")
  expect reading(tab) == ["HAD left 1 scrap."] and tab.is_disabled("Cut")
  expect dyed(tab, :scrap).is_empty()
}

test "a drag that ends on a card word waits for Cut if it would leave scraps" {
  set_time_limit(120s)
  tab = open_at("/?sheep=lamb-4")
  play(tab, [
    :enter("cloud"), :enter("frozen"), :roll(:up), :enter("winter"), :roll(:up), :enter("typhoon"),
  ])

  wait(1s)
  drag(tab, [9, 8, 7, 6], top_row: 5)
  expect reading(tab)
    == ["DAMP", "That's on the card! It earns 4 coins. Careful: this would leave 4 scraps."]

  expect counts(tab) is Counts { fleece: 24, scraps: 0, .. }
  tab.click("Cut")
  expect reading(tab) == ["DAMP left 4 scraps. Roll up for the next word on the card."]
  expect counts(tab) == Counts { fleece: 28, scraps: 4, uncut: 8, patience: 8, price: 20 }
  expect tab.texts(css(".is-cut .clue")).has("DAMP")
  expect tab.texts(css(".is-spoiled .clue")) == ["SNOW"]
}

test "a player who's warned off one word can drag another straight away" {
  tab = open_lamb()
  drag(tab, had)
  drag(tab, thread)
  expect reading(tab) == ["THREAD came away cleanly."]
}

test "a drag that can't be cut is dropped, with the reason" {
  tab = open_lamb()
  drag(tab, [20, 15])
  expect reading(tab) == ["A word needs at least three letters."]
  drag(tab, [20, 15, 16])
  expect reading(tab) == ["That isn't in the word list."]
  drag(tab, [27, 23, 24])
  expect reading(tab) == ["A word has to use at least two blue tufts."]
  drag(tab, [24, 23, 28, 29])
  expect reading(tab) == ["That's on the card, but the edge hasn't reached it yet."]
}

test "a quick drag picks up the tufts that it passes over, but no bare skin" {
  tab = open_lamb()
  drag(tab, thread)
  hold(tab, [29, 25])
  expect reading(tab)[0] == "NRSH"
}

test "a drag passes by a tuft whose corner it only clips" {
  tab = open_lamb()
  (from, corner, to) = (pixel_of(tab, 20), pixel_of(tab, 21), pixel_of(tab, 25))

  // This is on the wool of the A, which is tuft 21.
  clipped = corner.toward(from.toward(to, 0.5), 0.5)
  expect color_at(tab, "#sheep", clipped) == Dye.natural.fill
  hold(tab, [20])
  for pixel in [clipped, to] { tab.point_at(css("#sheep"), pixel.x, pixel.y) }
  expect reading(tab)[0] == "TD"
}

test "a second finger is ignored, and an interrupted touch cuts nothing" {
  tab = open_lamb()
  (start, stray) = (pixel_of(tab, 20), pixel_of(tab, 39))
  tab.finger_down(css("#sheep"), start.x, start.y)
  for tuft in thread[1..] {
    pixel = pixel_of(tab, tuft)
    tab.finger_move(css("#sheep"), pixel.x, pixel.y)
  }

  tab.finger_down(css("#sheep"), stray.x, stray.y, finger: 2)
  tab.finger_up(finger: 2)
  expect reading(tab)[0] == "THREAD"
  tab.cancel_touch()
  expect dyed(tab, :edge) == [15, 20, 25, 30, 35]
}

test "taps add a letter, take one back, go back and start afresh" {
  tab = open_lamb()
  tap_each(tab, [20, 15, 16, 22, 22])
  expect reading(tab)[0] == "THR"
  tap_each(tab, [15])
  expect reading(tab)[0] == "TH"
  tap_each(tab, [35, 31, 30])
  expect reading(tab) == ["LAW", "A find of your own! It earns 3 coins. Press Cut to take it."]
  tab.click("Clear")
  expect tab.is_disabled("Clear") and tab.is_disabled("Cut")
}

test "a tap on a ninth tuft begins a new word" {
  tab = open_lamb()
  tab.click("Roll down")
  wait(2s)
  tap_each(tab, threaten, top_row: 2)
  expect reading(tab)[0] == "THREATEN"
  tap_each(tab, [19], top_row: 2)
  expect reading(tab)[0] == "O"
}

// On lamb no. 15, BATTER is on the card, and tuft 31 is an S.
const batter = [25, 20, 15, 16, 21, 26]

test "a card word that's tapped out waits for Cut, so a longer word can be tapped through it" {
  tab = open_at("/?sheep=lamb-15")
  waiting: List<Text> = ["BATTER", "That's on the card! It earns 6 coins. Press Cut to take it."]
  tap_each(tab, batter)
  expect reading(tab) == waiting and counts(tab).fleece == 0
  tap_each(tab, [31])
  expect reading(tab) == ["BATTERS", "A find of your own! It earns 21 coins. Press Cut to take it."]
  tap_each(tab, [26])
  expect reading(tab) == waiting and counts(tab).fleece == 0
  tap_each(tab, [31])
  tab.click("Cut")
  expect counts(tab) == Counts { fleece: 7, scraps: 0, uncut: 33, patience: 9, price: 21 }
}

test "a drag that ends on a card word cuts it, even if taps began it" {
  tab = open_at("/?sheep=lamb-15")
  tapped = each(0, 3)
  tap_each(tab, batter[..tapped])
  drag(tab, batter[tapped..])
  expect reading(tab) == ["BATTER came away cleanly."]
  expect counts(tab) == Counts { fleece: 6, scraps: 0, uncut: 34, patience: 9, price: 6 }
}

test "a finger that wobbles toward the next tuft is still tapping, and cuts nothing" {
  set_time_limit(120s)
  tab = open_lamb()
  tab.resize(375, 667)
  for step in 1..thread.size {
    (tapped, next) = (pixel_of(tab, thread[step - 1]), pixel_of(tab, thread[step]))
    down = tapped.toward(next, 0.46)
    up = down.toward(next, 7.0 / down.distance_to(next))
    tab.finger_down(css("#sheep"), down.x, down.y)
    tab.finger_move(css("#sheep"), up.x, up.y)
    tab.finger_up()
    expect reading(tab)[0] == "THREAD".first_bytes(step) and counts(tab).fleece == 0
  }
}

// A finger seldom lifts just where it came down.
fn wobbly_tap(tab: BrowserTab, pixel: Point, angle: F64) {
  lifted = pixel + Point(angle.cos(), angle.sin()) * 7.0
  tab.point_at(css("#sheep"), pixel.x, pixel.y)
  tab.pointer_down()
  tab.point_at(css("#sheep"), lifted.x, lifted.y)
  tab.pointer_up()
}

test "no taps cut a word, whether they spell it, go past it or come back to it" {
  set_time_limit(120s)
  breed = each(Breed.all)
  var rng = random.new(Int(breed))
  sheep = Sheep(Tag { breed, number: rng.between(1, 9999) })
  tab = open_at("/?sheep={sheep.tag.code()}")
  tab.resize(375, 667)
  stage = stage_in(tab, sheep.unshorn.top_row)
  any_word = rng.choice(advice.cuttable(sheep.unshorn)) else panic("a sheep has a first word")
  for stroke in [sheep.unshorn.card[0], any_word] {
    last = stroke[stroke.size - 1]
    beyond = stage.grid.neighbors(last).filter(tuft => sheep.unshorn.is_in_view(tuft))
    for tuft in stroke { wobbly_tap(tab, stage.pixel(tuft), rng.float() * tau) }
    expect reading(tab)[0] == sheep.unshorn.spelling(stroke).upper_ascii()

    for tuft in beyond.flat_map(neighbor => [neighbor, last]) + [last, last] {
      wobbly_tap(tab, stage.pixel(tuft), rng.float() * tau)
    }

    expect tab.stored(:local, "saves") is none and counts(tab).fleece == 0
    tab.press("escape")
  }
}

// The point is measured from the window's top left corner.
fn press_at(tab: BrowserTab, x: F64, y: F64) {
  box = tab.bounding_box(css("#sheep"))
  tab.point_at(css("#sheep"), x - box.x, y - box.y)
  tab.pointer_down()
}

test "a click on the outer wool of the top or bottom row picks its tuft, but not one beyond it" {
  tab = open_lamb()
  for (first, x, y, expected) in [
    (20, 400.0, 190.0, "TH"),
    (30, 400.0, 489.0, "WL"),
    (20, 515.0, 155.0, "That wool is out of reach."),
  ] {
    tab.press("escape")
    tap_each(tab, [first])
    press_at(tab, x, y)
    tab.pointer_up()
    expect reading(tab)[0] == expected
  }
}

test "a drag can start on the outer wool of a tuft" {
  tab = open_lamb()
  press_at(tab, 400.0, 190.0)
  for tuft in had[1..] {
    tab.point_at(css("#sheep"), pixel_of(tab, tuft).x, pixel_of(tab, tuft).y)
  }

  tab.pointer_up()
  expect reading(tab)[0] == "HAD"
}

test "on a phone, a touch above the middle of a tuft in the top row picks it" {
  tab = open_lamb()
  tab.resize(375, 667)
  for pixel in [pixel_of(tab, 20), pixel_of(tab, 15) - Point(0.0, 11.0)] {
    tab.finger_down(css("#sheep"), pixel.x, pixel.y)
    tab.finger_up()
  }

  expect reading(tab)[0] == "TH"
}

// The picture says what's right here, by its color under the pointer.
test "a press on lettered wool picks its tuft, and one on unlettered wool is out of reach" {
  set_time_limit(120s)
  (breed, width, words_cut) = each((Breed.lamb, 1280, 2), (Breed.ewe, 375, 1), (Breed.ram, 1280, 0))
  sheep = Sheep(Tag { breed, number: 1 })
  moves = sheep.pattern[..words_cut]
  shearing = sheep.unshorn.after(moves) else panic("the card's moves are allowed")
  saved = json.encode(Saves { recent: [Progress { tag: sheep.tag, moves }] })
  tab = open_with(saved, "/?sheep={sheep.tag.code()}")
  tab.resize(width, 800)
  wait(2s)

  // These are near the rims of the tufts, where a press is most likely to go astray.
  stage = stage_in(tab, shearing.top_row)
  var rng = random.new(width + words_cut), samples = List<(Point, Text)>()
  for tuft in shearing.coat.tufts(:uncut).filter(tuft => stage.facing(tuft) > 0.4) {
    for _ in 0..if stage.facing(tuft) < 0.8 { 2 } else { 1 } {
      angle = rng.float() * tau
      rim = Point(angle.cos(), angle.sin() * stage.facing(tuft)) * (40.0 + 8.0 * rng.float())
      pixel = stage.pixel(tuft) + rim * stage.scale()
      samples.push((pixel, color_at(tab, "#sheep", pixel)))
    }
  }

  lettered = [Dye.natural, Dye.edge].flat_map(dye => [dye.fill, dye.border])
  expect samples.count(((_, color)) => lettered.has(color)) >= 10
  expect samples.count(((_, color)) => color == Dye.shaded.fill) >= 3
  for (pixel, color) in samples {
    if not lettered.has(color) and color != Dye.shaded.fill { continue }
    tab.point_at(css("#sheep"), pixel.x, pixel.y)
    tab.pointer_down()
    tab.pointer_up()
    if color == Dye.shaded.fill {
      expect reading(tab)[0].starts_with("That wool is out of reach.")
    } else {
      under = shearing.reachable()
        .filter(tuft => { stage.pixel(tuft).distance_to(pixel) < 54.0 * stage.scale() })

      expect under.map(tuft => shearing.spelling([tuft]).upper_ascii()).has(reading(tab)[0])
      tab.press("escape")
    }
  }
}

test "a tap on the grass or on bare skin drops the word, and says nothing of it" {
  tab = open_lamb()
  tap_each(tab, [20, 15])
  press_at(tab, 100.0, 600.0)
  tab.pointer_up()
  expect reading(tab)
    == ["Start at the neck: drag through a word that uses two or more blue tufts."]

  enter(tab, "thread")
  tap_each(tab, [27, 26])
  expect reading(tab)[0] == "SH"
  tap_each(tab, [21])
  expect reading(tab) == ["Trace a word that uses two or more blue tufts."]
}

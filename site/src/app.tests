import test_tabs { css }
import ./playing { Counts, counts, drag, dyed, had, hold, lamb, open_at, open_lamb, own_words_on_lamb_3, pixel_of, play, reading, save_elsewhere, spell, tap_each, thread }
import ./saves { Progress }
import ./shearing { Move }

with test_tabs

test "a word on the card turns gold, is cut on release, and moves the blue edge" {
  tab = open_lamb()
  expect dyed(tab, :edge) == [15, 20, 25, 30, 35]
  hold(tab, thread)
  expect reading(tab) == ["THREAD", "That's on the card! It earns 6 coins."]
  expect dyed(tab, :planned) == thread.sorted()
  tab.pointer_up()
  expect reading(tab) == ["THREAD came away cleanly."]
  expect dyed(tab, :edge) == [17, 23, 26, 27, 30, 31]
  expect dyed(tab, :natural).size == 13
}

test "any other word waits for Cut, and shows its scraps first" {
  tab = open_lamb()
  drag(tab, had)
  expect reading(tab)
    == ["HAD", "A find of your own! It earns 3 coins. Careful: this would leave 1 scrap."]
  expect dyed(tab, :word) == had and dyed(tab, :scrap) == [20]
  tab.click("Cut")
  expect reading(tab) == ["HAD left 1 scrap."] and tab.is_disabled("Cut")
  expect dyed(tab, :scrap).is_empty()
}

test "a player who's warned off one word can drag another straight away" {
  tab = open_lamb()
  drag(tab, had)
  drag(tab, thread)
  expect reading(tab) == ["THREAD came away cleanly."]
}

test "a drag that can't be cut is dropped, with the reason" {
  tab = open_lamb()
  drag(tab, [20, 15])
  expect reading(tab) == ["A word needs at least three letters."]
  drag(tab, [20, 15, 16])
  expect reading(tab) == ["That isn't in the word list."]
  drag(tab, [27, 23, 24])
  expect reading(tab) == ["A word has to use at least two blue tufts."]
  drag(tab, [24, 23, 28, 29])
  expect reading(tab) == ["That's on the card, but the edge hasn't reached it yet."]
}

test "taps add a letter, take one back, go back and start afresh" {
  tab = open_lamb()
  tap_each(tab, [20, 15, 16, 22, 22])
  expect reading(tab)[0] == "THR"
  tap_each(tab, [15])
  expect reading(tab)[0] == "TH"
  tap_each(tab, [35, 31, 30])
  expect reading(tab) == ["LAW", "A find of your own! It earns 3 coins. Press Cut to take it."]
  tab.click("Clear")
  expect tab.is_disabled("Clear") and tab.is_disabled("Cut")
}

// On lamb no. 15, BATTER is on the card, and tuft 31 is an S.
const batter = [25, 20, 15, 16, 21, 26]

test "a card word that's tapped out waits for Cut, so a longer word can be tapped through it" {
  tab = open_at("/?sheep=lamb-15")
  waiting: List<Text> = ["BATTER", "That's on the card! It earns 6 coins. Press Cut to take it."]
  tap_each(tab, batter)
  expect reading(tab) == waiting and counts(tab).fleece == 0
  tap_each(tab, [31])
  expect reading(tab) == ["BATTERS", "A find of your own! It earns 21 coins. Press Cut to take it."]
  tap_each(tab, [26])
  expect reading(tab) == waiting and counts(tab).fleece == 0
  tap_each(tab, [31])
  tab.click("Cut")
  expect counts(tab) == Counts { fleece: 7, scraps: 0, uncut: 33, patience: 9, price: 21 }
}

test "a drag that ends on a card word cuts it, even if taps began it" {
  tab = open_at("/?sheep=lamb-15")
  tapped = each(0, 3)
  tap_each(tab, batter[..tapped])
  drag(tab, batter[tapped..])
  expect reading(tab) == ["BATTER came away cleanly."]
  expect counts(tab) == Counts { fleece: 6, scraps: 0, uncut: 34, patience: 9, price: 6 }
}

test "a finger that wobbles toward the next tuft is still tapping, and cuts nothing" {
  set_time_limit(120s)
  tab = open_lamb()
  tab.resize(375, 667)
  for step in 1..thread.size {
    (tapped, next) = (pixel_of(tab, thread[step - 1]), pixel_of(tab, thread[step]))
    down = tapped.toward(next, 0.46)
    up = down.toward(next, 7.0 / down.distance_to(next))
    tab.finger_down(css("#sheep"), down.x, down.y)
    tab.finger_move(css("#sheep"), up.x, up.y)
    tab.finger_up()
    expect reading(tab)[0] == "THREAD".first_bytes(step) and counts(tab).fleece == 0
  }
}

test "a quick drag picks up the tufts that it passes over, but no bare skin" {
  tab = open_lamb()
  drag(tab, thread)
  hold(tab, [29, 25])
  expect reading(tab)[0] == "NRSH"
}

test "a second finger is ignored, and an interrupted touch cuts nothing" {
  tab = open_lamb()
  (start, stray) = (pixel_of(tab, 20), pixel_of(tab, 39))
  tab.finger_down(css("#sheep"), start.x, start.y)
  for tuft in thread[1..] {
    pixel = pixel_of(tab, tuft)
    tab.finger_move(css("#sheep"), pixel.x, pixel.y)
  }

  tab.finger_down(css("#sheep"), stray.x, stray.y, finger: 2)
  tab.finger_up(finger: 2)
  expect reading(tab)[0] == "THREAD"
  tab.cancel_touch()
  expect dyed(tab, :edge) == [15, 20, 25, 30, 35]
}

test "the page fits a small phone, and shows the fleece when it's spread" {
  tab = open_at("/?sheep=ram-1")
  tab.resize(320, 640)
  expect not tab.overflows_horizontally(css("html"))
  tab.click("Spread the fleece")
  expect tab.bounding_box(css("#judging")).y >= 0.0
  expect not tab.overflows_horizontally(css("html"))
}

test "the sheep stays where it is when a drag begins in a narrow window" {
  tab = open_lamb()
  tab.resize(900, 700)
  before = tab.bounding_box(css("#sheep"))
  hold(tab, [20])
  expect tab.bounding_box(css("#sheep")) == before
}

test "at any width, the sheep stays where it is whatever the page says" {
  set_time_limit(120s)
  tab = open_lamb()
  play(tab, [:enter("thread"), :enter("shawl")])
  for width in [320, 600, 896, 897, 940, 1000, 1060, 1120, 1121, 1180, 1264, 1265, 1280, 1600] {
    tab.resize(width, 700)
    before = tab.bounding_box(css("#sheep"))

    // These give messages of all lengths, with and without a word above them.
    for word in ["t", "wwwwwwww", "yarn", ""] {
      tab.press("escape")
      spell(tab, word)
      expect (width, tab.bounding_box(css("#sheep"))) == (width, before)
    }
  }
}

test "random clicks and keys never break the page" {
  set_time_limit(120s)
  open_lamb().run_random_steps(40)
}

test "at any width, the sheep stays where it is when the word about lost moves goes" {
  set_time_limit(120s)
  tab = open_lamb()

  // These spell sheath, rayon, midi and wad, and leave no word in view. The last is refused.
  moves: List<Move> = [
    :cut([27, 26, 22, 21, 20, 15]),
    :cut([28, 23, 24, 19, 18]),
    :cut([33, 38, 37, 32]),
    :cut([30, 31, 25]),
    :cut([]),
  ]

  save_elsewhere(tab, [Progress { tag: lamb(1), moves }])
  for width in [320, 897, 1121, 1265, 1280] {
    tab.resize(width, 700)
    tab.reload()

    // With a tap on wool that's out of reach, the message is as long as it gets.
    drag(tab, [1])
    expect reading(tab)[0]
      == "Some saved moves couldn't be replayed. That wool is out of reach. "
        + "No word can be cut from this side, so roll the sheep."

    before = tab.bounding_box(css("#sheep"))
    spell(tab, "t")
    expect (width, tab.bounding_box(css("#sheep"))) == (width, before)
  }
}

test "at any width, the sheep stays where it is through a find, a hint, a dead end and an undo" {
  set_time_limit(120s)
  tab = open_lamb()
  for width in [320, 897, 1264, 1265] {
    tab.resize(width, 700)

    // The last move is refused, which gives the longest way to offer an undo.
    moves = own_words_on_lamb_3 + [Move.cut([])]
    save_elsewhere(tab, [Progress { tag: lamb(3), moves }])
    tab.visit("/?sheep=lamb-3")
    drag(tab, [34], top_row: 7)
    expect reading(tab)[0]
      == "Some saved moves couldn't be replayed. That wool is out of reach. "
        + "No more words can be cut. Undo a word, or spread the fleece."

    before = tab.bounding_box(css("#sheep"))

    for button in ["Undo", "Undo", "Undo", "Hint"] {
      tab.click(button)
      expect (width, tab.bounding_box(css("#sheep"))) == (width, before)
    }

    tab.visit("/?sheep=lamb-1")
    spell(tab, "had")
    expect reading(tab)[1].contains("Careful")
    expect (width, tab.bounding_box(css("#sheep"))) == (width, before)
    expect not tab.overflows_horizontally(css("html"))
  }
}

test "at any width, the longest offer fits its place, and moves neither the sheep nor Cut" {
  set_time_limit(120s)
  tab = open_at("/?sheep=lamb-2819")
  play(tab, [:roll(:up), :roll(:down)])
  for width in [320, 360, 390, 417, 897, 1264, 1265, 1280] {
    tab.resize(width, 700)
    tab.press("escape")
    before = (tab.bounding_box(css("#sheep")), tab.bounding_box("Cut"))
    spell(tab, "leerier")
    expect reading(tab)[1]
      == "A find of your own! It earns 21 coins, and soothes Marzipan. "
        + "Careful: this would leave 5 scraps."

    expect (width, (tab.bounding_box(css("#sheep")), tab.bounding_box("Cut"))) == (width, before)
    (place, offer) = (tab.bounding_box(css(".reading")), tab.bounding_box(css(".reading p")))
    expect offer.y + offer.height <= place.y + place.height
    expect not tab.overflows_horizontally(css("html"))
  }
}

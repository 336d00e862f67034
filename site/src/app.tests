// The page as a whole: its layout, and whatever a player might do to it.
import test_tabs { css }
import ./playing {
  drag, hold, lamb, open_at, open_lamb, own_words_on_lamb_3, play, reading, save_elsewhere, spell,
}
import ./saves { Progress }
import ./shearing { Move }

with test_tabs

test "the page fits a small phone, and shows the fleece when it's spread" {
  tab = open_at("/?sheep=ram-1")
  tab.resize(320, 640)
  expect not tab.overflows_horizontally(css("html"))
  tab.click("Spread the fleece")
  expect tab.bounding_box(css("#judging")).y >= 0.0
  expect not tab.overflows_horizontally(css("html"))
}

test "the sheep stays where it is when a drag begins in a narrow window" {
  tab = open_lamb()
  tab.resize(900, 700)
  before = tab.bounding_box(css("#sheep"))
  hold(tab, [20])
  expect tab.bounding_box(css("#sheep")) == before
}

test "at any width, the sheep stays where it is whatever the page says" {
  set_time_limit(120s)
  tab = open_lamb()
  play(tab, [:enter("thread"), :enter("shawl")])
  for width in [320, 600, 896, 897, 940, 1000, 1060, 1120, 1121, 1180, 1264, 1265, 1280, 1600] {
    tab.resize(width, 700)
    before = tab.bounding_box(css("#sheep"))

    // These give messages of all lengths, with and without a word above them.
    for word in ["t", "wwwwwwww", "yarn", ""] {
      tab.press("escape")
      spell(tab, word)
      expect (width, tab.bounding_box(css("#sheep"))) == (width, before)
    }
  }
}

test "random clicks and keys never break the page" {
  set_time_limit(120s)
  open_lamb().run_random_steps(40)
}

test "at any width, the sheep stays where it is when the notice of lost moves goes" {
  set_time_limit(120s)
  tab = open_lamb()

  // These spell sheath, rayon, midi and wad, and leave no word in view. The last is refused.
  moves: List<Move> = [
    :cut([27, 26, 22, 21, 20, 15]),
    :cut([28, 23, 24, 19, 18]),
    :cut([33, 38, 37, 32]),
    :cut([30, 31, 25]),
    :cut([]),
  ]

  save_elsewhere(tab, [Progress { tag: lamb(1), moves }])
  for width in [320, 897, 1121, 1265, 1280] {
    tab.resize(width, 700)
    tab.reload()

    // With a tap on wool that's out of reach, the message is as long as it gets.
    drag(tab, [1])
    expect reading(tab)[0]
      == "Some saved moves couldn't be replayed. That wool is out of reach. "
        + "No word can be cut from this side, so roll the sheep."

    before = tab.bounding_box(css("#sheep"))
    spell(tab, "t")
    expect (width, tab.bounding_box(css("#sheep"))) == (width, before)
  }
}

test "at any width, the sheep stays where it is through a find, a hint, a dead end and an undo" {
  set_time_limit(120s)
  tab = open_lamb()
  for width in [320, 897, 1264, 1265] {
    tab.resize(width, 700)

    // The last move is refused, which gives the longest way to offer an undo.
    moves = own_words_on_lamb_3 + [Move.cut([])]
    save_elsewhere(tab, [Progress { tag: lamb(3), moves }])
    tab.visit("/?sheep=lamb-3")
    drag(tab, [34], top_row: 7)
    expect reading(tab)[0]
      == "Some saved moves couldn't be replayed. That wool is out of reach. "
        + "No more words can be cut. Undo a word, or spread the fleece."

    before = tab.bounding_box(css("#sheep"))

    for button in ["Undo", "Undo", "Undo", "Hint"] {
      tab.click(button)
      expect (width, tab.bounding_box(css("#sheep"))) == (width, before)
    }

    tab.visit("/?sheep=lamb-1")
    spell(tab, "had")
    expect reading(tab)[1].contains("Careful")
    expect (width, tab.bounding_box(css("#sheep"))) == (width, before)
    expect not tab.overflows_horizontally(css("html"))
  }
}

test "at any width, the longest offer fits its place, and moves neither the sheep nor Cut" {
  set_time_limit(120s)
  tab = open_at("/?sheep=lamb-2819")
  play(tab, [:roll(:up), :roll(:down)])
  for width in [320, 360, 390, 417, 897, 1264, 1265, 1280] {
    tab.resize(width, 700)
    tab.press("escape")
    before = (tab.bounding_box(css("#sheep")), tab.bounding_box("Cut"))
    spell(tab, "leerier")
    expect reading(tab)[1]
      == "A find of your own! It earns 21 coins, and soothes Marzipan. "
        + "Careful: this would leave 5 scraps."

    expect (width, (tab.bounding_box(css("#sheep")), tab.bounding_box("Cut"))) == (width, before)
    (place, offer) = (tab.bounding_box(css(".reading")), tab.bounding_box(css(".reading p")))
    expect offer.y + offer.height <= place.y + place.height
    expect not tab.overflows_horizontally(css("html"))
  }
}

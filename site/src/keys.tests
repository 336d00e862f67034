import test_tabs { BrowserTab, css }
import ./advice
import ./drawing/tufts { Dye }
import ./grid { Tuft }
import ./playing {
  Counts, counts, dyed, enter, lamb, open_at, open_lamb, play, reading, saved_moves, spell,
  tap_each, thread,
}
import ./sheep { Sheep }

with test_tabs

test "a typed word is traced, and Enter cuts it even if a button was just pressed" {
  tab = open_lamb()
  tab.click("Hint")
  spell(tab, "thread")
  expect dyed(tab, :on_card) == thread.sorted()
  tab.press("enter")
  expect reading(tab) == ["THREAD came away cleanly."]
  expect tab.texts(css("#rows li"))[..2]
    == ["bare, bare, blue T, N, O", "bare, bare, bare, blue A, Y"]
}

test "a letter that doesn't join on blocks the cut until it's taken back" {
  tab = open_lamb()
  tap_each(tab, [15, 21])
  spell(tab, "dq")
  tab.press("enter")
  expect reading(tab) == ["HADQ", "Those letters don't join up on this side of the sheep."]
  tab.press("backspace")
  expect reading(tab)
    == ["HAD", "A find of your own! It earns 3 coins. Careful: this would leave 1 scrap."]
  tab.press_in("Clear", "enter")
  expect counts(tab) is Counts { fleece: 0, scraps: 0, uncut: 40, .. } and tab.is_disabled("Clear")
}

test "a ninth letter is ignored" {
  tab = open_lamb()
  tab.click("Roll down")
  spell(tab, "threatens")
  expect reading(tab) == [
    "THREATEN",
    "A find of your own! It earns 28 coins, and soothes Clover. Press Cut to take it.",
  ]

  tab.click("Clear")
  expect tab.is_disabled("Clear")
}

// On lamb no. 3, TUBE can start at either of two Ts.
test "Backspace and Enter cut the tufts that were tapped, and not others with the same letters" {
  tab = open_at("/?sheep=lamb-3")
  start = each(21, 25)
  tap_each(tab, [start, 20, 15, 16, 22])
  tab.press("backspace")
  tab.press("enter")
  expect saved_moves(tab) == [:cut([start, 20, 15, 16])]
}

fn traced(tab: BrowserTab) -> List<Tuft> {
  [Dye.traced, Dye.word, Dye.on_card].flat_map(dye => dyed(tab, dye)).sorted()
}

test "no key moves a tuft that was tapped, in any word that has more than one route" {
  set_time_limit(120s)
  tab = open_at("/?sheep=lamb-3")
  unshorn = Sheep(lamb(3)).unshorn
  short = advice.cuttable(unshorn).filter(stroke => stroke.size <= 4)
  doubled = short.filter(stroke => {
    short.count(other => unshorn.spelling(other) == unshorn.spelling(stroke)) > 1
  })

  expect doubled.size >= 10
  for stroke in doubled {
    kept = stroke[..stroke.size - 1]
    tap_each(tab, stroke)
    tab.press("backspace")
    expect traced(tab) == kept.sorted()

    // No Q joins on. The last letter does, though perhaps at another tuft.
    tab.press("q")
    tab.press("backspace")
    spell(tab, unshorn.spelling(stroke[kept.size..]))
    now = traced(tab)
    expect now.size == stroke.size and kept.all(tuft => now.has(tuft))
    tab.press("escape")
  }
}

test "the keyboard alone can cut a word by its other route" {
  tab = open_at("/?sheep=lamb-3")
  spell(tab, "tube")
  tab.press("right")
  tab.press("enter")
  expect saved_moves(tab) == [:cut([21, 20, 15, 16])]
}

test "the keyboard reaches every stroke that the rules allow, and offers no others" {
  set_time_limit(120s)
  tab = open_at("/?sheep=lamb-3")
  unshorn = Sheep(lamb(3)).unshorn
  allowed = advice.cuttable(unshorn)
  for word in Set.of(allowed.map(stroke => unshorn.spelling(stroke))) {
    strokes = allowed.filter(stroke => unshorn.spelling(stroke) == word)
    var offered = List<List<Tuft>>()
    spell(tab, word)
    for _ in strokes {
      tab.press("right")
      offered.push(traced(tab))
    }

    expect offered.sorted() == strokes.map(stroke => stroke.sorted()).sorted()
    tab.press("escape")
  }
}

test "a held arrow rolls once, and no key does anything once the fleece is spread" {
  tab = open_lamb()
  tab.key_down("up")
  tab.key_repeat("up")
  tab.key_up("up")
  expect tab.texts(css("#rows li"))[4] == "blue P, L, T, H, E"
  tab.click("Spread the fleece")
  tab.press("down")
  spell(tab, "s")
  tab.click("Keep shearing")
  expect counts(tab).patience == 11 and tab.is_disabled("Clear")
}

test "Ctrl+Z and Cmd+Z undo once however long they're held, as does Enter on the button" {
  tab = open_lamb()
  play(tab, [:enter("thread"), :enter("shawl")])
  tab.focus("Undo")
  keys = each("ctrl z", "meta z", "enter").words().list()
  for name in keys { tab.key_down(name) }
  tab.key_repeat(keys[keys.size - 1])
  for name in reverse keys { tab.key_up(name) }
  expect counts(tab) == Counts { fleece: 6, scraps: 0, uncut: 34, patience: 11, price: 6 }
}

test "Ctrl+Z does nothing while the fleece is spread or a dialog is open" {
  tab = open_lamb()
  enter(tab, "thread")
  (open, close) = each(("Spread the fleece", "Keep shearing"), ("New sheep", "Close"))
  tab.click(open)
  tab.press("ctrl+z")
  tab.click(close)
  expect counts(tab) == Counts { fleece: 6, scraps: 0, uncut: 34, patience: 12, price: 6 }
}

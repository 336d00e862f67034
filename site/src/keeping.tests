import test_tabs { BrowserTab, css, wait }
import ./playing {
  Counts, Step, best_of, counts, drag, enter, lamb, open_lamb, play, reading, save_elsewhere, shawl,
  shorn, spell, summary, tells_of_lost_moves, thread, verdict_figures,
}

with test_tabs

test "cuts, rolls and hints outlast a reload, and a visit to another sheep" {
  tab = open_lamb()
  drag(tab, thread)
  tab.click("Roll up")
  tab.click("Hint")
  tab.visit("/")
  expect counts(tab) is Counts { fleece: 6, scraps: 0, uncut: 34, patience: 11, .. }

  tab.click("Spread the fleece")
  tab.click("Next sheep")
  tab.click("Today's ewe")
  tab.click("Roll up")
  tab.back()
  expect verdict_figures(tab) == "15% of the coat, in 1 word, with 1 hint."

  tab.click("Start over")
  tab.click("Discard the fleece")
  tab.reload()
  expect counts(tab) is Counts { fleece: 0, scraps: 0, uncut: 40, .. }
}

// Each kind of step comes both with a hint standing and without one.
const long_game: List<Step> = [
  :click("Spread the fleece"), :click("Keep shearing"), :click("Hint"), :click("Hint"),
  :click("Spread the fleece"), :click("Keep shearing"), :enter("had"), :enter("shawl"),
  :click("Hint"), :roll(:up), :roll(:down), :click("Hint"), :click("Undo"),
  :click("Undo"), :enter("had"), :enter("shawl"),
]

test "after every step, a second tab shows the same page, and so does a reload" {
  set_time_limit(120s)
  (tab, other) = (open_lamb(), open_lamb())
  for step in long_game {
    play(tab, [step])

    // This drops the news of the last move, which isn't meant to be kept.
    tab.press("escape")
    expect other.screen() == tab.screen()
    other.reload()
    expect other.screen() == tab.screen()
  }

  expect counts(tab) is Counts { fleece: 8, scraps: 1, uncut: 31, .. }
}

test "a look at a finished sheep doesn't stop the next visit going on with a half-shorn one" {
  tab = open_lamb()
  save_elsewhere(tab, [Progress { tag: lamb(77), moves: [:roll(:up)] }, shorn(lamb(1))])
  wait(2s)
  tab.visit("/")
  expect tab.address() == "/?sheep=lamb-77"
}

test "looking at a sheep changes no save, whatever state it's in" {
  set_time_limit(120s)
  tab = open_lamb()
  half_shorn = Progress { tag: lamb(1), moves: [:cut(thread)], hints_taken: 1 }
  looked_at = each(
    Progress { tag: lamb(1) },
    half_shorn,
    Progress { ..half_shorn, is_spread: true },
    shorn(lamb(1)),
    shorn(lamb(2)),
  )

  save_elsewhere(tab, [shorn(lamb(77)), looked_at])
  saved = tab.stored(:local, "saves")
  wait(3s)
  tab.reload()
  wait(3s)
  expect tab.stored(:local, "saves") == saved
}

test "a bare sheep's fleece is spread, even if the sheep before it was bare too" {
  tab = open_lamb()
  save_elsewhere(tab, [shorn(lamb(1))])
  wait(2s)
  save_elsewhere(tab, [shorn(lamb(1)), Progress { ..shorn(lamb(60)), is_spread: false }])
  tab.click("Next sheep")
  tab.click("Today's lamb")
  wait(2s)
  expect tab.texts(css(".verdict h2")) == ["One whole fleece!"]
}

test "two tabs on one sheep build on each other's cuts" {
  (first, second) = (open_lamb(), open_lamb())
  drag(first, thread)
  drag(second, shawl)
  expect counts(first) is Counts { fleece: 11, scraps: 0, uncut: 29, .. }
  expect counts(second) is Counts { fleece: 11, scraps: 0, uncut: 29, .. }
}

test "a sheep keeps its cuts on the screen while another tab plays thirty others" {
  tab = open_lamb()
  drag(tab, thread)
  save_elsewhere(tab, List.filled_by(30, index => Progress { tag: lamb(index + 2) }))
  expect counts(tab) is Counts { fleece: 6, scraps: 0, uncut: 34, .. }
}

test "the game on the screen gives way only to a playable save of the same sheep" {
  set_time_limit(120s)
  tab = open_lamb()
  drag(tab, thread)
  saved = tab.stored(:local, "saves") else ""
  (from, to) = each(
    (`"number":1`, `"number":2`),
    (`"lamb"`, `"ewe"`),
    (`"lamb"`, `"goat"`),
    ("20,15", "15,20"),
    (`[{"cut"`, `[{"roll":"up"},{"cut":[]},{"cut"`),
    ("recent", "latest"),
  )

  tab.store(:local, "saves", saved.replace(from, to))
  expect counts(tab) is Counts { fleece: 6, scraps: 0, uncut: 34, .. }
  expect not tells_of_lost_moves(tab)

  // The next move saves all of it again.
  drag(tab, shawl)
  tab.reload()
  expect counts(tab) is Counts { fleece: 11, scraps: 0, uncut: 29, .. }

  save_elsewhere(tab, [Progress { tag: lamb(1) }])
  expect counts(tab) is Counts { fleece: 0, scraps: 0, uncut: 40, .. }
}

test "two tabs follow each other's undos, and share a best price" {
  set_time_limit(120s)
  (first, second) = (open_lamb(), open_lamb())
  play(first, [:enter("thread"), :enter("shawl")])
  first.click("Spread the fleece")
  expect summary(first).contains("It fetched 11 coins.")
  first.click("Keep shearing")
  first.click("Undo")
  expect counts(second) == Counts { fleece: 6, scraps: 0, uncut: 34, patience: 11, price: 6 }

  second.click("Spread the fleece")
  expect summary(second).contains("It fetched 6 coins.")
  expect best_of(first) == 11 and best_of(second) == 11
}

test "an open tab saves its best price again if the save has lost it" {
  tab = open_lamb()
  enter(tab, "thread")
  play(tab, [:click("Spread the fleece"), :click("Keep shearing")])
  save_elsewhere(tab, [Progress { tag: lamb(each(1, 2)), moves: [:roll(:up)] }])
  tab.click("Hint")
  tab.reload()
  tab.click("Spread the fleece")
  expect best_of(tab) == 6
}

test "a best price from another tab is counted without dropping the word in hand" {
  tab = open_lamb()
  spell(tab, "thr")
  save_elsewhere(tab, [Progress { tag: lamb(1), best_price: 40, is_priced: true }])
  expect reading(tab)[0] == "THR"
  tab.click("Spread the fleece")
  expect best_of(tab) == 40
}

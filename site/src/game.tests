import json
import test_tabs { BrowserTab, css, wait }
import ./playing {
  Counts, Step, best_of, counts, drag, enter, lamb, open_lamb, open_with, reading, save_elsewhere,
  shawl, summary, thread, verdict_figures,
}

with test_tabs

test "cuts, rolls and hints outlast a reload, and a visit to another sheep" {
  tab = open_lamb()
  drag(tab, thread)
  tab.click("Roll up")
  tab.click("Hint")
  tab.visit("/")
  expect counts(tab) is Counts { fleece: 6, scraps: 0, uncut: 34, patience: 11, .. }

  tab.click("Spread the fleece")
  tab.click("Next sheep")
  tab.click("Today's ewe")
  tab.click("Roll up")
  tab.back()
  expect verdict_figures(tab) == "15% of the coat, in 1 word, with 1 hint."

  tab.click("Start over")
  tab.click("Discard the fleece")
  tab.reload()
  expect counts(tab) is Counts { fleece: 0, scraps: 0, uncut: 40, .. }
}

// Each kind of step comes both with a hint standing and without one.
const long_game: List<Step> = [
  :click("Spread the fleece"), :click("Keep shearing"), :click("Hint"), :click("Hint"),
  :click("Spread the fleece"), :click("Keep shearing"), :enter("had"), :enter("shawl"),
  :click("Hint"), :roll(:up), :roll(:down), :click("Hint"), :click("Undo"),
  :click("Undo"), :enter("had"), :enter("shawl"),
]

test "after every step, a second tab shows the same page, and so does a reload" {
  set_time_limit(120s)
  (tab, other) = (open_lamb(), open_lamb())
  for step in long_game {
    playing.play(tab, [step])

    // This drops the news of the last move, which isn't meant to be kept.
    tab.press("escape")
    expect other.screen() == tab.screen()
    other.reload()
    expect other.screen() == tab.screen()
  }

  expect counts(tab) is Counts { fleece: 8, scraps: 1, uncut: 31, .. }
}

fn shorn(tag: Tag) -> Progress { Progress { tag, moves: Sheep(tag).pattern, is_spread: true } }

test "a look at a finished sheep doesn't stop the next visit going on with a half-shorn one" {
  tab = open_lamb()
  save_elsewhere(tab, [Progress { tag: lamb(77), moves: [:roll(:up)] }, shorn(lamb(1))])
  wait(2s)
  tab.visit("/")
  expect tab.address() == "/?sheep=lamb-77"
}

test "looking at a sheep changes no save, whatever state it's in" {
  set_time_limit(120s)
  tab = open_lamb()
  half_shorn = Progress { tag: lamb(1), moves: [:cut(thread)], hints_taken: 1 }
  looked_at = each(
    Progress { tag: lamb(1) },
    half_shorn,
    Progress { ..half_shorn, is_spread: true },
    shorn(lamb(1)),
    shorn(lamb(2)),
  )

  save_elsewhere(tab, [shorn(lamb(77)), looked_at])
  saved = tab.stored(:local, "saves")
  wait(3s)
  tab.reload()
  wait(3s)
  expect tab.stored(:local, "saves") == saved
}

test "a bare sheep's fleece is spread, even if the sheep before it was bare too" {
  tab = open_lamb()
  save_elsewhere(tab, [shorn(lamb(1))])
  wait(2s)
  save_elsewhere(tab, [shorn(lamb(1)), Progress { ..shorn(lamb(60)), is_spread: false }])
  tab.click("Next sheep")
  tab.click("Today's lamb")
  wait(2s)
  expect tab.texts(css(".verdict h2")) == ["One whole fleece!"]
}

test "two tabs on one sheep build on each other's cuts" {
  (first, second) = (open_lamb(), open_lamb())
  drag(first, thread)
  drag(second, shawl)
  expect counts(first) is Counts { fleece: 11, scraps: 0, uncut: 29, .. }
  expect counts(second) is Counts { fleece: 11, scraps: 0, uncut: 29, .. }
}

test "a sheep keeps its cuts on the screen while another tab plays thirty others" {
  tab = open_lamb()
  drag(tab, thread)
  save_elsewhere(tab, List.filled_by(30, index => Progress { tag: lamb(index + 2) }))
  expect counts(tab) is Counts { fleece: 6, scraps: 0, uncut: 34, .. }
}

test "the game on the screen gives way only to a playable save of the same sheep" {
  set_time_limit(120s)
  tab = open_lamb()
  drag(tab, thread)
  saved = tab.stored(:local, "saves") else ""
  (from, to) = each(
    (`"number":1`, `"number":2`),
    (`"lamb"`, `"ewe"`),
    (`"lamb"`, `"goat"`),
    ("20,15", "15,20"),
    (`[{"cut"`, `[{"roll":"up"},{"cut":[]},{"cut"`),
    ("recent", "latest"),
  )

  tab.store(:local, "saves", saved.replace(from, to))
  expect counts(tab) is Counts { fleece: 6, scraps: 0, uncut: 34, .. }
  expect not tells_of_lost_moves(tab)

  // The next move saves all of it again.
  drag(tab, shawl)
  tab.reload()
  expect counts(tab) is Counts { fleece: 11, scraps: 0, uncut: 29, .. }

  save_elsewhere(tab, [Progress { tag: lamb(1) }])
  expect counts(tab) is Counts { fleece: 0, scraps: 0, uncut: 40, .. }
}

test "a save whose first move is refused, or that isn't JSON, gives an unshorn sheep" {
  tab = open_lamb()
  drag(tab, thread)
  tab.click("Spread the fleece")
  saved = tab.stored(:local, "saves") else ""
  tab.store(:local, "saves", saved.replace("20,15", each("15,15", "-7,900", "oops")))
  tab.reload()
  expect counts(tab) is Counts { fleece: 0, scraps: 0, uncut: 40, .. } and tab.is_visible("Roll up")
}

// This is written out as the first release saved it. HAD isn't on the card, and leaves a scrap.
const old_save = """
  \{"recent":[\{"tag":\{"breed":"lamb","number":1},"moves":[\{"cut":[15,21,25]},\{"roll":"up"}],
  "hints_taken":2,"is_spread":false},\{"tag":\{"breed":"ram","number":1},
  "moves":[\{"cut":[72,80,88,81,73]},\{"roll":"down"}],"hints_taken":0,"is_spread":true}]}
  """

test "a save from the first release gives the same wool, view and patience" {
  tab = open_with(old_save, "/")
  expect counts(tab) is Counts { fleece: 3, scraps: 1, uncut: 36, patience: 11, .. }
  expect tab.texts(css("#rows li"))[0] == "bare, bare, blue E, A, Y"
  tab.click("Spread the fleece")
  expect verdict_figures(tab) == "7% of the coat, in 1 word, with 2 hints."

  tab.visit("/?sheep=ram-1")
  expect verdict_figures(tab) == "5% of the coat, in 1 word, with no hints."
  expect tab.name_of(css("#judging")) == "A fleece of grape"
}

const lost_moves = "Some saved moves couldn't be replayed."

fn tells_of_lost_moves(tab: BrowserTab) -> Bool { reading(tab)[0].starts_with(lost_moves) }

// Its words are STUMP and BOOB, which was in the list when this was saved.
const save_with_dropped_word = """
  \{"recent":[\{"tag":\{"breed":"lamb","number":8},"moves":[\{"cut":[21,16,15,20,25]},
  \{"cut":[36,31,26,32]},\{"roll":"up"}],"hints_taken":2,"has_hint":false,"is_spread":true}]}
  """

test "a save with a word that has left the list keeps the moves before it" {
  tab = open_with(save_with_dropped_word, "/?sheep=lamb-8")
  expect counts(tab) is Counts { fleece: 5, scraps: 0, uncut: 35, patience: 9, .. }
  expect tells_of_lost_moves(tab)
  expect tab.stored(:local, "saves") == save_with_dropped_word
  tab.click("Spread the fleece")
  expect verdict_figures(tab) == "12% of the coat, in 1 word, with 2 hints."
}

// Its one word is SMUT, which was in the list when this was saved.
const spread_with_dropped_word = """
  \{"recent":[\{"tag":\{"breed":"lamb","number":8},"moves":[\{"cut":[21,20,15,16]}],
  "hints_taken":0,"has_hint":false,"is_spread":true,"best_price":6,"is_priced":true}]}
  """

test "a fleece whose word has left the list opens unspread, and keeps its best price" {
  tab = open_with(spread_with_dropped_word, "/?sheep=lamb-8")
  expect tab.is_visible("Spread the fleece")
  expect counts(tab) is Counts { fleece: 0, scraps: 0, uncut: 40, .. }
  expect tells_of_lost_moves(tab)
  tab.click("Spread the fleece")
  expect summary(tab).contains("It fetched 0 coins.") and best_of(tab) == 6
}

test "play goes on from the last move that could be replayed" {
  moves: List<Move> = [:cut(thread), :cut(shawl), :roll(:up), :cut([0, 1, 2]), :roll(:up)]
  tab = open_with(json.encode(Saves { recent: [Progress { tag: lamb(1), moves }] }), "/")
  expect counts(tab) is Counts { fleece: 11, scraps: 0, uncut: 29, patience: 11, .. }
  enter(tab, "plaid")
  tab.reload()
  expect counts(tab) is Counts { fleece: 16, scraps: 0, uncut: 24, patience: 11, .. }
  expect not tells_of_lost_moves(tab)
}

test "wherever a save's refused move is, it opens as just the moves before that" {
  set_time_limit(120s)
  (tab, clover) = (open_lamb(), Sheep(lamb(1)))
  refused: List<Move> = [:cut([]), :cut([20, 15, 16]), :cut([-7, 900, 3]), :cut([15, 15, 16])]
  for kept in 0..=clover.pattern.size {
    var moves = copy clover.pattern
    moves.insert(kept, refused[kept % refused.size])
    flawed = Progress { tag: lamb(1), moves, hints_taken: 3, has_hint: true, is_spread: true }
    save_elsewhere(tab, [flawed])
    saved = tab.stored(:local, "saves")
    tab.reload()
    wait(2s)

    expected = clover.unshorn.after(moves[..kept]) else panic("the card's moves are allowed")
    (fleece, uncut) = (expected.coat.count(:fleece), expected.coat.count(:uncut))
    shown = counts(tab)
    expect shown == Counts { ..shown, fleece, scraps: 0, uncut, patience: expected.patience }

    // What follows is the usual advice, and not a hint.
    advised = wording.nudge(clover, expected) else ""
    expect reading(tab) == ["{lost_moves} {advised}".trim()]
    expect tab.stored(:local, "saves") == saved
  }
}

test "the word about lost moves stays until a trace or a move" {
  set_time_limit(120s)
  tab = open_with(save_with_dropped_word, "/?sheep=lamb-8")
  tab.press("escape")
  tab.press("backspace")
  drag(tab, [1])
  playing.play(tab, [:click("Hint"), :click("Spread the fleece"), :click("Keep shearing")])
  expect tells_of_lost_moves(tab)

  match each("typing", "tapping", "rolling", "leaving") {
    "typing" => playing.spell(tab, "q")
    "tapping" => drag(tab, [39])
    "rolling" => tab.click("Roll up")
    else => playing.play(tab, [:click("New sheep"), :click("Today's ewe")])
  }

  tab.press("escape")
  expect not tells_of_lost_moves(tab)
}

const save_with_goat = """
  \{"recent":[\{"tag":\{"breed":"goat","number":1},"moves":[\{"roll":"up"}]},
  \{"tag":\{"breed":"lamb","number":1},"moves":[\{"cut":[20,15,16,22,21,25]},
  \{"cut":[27,26,31,30,35]}]},\{"tag":\{"breed":"lamb","number":8},
  "moves":[\{"cut":[21,16,15,20,25]}]}]}
  """

test "an entry that can't be read doesn't lose the other sheep" {
  tab = open_with(save_with_goat, "/")
  expect tab.address() == "/?sheep=lamb-1" and counts(tab).fleece == 11
  expect tab.stored(:local, "saves") == save_with_goat and not tells_of_lost_moves(tab)
  tab.click("Roll up")
  tab.visit("/?sheep=lamb-8")
  expect counts(tab).fleece == 5
}

// Each of these is JSON, but none is a sheep's progress.
const unreadable_entries: List<Text> = [
  "null",
  `"lamb-2"`,
  "{"[".repeat(200)}{"]".repeat(200)}",
  `{"moves":[]}`,
  `{"tag":{"breed":"lamb","number":0}}`,
  `{"tag":{"breed":"lamb","number":2},"moves":[{"roll":"sideways"}]}`,
  `{"tag":{"breed":"lamb","number":2},"moves":[{"cut":[1e400]}]}`,
  `{"tag":{"breed":"lamb","number":2},"hints_taken":-1}`,
  `{"tag":{"breed":"lamb","number":2},"is_spread":"yes"}`,
  `{"tag":{"breed":"lamb","number":2},"moves":[],"moves":[]}`,
]

test "whatever is wrong with an entry, and wherever it is, the others are kept in order" {
  set_time_limit(120s)
  tab = open_lamb()
  played = Progress { tag: lamb(1), moves: [:cut(thread)], hints_taken: 2 }
  others = [shorn(lamb(77)), Progress { tag: lamb(8), moves: [:cut([])], has_hint: true }]
  for index, flawed in unreadable_entries {
    var entries = [others[0], played, others[1]].map(progress => json.encode(progress))
    entries.insert(index % 4, flawed)
    tab.store(:local, "saves", "\{\"recent\":[{entries.join(",")}]}")
    tab.reload()
    tab.click("Roll up")

    rolled = Progress { ..played, moves: [:cut(thread), :roll(:up)] }
    expect tab.stored(:local, "saves") == json.encode(Saves { recent: [rolled] + others })
  }
}

test "two tabs follow each other's undos, and share a best price" {
  set_time_limit(120s)
  (first, second) = (open_lamb(), open_lamb())
  playing.play(first, [:enter("thread"), :enter("shawl")])
  first.click("Spread the fleece")
  expect summary(first).contains("It fetched 11 coins.")
  first.click("Keep shearing")
  first.click("Undo")
  expect counts(second) == Counts { fleece: 6, scraps: 0, uncut: 34, patience: 11, price: 6 }

  second.click("Spread the fleece")
  expect summary(second).contains("It fetched 6 coins.")
  expect best_of(first) == 11 and best_of(second) == 11
}

test "only spreading sets a best price, and each sheep has its own" {
  tab = open_lamb()
  enter(tab, "thread")
  tab.click("Undo")
  tab.click("Spread the fleece")
  expect best_of(tab) == 0
  tab.click("Keep shearing")
  enter(tab, "thread")
  tab.click("Spread the fleece")
  expect best_of(tab) == 6

  playing.play(tab, [:click("Next sheep"), :click("Today's ewe"), :click("Spread the fleece")])
  expect best_of(tab) == 0
  tab.back()
  expect best_of(tab) == 6
}

test "an older save that opens spread counts at its price, whatever is done next" {
  set_time_limit(120s)
  older = """
    \{"recent":[\{"tag":\{"breed":"lamb","number":1},"moves":[\{"cut":[20,15,16,22,21,25]}],
    "hints_taken":1,"is_spread":true}]}
    """

  tab = open_with(older, "/?sheep=lamb-1")
  expect best_of(tab) == 3 and tab.stored(:local, "saves") == older
  (first, second) =
    each(("Keep shearing", "Hint"), ("Keep shearing", "Undo"), ("Start over", "Discard the fleece"))

  playing.play(tab, [:click(first), :click(second)])
  tab.reload()
  tab.click("Spread the fleece")
  expect summary(tab).contains("It fetched 0 coins.") and best_of(tab) == 3
}

test "a best price outlasts lost moves, whether the tab opens them or keeps its own game" {
  tab = open_lamb()
  enter(tab, "thread")
  save_elsewhere(tab, [Progress { tag: lamb(1), moves: [:cut([])], best_price: 40 }])
  if each(true, false) { tab.reload() }
  tab.click("Spread the fleece")
  expect best_of(tab) == 40
  tab.reload()
  expect best_of(tab) == 40
}

test "an open tab saves its best price again if the save has lost it" {
  tab = open_lamb()
  enter(tab, "thread")
  playing.play(tab, [:click("Spread the fleece"), :click("Keep shearing")])
  save_elsewhere(tab, [Progress { tag: lamb(each(1, 2)), moves: [:roll(:up)] }])
  tab.click("Hint")
  tab.reload()
  tab.click("Spread the fleece")
  expect best_of(tab) == 6
}

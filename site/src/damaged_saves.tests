// Saves that can't be read, or can't be replayed in full.
import json
import test_tabs { wait }
import ./advice
import ./playing {
  Counts, best_of, counts, drag, enter, lamb, lost_moves, open_lamb, open_with, play, reading,
  save_elsewhere, shawl, shorn, spell, summary, tells_of_lost_moves, thread, verdict_figures,
}
import ./saves { Progress, Saves }
import ./shearing { Move }
import ./sheep { Sheep }
import ./wording

with test_tabs

test "a save whose first move is refused, or that isn't JSON, gives an unshorn sheep" {
  tab = open_lamb()
  drag(tab, thread)
  tab.click("Spread the fleece")
  saved = tab.stored(:local, "saves") else ""
  tab.store(:local, "saves", saved.replace("20,15", each("15,15", "-7,900", "oops")))
  tab.reload()
  expect counts(tab) is Counts { fleece: 0, scraps: 0, uncut: 40, .. } and tab.is_visible("Roll up")
}

// Its words are STUMP and BOOB, which was in the list when this was saved.
const save_with_dropped_word = """
  \{"recent":[\{"tag":\{"breed":"lamb","number":8},"moves":[\{"cut":[21,16,15,20,25]},
  \{"cut":[36,31,26,32]},\{"roll":"up"}],"hints_taken":2,"has_hint":false,"is_spread":true}]}
  """

test "a save with a word that has left the list keeps the moves before it" {
  tab = open_with(save_with_dropped_word, "/?sheep=lamb-8")
  expect counts(tab) is Counts { fleece: 5, scraps: 0, uncut: 35, patience: 9, .. }
  expect tells_of_lost_moves(tab)
  expect tab.stored(:local, "saves") == save_with_dropped_word
  tab.click("Spread the fleece")
  expect verdict_figures(tab) == "12% of the coat, in 1 word, with 2 hints."
}

// Its one word is SMUT, which was in the list when this was saved.
const spread_with_dropped_word = """
  \{"recent":[\{"tag":\{"breed":"lamb","number":8},"moves":[\{"cut":[21,20,15,16]}],
  "hints_taken":0,"has_hint":false,"is_spread":true,"best_price":6,"is_priced":true}]}
  """

test "a fleece whose word has left the list opens unspread, and keeps its best price" {
  tab = open_with(spread_with_dropped_word, "/?sheep=lamb-8")
  expect tab.is_visible("Spread the fleece")
  expect counts(tab) is Counts { fleece: 0, scraps: 0, uncut: 40, .. }
  expect tells_of_lost_moves(tab)
  tab.click("Spread the fleece")
  expect summary(tab).contains("It fetched 0 coins.") and best_of(tab) == 6
}

test "play goes on from the last move that could be replayed" {
  moves: List<Move> = [:cut(thread), :cut(shawl), :roll(:up), :cut([0, 1, 2]), :roll(:up)]
  tab = open_with(json.encode(Saves { recent: [Progress { tag: lamb(1), moves }] }), "/")
  expect counts(tab) is Counts { fleece: 11, scraps: 0, uncut: 29, patience: 11, .. }
  enter(tab, "plaid")
  tab.reload()
  expect counts(tab) is Counts { fleece: 16, scraps: 0, uncut: 24, patience: 11, .. }
  expect not tells_of_lost_moves(tab)
}

test "wherever a save's refused move is, it opens as just the moves before that" {
  set_time_limit(120s)
  (tab, clover) = (open_lamb(), Sheep(lamb(1)))
  refused: List<Move> = [:cut([]), :cut([20, 15, 16]), :cut([-7, 900, 3]), :cut([15, 15, 16])]
  for kept in 0..=clover.pattern.size {
    var moves = copy clover.pattern
    moves.insert(kept, refused[kept % refused.size])
    flawed = Progress { tag: lamb(1), moves, hints_taken: 3, has_hint: true, is_spread: true }
    save_elsewhere(tab, [flawed])
    saved = tab.stored(:local, "saves")
    tab.reload()
    wait(2s)

    expected = clover.unshorn.after(moves[..kept]) else panic("the card's moves are allowed")
    (fleece, uncut) = (expected.coat.count(:fleece), expected.coat.count(:uncut))
    shown = counts(tab)
    expect shown == Counts { ..shown, fleece, scraps: 0, uncut, patience: expected.patience }

    // What follows is the usual advice, and not a hint.
    advised = wording.nudge(advice.unasked(clover, expected)) else ""
    expect reading(tab) == ["{lost_moves} {advised}".trim()]
    expect tab.stored(:local, "saves") == saved
  }
}

test "the notice of lost moves stays until a trace or a move" {
  set_time_limit(120s)
  tab = open_with(save_with_dropped_word, "/?sheep=lamb-8")
  tab.press("escape")
  tab.press("backspace")
  drag(tab, [1])
  play(tab, [:click("Hint"), :click("Spread the fleece"), :click("Keep shearing")])
  expect tells_of_lost_moves(tab)

  match each("typing", "tapping", "rolling", "leaving") {
    "typing" => spell(tab, "q")
    "tapping" => drag(tab, [39])
    "rolling" => tab.click("Roll up")
    else => play(tab, [:click("New sheep"), :click("Today's ewe")])
  }

  tab.press("escape")
  expect not tells_of_lost_moves(tab)
}

test "a best price outlasts lost moves, whether the tab opens them or keeps its own game" {
  tab = open_lamb()
  enter(tab, "thread")
  save_elsewhere(tab, [Progress { tag: lamb(1), moves: [:cut([])], best_price: 40 }])
  if each(true, false) { tab.reload() }
  tab.click("Spread the fleece")
  expect best_of(tab) == 40
  tab.reload()
  expect best_of(tab) == 40
}

const save_with_goat = """
  \{"recent":[\{"tag":\{"breed":"goat","number":1},"moves":[\{"roll":"up"}]},
  \{"tag":\{"breed":"lamb","number":1},"moves":[\{"cut":[20,15,16,22,21,25]},
  \{"cut":[27,26,31,30,35]}]},\{"tag":\{"breed":"lamb","number":8},
  "moves":[\{"cut":[21,16,15,20,25]}]}]}
  """

test "an entry that can't be read doesn't lose the other sheep" {
  tab = open_with(save_with_goat, "/")
  expect tab.address() == "/?sheep=lamb-1" and counts(tab).fleece == 11
  expect tab.stored(:local, "saves") == save_with_goat and not tells_of_lost_moves(tab)
  tab.click("Roll up")
  tab.visit("/?sheep=lamb-8")
  expect counts(tab).fleece == 5
}

// Each of these is JSON, but none is a sheep's progress.
const unreadable_entries: List<Text> = [
  "null",
  `"lamb-2"`,
  "{"[".repeat(200)}{"]".repeat(200)}",
  `{"moves":[]}`,
  `{"tag":{"breed":"lamb","number":0}}`,
  `{"tag":{"breed":"lamb","number":2},"moves":[{"roll":"sideways"}]}`,
  `{"tag":{"breed":"lamb","number":2},"moves":[{"cut":[1e400]}]}`,
  `{"tag":{"breed":"lamb","number":2},"hints_taken":-1}`,
  `{"tag":{"breed":"lamb","number":2},"is_spread":"yes"}`,
  `{"tag":{"breed":"lamb","number":2},"moves":[],"moves":[]}`,
]

test "whatever is wrong with an entry, and wherever it is, the others are kept in order" {
  set_time_limit(120s)
  tab = open_lamb()
  played = Progress { tag: lamb(1), moves: [:cut(thread)], hints_taken: 2 }
  others = [shorn(lamb(77)), Progress { tag: lamb(8), moves: [:cut([])], has_hint: true }]
  for index, flawed in unreadable_entries {
    var entries = [others[0], played, others[1]].map(progress => json.encode(progress))
    entries.insert(index % 4, flawed)
    tab.store(:local, "saves", "\{\"recent\":[{entries.join(",")}]}")
    tab.reload()
    tab.click("Roll up")

    rolled = Progress { ..played, moves: [:cut(thread), :roll(:up)] }
    expect tab.stored(:local, "saves") == json.encode(Saves { recent: [rolled] + others })
  }
}

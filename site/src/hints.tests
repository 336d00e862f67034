// What a hint says, when it's free, and how long it stays counted.
import random
import test_tabs { BrowserTab, css, wait }
import ./advice
import ./playing {
  Step, bill, counts, drag, dyed, enter, lamb, open_at, open_lamb, open_with, own_words_on_lamb_3,
  play, reading, save_elsewhere, saved_hints, saves_in, shawl, steps_for, summary, thread,
  verdict_figures, way_named, whole_card,
}
import ./saves { Progress }
import ./shearing { Move }
import ./sheep { Sheep }
import ./tag { Breed, Tag }

with test_tabs

test "a hint names the next word and marks where it starts, until the next move" {
  tab = open_lamb()
  drag(tab, thread)
  tab.click("Hint")
  expect reading(tab) == ["Look for SHAWL, from the orange tuft."]
  expect dyed(tab, :hinted) == [27]
  drag(tab, shawl)
  tab.click("Hint")
  expect reading(tab) == ["Try rolling up."]
}

fn hint_cost(tab: BrowserTab) -> Text { tab.texts(css("#hint-cost"))[0] }

test "a hint that repeats the page's way to roll is free, and the next one isn't" {
  tab = open_lamb()
  play(tab, [:enter("thread"), :enter("shawl")])
  expect hint_cost(tab) == "Free"
  tab.click("Hint")
  expect reading(tab) == ["Try rolling up."] and counts(tab).price == 11
  tab.reload()
  expect reading(tab) == ["Try rolling up."] and counts(tab).price == 11
  expect hint_cost(tab) == "Free"

  tab.click("Roll up")
  expect hint_cost(tab) == "−3 coins"
  tab.click("Hint")
  expect reading(tab) == ["Look for PLAID, from the orange tuft."] and counts(tab).price == 8
  tab.click("Spread the fleece")
  expect verdict_figures(tab) == "27% of the coat, in 2 words, with 1 hint."
}

test "the way to roll a ewe is free, and the way to roll a ram is paid for" {
  (sheep, is_named, cost, hints) =
    each(("ewe-1", true, "Free", "no hints"), ("ram-2", false, "−3 coins", "1 hint"))

  tab = open_at("/?sheep={sheep}")
  tab.click("Roll up")
  expect (reading(tab) == ["Roll down for the next word on the card."]) == is_named
  expect hint_cost(tab) == cost
  tab.click("Hint")
  expect reading(tab) == ["Try rolling down."]
  tab.click("Spread the fleece")
  expect verdict_figures(tab) == "0% of the coat, in 0 words, with {hints}."
}

test "wherever a game has got to, a hint is free just when the page has named the way to roll" {
  set_time_limit(120s)
  breed = each(Breed.all)
  var rng = random.new(Int(breed)), free = 0
  sheep = Sheep(Tag { breed, number: rng.between(1, 9999) })
  tab = open_at("/?sheep={sheep.tag.code()}")
  var shearing = copy sheep.unshorn
  for _ in 0..16 {
    cuts = advice.cuttable(shearing).map(stroke => Move.cut(stroke))
    moves = if rng.below(3) == 0 { cuts } else { [Move.roll(:up), Move.roll(:down), Move.undo] }
    if not shearing.play(rng.choice(moves) else continue) { continue }

    hints_taken = saved_hints(tab)
    save_elsewhere(tab, [Progress { tag: sheep.tag, moves: shearing.moves, hints_taken }])
    named = way_named(tab)
    expect hint_cost(tab) == if named is none { "−3 coins" } else { "Free" }
    tab.click("Hint")
    if named is some(way) {
      free += 1
      expect reading(tab) == ["Try rolling {way.name}."] and saved_hints(tab) == hints_taken
    } else if advice.can_cut_more(shearing) {
      expect saved_hints(tab) == hints_taken + 1
    }
  }

  expect (free > 0) == (breed != :ram) and saved_hints(tab) > 0
}

test "off the card, a hint is paid for, and with nothing left to cut, none is given or charged" {
  set_time_limit(120s)
  tab = open_at("/?sheep=lamb-3")
  steps = steps_for(own_words_on_lamb_3)
  play(tab, steps[..3])
  expect reading(tab)[0].ends_with("No word can be cut from this side, so roll the sheep.")
  expect counts(tab).price == 52 and hint_cost(tab) == "−3 coins"
  tab.click("Hint")
  expect reading(tab) == ["Try rolling up."] and counts(tab).price == 49

  play(tab, steps[3..9])
  tab.click("Hint")
  expect reading(tab) == ["Look for FULCRUM, from the orange tuft."] and counts(tab).price == 64
  play(tab, steps[9..])
  expect counts(tab).price == 94

  tab.click("Hint")
  expect reading(tab) == ["No more words can be cut. Undo a word, or spread the fleece."]
  expect counts(tab).price == 94
  tab.click("Spread the fleece")
  expect summary(tab)
    == "90% of the coat, in 6 words, with 2 hints. It fetched 94 coins. Par is 56."
}

test "no button moves when a hint becomes free" {
  tab = open_lamb()
  tab.resize(each(320, 1280), 700)
  enter(tab, "thread")
  before = tab.bounding_boxes(css(".controls button"))
  enter(tab, "shawl")
  expect hint_cost(tab) == "Free" and tab.bounding_boxes(css(".controls button")) == before
}

test "a hint that was counted before it became free stays counted" {
  saved = """
    \{"recent":[\{"tag":\{"breed":"lamb","number":1},"moves":[\{"cut":[20,15,16,22,21,25]},
    \{"cut":[27,26,31,30,35]}],"hints_taken":1,"has_hint":true}]}
    """

  tab = open_with(saved, "/?sheep=lamb-1")
  tab.click("Hint")
  expect reading(tab) == ["Try rolling up."] and counts(tab).price == 8
}

test "a hint that's asked for again after a reload is counted once" {
  tab = open_lamb()
  tab.click("Hint")
  tab.reload()
  tab.click("Hint")
  tab.click("Spread the fleece")
  expect verdict_figures(tab) == "0% of the coat, in 0 words, with 1 hint."
}

test "two tabs show each other's hints, and count each once" {
  set_time_limit(120s)
  first = open_lamb()
  play(first, [:enter("thread"), :enter("shawl")])
  second = open_lamb()
  first.click("Hint")
  expect reading(second) == ["Try rolling up."] and counts(second).price == 11

  play(second, [:roll(:up), :click("Hint")])
  expect reading(first) == ["Look for PLAID, from the orange tuft."] and counts(first).price == 8
  first.click("Hint")
  expect counts(first).price == 8
  first.click("Spread the fleece")
  expect verdict_figures(second) == "27% of the coat, in 2 words, with 1 hint."
}

// Each of these saves, and ends with the sheep ready for the next.
const saving_steps: List<List<Step>> = [
  [:enter("thread")],
  [:enter("thread"), :click("Undo")],
  [:click("Hint")],
  [:roll(:up)],
  [:click("Spread the fleece"), :click("Keep shearing")],
  [:click("Spread the fleece"), :click("Start over"), :click("Discard the fleece")],
]

test "every hint from any tab stays counted, whatever is done next" {
  set_time_limit(120s)
  tab = open_lamb()
  is_playable = each(true, false)
  var hints = 0
  for steps in saving_steps {
    hints += 2
    moves: List<Move> = if is_playable { [] } else { [:cut([])] }
    save_elsewhere(tab, [Progress { tag: lamb(1), moves, hints_taken: hints }])
    play(tab, steps)
    if steps.has(:click("Hint")) { hints += 1 }
    expect saves_in(tab).of(lamb(1)).hints_taken == hints
    tab.click("Spread the fleece")
    expect verdict_figures(tab).ends_with("with {hints} hints.")
    tab.click("Keep shearing")
  }
}

const hints_still_count = "Hints already taken will still count."

// Spreads the fleece and agrees to start over. Returns the question that was asked.
fn start_over(tab: BrowserTab) -> Text {
  tab.click("Spread the fleece")
  tab.click("Start over")
  question = tab.texts(css("dialog")).join(" ")
  tab.click("Discard the fleece")
  question
}

test "hints from before starting over count in the verdict, and in what's shared" {
  set_time_limit(120s)
  tab = open_lamb()
  tab.click("Hint")
  enter(tab, "thread")
  tab.click("Hint")
  expect start_over(tab).contains("This fleece will be lost. {hints_still_count}")
  tab.reload()
  play(tab, whole_card(lamb(1)))
  wait(2s)
  expect verdict_figures(tab) == "100% of the coat, in 7 words, with 2 hints."
  tab.click("Share")
  expect (tab.copied() else "").lines()[0]
    == "I sheared Clover the lamb: 100% of the coat, in 7 words, with 2 hints. "
      + "It fetched 50 coins. Par is 56."
}

test "starting over drops a standing hint, so asking again counts as a new one" {
  tab = open_lamb()
  tab.click("Hint")
  expect start_over(tab).contains(hints_still_count)
  expect reading(tab)[0].starts_with("Start at the neck")
  tab.click("Hint")
  tab.click("Spread the fleece")
  expect verdict_figures(tab) == "0% of the coat, in 0 words, with 2 hints."
}

test "Start over says nothing of hints if none were taken" {
  tab = open_lamb()
  enter(tab, "thread")
  question = start_over(tab)
  expect question.contains("This fleece will be lost.")
  expect not question.lower_ascii().contains("hint")
  tab.click("Spread the fleece")
  expect verdict_figures(tab) == "0% of the coat, in 0 words, with no hints."
}

test "a save with the most hints that one can hold still opens, and fetches nothing" {
  saved = `{"recent":[{"tag":{"breed":"lamb","number":1},"hints_taken":72057594037927935}]}`
  tab = open_with(saved, "/?sheep=lamb-1")
  tab.click("Spread the fleece")
  expect bill(tab) == ["Hints −216172782113783805"]
  expect summary(tab).ends_with("It fetched 0 coins. Par is 56.")
}

// Helpers for the page tests. Most of those use lamb no. 1, whose first three rows start out of
// view. Its words are thread, shawl, plaid, thimble, button, blanket and yarn.
//
// p   l   t   h   e         0   1   2   3   4
//   l   a   b   u   t         5   6   7   8   9
// b   n   k   e   t        10  11  12  13  14
//   h   r   t   n   o        15  16  17  18  19
// t   a   e   a   y        20  21  22  23  24
//   d   h   s   r   n        25  26  27  28  29
// w   a   i   m   b        30  31  32  33  34
//   l   a   d   i   l        35  36  37  38  39
import json
import test_tabs { BrowserTab, css, open_blank_tab, open_tab, wait }
import ./coat { Stroke }
import ./drawing/point { Point }
import ./drawing/stage { Stage }
import ./drawing/tufts { Dye }
import ./grid { Tuft }
import ./saves { Progress, Saves }
import ./shearing { Direction, Move, first_top_row }
import ./sheep { Sheep }
import ./tag { Number, Tag }

pub const thread: Stroke = [20, 15, 16, 22, 21, 25]
pub const shawl: Stroke = [27, 26, 31, 30, 35]

// This one isn't on the card, and as a first stroke it strands tuft 20.
pub const had: Stroke = [15, 21, 25]

// Nor are these, which are long enough to soothe. BANTER is on lamb no. 6.
pub const threaten: Stroke = [20, 15, 16, 22, 23, 17, 13, 18]
pub const banter: Stroke = [20, 15, 16, 21, 25, 26]

// BUTTE, CUSTARD, BARRING, MOLAR, ROUND and FULCRUM, none of which is on the card. They leave one
// scrap, and three tufts that make no word.
pub const own_words_on_lamb_3: List<Move> = [
  :cut([15, 20, 25, 21, 16]),
  :cut([30, 35, 31, 26, 27, 22, 17]),
  :cut([19, 24, 23, 28, 33, 32, 37]),
  :roll(:up),
  :roll(:up),
  :roll(:up),
  :cut([10, 11, 5, 0, 1]),
  :cut([13, 7, 12, 6, 2]),
  :roll(:up),
  :cut([4, 38, 3, 8, 9, 14, 18]),
]

pub fn open_lamb() -> BrowserTab { open_at("/?sheep=lamb-1") }

pub fn open_at(address: Str) -> BrowserTab {
  tab = open_tab(address)
  tab.set_frame_rate(1)
  tab
}

// A visit that finds this text already stored.
pub fn open_with(saved: Str, address: Str) -> BrowserTab {
  tab = open_blank_tab()
  tab.set_frame_rate(1)
  tab.store(:local, "saves", saved)
  tab.visit(address)
  tab
}

pub fn lamb(number: Number) -> Tag { Tag { breed: :lamb, number } }

// The save of a whole fleece.
pub fn shorn(tag: Tag) -> Progress { Progress { tag, moves: Sheep(tag).pattern, is_spread: true } }

// Replaces all that's saved, as another tab would.
pub fn save_elsewhere(tab: BrowserTab, recent: [Progress]) {
  tab.store(:local, "saves", json.encode(Saves { recent }))
}

pub fn saves_in(tab: BrowserTab) -> Saves {
  json.decode<Saves>(tab.stored(:local, "saves") else return Saves {})
}

// The moves on the sheep that was played last.
pub fn saved_moves(tab: BrowserTab) -> List<Move> { saves_in(tab).recent[0].moves }

// The hints that are counted against it, or 0 if nothing is saved.
pub fn saved_hints(tab: BrowserTab) -> Size { saves_in(tab).recent.first()?.hints_taken else 0 }

fn sheep_in(tab: BrowserTab) -> Tag {
  Tag.parse(tab.address().replace("/?sheep=", "")) else panic("the address names the sheep")
}

pub fn stage_in(tab: BrowserTab, top_row: Int) -> Stage {
  (box, grid) = (tab.bounding_box(css("#sheep")), sheep_in(tab).breed.grid())
  Stage { width: box.width, height: box.height, grid, top_row: F64(top_row) }
}

pub fn pixel_of(tab: BrowserTab, tuft: Tuft) -> Point { stage_in(tab, 3).pixel(tuft) }

// Drags through some tufts, and keeps the button down.
pub fn hold(tab: BrowserTab, tufts: [Tuft], top_row: Int = 3) {
  stage = stage_in(tab, top_row)
  for step, tuft in tufts {
    tab.point_at(css("#sheep"), stage.pixel(tuft).x, stage.pixel(tuft).y)
    if step == 0 { tab.pointer_down() }
  }
}

pub fn drag(tab: BrowserTab, tufts: [Tuft], top_row: Int = 3) {
  hold(tab, tufts, top_row: top_row)
  tab.pointer_up()
}

pub fn tap_each(tab: BrowserTab, tufts: [Tuft], top_row: Int = 3) {
  for tuft in tufts { drag(tab, [tuft], top_row: top_row) }
}

pub fn spell(tab: BrowserTab, letters: Str) {
  for letter in letters.chars { tab.press("{letter}") }
}

pub fn enter(tab: BrowserTab, word: Str) {
  spell(tab, word)
  tab.press("enter")
}

// A word is cut by dragging through its tufts, or entered at the keyboard.
pub type Step = cut(Stroke) | enter(Text) | roll(Direction) | click(Text)

pub fn play(tab: BrowserTab, steps: [Step]) {
  for step in steps {
    match step {
      :cut(stroke) => cut_by_dragging(tab, stroke)
      :enter(word) => enter(tab, word)
      :roll(way) => tab.click("Roll {way.name}")
      :click(button) => tab.click(button)
    }
  }
}

// Only a find is given a press of Cut, so a word on the card has to be cut by letting go.
fn cut_by_dragging(tab: BrowserTab, stroke: [Tuft]) {
  wait(1s)
  hold(tab, stroke, top_row: saved_top_row(tab))
  is_a_find = reading(tab)[1].starts_with("A find of your own!")
  tab.pointer_up()
  if is_a_find { tab.click("Cut") }
}

fn saved_top_row(tab: BrowserTab) -> Int {
  tag = sheep_in(tab)
  rolled = saves_in(tab).of(tag).moves.sum(move => if move is :roll(way) { way.rows } else { 0 })
  first_top_row(tag.breed.grid()) + rolled
}

pub fn steps_for(moves: [Move]) -> List<Step> {
  moves.map(move => match move {
    :cut(stroke) => Step.cut(stroke)
    :roll(way) => Step.roll(way)
    :undo => Step.click("Undo")
  })
}

// The card's words in order, with the rolls that the sheep was built around.
pub fn whole_card(tag: Tag) -> List<Step> { steps_for(Sheep(tag).pattern) }

// The traced word, if there is one, and the message.
pub fn reading(tab: BrowserTab) -> List<Text> { tab.texts(css(".reading > *")) }

// The way that the page says to roll, if it names one.
pub fn way_named(tab: BrowserTab) -> Direction? {
  message = reading(tab)[0]
  Direction.all.first_where(way => message.contains("Roll {way.name}"))
}

// The patience and the price are only shown until the fleece is spread.
pub data Counts { fleece: Int, scraps: Int, uncut: Int, patience: Int?, price: Int? }

pub fn counts(tab: BrowserTab) -> Counts {
  lines = tab.texts(css(".tally li, .patience, .price"))
  Counts {
    fleece: number_after("Fleece ", lines) else panic("the tally has the fleece"),
    scraps: number_after("Scraps ", lines) else panic("the tally has the scraps"),
    uncut: number_after("Uncut ", lines) else panic("the tally has the uncut wool"),
    patience: number_after("Patience ", lines),
    price: number_after("Price ", lines),
  }
}

fn number_after(label: Str, lines: [Text]) -> Int? {
  line = try lines.first_where(line => line.starts_with(label))
  line.replace(label, "").cut(' ').0.to_int() else panic("a number follows its label")
}

// The verdict's first sentence, which has the share of the coat, the words and the hints.
pub fn verdict_figures(tab: BrowserTab) -> Text { tab.texts(css(".figures")).join(" ") }

// That sentence, with the price and par after it.
pub fn summary(tab: BrowserTab) -> Text { tab.texts(css(".summary"))[0] }

// The best price that the verdict shows.
pub fn best_of(tab: BrowserTab) -> Int? { number_after("Your best is ", tab.texts(css(".best"))) }

pub fn bill(tab: BrowserTab) -> List<Text> { tab.texts(css(".bill li")) }

pub fn color_at(tab: BrowserTab, canvas: Str, pixel: Point) -> Text {
  color = tab.color_at(css(canvas), pixel.x, pixel.y)
  "#{color.r.hex(2)}{color.g.hex(2)}{color.b.hex(2)}"
}

// The tufts in view that are drawn in this dye, once the picture has settled.
pub fn dyed(tab: BrowserTab, dye: Dye, top_row: Int = 3) -> List<Tuft> {
  wait(2s)
  stage = stage_in(tab, top_row)
  beside_letter = Point(26.0, 15.0) * stage.scale()
  stage.grid.tufts().filter(tuft => {
    stage.grid.is_in_view(top_row, tuft)
      and color_at(tab, "#sheep", stage.pixel(tuft) + beside_letter) == dye.fill
  })
}

pub fn rosette_color(tab: BrowserTab) -> Text {
  wait(7s)
  width = tab.bounding_box(css("#judging")).width
  color_at(tab, "#judging", Point(0.89, 0.178) * width)
}

pub const lost_moves = "Some saved moves couldn't be replayed."

pub fn tells_of_lost_moves(tab: BrowserTab) -> Bool { reading(tab)[0].starts_with(lost_moves) }

// The kept sheep, as "New sheep" lists them.
pub fn sheep_listed(tab: BrowserTab) -> List<Text> {
  tab.click("New sheep")
  rows = tab.texts(css(".kept li"))
  tab.click("Close")
  rows
}

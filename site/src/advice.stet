// Decides what the player should do next, both unasked and as a hint. wording.stet has the words.
import ./card { Entry }
import ./coat { Stroke }
import ./routes { can_extend }
import ./shearing { Direction, Shearing, count_rolls }
import ./sheep { Sheep }
import ./words

pub type Advice =
  | roll_to_card(Direction)
  | trace_a_word
  | roll_to_any_word
  | finish(is_bare: Bool, can_undo: Bool)

pub type Hint = look_for(Stroke) | roll(Direction)

// What the page advises without being asked.
pub fn unasked(sheep: Sheep, shearing: Shearing) -> Advice {
  if guided_way(sheep, shearing) is some(way) { return :roll_to_card(way) }
  if has_a_word(shearing) { return :trace_a_word }
  if can_cut_more(shearing) { return :roll_to_any_word }
  :finish(is_bare: shearing.coat.count(:uncut) == 0, can_undo: shearing.allows(:undo))
}

// A good move, which is from the card if possible. It's none when no more wool can be cut.
pub fn hint(sheep: Sheep, shearing: Shearing) -> Hint? {
  // It never contradicts the page.
  claim if guided_way(sheep, shearing) returns some(way) { result == :roll(way) }
  claim if unasked(sheep, shearing) returns :roll_to_card(way) { result == :roll(way) }

  if card.next(shearing) is some(entry) {
    if entry.is_in_view(shearing) { return :look_for(entry.stroke) }
    if way_to(entry, sheep, shearing) is some(way) { return :roll(way) }
  }

  if best_of(cuttable(shearing), shearing) is some(stroke) { return :look_for(stroke) }
  :roll(try shearing.shortest_way(has_a_word))
}

// A hint that only repeats the page costs nothing.
pub fn is_hint_free(sheep: Sheep, shearing: Shearing) -> Bool {
  guided_way(sheep, shearing) is not none
}

// The way to the card's next word, which the page names only for a guided breed.
fn guided_way(sheep: Sheep, shearing: Shearing) -> Direction? {
  if sheep.tag.breed.is_guided { way_to(try card.next(shearing), sheep, shearing) } else { none }
}

// Which way to roll to bring a word into view, if that's needed and the sheep will stand for it.
// Par counts the pattern's rolls, which are all up, so a player who's on course is sent that way
// even if the other is shorter.
fn way_to(entry: Entry, sheep: Sheep, shearing: Shearing) -> Direction? {
  if entry.is_in_view(shearing) { return none }
  if is_on_course(entry, sheep, shearing) { return :up }
  shearing.shortest_way(rolled => entry.is_in_view(rolled))
}

// The player has only cut the card's words and rolled up, and not as far as the pattern does for
// this word. So the sheep still has the patience for the rest of the way.
fn is_on_course(entry: Entry, sheep: Sheep, shearing: Shearing) -> Bool {
  turn = sheep.pattern.find(:cut(entry.stroke)) else panic("the card's words are the pattern's")
  count_rolls(shearing.moves) < count_rolls(sheep.pattern[..turn])
    and shearing.moves.all(move => match move {
      :cut(stroke) => shearing.has_on_card(stroke)
      :roll(way) => way == :up
      :undo => false
    })
}

// Long strokes are good, and scraps are twice as bad.
fn best_of(strokes: [Stroke], shearing: Shearing) -> Stroke? {
  strokes.max_by(stroke => stroke.size - 2 * shearing.coat.stranded_by(stroke).size)
}

// Every stroke that could be cut without rolling.
pub fn cuttable(shearing: Shearing) -> List<Stroke> {
  grid = shearing.coat.grid
  reachable = shearing.reachable()
  var found = List<Stroke>(), waiting: List<Stroke> = [[]]
  while waiting.pop() is some(route) {
    letters = shearing.spelling(route)
    if not words.begins_a_word(letters) { continue }

    for tuft in reachable {
      if can_extend(grid, route, tuft) { waiting.push(route + [tuft]) }
    }

    if shearing.refusal(route) is none { found.push(route) }
  }

  found
}

fn has_a_word(shearing: Shearing) -> Bool { not cuttable(shearing).is_empty() }

pub fn can_cut_more(shearing: Shearing) -> Bool {
  has_a_word(shearing) or shearing.shortest_way(has_a_word) is not none
}

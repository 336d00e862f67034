// Searches the wool for words, to give hints and to notice when there's nothing left to cut.
import ./card
import ./coat { Stroke }
import ./routes { can_extend }
import ./shearing { Direction, Move, Shearing }
import ./sheep { Sheep }
import ./words

// Every stroke that could be cut without rolling.
pub fn cuttable(shearing: Shearing) -> List<Stroke> {
  grid = shearing.coat.grid
  reachable = shearing.reachable()
  var found = List<Stroke>(), waiting: List<Stroke> = [[]]
  while waiting.pop() is some(route) {
    letters = shearing.spelling(route)
    if not words.begins_a_word(letters) { continue }

    for tuft in reachable {
      if can_extend(grid, route, tuft) { waiting.push(route + [tuft]) }
    }

    if shearing.refusal(route) is none { found.push(route) }
  }

  found
}

pub fn has_a_word(shearing: Shearing) -> Bool { not cuttable(shearing).is_empty() }

pub fn can_cut_more(shearing: Shearing) -> Bool {
  has_a_word(shearing) or shearing.shortest_way(has_a_word) is not none
}

// The way to roll that the page names without being asked.
pub fn free_way(sheep: Sheep, shearing: Shearing) -> Direction? {
  if sheep.tag.breed.is_guided { card.next(shearing)?.way_to(sheep, shearing) } else { none }
}

// A good move, which is from the card if possible. It's none when no more wool can be cut.
pub fn hint(sheep: Sheep, shearing: Shearing) -> Move? {
  // It never contradicts the page.
  claim if free_way(sheep, shearing) returns some(way) { result == :roll(way) }

  if card.next(shearing) is some(entry) {
    if entry.is_in_view(shearing) { return :cut(entry.stroke) }
    if entry.way_to(sheep, shearing) is some(way) { return :roll(way) }
  }

  if best_of(cuttable(shearing), shearing) is some(stroke) { return :cut(stroke) }
  :roll(try shearing.shortest_way(has_a_word))
}

// Long strokes are good, and scraps are twice as bad.
fn best_of(strokes: [Stroke], shearing: Shearing) -> Stroke? {
  strokes.max_by(stroke => stroke.size - 2 * shearing.coat.stranded_by(stroke).size)
}

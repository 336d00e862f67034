// The word in the player's hand, and the notices that show until they begin another. None of this
// is saved.
import ./coat { Stroke }
import ./drawing/point { Point }
import ./grid { Grid, Tuft }
import ./shearing { Shearing }
import ./trace { Trace }
import ./typing { best_route, route_after }
import ./wording
import ./words

// The word that's being typed, which may have no route through the wool in view. If the player
// picked out its first tufts, then those stay put, and the page only finds a route for the rest.
data Typed { word: Text, picked: Stroke }

var trace = Trace()
var typed: Typed? = none

// What just happened.
pub var news: Text? = none

// Only part of the save could be replayed. Clearing the word doesn't clear this.
pub var has_lost_moves = false

// The trace changes at every move of the pointer, and these change only when the picture has to.
pub live tufts = @trace.tufts
pub live is_dragging = @trace.is_dragging()

pub fn word(shearing: Shearing) -> Text { @typed?.word else shearing.spelling(@tufts) }

pub fn clear() {
  @trace = Trace()
  @typed = none
  @news = none
}

// The game has moved on, or has been replaced.
pub fn start_afresh(has_lost_moves: Bool = false) {
  clear()
  @has_lost_moves = has_lost_moves
}

// Drops the word, and shows some news in its place.
pub fn tell(take news: Text) {
  clear()
  @news = news
}

// Adds a letter to the word, or takes one back.
pub fn spell(take letters: Text, shearing: Shearing) {
  if letters.size > words.longest { return }
  var picked = copy (@typed?.picked else @trace.tufts)
  picked.truncate(min(picked.size, letters.size))
  clear()
  if not letters.is_empty() { @has_lost_moves = false }
  @trace = Trace(best_route(letters, picked, shearing) else [])
  @typed = Typed { word: letters, picked }
}

pub fn pick_next_route(shearing: Shearing) {
  route = route_after(@trace.tufts, word(shearing), shearing) else return
  clear()
  @trace = Trace(route)
}

// A press that misses the wool drops the word.
pub fn press(target: Tuft?, position: Point, shearing: Shearing) {
  tuft = target else return clear()
  if shearing.can_reach(tuft) {
    @typed = none
    @news = none
    @has_lost_moves = false
    @trace.press(shearing.coat.grid, tuft, position)
  } else if shearing.coat.is_uncut(tuft) {
    tell(wording.reason(:out_of_view))
  } else {
    clear()
  }
}

pub fn move_to(grid: Grid, position: Point, tuft_at: fn(Point) -> Tuft?) {
  @trace.move_to(grid, position, tuft_at)
}

// Returns whether this ends a drag.
pub fn release() -> Bool { @trace.release() }

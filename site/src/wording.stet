// What the page says about a stroke, and about what to do next.
import ./advice { Advice, Hint }
import ./coat { Coat }
import ./price
import ./prospect { Prospect }
import ./shearing { Refusal, Shearing }

pub const no_route = "Those letters don't join up on this side of the sheep."
pub const lost_moves = "Some saved moves couldn't be replayed."

pub fn before_cut(prospect: Prospect, name: Str, is_dragging: Bool = false) -> Text {
  if prospect.refusal == :away_from_edge and prospect.is_on_card {
    return "That's on the card, but the edge hasn't reached it yet."
  }

  if prospect.refusal is some(refusal) { return reason(refusal) }
  greeting = if prospect.is_on_card { "That's on the card!" } else { "A find of your own!" }
  earned = coins(price.earned_by(prospect.word.size, prospect.is_on_card))
  soothing = if prospect.soothes { ", and soothes {name}" } else { "" }
  offer = "{greeting} It earns {earned}{soothing}."

  // Letting go will cut it.
  if is_dragging and prospect.is_sure() { return offer }
  if prospect.stranded.is_empty() { return "{offer} Press Cut to take it." }
  "{offer} Careful: this would leave {prospect.stranded.size.with_noun("scrap", "scraps")}."
}

pub fn coins(count: Int) -> Text { count.with_noun("coin", "coins") }

pub table reason(refusal: Refusal) -> Str {
  :not_a_path     => "Go from tuft to neighboring tuft."
  :out_of_view    => "That wool is out of reach."
  :too_short      => "A word needs at least three letters."
  :not_a_word     => "That isn't in the word list."
  :away_from_edge => "A word has to use at least two blue tufts."
}

pub fn after_cut(prospect: Prospect, name: Str) -> Text {
  word = prospect.word.upper_ascii()
  soothing = if prospect.soothes { " {name} is soothed." } else { "" }
  if prospect.stranded.is_empty() { return "{word} came away cleanly.{soothing}" }
  "{word} left {prospect.stranded.size.with_noun("scrap", "scraps")}.{soothing}"
}

pub fn after_undo(word: Str, name: Str, patience: Int) -> Text {
  protest = if patience == 0 { " {out_of_patience(name)}" } else { "" }
  "{word.upper_ascii()} is back on the sheep.{protest}"
}

pub fn out_of_patience(name: Str) -> Text { "{name} has had enough of rolling." }

// Tracing a word goes without saying.
pub fn nudge(advised: Advice) -> Text? {
  match advised {
    :roll_to_card(way) => "Roll {way.name} for the next word on the card."
    :trace_a_word => none
    :roll_to_any_word => "No word can be cut from this side, so roll the sheep."
    :finish(is_bare, can_undo) => ending(is_bare, can_undo)
  }
}

table ending(is_bare: Bool, can_undo: Bool) -> Str {
  true  | true  => "That's the last of the wool! Undo a word, or spread the fleece."
  true  | false => "That's the last of the wool!"
  false | true  => "No more words can be cut. Undo a word, or spread the fleece."
  false | false => "No more words can be cut, so spread the fleece."
}

pub fn hint(given: Hint, shearing: Shearing) -> Text {
  match given {
    :look_for(stroke) => "Look for {shearing.spelling(stroke).upper_ascii()}, from the orange tuft."
    :roll(way) => "Try rolling {way.name}."
  }
}

pub fn invitation(coat: Coat) -> Str {
  if coat.strokes.is_empty() {
    "Start at the neck: drag through a word that uses two or more blue tufts."
  } else {
    "Trace a word that uses two or more blue tufts."
  }
}

// A row of the picture, from neck to tail, for a screen reader.
pub fn row_in_view(row: Int, shearing: Shearing) -> Text {
  coat = shearing.coat
  tufts = coat.grid.tufts().filter(tuft => coat.grid.rows_below(shearing.top_row, tuft) == row)
  names = tufts.map(tuft => {
    letter = shearing.spelling([tuft]).upper_ascii()
    if not coat.is_uncut(tuft) {
      "bare"
    } else if coat.is_on_edge(tuft) {
      "blue {letter}"
    } else {
      letter
    }
  })

  names.join(", ")
}

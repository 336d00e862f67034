// Chooses the message under the sheep. wording.stet has its sentences.
import ./advice
import ./game
import ./hand
import ./wording

live nudge: Text? = if game.hint is some(hint) {
  wording.hint(hint, game.shearing)
} else {
  wording.nudge(advice.unasked(game.sheep, game.shearing))
}

pub fn text() -> Text {
  if not hand.tufts.is_empty() {
    return wording.before_cut(game.prospect, game.sheep.name(), is_dragging: hand.is_dragging)
  }

  if not game.word.is_empty() { return wording.no_route }
  loss: Text? = if hand.has_lost_moves { wording.lost_moves } else { none }
  sentences = [loss, hand.news, @nudge].filter_map(sentence => sentence)
  if sentences.is_empty() { wording.invitation(game.shearing.coat) } else { sentences.join(" ") }
}

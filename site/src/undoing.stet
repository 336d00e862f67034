// Proofs about a cut that's undone at once. The rule for an undo itself is in shearing.stet.
import ./card
import ./coat { Stroke }
import ./price { Price }
import ./shearing { Shearing }
import ./tag { Breed }

// Undo is no way to gain anything: not wool, not a word of the card, not patience and not a coin.
pub proof fn undoing_a_cut_only_costs_patience(
  breed: Breed,
  before: Shearing,
  stroke: Stroke,
  hints_taken: Size,
) {
  require before.allows(:cut(stroke)) and before.patience > 0

  claim if cut_and_undone(before, stroke) returns after {
    after.coat == before.coat and after.patience == before.patience - 1
  }

  claim if cut_and_undone(before, stroke) returns after and card.entries(before) returns was {
    if card.entries(after) returns now { now == was }
  }

  claim if cut_and_undone(before, stroke) returns after
      and Price(breed, before, hints_taken) returns was {
    if Price(breed, after, hints_taken) returns now { now.coins() <= was.coins() }
  }
}

// Nor is it free to a sheep with no patience, even if the cut soothes it.
pub proof fn no_patience_means_no_undo(before: Shearing, stroke: Stroke) {
  require before.allows(:cut(stroke)) and before.patience == 0

  claim if cut_and_undone(before, stroke) returns after {
    after.moves == before.moves + [:cut(stroke)]
  }
}

fn cut_and_undone(take shearing: Shearing, stroke: Stroke) -> Shearing {
  _ = shearing.play(:cut(stroke))
  _ = shearing.play(:undo)
  shearing
}

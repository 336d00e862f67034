// What would come of cutting a stroke. Undoing it costs patience, so the player is told beforehand.
import ./grid { Tuft }
import ./shearing { Refusal, Shearing }

pub data Prospect {
  word: Text,
  refusal: Refusal? = none,
  is_on_card: Bool = false,
  stranded: List<Tuft> = [],
  soothes: Bool = false,
}

pub fn Prospect.new(shearing: Shearing, stroke: [Tuft]) -> Prospect {
  claim result.refusal == shearing.refusal(stroke)

  // A stroke is only said to be on the card if it takes the very tufts of a word that is.
  claim result.is_on_card == any card_word in shearing.card { is_permutation(card_word, stroke) }

  // The player is warned of every scrap that the cut would make, and of no others.
  claim if result.refusal is none {
    every tuft, before in shearing.coat.wool {
      result.stranded.has(tuft)
        == (before != :scrap and shearing.coat.after(stroke).wool[tuft] == :scrap)
    }
  }

  // Soothing is promised exactly when the cut would win back patience.
  claim result.soothes == (result.refusal is none and shearing.is_soothed_by(stroke))

  word = shearing.spelling(stroke)
  is_on_card = shearing.has_on_card(stroke)
  if shearing.refusal(stroke) is some(refusal) { return Prospect { word, is_on_card, refusal } }
  stranded = shearing.coat.stranded_by(stroke)
  Prospect { word, is_on_card, stranded, soothes: shearing.is_soothed_by(stroke) }
}

pub fn Prospect.can_cut(self) -> Bool { @refusal is none }

pub fn Prospect.is_sure(self) -> Bool { @can_cut() and @is_on_card and @stranded.is_empty() }

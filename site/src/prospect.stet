// What would come of cutting a stroke. Undoing it costs patience, so the player is told beforehand.
import ./coat { Stroke }
import ./grid { Tuft }
import ./routes
import ./shearing { Refusal, Shearing }

pub data Prospect {
  word: Text,
  refusal: Refusal? = none,
  is_on_card: Bool = false,
  stranded: List<Tuft> = [],
  soothes: Bool = false,
}

pub fn Prospect.new(shearing: Shearing, stroke: [Tuft]) -> Prospect {
  claim result.refusal == shearing.refusal(stroke)

  // A stroke is only said to be on the card if it takes the very tufts of a word that is.
  claim result.is_on_card == any card_word in shearing.card { is_permutation(card_word, stroke) }

  // The player is warned of every scrap that the cut would make, and of no others.
  claim if result.refusal is none {
    every tuft, before in shearing.coat.wool {
      result.stranded.has(tuft)
        == (before != :scrap and shearing.coat.after(stroke).wool[tuft] == :scrap)
    }
  }

  // Soothing is promised exactly when the cut would win back patience.
  claim result.soothes == (result.refusal is none and shearing.is_soothed_by(stroke))

  word = shearing.spelling(stroke)
  is_on_card = shearing.has_on_card(stroke)
  if shearing.refusal(stroke) is some(refusal) { return Prospect { word, is_on_card, refusal } }
  stranded = shearing.coat.stranded_by(stroke)
  Prospect { word, is_on_card, stranded, soothes: shearing.is_soothed_by(stroke) }
}

pub fn Prospect.can_cut(self) -> Bool { @refusal is none }

pub fn Prospect.is_sure(self) -> Bool { @can_cut() and @is_on_card and @stranded.is_empty() }

fn routes_in_view(word: Str, shearing: Shearing) -> List<Stroke> {
  routes.spelling(word, shearing.coat.grid, shearing.letters, shearing.reachable())
}

// Of the routes that spell a word, and begin with the tufts that the player has picked out, the one
// that they would most want to cut.
pub fn best_route(word: Str, picked: [Tuft], shearing: Shearing) -> Stroke? {
  claim if result is some(route) { route.size >= picked.size and route[..picked.size] == picked }

  routes_in_view(word, shearing).filter(route => route.starts_with(picked)).max_by(route => {
    outcome = Prospect(shearing, route)
    on_edge = route.count(tuft => shearing.coat.is_on_edge(tuft))
    (outcome.can_cut(), outcome.is_on_card, -outcome.stranded.size, on_edge)
  })
}

// Steps through the routes by which a word can be cut, and from the last goes back to the first.
pub fn route_after(current: [Tuft], word: Str, shearing: Shearing) -> Stroke? {
  choices = routes_in_view(word, shearing).filter(route => shearing.refusal(route) is none)
  at = choices.find_where(route => route == current) else return choices.first()
  choices[(at + 1) % choices.size]
}

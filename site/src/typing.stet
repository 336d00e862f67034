// Finds the tufts for a word that's typed, since the same letters may lie along several routes.
import ./coat { Stroke }
import ./grid { Tuft }
import ./prospect { Prospect }
import ./routes
import ./shearing { Shearing }

fn routes_in_view(word: Str, shearing: Shearing) -> List<Stroke> {
  routes.spelling(word, shearing.coat.grid, shearing.letters, shearing.reachable())
}

// Of the routes that spell a word, and begin with the tufts that the player has picked out, the one
// that they would most want to cut.
pub fn best_route(word: Str, picked: [Tuft], shearing: Shearing) -> Stroke? {
  claim if result is some(route) { route.size >= picked.size and route[..picked.size] == picked }

  routes_in_view(word, shearing).filter(route => route.starts_with(picked)).max_by(route => {
    outcome = Prospect(shearing, route)
    on_edge = route.count(tuft => shearing.coat.is_on_edge(tuft))
    (outcome.can_cut(), outcome.is_on_card, -outcome.stranded.size, on_edge)
  })
}

// Steps through the routes by which a word can be cut, and from the last goes back to the first.
pub fn route_after(current: [Tuft], word: Str, shearing: Shearing) -> Stroke? {
  choices = routes_in_view(word, shearing).filter(route => shearing.refusal(route) is none)
  at = choices.find_where(route => route == current) else return choices.first()
  choices[(at + 1) % choices.size]
}

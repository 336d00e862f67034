import ./coat { Stroke }
import ./grid { Grid, Tuft }

// Every path through the `open` tufts that spells `word`.
pub fn spelling(word: Str, grid: Grid, letters: [u8], open: [Tuft]) -> List<Stroke> {
  var routes: List<Stroke> = [[]]
  for letter in word.bytes {
    var longer = List<Stroke>()
    for route in routes {
      for tuft in open {
        if letters[tuft] == letter and can_extend(grid, route, tuft) { longer.push(route + [tuft]) }
      }
    }

    routes = longer
  }

  routes
}

pub fn can_extend(grid: Grid, route: [Tuft], tuft: Tuft) -> Bool {
  end = route.last() else return true
  grid.touches(end, tuft) and not route.has(tuft)
}

pub fn have_same_tufts(one: [Tuft], other: [Tuft]) -> Bool { one.sorted() == other.sorted() }

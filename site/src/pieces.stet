// Finds the pieces that some wool falls into. Here a set of tufts is a Bool for each tuft.
import ./grid { Grid, Tuft }

// Whether the piece is part of the wool, and touches none of the rest of it.
pub spec fn stands_apart(grid: Grid, wool: [Bool], piece: [Bool]) -> Bool {
  piece.size == wool.size and every a in 0..wool.size {
    if piece[a] { wool[a] and has_neighbors_of(grid, wool, piece, a) }
  }
}

spec fn has_neighbors_of(grid: Grid, wool: [Bool], piece: [Bool], tuft: Tuft) -> Bool {
  every other in 0..wool.size {
    if wool[other] and grid.touches(tuft, other) { piece[other] }
  }
}

// Wool is in one piece if it can't be shared between two sides without parting two neighbors.
pub spec fn is_one_piece(grid: Grid, wool: [Bool]) -> Bool {
  opaque
  every side: List<Bool> {
    if parts_no_neighbors(grid, wool, side) { is_on_one_side(wool, side) }
  }
}

spec fn parts_no_neighbors(grid: Grid, wool: [Bool], side: [Bool]) -> Bool {
  side.size == wool.size and every a in 0..wool.size {
    every b in 0..wool.size {
      if wool[a] and wool[b] and grid.touches(a, b) { side[a] == side[b] }
    }
  }
}

spec fn is_on_one_side(wool: [Bool], side: [Bool]) -> Bool {
  side.size == wool.size and every a in 0..wool.size {
    every b in 0..wool.size {
      if wool[a] and wool[b] { side[a] == side[b] }
    }
  }
}

spec fn is_within(part: [Bool], wool: [Bool]) -> Bool {
  part.size == wool.size and every tuft in 0..part.size {
    if part[tuft] { wool[tuft] }
  }
}

// All of the wool that can be reached from `start`.
fn piece_around(grid: Grid, wool: [Bool], start: Tuft) -> List<Bool> {
  require 0 <= start < wool.size and wool[start]
  claim stands_apart(grid, wool, result) and result[start]
  claim is_one_piece(grid, result)

  var piece = List.filled(wool.size, false), waiting: List<Tuft> = [start]
  piece[start] = true
  while waiting.pop() is some(tuft) {
    decreases waiting.size + piece.count(is_in => not is_in)
    invariant is_one_piece(grid, piece) and is_within(piece, wool)
    invariant every a in waiting { piece.get(a) == true }

    // Each tuft of the piece has had its neighbors added, or is waiting to.
    invariant every a in 0..wool.size {
      if piece[a] { waiting.has(a) or has_neighbors_of(grid, wool, piece, a) }
    }

    spec left = waiting.size + piece.count(is_in => not is_in)
    for other in 0..wool.size {
      invariant waiting.size + piece.count(is_in => not is_in) == left
      invariant is_one_piece(grid, piece) and is_within(piece, wool) and piece[tuft]
      invariant every a in waiting { piece.get(a) == true }
      invariant every a in 0..wool.size {
        if piece[a] {
          a == tuft or waiting.has(a) or has_neighbors_of(grid, wool, piece, a)
        }
      }

      if wool[other] and not piece[other] and grid.touches(tuft, other) {
        proof a_neighbor_joins(grid, piece, tuft, other)
        piece[other] = true
        waiting.push(other)
      }
    }
  }

  piece
}

proof fn a_neighbor_joins(grid: Grid, piece: [Bool], tuft: Tuft, other: Tuft) {
  require 0 <= tuft < piece.size and 0 <= other < piece.size
  require is_one_piece(grid, piece) and piece[tuft] and grid.touches(tuft, other)

  spec grown = piece.with_item_at(other, true)
  claim is_one_piece(grid, grown)
}

// Whether nothing in the wool that's in one piece is larger than this. Of two that are the same
// size, the one with the lowest-numbered tuft counts as the larger.
pub spec fn is_unbeaten(grid: Grid, wool: [Bool], piece: [Bool]) -> Bool {
  every rival: List<Bool> {
    if is_within(rival, wool) and is_one_piece(grid, rival) { is_a_match_for(piece, rival) }
  }
}

spec fn is_a_match_for(piece: [Bool], rival: [Bool]) -> Bool {
  (ours, theirs) = (piece.count(is_in => is_in), rival.count(is_in => is_in))
  ours > theirs
    or (ours == theirs and every tuft in 0..rival.size {
      if rival[tuft] {
        any lower in 0..=tuft { piece.get(lower) == true }
      }
    })
}

pub fn largest(grid: Grid, wool: [Bool]) -> List<Bool> {
  claim stands_apart(grid, wool, result) and is_one_piece(grid, result)
  claim is_unbeaten(grid, wool, result)
  claim if is_one_piece(grid, wool) { is_within(wool, result) }

  var best = List.filled(wool.size, false), seen = List.filled(wool.size, false)
  for start in 0..wool.size {
    invariant seen.size == wool.size and best.size == wool.size
    invariant stands_apart(grid, wool, best) and is_one_piece(grid, best)
    invariant every tuft in 0..start {
      if wool[tuft] { seen[tuft] }
    }

    invariant size_of(best) == 0 or any tuft in 0..start { best[tuft] }
    invariant matches_all_seen(grid, wool, seen, best)

    if seen[start] or not wool[start] { continue }
    piece = piece_around(grid, wool, start)
    proof new_rivals_are_matched(grid, wool, seen, piece, start)
    seen = List.filled_by(wool.size, tuft => seen[tuft] or piece[tuft])
    if size_of(piece) > size_of(best) { best = piece }
  }

  best
}

fn size_of(piece: [Bool]) -> Int { piece.count(is_in => is_in) }

// Whether `best` is a match for every piece of the wool that has a tuft in `seen`.
spec fn matches_all_seen(grid: Grid, wool: [Bool], seen: [Bool], best: [Bool]) -> Bool {
  every rival: List<Bool> {
    if is_within(rival, wool) and is_one_piece(grid, rival) and overlap(rival, seen) {
      is_a_match_for(best, rival)
    }
  }
}

spec fn overlap(one: [Bool], other: [Bool]) -> Bool {
  any tuft in 0..one.size { one[tuft] and other.get(tuft) == true }
}

// A rival that's met for the first time is no larger than the new piece, and has no lower tuft.
proof fn new_rivals_are_matched(
  grid: Grid,
  wool: [Bool],
  seen: [Bool],
  piece: [Bool],
  start: Tuft,
) {
  require 0 <= start < wool.size and stands_apart(grid, wool, piece) and piece[start]
  require every tuft in 0..start {
    if wool[tuft] { seen.get(tuft) == true }
  }

  claim every rival: List<Bool> {
    if is_within(rival, wool)
        and is_one_piece(grid, rival)
        and overlap(rival, piece)
        and not overlap(rival, seen) {
      rival.count(is_in => is_in) <= piece.count(is_in => is_in)
        and every tuft in 0..start { not rival[tuft] }
    }
  } by {
    lies_within(grid, wool, piece, rival)
  }
}

proof fn lies_within(grid: Grid, wool: [Bool], piece: [Bool], rival: [Bool]) {
  require stands_apart(grid, wool, piece) and is_within(rival, wool)
  require is_one_piece(grid, rival) and overlap(rival, piece)
  claim is_within(rival, piece)

  prove parts_no_neighbors(grid, rival, piece)
}

pub proof fn a_full_coat_is_one_piece(grid: Grid, wool: [Bool]) {
  require wool.size == grid.size() and every is_in in wool { is_in }
  claim is_one_piece(grid, wool)

  prove every side: List<Bool> {
    if parts_no_neighbors(grid, wool, side) { is_on_one_side(wool, side) }
  } by {
    prove every tuft in 0..wool.size { side[tuft] == side[0] } by {
      reaches_the_first(grid, wool, side, tuft)
    }
  }
}

// Every tuft touches one with a lower number: the one above it, or else the one before it.
proof fn reaches_the_first(grid: Grid, wool: [Bool], side: [Bool], tuft: Tuft) {
  require wool.size == grid.size() and every is_in in wool { is_in }
  require parts_no_neighbors(grid, wool, side) and 0 <= tuft < wool.size
  claim side[tuft] == side[0]

  if tuft > 0 {
    spec nearer = if tuft >= grid.columns { tuft - grid.columns } else { tuft - 1 }
    reaches_the_first(grid, wool, side, nearer)
  }
}

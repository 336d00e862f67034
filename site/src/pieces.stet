// Finds the pieces that some wool falls into. Here a set of tufts is a Bool for each tuft.
import ./grid { Grid, Tuft }

// Whether the piece is part of the wool, and touches none of the rest of it.
pub spec fn stands_apart(grid: Grid, wool: [Bool], piece: [Bool]) -> Bool {
  piece.size == wool.size and every a in 0..wool.size {
    if piece[a] { wool[a] and has_neighbors_of(grid, wool, piece, a) }
  }
}

spec fn has_neighbors_of(grid: Grid, wool: [Bool], piece: [Bool], tuft: Tuft) -> Bool {
  every other in 0..wool.size {
    if wool[other] and grid.touches(tuft, other) { piece[other] }
  }
}

// All of the wool that can be reached from `start`.
fn piece_around(grid: Grid, wool: [Bool], start: Tuft) -> List<Bool> {
  require 0 <= start < wool.size and wool[start]
  claim stands_apart(grid, wool, result) and result[start]

  var piece = List.filled(wool.size, false), waiting: List<Tuft> = [start]
  piece[start] = true
  while waiting.pop() is some(tuft) {
    // Each tuft of the piece has had its neighbors added, or is waiting to.
    invariant every a in 0..wool.size {
      if piece[a] { waiting.has(a) or has_neighbors_of(grid, wool, piece, a) }
    }

    for other in 0..wool.size {
      invariant every a in 0..wool.size {
        if piece[a] {
          a == tuft or waiting.has(a) or has_neighbors_of(grid, wool, piece, a)
        }
      }

      if wool[other] and not piece[other] and grid.touches(tuft, other) {
        piece[other] = true
        waiting.push(other)
      }
    }
  }

  piece
}

// If two pieces are the same size, this gives the one with the lowest-numbered tuft.
pub fn largest(grid: Grid, wool: [Bool]) -> List<Bool> {
  claim stands_apart(grid, wool, result)

  var best = List.filled(wool.size, false), seen = List.filled(wool.size, false)
  for start in 0..wool.size {
    if seen[start] or not wool[start] { continue }
    piece = piece_around(grid, wool, start)
    seen = List.filled_by(wool.size, tuft => seen[tuft] or piece[tuft])
    if size_of(piece) > size_of(best) { best = piece }
  }

  best
}

pub fn size_of(piece: [Bool]) -> Int { piece.count(is_in => is_in) }

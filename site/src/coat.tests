import random

//  0   1   2   3
//    4   5   6   7
//  8   9  10  11
//   12  13  14  15
// 16  17  18  19
//   20  21  22  23
const small = Grid { columns: 4, rows: 6 }

test "the first stroke runs along the neck" {
  expect Coat(small).runs_along_edge([0, 4, 5])
  expect not Coat(small).runs_along_edge([0, 1, 2])
}

test "a later stroke runs along the fleece, and the neck no longer counts" {
  coat = Coat(small).after([0, 4, 5])
  expect small.tufts().filter(tuft => coat.is_on_edge(tuft)) == [1, 2, 6, 8, 9, 10, 20]
  expect coat.runs_along_edge([9, 10, 11])
  expect coat.runs_along_edge([1, 20, 16])
  expect not coat.runs_along_edge([8, 12, 16])
}

test "a path may cross the seam, but not jump, double back, recut or leave the sheep" {
  coat = Coat(small).after([0, 4, 5])
  expect coat.is_path([2, 21, 17])
  expect not coat.is_path([2, 3, 11])
  expect not coat.is_path([2, 3, 2])
  expect not coat.is_path([1, 5, 6])
  expect not coat.is_path([22, 23, 27])
}

test "a tuft that's cut off becomes a scrap" {
  coat = Coat(small).after([4, 9, 12])
  expect coat.tufts(:scrap) == [8]
  expect (coat.count(:fleece), coat.count(:scrap), coat.count(:uncut)) == (3, 1, 20)
}

test "a cut from neck to tail strands nothing, since the seam holds the coat together" {
  expect Coat(small).stranded_by([4, 8, 9, 10, 11]).is_empty()
}

test "a split coat keeps its larger piece, or of two equal ones, that with the lowest tuft" {
  coat = Coat(small).after([4, 8, 9, 10, 11])
  expect coat.stranded_by([0, 1, 2, 3]) == [5, 6, 7]
  expect coat.stranded_by([12, 16, 20, 21, 22, 23, 3, 7]) == [0, 1, 2, 5, 6]
  expect coat.stranded_by([13, 12, 16, 20, 21, 22, 23, 3, 7]) == [14, 15, 17, 18, 19]
}

// A slow model of the remaining coat. Each tuft takes the lowest label among its neighbors, until
// every piece has one label.
fn model_remaining(tufts: [Tuft]) -> List<Tuft> {
  var labels = small.tufts()
  for _ in tufts {
    for tuft in tufts {
      for other in small.neighbors(tuft) {
        if tufts.has(other) { labels[tuft] = min(labels[tuft], labels[other]) }
      }
    }
  }

  winner = tufts.min_by(label => (-tufts.count(tuft => labels[tuft] == label), label))
  tufts.filter(tuft => labels[tuft] == winner)
}

test "whatever is cut, what stays on is the largest piece" (seed: u32) {
  var coat = Coat(small), rng = random.new(seed)
  for _ in 0..200 {
    var stroke: Stroke = [rng.below(24)]
    for step in 0..rng.between(2, 5) { stroke.extend(rng.sample(small.neighbors(stroke[step]), 1)) }
    if not (coat.is_path(stroke) and coat.runs_along_edge(stroke)) { continue }

    spared = coat.tufts(:uncut).filter(tuft => not stroke.has(tuft))
    coat = coat.after(stroke)
    expect coat.tufts(:uncut) == model_remaining(spared)
  }
}

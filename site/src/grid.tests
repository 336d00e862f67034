//  0   1   2   3
//    4   5   6   7
//  8   9  10  11
//   12  13  14  15
// 16  17  18  19
//   20  21  22  23
const small = Grid { columns: 4, rows: 6 }

test "a tuft in the middle has six neighbors" {
  expect small.neighbors(9) == [4, 5, 8, 10, 12, 13]
  expect small.neighbors(13) == [9, 10, 12, 14, 17, 18]
}

test "a tuft at the seam has six neighbors" {
  expect small.neighbors(1) == [0, 2, 4, 5, 20, 21]
  expect small.neighbors(21) == [1, 2, 17, 18, 20, 22]
}

test "the neck doesn't touch the tail" {
  expect small.neighbors(8) == [4, 9, 12]
  expect small.neighbors(7) == [3, 6, 11]
}

test "the rows in view run over the seam" {
  expect small.tufts().filter(tuft => not small.is_in_view(3, tuft)) == [8, 9, 10, 11]
}

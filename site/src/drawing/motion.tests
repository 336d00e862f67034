import ../samples { sample }

test "an undo stops the picture of a cut" {
  var shearing = sample(), motion = Motion(shearing)
  expect shearing.play(:cut([12, 16, 17]))
  motion.advance(shearing, 0.1)
  expect motion.seconds_since_cut == 0.0
  expect shearing.play(:undo)
  motion.advance(shearing, 0.1)
  expect motion.seconds_since_cut == long_ago
}

import ../samples { sample }

test "a word across the seam is drawn against the fleece, with each tuft a step from the last" {
  shorn = sample().after([:cut([12, 16, 17]), :roll(:up), :cut([1, 21, 20])])
  words = Fleece(shorn else panic("CAT and HEP can be cut")).words
  expect words.map(word => word.map(lock => lock.letter).utf8_lossy()) == ["cat", "hep"]
  expect words.map(word => word.map(lock => (lock.center.x, lock.center.y))) == [
    [(-261.0, 50.0), (-348.0, 0.0), (-348.0, 100.0)],
    [(-522.0, 100.0), (-435.0, 150.0), (-435.0, 50.0)],
  ]
}

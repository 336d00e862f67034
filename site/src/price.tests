import ./playing { had, lamb, own_words_on_lamb_3, thread }
import ./shearing { Move }
import ./tag { Number, Tag }

fn price_after(tag: Tag, moves: [Move], hints: Size = 0) -> Price {
  Price(tag.breed, Sheep(tag).unshorn.after(moves) else panic("the moves are allowed"), hints)
}

expect [3, 4, 5, 6, 7, 8].map(tufts => earned_by(tufts, false)) == [3, 6, 10, 15, 21, 28]
expect Breed.all.map(par) == [56, 96, 130]

test "following any sheep's card pays par" (breed: Breed, number: Number) {
  set_time_limit(120s)
  tag = Tag { breed, number }
  price = price_after(tag, Sheep(tag).pattern)
  expect price.coins() == par(breed) and price.own_words == 0
}

test "scraps and hints are taken off, but never below nothing" {
  expect price_after(lamb(1), [:cut(had)]).coins() == 1
  expect price_after(lamb(1), [:cut(thread)], hints: 1).coins() == 3
  expect price_after(lamb(1), [:cut(thread)], hints: 3).coins() == 0
}

test "patience is paid for from exactly 90%, and not below it" {
  champion = price_after(lamb(3), own_words_on_lamb_3)
  expect champion
    == Price { card_words: 0, own_words: 93, patience: 9, whole_fleece: 0, scraps: -2, hints: 0 }

  fair = price_after(lamb(3), own_words_on_lamb_3[..own_words_on_lamb_3.size - 1])
  expect fair.patience == 0 and fair.coins() == 70
}

test "another word through the very tufts of one on the card is paid as the card's" {
  // This is WARTS, and the card has STRAW.
  expect price_after(lamb(12), [:cut([15, 20, 25, 30, 35])]).coins() == 5
}

// What a fleece fetches, in coins.
import ./coat { Stroke }
import ./grade
import ./shearing { Shearing, every_cut_stands }
import ./sheep { Sheep }
import ./tag { Breed }

const scrap_cost = 2
pub const hint_cost = 3

// What each line of the bill adds. Scraps and hints add less than nothing.
pub data Price {
  card_words: Int,
  own_words: Int,
  patience: Int,
  whole_fleece: Int,
  scraps: Int,
  hints: Int,
}

pub fn earned_by(tufts: Size, is_on_card: Bool) -> Int {
  claim if is_on_card { result == tufts }
  claim if not is_on_card and 3 <= tufts <= 8 { result == [3, 6, 10, 15, 21, 28][tufts - 3] }

  if is_on_card { tufts } else { tufts * (tufts - 1) / 2 }
}

table whole_fleece_bonus(breed: Breed) -> Int {
  :lamb => 10
  :ewe  => 20
  :ram  => 30
}

// What following the card pays. That takes every tuft, and leaves just the spare patience.
pub fn par(breed: Breed) -> Int {
  breed.grid().size() + breed.spare_patience + whole_fleece_bonus(breed)
}

pub fn Price.new(breed: Breed, shearing: Shearing, hints_taken: Size) -> Price {
  spec wool = shearing.coat.wool
  spec fleece = wool.count(kind => kind == :fleece)

  // Each standing stroke is paid once, either as the card's or as the player's own.
  claim result.card_words == shearing.coat.strokes.sum(stroke => {
    if is_a_card_word(shearing.card, stroke) { stroke.size } else { 0 }
  })

  claim result.own_words == shearing.coat.strokes.sum(stroke => {
    if is_a_card_word(shearing.card, stroke) { 0 } else { earned_by(stroke.size, false) }
  })

  claim result.scraps == -2 * wool.count(kind => kind == :scrap)
  claim result.hints == -3 * hints_taken
  claim result.patience == if 10 * fleece >= 9 * wool.size { shearing.patience } else { 0 }
  claim result.whole_fleece == if fleece == wool.size { [10, 20, 30][Int(breed)] } else { 0 }

  coat = shearing.coat
  awarded = grade.of(coat)
  Price {
    card_words: earnings(shearing, true),
    own_words: earnings(shearing, false),
    patience: if awarded is :champion | :whole { shearing.patience } else { 0 },
    whole_fleece: if awarded == :whole { whole_fleece_bonus(breed) } else { 0 },
    scraps: -scrap_cost * coat.count(:scrap),
    hints: -hint_cost * hints_taken,
  }
}

spec fn is_a_card_word(card: [Stroke], stroke: Stroke) -> Bool {
  any card_word in card { is_permutation(card_word, stroke) }
}

// What the strokes on the card earn, or else what the others do.
fn earnings(shearing: Shearing, is_on_card: Bool) -> Int {
  shearing.coat.strokes.sum(stroke => {
    if shearing.has_on_card(stroke) == is_on_card { earned_by(stroke.size, is_on_card) } else { 0 }
  })
}

pub fn Price.coins(self) -> Size {
  spec total = @card_words + @own_words + @patience + @whole_fleece + @scraps + @hints
  claim result == if total < 0 { 0 } else { total }

  max(@card_words + @own_words + @patience + @whole_fleece + @scraps + @hints, 0)
}

pub proof fn following_the_card_pays_par(sheep: Sheep, shorn: Shearing) {
  require sheep.unshorn.after(sheep.pattern) == shorn
  claim shorn.patience == sheep.tag.breed.spare_patience
  claim if Price(sheep.tag.breed, shorn, 0) returns bill { bill.coins() == par(sheep.tag.breed) }

  every_cut_stands(sheep.pattern)
  prove shorn.coat.strokes == shorn.card
  prove every at in 0..shorn.card.size { is_permutation(shorn.card[at], shorn.coat.strokes[at]) }
  prove every soothed in shorn.did_soothe { not soothed }
  prove every stroke in shorn.coat.strokes { is_a_card_word(shorn.card, stroke) }
}

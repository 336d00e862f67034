// A sheep's ear tag, which is all that it takes to build the same sheep again.
import time { Date }
import ./grid { Grid }

// Spare patience is for rolls beyond those that the pattern needs. The card gives away the first
// letters of each word, and for a guided breed the page also says when to roll.
pub table Breed | columns: Int | rows: Int | spare_patience: Int | letters_given: Int
    | is_guided: Bool {
  lamb | 5 | 8  | 6 | 8 | true
  ewe  | 7 | 10 | 6 | 1 | true
  ram  | 8 | 12 | 4 | 0 | false
}

pub fn Breed.grid(self) -> Grid { Grid { columns: @columns, rows: @rows } }

pub const flock_size = 9999

pub type Number = Int where 1 <= it <= flock_size

pub data Tag { breed: Breed, number: Number }

// A tag as it's written in a link, such as "ewe-12".
pub fn Tag.code(self) -> Text { "{@breed.name}-{@number}" }

pub fn Tag.parse(code: Str) -> Tag? {
  (name, some(digits)) = code.cut('-') else return none
  Tag { breed: try Breed.from_name(name), number: try Number.of(try digits.to_int()) }
}

pub proof fn a_link_names_its_sheep(tag: Tag) { claim Tag.parse(tag.code()) == tag }

const first_day = Date { year: 2027, month: 1, day: 1 }

// Everyone gets the same three sheep on the same date.
pub fn Tag.of_the_day(breed: Breed, date: Date) -> Tag {
  days = Int(date.day_number()) - first_day.day_number()
  Tag { breed, number: days.floor_mod(flock_size) + 1 }
}

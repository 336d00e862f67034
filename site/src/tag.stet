// A sheep's ear tag, which is all that it takes to build the same sheep again.
import ./grid { Grid }

// Spare patience is for rolls beyond those that the pattern needs. The card gives away the first
// letters of each word, and for a guided breed the page also says when to roll.
pub table Breed | columns: Int | rows: Int | spare_patience: Int | letters_given: Int
    | is_guided: Bool {
  lamb | 5 | 8  | 6 | 8 | true
  ewe  | 7 | 10 | 6 | 1 | true
  ram  | 8 | 12 | 4 | 0 | false
}

pub fn Breed.grid(self) -> Grid { Grid { columns: @columns, rows: @rows } }

pub const flock_size = 9999

pub type Number = Int where 1 <= it <= flock_size

pub data Tag { breed: Breed, number: Number }

// A sheep's ear tag, which is all that it takes to build the same sheep again.
import ./grid { Grid }

// Spare patience is for rolls beyond those that the pattern needs.
pub table Breed | title: Str | columns: Int | rows: Int | spare_patience: Int {
  lamb          | "Lamb"     | 5            | 8         | 6
  ewe           | "Ewe"      | 7            | 10        | 6
  ram           | "Ram"      | 8            | 12        | 4
}

pub fn Breed.grid(self) -> Grid { Grid { columns: @columns, rows: @rows } }

pub const flock_size = 9999

pub type Number = Int where 1 <= it <= flock_size

pub data Tag { breed: Breed, number: Number }

// A fleece is graded by its share of the whole coat. Scraps and uncut wool count for nothing.
import ./coat { Coat, no_wool_is_lost }

pub table Grade | least_percent: Int | title: Str          | remark: Str {
  whole         | 100                | "One whole fleece!" | "Every tuft. The judges are speechless."
  champion      | 90                 | "Champion"          | "Nearly perfect, and the talk of the show."
  fine          | 75                 | "Fine"              | "Any spinner would be glad of it."
  fair          | 50                 | "Fair"              | "Enough for a sweater with short sleeves."
  ragged        | 0                  | "Ragged"            | "It might stretch to a sock."
}

// This rounds down, so that only a whole fleece is 100.
pub fn percent(coat: Coat) -> Int {
  claim result * coat.wool.size <= 100 * coat.count(:fleece) < (result + 1) * coat.wool.size

  100 * coat.count(:fleece) / coat.grid.size()
}

pub fn of(coat: Coat) -> Grade {
  // The top grade is never given for less than all the wool, and never withheld from it.
  claim (result == :whole) == (coat.count(:scrap) == 0 and coat.count(:uncut) == 0)

  // Any fleece gets the best grade whose share it reaches.
  claim reaches(coat, result)
  claim every other: Grade {
    if reaches(coat, other) { other.least_percent <= result.least_percent }
  }

  proof no_wool_is_lost(coat)
  for_percent(percent(coat))
}

spec fn reaches(coat: Coat, step: Grade) -> Bool {
  100 * coat.wool.count(wool => wool == :fleece) >= step.least_percent * coat.wool.size
}

fn for_percent(share: Int) -> Grade {
  Grade.all.first_where(step => share >= step.least_percent) else panic("a share is never negative")
}

expect [0, 49, 50, 74, 75, 89, 90, 99].map(for_percent)
  == [:ragged, :ragged, :fair, :fair, :fine, :fine, :champion, :champion]

// A fleece is graded by its share of the whole coat. Scraps and uncut wool count for nothing.
import ./coat { Coat }

pub table Grade | title: Str          | remark: Str {
  whole         | "One whole fleece!" | "Every tuft, in a single piece. The judges are speechless."
  champion      | "Champion"          | "Very nearly perfect, and the talk of the show."
  fine          | "Fine"              | "A handsome fleece. Any spinner would be glad of it."
  fair          | "Fair"              | "There's a good sweater in that, if a short-sleeved one."
  ragged        | "Ragged"            | "It might stretch to a sock."
}

// This rounds down, so that only a whole fleece is 100.
pub fn percent(coat: Coat) -> Int { 100 * coat.count(:fleece) / coat.grid.size() }

pub fn of(coat: Coat) -> Grade {
  // The top grade is never given for less than all the wool, and never withheld from it.
  claim (result == :whole) == (coat.count(:scrap) == 0 and coat.count(:uncut) == 0)

  for_percent(percent(coat))
}

table for_percent(share: Int) -> Grade {
  100     => :whole
  90..=99 => :champion
  75..=89 => :fine
  50..=74 => :fair
  else    => :ragged
}

expect [0, 49, 50, 74, 75, 89, 90, 99].map(for_percent)
  == [:ragged, :ragged, :fair, :fair, :fine, :fine, :champion, :champion]

// One sheep's game, with all that's saved of it. `progress` writes a save, and `resume` reads one.
import ./advice { Hint }
import ./price { Price }
import ./saves { Progress, higher }
import ./shearing { Move, Shearing }
import ./sheep { Sheep }

pub type Session {
  pub readonly sheep: Sheep,
  pub readonly shearing: Shearing,

  // A hint stands until the next move.
  pub readonly hint: Hint? = none,
  pub readonly hints_taken: Size = 0,
  pub readonly is_spread: Bool = false,
  pub readonly best_price: Size? = none,
}

pub fn Session.new(take sheep: Sheep) -> Session { Session { shearing: sheep.unshorn, sheep } }

pub fn Session.progress(self) -> Progress {
  Progress {
    tag: @sheep.tag,
    moves: @shearing.moves,
    hints_taken: @hints_taken,
    has_hint: @hint is not none,
    is_spread: @is_spread,
    best_price: @best_price,
  }
}

// Gives up this game for a saved one of the same sheep. If some of its moves are refused, its hint
// and its spread go too, since they came after those.
pub fn Session.resume(edit self, saved: Progress) {
  @shearing = @sheep.unshorn.as_far_as_allowed(saved.moves)
  is_complete = @shearing.moves == saved.moves
  @hint = if saved.has_hint and is_complete { advice.hint(@sheep, @shearing) } else { none }
  @hints_taken = saved.hints_taken
  @is_spread = saved.is_spread and is_complete

  // A best price is the sheep's and not one game's, so it stays even if the save has lost it.
  @best_price = higher(@best_price, saved.best())
}

// Keeps this game, but counts the hints and the best price that another tab has saved.
pub fn Session.count_saved(edit self, saved: Progress) {
  @hints_taken = max(@hints_taken, saved.hints_taken)
  @best_price = higher(@best_price, saved.best())
}

pub fn Session.play(edit self, move: Move) {
  if @shearing.play(move) { @hint = none }
}

pub fn Session.take_hint(edit self, is_free: Bool) {
  require @hint is none

  @hint = advice.hint(@sheep, @shearing)
  if @hint is not none and not is_free { @hints_taken += 1 }
}

pub fn Session.price(self) -> Price { Price(@sheep.tag.breed, @shearing, @hints_taken) }

pub fn Session.spread(edit self) {
  @is_spread = true
  @best_price = higher(@best_price, @price().coins())
}

pub fn Session.keep_shearing(edit self) { @is_spread = false }

pub fn Session.start_over(edit self) {
  @resume(Progress { ..@progress(), moves: [], has_hint: false, is_spread: false })
}

// Keeps the game in progress in step with what's saved, with other tabs and with the address.
import router
import storage
import ./flock
import ./hand
import ./saves { Progress, Saves }
import ./session { Session }
import ./sheep { Sheep }
import ./tag { Tag }

live saves =
  storage.slot("saves", Saves {}, from_text: Saves.from_text, on.outside_change: follow_other_tab())

pub var session = Session(Sheep(wanted_sheep()))

// Replaying the moves, which are what's saved, always gives the game on the screen.
tested claim @session.sheep.unshorn.after(@session.shearing.moves) == @session.shearing

pub live kept_sheep = @saves.value.recent

// This is the only way for another file to change the game, so every such change is saved.
pub fn change(make_change: fn(edit Session)) {
  make_change(edit @session)
  latest = @session.progress()
  @saves.change(it => it.record(latest))
  @session.count_saved(@saves.value.of(latest.tag))
}

fn resume(saved: Progress) {
  @session.resume(saved)
  hand.start_afresh(has_lost_moves: @session.shearing.moves != saved.moves)
}

// Resuming drops the word in hand, so it isn't done for a best price alone. The game on the screen
// is also kept if the save has been dropped, or can't be played in full.
fn follow_other_tab() {
  saved = @saves.value.find(@session.sheep.tag) else return
  is_other_game = not saved.is_same_game(@session.progress())
  if is_other_game and @session.sheep.unshorn.after(saved.moves) is not none {
    resume(saved)
  } else {
    @session.count_saved(saved)
  }
}

task follow_address {
  restart on flock.requested

  tag = wanted_sheep()
  if tag != @session.sheep.tag { @session = Session(Sheep(tag)) }
  resume(@saves.value.of(tag))
  if flock.requested is none { router.replace(flock.address_of(tag)) }
}

fn wanted_sheep() -> Tag {
  flock.requested else @saves.value.opening_sheep(flock.todays(:lamb))
}

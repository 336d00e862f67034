// The game in progress.
import router
import storage
import ./advice
import ./card
import ./flock
import ./grid { Tuft }
import ./hand
import ./price
import ./prospect { Prospect }
import ./saves { Progress, Saves }
import ./session { Session }
import ./shearing { Direction, Move }
import ./sheep { Sheep }
import ./sound
import ./tag { Tag }
import ./wording

live saves =
  storage.slot("saves", Saves {}, from_text: Saves.from_text, on.outside_change: follow_other_tab())

var session = Session(Sheep(wanted_sheep()))
pub var fresh_scraps: List<Tuft> = []

// Replaying the moves, which are what's saved, always gives the game on the screen.
tested claim @session.sheep.unshorn.after(@session.shearing.moves) == @session.shearing

pub live sheep = @session.sheep
pub live shearing = @session.shearing
pub live hint = @session.hint
pub live hints_taken = @session.hints_taken
pub live is_spread = @session.is_spread
pub live best_price = @session.best_price
pub live kept_sheep = @saves.value.recent
pub live grid = @shearing.coat.grid
pub live edge = @grid.tufts().filter(tuft => @shearing.coat.is_on_edge(tuft))
pub live traced = hand.trace.tufts
pub live prospect = Prospect(@shearing, @traced)
pub live word = hand.word(@shearing)
pub live can_cut_more = advice.can_cut_more(@shearing)
pub live can_undo = @shearing.allows(:undo)
pub live is_final = @is_spread and not @can_cut_more
pub live next_entry = card.next(@shearing)
pub live is_hint_free = advice.is_hint_free(@sheep, @shearing)
pub live bill = @session.price()
pub live par = price.par(@sheep.tag.breed)

// A sure stroke is cut at once, and any other word waits for the Cut button. A drag that can't be
// cut is dropped, so that the next drag doesn't join on to it.
pub fn finish_drag() {
  if @prospect.is_sure() {
    cut()
  } else if not @prospect.can_cut() {
    hand.tell(wording.before_cut(@prospect, @sheep.name()))
  }
}

fn play(move: Move) -> Bool {
  if not @shearing.allows(move) { return false }
  change(it => it.play(move))
  hand.start_afresh()
  true
}

pub fn cut() {
  outcome = copy @prospect
  if not play(:cut(@traced)) { return }
  hand.tell(wording.after_cut(outcome, @sheep.name()))
  sound.snip(outcome.word.size)
  @fresh_scraps = outcome.stranded
}

pub fn roll(direction: Direction) {
  if not play(:roll(direction)) { return }
  if @shearing.patience == 0 { hand.tell(wording.out_of_patience(@sheep.name())) }
  sound.bleat(@shearing.temper())
}

pub fn undo() {
  stroke = copy @shearing.coat.strokes.last() else return
  if not play(:undo) { return }
  hand.tell(wording.after_undo(@shearing.spelling(stroke), @sheep.name(), @shearing.patience))
  sound.bleat(@shearing.temper())
}

// Asking for a standing hint again only shows it.
pub fn take_hint() {
  hand.clear()
  if @hint is none { change(it => it.take_hint()) }
}

pub fn spread_fleece() {
  hand.clear()
  change(it => it.spread())
}

pub fn keep_shearing() { change(it => it.keep_shearing()) }

// With scraps, the player may want to take a stroke back and do better.
live is_done = @shearing.coat.count(:uncut) == 0 and (@shearing.is_whole_fleece() or not @can_undo)

// The pause lets the last stroke be seen to come off. Spreading saves, so a save that has lost
// moves is left for the player to spread.
task spread_when_bare {
  run while @is_done and not @is_spread and not hand.has_lost_moves

  await sleep(1500ms)
  spread_fleece()
}

pub fn start_over() {
  hand.start_afresh()
  change(it => it.start_over())
}

// Changes the game, and saves it.
fn change(make_change: fn(edit Session)) {
  make_change(edit @session)
  latest = @session.progress()
  @saves.change(it => it.record(latest))
  @session.count(@saves.value.of(latest.tag))
}

fn resume(saved: Progress) {
  @session.resume(saved)
  hand.start_afresh(has_lost_moves: @session.shearing.moves != saved.moves)
}

// Resuming drops the word in hand, so it isn't done for a best price alone. The game on the screen
// is also kept if the save has been dropped, or can't be played in full.
fn follow_other_tab() {
  saved = @saves.value.find(@session.sheep.tag) else return
  is_other_game = not saved.is_same_game(@session.progress())
  if is_other_game and @session.sheep.unshorn.after(saved.moves) is not none {
    resume(saved)
  } else {
    @session.count(saved)
  }
}

task follow_address {
  restart on flock.requested

  tag = wanted_sheep()
  if tag != @session.sheep.tag { @session = Session(Sheep(tag)) }
  resume(@saves.value.of(tag))
  if flock.requested is none { router.replace(flock.address_of(tag)) }
}

fn wanted_sheep() -> Tag {
  flock.requested else @saves.value.opening_sheep(flock.todays(:lamb))
}

// The game in progress.
import router
import storage
import ./advice
import ./card
import ./coat { Stroke }
import ./drawing/point { Point }
import ./flock
import ./grid { Tuft }
import ./price
import ./prospect { Prospect }
import ./saves { Progress, Saves }
import ./session { Session }
import ./shearing { Direction, Move }
import ./sheep { Sheep }
import ./sound
import ./tag { Tag }
import ./trace { Trace }
import ./typing { best_route, route_after }
import ./wording
import ./words

live saves =
  storage.slot("saves", Saves {}, from_text: Saves.from_text, on.outside_change: follow_other_tab())

var session = Session(Sheep(wanted_sheep()))
pub var trace = Trace()
pub var fresh_scraps: List<Tuft> = []

// Replaying the moves, which are what's saved, always gives the game on the screen.
tested claim @session.sheep.unshorn.after(@session.shearing.moves) == @session.shearing

// The word that's being typed, which may have no route through the wool in view. If the player
// picked out its first tufts, then those stay put, and the page only finds a route for the rest.
data Typing { word: Text, picked: Stroke }

var typing: Typing? = none

// What just happened. It's shown until the next trace begins.
var news: Text? = none

// Only part of the save could be replayed. The player is told so until the next trace or move.
var has_lost_moves = false

pub live sheep = @session.sheep
pub live shearing = @session.shearing
pub live hint = @session.hint
pub live hints_taken = @session.hints_taken
pub live is_spread = @session.is_spread
pub live best_price = @session.best_price
pub live kept_sheep = @saves.value.recent
pub live grid = @shearing.coat.grid
pub live edge = @grid.tufts().filter(tuft => @shearing.coat.is_on_edge(tuft))
pub live prospect = Prospect(@shearing, @trace.tufts)
pub live word: Text = @typing?.word else @prospect.word
pub live can_cut_more = advice.can_cut_more(@shearing)
pub live can_undo = @shearing.allows(:undo)
pub live is_final = @is_spread and not @can_cut_more
pub live next_entry = card.next(@shearing)
pub live is_hint_free = advice.is_hint_free(@sheep, @shearing)
pub live bill = @session.price()
pub live par = price.par(@sheep.tag.breed)

live nudge = if @hint is some(hint) {
  wording.hint(hint, @shearing)
} else {
  wording.nudge(advice.unasked(@sheep, @shearing))
}

pub fn message() -> Text {
  if @trace.tufts.is_empty() and not @word.is_empty() {
    return "Those letters don't join up on this side of the sheep."
  }

  if not @trace.tufts.is_empty() {
    return @news
      else wording.before_cut(@prospect, @sheep.name(), is_dragging: @trace.is_dragging())
  }

  loss: Text? = if @has_lost_moves { "Some saved moves couldn't be replayed." } else { none }
  sentences = [loss, @news, @nudge].filter_map(sentence => sentence)
  if sentences.is_empty() { wording.invitation(@shearing.coat) } else { sentences.join(" ") }
}

pub fn clear() {
  @trace = Trace()
  @news = none
  @typing = none
}

// Adds a letter to the word, or takes one back.
pub fn spell(take letters: Text) {
  if letters.size > words.longest { return }
  var picked = copy (@typing?.picked else @trace.tufts)
  picked.truncate(min(picked.size, letters.size))
  clear()
  if not letters.is_empty() { @has_lost_moves = false }
  @trace = Trace(best_route(letters, picked, @shearing) else [])
  @typing = Typing { word: letters, picked }
}

pub fn pick_next_route() {
  route = route_after(@trace.tufts, @word, @shearing) else return
  clear()
  @trace = Trace(route)
}

// A press that misses the wool drops the trace.
pub fn press(target: Tuft?, position: Point) {
  tuft = target else return clear()
  if @shearing.can_reach(tuft) {
    @news = none
    @has_lost_moves = false
    @typing = none
    @trace.press(@grid, tuft, position)
  } else {
    clear()
    if @shearing.coat.is_uncut(tuft) { @news = wording.reason(:out_of_view) }
  }
}

pub fn move_to(position: Point, tuft_at: fn(Point) -> Tuft?) {
  @trace.move_to(@grid, position, tuft_at)
}

// A tap never cuts, since it may be on the way to a longer word. A drag cuts a sure stroke at once,
// and any other word waits for the Cut button. A drag that can't be cut is dropped, so that the
// next drag doesn't join on to it.
pub fn release() {
  if not @trace.release() { return }
  if @prospect.is_sure() {
    cut()
  } else if not @prospect.can_cut() {
    @news = wording.before_cut(@prospect, @sheep.name())
    @trace = Trace()
  }
}

fn play(move: Move) -> Bool {
  if not @shearing.allows(move) { return false }
  clear()
  @has_lost_moves = false
  change(it => it.play(move))
  true
}

pub fn cut() {
  outcome = copy @prospect
  if not play(:cut(@trace.tufts)) { return }
  @news = wording.after_cut(outcome, @sheep.name())
  sound.snip(outcome.word.size)
  @fresh_scraps = outcome.stranded
}

pub fn roll(direction: Direction) {
  if not play(:roll(direction)) { return }
  sound.bleat(@shearing.temper())
  if @shearing.patience == 0 { @news = wording.out_of_patience(@sheep.name()) }
}

pub fn undo() {
  stroke = copy @shearing.coat.strokes.last() else return
  if not play(:undo) { return }
  protest = if @shearing.patience == 0 { " {wording.out_of_patience(@sheep.name())}" } else { "" }
  @news = "{@shearing.spelling(stroke).upper_ascii()} is back on the sheep.{protest}"
  sound.bleat(@shearing.temper())
}

// Asking for a standing hint again only shows it.
pub fn take_hint() {
  clear()
  if @hint is none { change(it => it.take_hint()) }
}

pub fn spread_fleece() {
  clear()
  change(it => it.spread())
}

pub fn keep_shearing() { change(it => it.keep_shearing()) }

// With scraps, the player may want to take a stroke back and do better.
live is_done = @shearing.coat.count(:uncut) == 0 and (@shearing.is_whole_fleece() or not @can_undo)

// The pause lets the last stroke be seen to come off. Spreading saves, so a save that has lost
// moves is left for the player to spread.
task spread_when_bare {
  run while @is_done and not @is_spread and not @has_lost_moves

  await sleep(1500ms)
  spread_fleece()
}

pub fn start_over() {
  clear()
  @has_lost_moves = false
  change(it => it.start_over())
}

// Changes the game, and saves it.
fn change(make_change: fn(edit Session)) {
  make_change(edit @session)
  latest = @session.progress()
  @saves.change(it => it.record(latest))
  @session.count(@saves.value.of(latest.tag))
}

fn resume(saved: Progress) {
  @session.resume(saved)
  clear()
  @has_lost_moves = @session.shearing.moves != saved.moves
}

// Resuming drops the word in hand, so it isn't done for a best price alone. The game on the screen
// is also kept if the save has been dropped, or can't be played in full.
fn follow_other_tab() {
  saved = @saves.value.find(@session.sheep.tag) else return
  is_other_game = not saved.is_same_game(@session.progress())
  if is_other_game and @session.sheep.unshorn.after(saved.moves) is not none {
    resume(saved)
  } else {
    @session.count(saved)
  }
}

task follow_address {
  restart on flock.requested

  tag = wanted_sheep()
  if tag != @session.sheep.tag { @session = Session(Sheep(tag)) }
  resume(@saves.value.of(tag))
  if flock.requested is none { router.replace(flock.address_of(tag)) }
}

fn wanted_sheep() -> Tag {
  flock.requested else @saves.value.opening_sheep(flock.todays(:lamb))
}

// What the player can do, and what the views show of the game in progress.
import ./advice
import ./card
import ./drawing/fleece { Fleece }
import ./grid { Tuft }
import ./hand
import ./keeping
import ./price
import ./prospect { Prospect }
import ./shearing { Direction, Move }
import ./sound
import ./wording

// The scraps from the latest cut, which are seen to fall.
pub var fresh_scraps: List<Tuft> = []

pub live sheep = keeping.session.sheep
pub live shearing = keeping.session.shearing
pub live hint = keeping.session.hint
pub live hints_taken = keeping.session.hints_taken
pub live is_spread = keeping.session.is_spread
pub live best_price = keeping.session.best_price

pub live grid = @shearing.coat.grid
pub live prospect = Prospect(@shearing, hand.tufts)
pub live word = hand.word(@shearing)
pub live can_cut_more = advice.can_cut_more(@shearing)
pub live can_undo = @shearing.allows(:undo)
pub live is_final = @is_spread and not @can_cut_more
pub live is_hint_free = advice.is_hint_free(@sheep, @shearing)
pub live bill = keeping.session.price()
pub live par = price.par(@sheep.tag.breed)

// A var is followed field by field, and a live value only as a whole. So these read the var, or a
// roll would work them out again.
pub live edge = @grid.tufts().filter(tuft => keeping.session.shearing.coat.is_on_edge(tuft))
pub live entries = card.entries(keeping.session.shearing)
pub live next_entry = card.next(keeping.session.shearing)
pub live fleece = Fleece(keeping.session.shearing)

// A sure stroke is cut at once, and any other word waits for the Cut button. A drag that can't be
// cut is dropped, so that the next drag doesn't join on to it.
pub fn finish_drag() {
  if @prospect.is_sure() {
    cut()
  } else if not @prospect.can_cut() {
    hand.tell(wording.before_cut(@prospect, @sheep.name()))
  }
}

fn play(move: Move) -> Bool {
  if not @shearing.allows(move) { return false }
  keeping.change(it => it.play(move))
  hand.start_afresh()
  true
}

pub fn cut() {
  outcome = copy @prospect
  if not play(:cut(hand.tufts)) { return }
  hand.tell(wording.after_cut(outcome, @sheep.name()))
  sound.snip(outcome.word.size)
  @fresh_scraps = outcome.stranded
}

pub fn roll(direction: Direction) {
  if not play(:roll(direction)) { return }
  if @shearing.patience == 0 { hand.tell(wording.out_of_patience(@sheep.name())) }
  sound.bleat(@shearing.temper())
}

pub fn undo() {
  stroke = copy @shearing.coat.strokes.last() else return
  if not play(:undo) { return }
  hand.tell(wording.after_undo(@shearing.spelling(stroke), @sheep.name(), @shearing.patience))
  sound.bleat(@shearing.temper())
}

// A hint costs what its button said, and asking for a standing one again only shows it.
pub fn take_hint() {
  hand.clear()
  is_free = @is_hint_free
  if @hint is none { keeping.change(it => it.take_hint(is_free)) }
}

pub fn spread_fleece() {
  hand.clear()
  keeping.change(it => it.spread())
}

pub fn keep_shearing() { keeping.change(it => it.keep_shearing()) }

// With scraps, the player may want to take a stroke back and do better.
live is_done = @shearing.coat.count(:uncut) == 0 and (@shearing.is_whole_fleece() or not @can_undo)

// The pause lets the last stroke be seen to come off. Spreading saves, so a save that has lost
// moves is left for the player to spread.
task spread_when_bare {
  run while @is_done and not @is_spread and not hand.has_lost_moves

  await sleep(1500ms)
  spread_fleece()
}

pub fn start_over() {
  hand.start_afresh()
  keeping.change(it => it.start_over())
}

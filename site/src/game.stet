// The game in progress.
import router
import ./advice
import ./card
import ./flock
import ./grid { Tuft }
import ./prospect { Prospect }
import ./shearing { Direction, Move }
import ./sheep { Sheep }
import ./trace { Trace }
import ./wording

pub var sheep = Sheep(flock.requested else flock.todays(:lamb))
pub var shearing = @sheep.unshorn
pub var trace = Trace()
pub var fresh_scraps: List<Tuft> = []
pub var hints_taken = 0
pub var is_spread = false

// A hint stands until the next move, and asking for it again is free.
pub var hint: Move? = none

// What just happened. It's shown until the next trace begins.
var news: Text? = none

pub live grid = @shearing.coat.grid
pub live edge = @grid.tufts().filter(tuft => @shearing.coat.is_on_edge(tuft))
pub live prospect = Prospect(@sheep, @shearing, @trace.tufts)
pub live can_cut_more = advice.can_cut_more(@shearing)
pub live next_entry = card.next(@sheep, @shearing)

live nudge = if @hint is some(move) {
  wording.hint(move, @shearing)
} else {
  wording.nudge(@sheep, @shearing)
}

pub fn message() -> Text {
  if not @trace.tufts.is_empty() { return @news else wording.before_cut(@prospect) }
  sentences = [@news, @nudge].filter_map(sentence => sentence)
  if sentences.is_empty() { wording.invitation(@shearing.coat) } else { sentences.join(" ") }
}

pub fn clear() {
  @trace = Trace()
  @news = none
}

// A press that misses the wool drops the trace.
pub fn press(target: Tuft?) {
  tuft = target else return clear()
  if @shearing.can_reach(tuft) {
    @news = none
    @trace.press(@grid, tuft)
  } else {
    clear()
    if @shearing.coat.is_uncut(tuft) { @news = wording.reason(:out_of_view) }
  }
}

pub fn slide(tuft: Tuft) {
  if @shearing.can_reach(tuft) { @trace.slide(@grid, tuft) }
}

// A sure stroke is cut at once, and any other word waits for the Cut button. A drag that can't be
// cut is dropped, so that the next drag doesn't join on to it.
pub fn release() {
  gesture = @trace.release() else return
  if @prospect.is_sure() and gesture != :second_tap {
    cut()
  } else if gesture == :drag and not @prospect.can_cut() {
    @news = wording.before_cut(@prospect)
    @trace = Trace()
  }
}

fn play(move: Move) -> Bool {
  if not @shearing.play(move) { return false }
  clear()
  @hint = none
  true
}

pub fn cut() {
  outcome = copy @prospect
  if not play(:cut(@trace.tufts)) { return }
  @news = wording.after_cut(outcome)
  @fresh_scraps = outcome.stranded
}

pub fn roll(direction: Direction) {
  if not play(:roll(direction)) { return }
  if @shearing.patience == 0 {
    @news = "{@sheep.name()} has had enough, and won't roll again."
  }
}

pub fn take_hint() {
  clear()
  if @hint is not none { return }
  @hint = advice.hint(@sheep, @shearing)
  if @hint is not none { @hints_taken += 1 }
}

pub fn spread_fleece() {
  clear()
  @is_spread = true
}

pub fn keep_shearing() { @is_spread = false }

// The pause lets the last stroke be seen to come off.
task spread_when_bare {
  run while @shearing.coat.count(:uncut) == 0

  await sleep(1500ms)
  spread_fleece()
}

pub fn start_over() {
  clear()
  @shearing = @sheep.unshorn
  @hint = none
  @hints_taken = 0
  @is_spread = false
}

task follow_address {
  restart on flock.requested

  tag = flock.requested else return router.replace(flock.address_of(@sheep.tag))
  if tag == @sheep.tag { return }
  @sheep = Sheep(tag)
  start_over()
}

// The game in progress.
import ./card
import ./grid { Tuft }
import ./prospect { Prospect }
import ./shearing { Direction }
import ./sheep { Sheep }
import ./tag { Tag }
import ./trace { Trace }
import ./wording

pub var sheep = Sheep(Tag { breed: :lamb, number: 1 })
pub var shearing = @sheep.unshorn
pub var trace = Trace()
pub var fresh_scraps: List<Tuft> = []

// What just happened. It's shown until the next trace begins.
var news: Text? = none

pub live grid = @shearing.coat.grid
pub live edge = @grid.tufts().filter(tuft => @shearing.coat.is_on_edge(tuft))
pub live prospect = Prospect(@sheep, @shearing, @trace.tufts)
pub live next_entry = card.next(@sheep, @shearing)

live nudge = wording.nudge(@sheep, @shearing)

pub fn message() -> Text {
  if not @trace.tufts.is_empty() { return @news else wording.before_cut(@prospect) }
  sentences = [@news, @nudge].filter_map(sentence => sentence)
  if sentences.is_empty() { wording.invitation(@shearing.coat) } else { sentences.join(" ") }
}

pub fn clear() {
  @trace = Trace()
  @news = none
}

// A press that misses the wool drops the trace.
pub fn press(target: Tuft?) {
  tuft = target else return clear()
  if @shearing.can_reach(tuft) {
    @news = none
    @trace.press(@grid, tuft)
  } else {
    clear()
    if @shearing.coat.is_uncut(tuft) { @news = wording.reason(:out_of_view) }
  }
}

pub fn slide(tuft: Tuft) {
  if @shearing.can_reach(tuft) { @trace.slide(@grid, tuft) }
}

// A sure stroke is cut at once, and any other word waits for the Cut button. A drag that can't be
// cut is dropped, so that the next drag doesn't join on to it.
pub fn release() {
  gesture = @trace.release() else return
  if @prospect.is_sure() and gesture != :second_tap {
    cut()
  } else if gesture == :drag and not @prospect.can_cut() {
    @news = wording.before_cut(@prospect)
    @trace = Trace()
  }
}

pub fn cut() {
  outcome = copy @prospect
  if not @shearing.play(:cut(@trace.tufts)) { return }
  clear()
  @news = wording.after_cut(outcome)
  @fresh_scraps = outcome.stranded
}

pub fn roll(direction: Direction) {
  if @shearing.play(:roll(direction)) { clear() }
  if @shearing.patience == 0 {
    @news = "{@sheep.name()} has had enough, and won't roll again."
  }
}

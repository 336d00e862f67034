// The stroke that's being traced, whether by one drag or by a tap for each tuft. This file alone
// tells a tap from a drag.
import ./coat { Stroke }
import ./drawing/point { Point }
import ./grid { Grid, Tuft }
import ./routes { can_extend }
import ./words

// A finger wobbles by up to this many pixels as it taps.
const wobble = 8.0

const pixels_per_sample = 6.0

// A press is `still` until it has gone further than a wobble, and then `moving` until it slides to
// another tuft, which makes it a drag. If it's let go before that, it was a tap.
type Gesture = still | moving | dragging

data Press { position: Point, began_on_last_tuft: Bool, gesture: Gesture = :still }

pub type Trace {
  pub readonly tufts: Stroke,

  // The pointer, while it's down.
  held: Press? = none,

  // A drag can finish a word that was begun with taps. Otherwise it starts a new one.
  was_tapped: Bool = false,
}

pub fn Trace.new(tufts: [Tuft] = []) -> Trace { Trace { tufts } }

pub fn Trace.is_dragging(self) -> Bool { @held?.gesture == :dragging }

// A press goes back to a tuft that's already traced, adds a neighbor, or else starts afresh.
pub fn Trace.press(edit self, grid: Grid, tuft: Tuft, position: Point) {
  @held = Press { position, began_on_last_tuft: @tufts.last() == tuft }
  if @tufts.find(tuft) is some(step) {
    @tufts.truncate(step + 1)
  } else if @can_add(grid, tuft) {
    @tufts.push(tuft)
  } else {
    @tufts = [tuft]
  }
}

// A quick drag can jump a tuft between two events, so this visits the points in between.
pub fn Trace.move_to(edit self, grid: Grid, position: Point, tuft_at: fn(Point) -> Tuft?) {
  edit held = @held else return
  distance = position.distance_to(held.position)
  if held.gesture == :still {
    if distance < wobble { return }
    held.gesture = :moving
  }

  from = replace(edit held.position, position)
  samples = (distance / pixels_per_sample).to_int_clamped(1, 200)
  for sample in 1..=samples {
    passed = from.toward(position, F64(sample) / F64(samples))
    if tuft_at(passed) is some(tuft) { @slide(grid, tuft) }
  }
}

// Sliding back undoes one tuft at a time, so that brushing an earlier one doesn't lose the word.
fn Trace.slide(edit self, grid: Grid, tuft: Tuft) {
  held = copy @held else return
  if held.gesture != :dragging and not @was_tapped {
    pressed = @tufts[@tufts.size - 1]
    if grid.touches(pressed, tuft) { @tufts = [pressed] }
  }

  if @tufts.find(tuft) == @tufts.size - 2 {
    @tufts.truncate(@tufts.size - 1)
  } else if @can_add(grid, tuft) {
    @tufts.push(tuft)
  } else {
    return
  }

  @held = Press { ..held, gesture: :dragging }
}

// Returns whether this ends a drag. A tap on the last tuft takes that tuft back.
pub fn Trace.release(edit self) -> Bool {
  ended = @held.take() else return false
  @was_tapped = ended.gesture != :dragging
  if @was_tapped and ended.began_on_last_tuft { @tufts.truncate(@tufts.size - 1) }
  not @was_tapped
}

fn Trace.can_add(self, grid: Grid, tuft: Tuft) -> Bool {
  @tufts.size < words.longest and can_extend(grid, @tufts, tuft)
}

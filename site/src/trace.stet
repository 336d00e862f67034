// The stroke that's being traced, whether by one drag or by a tap for each tuft.
import ./coat { Stroke }
import ./grid { Grid, Tuft }
import ./routes { can_extend }
import ./words

// What the pointer has done since it went down. A second tap is one on the trace's last tuft.
pub type Gesture = tap | second_tap | drag

// A drag can finish a word that was begun with taps. Otherwise it starts a new one.
pub type Trace {
  pub readonly tufts: Stroke,
  pub readonly gesture: Gesture?,
  follows_a_tap: Bool = false,
}

pub fn Trace.new(tufts: [Tuft] = []) -> Trace { Trace { tufts, gesture: none } }

// A press goes back to a tuft that's already traced, adds a neighbor, or else starts afresh.
pub fn Trace.press(edit self, grid: Grid, tuft: Tuft) {
  @gesture = if @tufts.last() == tuft { :second_tap } else { :tap }
  if @tufts.find(tuft) is some(step) {
    @tufts.truncate(step + 1)
  } else if @can_add(grid, tuft) {
    @tufts.push(tuft)
  } else {
    @tufts = [tuft]
  }
}

// Sliding back undoes one tuft at a time, so that brushing an earlier one doesn't lose the word.
pub fn Trace.slide(edit self, grid: Grid, tuft: Tuft) {
  if @gesture is none { return }
  if @gesture != :drag and not @follows_a_tap {
    pressed = @tufts[@tufts.size - 1]
    if grid.touches(pressed, tuft) { @tufts = [pressed] }
  }

  if @tufts.find(tuft) == @tufts.size - 2 {
    @tufts.truncate(@tufts.size - 1)
    @gesture = :drag
  } else if @can_add(grid, tuft) {
    @tufts.push(tuft)
    @gesture = :drag
  }
}

// Returns the gesture that this ends.
pub fn Trace.release(edit self) -> Gesture? {
  ended = try @gesture.take()
  if ended == :second_tap { @tufts.truncate(@tufts.size - 1) }
  @follows_a_tap = ended != :drag
  ended
}

fn Trace.can_add(self, grid: Grid, tuft: Tuft) -> Bool {
  @tufts.size < words.longest and can_extend(grid, @tufts, tuft)
}

// The picture follows the game a little behind, so that a roll or a cut can be seen to happen.
import ../shearing { Shearing }

pub const seconds_per_snip = 0.09

// Long enough that anything set moving has come to rest.
const long_ago = 60.0

pub type Motion {
  pub readonly top_row: F64,
  pub readonly seconds: F64,
  pub readonly seconds_since_cut: F64,
  strokes_seen: Int,
}

// A picture that's at rest.
pub fn Motion.new(shearing: Shearing) -> Motion {
  Motion {
    top_row: F64(shearing.top_row),
    seconds: 0.0,
    seconds_since_cut: long_ago,
    strokes_seen: shearing.coat.strokes.size,
  }
}

pub fn Motion.advance(edit self, shearing: Shearing, seconds: F64) {
  @seconds += seconds
  @top_row += (F64(shearing.top_row) - @top_row) * (1.0 - (-9.0 * seconds).exp())

  strokes = shearing.coat.strokes.size
  @seconds_since_cut = if strokes > @strokes_seen { 0.0 } else { @seconds_since_cut + seconds }

  // After an undo, the stroke before it mustn't be seen to come off again.
  if strokes < @strokes_seen { @seconds_since_cut = long_ago }
  @strokes_seen = strokes
}

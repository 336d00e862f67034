// The rules of play: strokes have to spell words in view, and rolling costs patience.
import ./coat { Coat, Stroke }
import ./grid { Grid, Tuft, rows_in_view }
import ./words

// Rolling up moves the wool up the screen, and brings in a row from below.
pub table Direction | rows: Int {
  up                | 1
  down              | -1
}

pub type Move = cut(Stroke) | roll(Direction)

pub type Refusal = not_a_path | out_of_view | too_short | not_a_word | away_from_edge

pub type Shearing {
  pub readonly coat: Coat,
  pub readonly letters: List<u8>,
  pub readonly top_row: Int,
  pub readonly full_patience: Size,
  pub readonly patience: Int,
  pub readonly moves: List<Move>,
}
  // Every roll has been paid for, and the sheep is never rolled more than it will put up with.
  claim @patience >= 0 and @patience == @full_patience - count_rolls(@moves)

pub fn count_rolls(moves: [Move]) -> Int { moves.count(move => move is :roll(_)) }

// A sheep starts on its feet, with the seam under its belly, just below the rows in view.
pub fn first_top_row(grid: Grid) -> Int { grid.rows - rows_in_view }

pub fn Shearing.new(grid: Grid, letters: [u8], patience: Size) -> Shearing {
  require letters.size == grid.size()

  top_row = first_top_row(grid)
  Shearing { coat: Coat(grid), letters, top_row, full_patience: patience, patience, moves: [] }
}

// The share of the sheep's patience that has been used up.
pub fn Shearing.temper(self) -> F64 { 1.0 - F64(@patience) / F64(@full_patience) }

pub fn Shearing.spelling(self, stroke: [Tuft]) -> Text {
  stroke.map(tuft => @letters[tuft]).utf8_lossy()
}

pub fn Shearing.is_in_view(self, tuft: Tuft) -> Bool { @coat.grid.is_in_view(@top_row, tuft) }

pub fn Shearing.can_reach(self, tuft: Tuft) -> Bool { @coat.is_uncut(tuft) and @is_in_view(tuft) }

pub fn Shearing.reachable(self) -> List<Tuft> {
  @coat.grid.tufts().filter(tuft => @can_reach(tuft))
}

// Why a stroke can't be cut, or none if it can.
pub fn Shearing.refusal(self, stroke: [Tuft]) -> Refusal? {
  if not @coat.is_path(stroke) { return :not_a_path }
  if not stroke.all(tuft => @is_in_view(tuft)) { return :out_of_view }
  if stroke.size < words.shortest { return :too_short }
  if not words.is_word(@spelling(stroke)) { return :not_a_word }
  if not @coat.runs_along_edge(stroke) { return :away_from_edge }
  none
}

pub fn Shearing.allows(self, move: Move) -> Bool {
  match move {
    :cut(stroke) => @refusal(stroke) is none
    :roll(_) => @patience > 0
  }
}

// Returns false if the move is against the rules.
pub fn Shearing.play(edit self, move: Move) -> Bool {
  claim result or identical(self, old self)

  // Wool only ever comes off by a listed word, in view and along the edge.
  claim @coat == old @coat or (move is :cut(stroke) and is_fair(old self, stroke))

  if not @allows(move) { return false }
  match move {
    :cut(stroke) => @coat = @coat.after(stroke)
    :roll(direction) => {
      @top_row += direction.rows
      @patience -= 1
    }
  }

  @moves.push(move)
  true
}

spec fn is_fair(shearing: Shearing, stroke: [Tuft]) -> Bool {
  words.is_word(shearing.spelling(stroke))
    and stroke.all(tuft => shearing.can_reach(tuft))
    and stroke.count(tuft => shearing.coat.is_on_edge(tuft)) >= 2
}

// Where some moves lead, or none if any is against the rules.
pub fn Shearing.after(take self, moves: [Move]) -> Shearing? {
  for move in moves {
    if not @play(move) { return none }
  }

  self
}

pub fn Shearing.is_whole_fleece(self) -> Bool { @coat.count(:fleece) == @coat.grid.size() }

// The direction that reaches a goal in the fewest rolls, if the sheep has the patience for them.
pub fn Shearing.shortest_way(self, is_goal: fn(Shearing) -> Bool) -> Direction? {
  for rolls in 1..=@coat.grid.rows / 2 {
    for direction in Direction.all {
      rolled = try (copy self).after(List.filled(rolls, Move.roll(direction)))
      if is_goal(rolled) { return direction }
    }
  }

  none
}

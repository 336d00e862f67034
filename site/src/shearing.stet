// The rules of play: strokes have to spell words in view, rolling and undoing cost patience, and a
// long find wins some back.
import ./coat { Coat, Stroke, borders_the_fleece, winds_through_wool }
import ./grid { Grid, Tuft, faces_the_shearer, rows_in_view }
import ./routes { have_same_tufts }
import ./words

const shortest_soothing_word = 5

// Rolling up moves the wool up the screen, and brings in a row from below.
pub table Direction | rows: Int {
  up                | 1
  down              | -1
}

pub type Move = cut(Stroke) | roll(Direction) | undo

pub type Refusal = not_a_path | out_of_view | too_short | not_a_word | away_from_edge

pub type Shearing {
  pub readonly coat: Coat,
  pub readonly letters: List<u8>,
  pub readonly card: List<Stroke>,
  pub readonly top_row: Int,
  pub readonly full_patience: Size,
  pub readonly patience: Int,
  pub readonly moves: List<Move>,

  // The coat as it was before each of the strokes that stand.
  pub readonly earlier_coats: List<Coat>,

  // Whether each of those strokes soothed the sheep.
  pub readonly did_soothe: List<Bool>,
}
  // Every roll and undo has been paid for, and there are never more than the sheep will put up
  // with. Only a stroke that stands has won any back, and never beyond what the sheep started with.
  claim 0 <= @patience <= @full_patience
  claim @patience
    == @full_patience
      - rolls(@moves, :up)
      - rolls(@moves, :down)
      - undos(@moves)
      + @did_soothe.count(soothed => soothed)
  claim @did_soothe.size == @coat.strokes.size
  claim every at, soothed in @did_soothe {
    if soothed { is_a_long_find(@card, @coat.strokes[at]) }
  }
  // The view has turned by those rolls, a row for each, and by nothing else.
  claim @top_row == @coat.grid.rows - 5 + rolls(@moves, :up) - rolls(@moves, :down)
  // The moves, which are all that's saved, have every stroke that stands.
  claim @coat.strokes == standing(@moves)
  claim @earlier_coats.size == @coat.strokes.size
  claim every at, earlier in @earlier_coats {
    earlier.grid == @coat.grid and earlier.strokes == @coat.strokes[..at]
  }
  claim @letters.size == @coat.wool.size

pub spec fn rolls(moves: [Move], direction: Direction) -> Int {
  moves.count(move => move == :roll(direction))
}

pub spec fn cuts(moves: [Move]) -> [Stroke] {
  moves.flat_map(move => if move is :cut(stroke) { [stroke] } else { [] })
}

spec fn undos(moves: [Move]) -> Int { moves.count(move => move == :undo) }

// The strokes that were cut, and haven't been undone.
spec fn standing(moves: [Move]) -> [Stroke] {
  last = moves.last() else return []
  before = standing(moves[..moves.size - 1])
  match last {
    :cut(stroke) => before + [stroke]
    :roll(_) => before
    :undo => before[..max(before.size - 1, 0)]
  }
}

pub proof fn every_cut_stands(moves: [Move]) {
  require not moves.has(:undo)
  claim standing(moves) == cuts(moves) and undos(moves) == 0

  if moves.size > 0 { every_cut_stands(moves[..moves.size - 1]) }
}

pub spec fn is_a_long_find(card: [Stroke], stroke: [Tuft]) -> Bool {
  stroke.size >= 5 and every card_word in card { not is_permutation(card_word, stroke) }
}

// The patience that an undo needs: one, and one more if the stroke that it takes back won one.
spec fn needed_to_undo(shearing: Shearing) -> Int {
  if shearing.did_soothe.last() == true { 2 } else { 1 }
}

pub fn count_rolls(moves: [Move]) -> Int { moves.count(move => move is :roll(_)) }

// A sheep starts on its feet, with the seam under its belly, just below the rows in view.
pub fn first_top_row(grid: Grid) -> Int { grid.rows - rows_in_view }

pub fn Shearing.new(grid: Grid, letters: [u8], card: [Stroke], patience: Size) -> Shearing {
  require letters.size == grid.size()
  claim result.coat.grid == grid and result.letters == letters and result.patience == patience
  claim result.card == card
  claim result.moves.is_empty() and every wool in result.coat.wool { wool == :uncut }

  top_row = first_top_row(grid)
  Shearing {
    coat: Coat(grid),
    letters,
    card,
    top_row,
    full_patience: patience,
    patience,
    moves: [],
    earlier_coats: [],
    did_soothe: [],
  }
}

// The share of the sheep's patience that has been used up.
pub fn Shearing.temper(self) -> F64 { 1.0 - F64(@patience) / F64(@full_patience) }

pub fn Shearing.spelling(self, stroke: [Tuft]) -> Text {
  stroke.map(tuft => @letters[tuft]).utf8_lossy()
}

pub fn Shearing.is_in_view(self, tuft: Tuft) -> Bool { @coat.grid.is_in_view(@top_row, tuft) }

pub fn Shearing.can_reach(self, tuft: Tuft) -> Bool { @coat.is_uncut(tuft) and @is_in_view(tuft) }

pub fn Shearing.reachable(self) -> List<Tuft> {
  @coat.grid.tufts().filter(tuft => @can_reach(tuft))
}

// Why a stroke can't be cut, or none if it can.
pub fn Shearing.refusal(self, stroke: [Tuft]) -> Refusal? {
  claim (result is none) == is_fair(self, stroke)

  if not @coat.is_path(stroke) { return :not_a_path }
  if not stroke.all(tuft => @is_in_view(tuft)) { return :out_of_view }
  if stroke.size < words.shortest { return :too_short }
  if not words.is_word(@spelling(stroke)) { return :not_a_word }
  if not @coat.runs_along_edge(stroke) { return :away_from_edge }
  none
}

// A stroke is on the card if it takes the very tufts of a word that is, in any order.
pub fn Shearing.has_on_card(self, stroke: [Tuft]) -> Bool {
  claim result == any card_word in @card { is_permutation(card_word, stroke) }

  @card.any(card_word => have_same_tufts(card_word, stroke))
}

// Whether cutting a stroke would win back one patience.
pub fn Shearing.is_soothed_by(self, stroke: [Tuft]) -> Bool {
  claim result == (is_a_long_find(@card, stroke) and @patience < @full_patience)

  @patience < @full_patience and stroke.size >= shortest_soothing_word and not @has_on_card(stroke)
}

// An undone stroke counts as never cut, so any patience that it won has to be given back too.
pub fn Shearing.undo_cost(self) -> Int {
  if @did_soothe.last() == true { 2 } else { 1 }
}

pub fn Shearing.allows(self, move: Move) -> Bool {
  match move {
    :cut(stroke) => @refusal(stroke) is none
    :roll(_) => @patience > 0
    :undo => @patience >= @undo_cost() and not @coat.strokes.is_empty()
  }
}

// Returns false if the move is against the rules.
pub fn Shearing.play(edit self, move: Move) -> Bool {
  claim result == match move {
    :cut(stroke) => is_fair(old self, stroke)
    :roll(_) => old @patience > 0
    :undo => old @patience >= needed_to_undo(old self) and old @coat.strokes.size > 0
  }

  claim if result { @moves == old @moves + [move] } else { identical(self, old self) }
  claim @letters == old @letters and @card == old @card and @full_patience == old @full_patience

  // A cut takes just its stroke. A long find wins back one patience, if any has been lost.
  claim if result and move is :cut(stroke) {
    soothes = is_a_long_find(@card, stroke) and old @patience < @full_patience
    @coat == (old @coat).after(stroke)
      and @earlier_coats == old @earlier_coats + [old @coat]
      and @top_row == old @top_row
      and @did_soothe == old @did_soothe + [soothes]
      and @patience == old @patience + if soothes { 1 } else { 0 }
  }

  // A roll costs one patience, turns the sheep by one row, and leaves the wool alone.
  claim if result and move is :roll(direction) {
    @coat == old @coat
      and @earlier_coats == old @earlier_coats
      and @did_soothe == old @did_soothe
      and @patience == old @patience - 1
      and @top_row == old @top_row + if direction == :up { 1 } else { -1 }
  }

  // An undo brings back the coat from before the latest stroke that stands, and leaves the view
  // alone. It costs one patience, and takes back any that the stroke won.
  claim if result and move == :undo {
    @earlier_coats + [@coat] == old @earlier_coats
      and @coat.strokes == (old @coat.strokes)[..old @coat.strokes.size - 1]
      and @did_soothe == (old @did_soothe)[..old @did_soothe.size - 1]
      and @patience == old @patience - needed_to_undo(old self)
      and @top_row == old @top_row
  }

  if not @allows(move) { return false }
  match move {
    :cut(stroke) => {
      soothes = @is_soothed_by(stroke)
      if soothes { @patience += 1 }
      @did_soothe.push(soothes)
      @earlier_coats.push(@coat)
      @coat = @coat.after(stroke)
    }
    :roll(direction) => {
      @top_row += direction.rows
      @patience -= 1
    }
    :undo => {
      @patience -= @undo_cost()
      _ = @did_soothe.pop()
      @coat = @earlier_coats.pop() else panic("each stroke has an earlier coat")
    }
  }

  @moves.push(move)
  true
}

// Soothing takes nothing from a game that was saved without it: not patience, and not a move.
pub proof fn soothing_costs_no_move(game: Shearing, direction: Direction) {
  spec unsoothed =
    game.full_patience - rolls(game.moves, :up) - rolls(game.moves, :down) - undos(game.moves)

  claim game.patience >= unsoothed
  claim if unsoothed > 0 { game.allows(:roll(direction)) }
  claim if unsoothed > 0 and game.coat.strokes.size > 0 { game.allows(:undo) }
}

// The rules for a stroke. They're stated afresh, so that a slip in a check can't change them too.
spec fn is_fair(shearing: Shearing, stroke: [Tuft]) -> Bool {
  coat = shearing.coat
  stroke.size >= 3
    and winds_through_wool(coat, stroke)
    and every tuft in stroke { faces_the_shearer(coat.grid, shearing.top_row, tuft) }
    and words.is_listed(stroke.map(tuft => shearing.letters[tuft]).utf8_lossy())
    and stroke.count(tuft => borders_the_fleece(coat, tuft)) >= 2
}

// Plays some moves in order, and stops at the first that's against the rules.
pub fn Shearing.as_far_as_allowed(take self, moves: [Move]) -> Shearing {
  // A save can hold any moves at all.
  claim never panics
  claim terminates

  // It keeps a beginning of the moves, so none is skipped.
  spec kept = result.moves.size - old @moves.size
  claim 0 <= kept <= moves.size and result.moves == old @moves + moves[..kept]

  // It never gives up a move that the rules would have allowed next.
  claim if moves.get(kept) is some(next) {
    match next {
      :cut(stroke) => not is_fair(result, stroke)
      :roll(_) => result.patience == 0
      :undo => result.patience < needed_to_undo(result) or result.coat.strokes.is_empty()
    }
  }

  claim result.coat.grid == old @coat.grid
    and result.letters == old @letters
    and result.card == old @card
    and result.full_patience == old @full_patience

  for at, move in moves {
    invariant @moves == old @moves + moves[..at]
    invariant @coat.grid == old @coat.grid
      and @letters == old @letters
      and @card == old @card
      and @full_patience == old @full_patience

    if not @play(move) { break }
  }

  self
}

// Where some moves lead, or none if any is against the rules.
pub fn Shearing.after(take self, moves: [Move]) -> Shearing? {
  claim never panics
  claim terminates

  claim if result is some(end) {
    end.moves == old @moves + moves
      and end.coat.grid == old @coat.grid
      and end.letters == old @letters
      and end.card == old @card
      and end.full_patience == old @full_patience
  }

  moves_before = @moves.size
  reached = @as_far_as_allowed(moves)
  if reached.moves.size - moves_before == moves.size { reached } else { none }
}

pub fn Shearing.is_whole_fleece(self) -> Bool { @coat.count(:fleece) == @coat.grid.size() }

// The direction that reaches a goal in the fewest rolls, if the sheep has the patience for them.
pub fn Shearing.shortest_way(self, is_goal: fn(Shearing) -> Bool) -> Direction? {
  for rolls in 1..=@coat.grid.rows / 2 {
    for direction in Direction.all {
      rolled = try (copy self).after(List.filled(rolls, Move.roll(direction)))
      if is_goal(rolled) { return direction }
    }
  }

  none
}

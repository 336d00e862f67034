// Carves a blank coat into a pattern: strokes and rolls that take off all of it with no scraps.
import random { Rng }
import ./coat { Coat, Stroke }
import ./grid { Grid, Tuft }
import ./shearing { Move, first_top_row }

// Shorter words turn up by chance too often to be worth hiding.
const shortest_stroke = 4
const longest_stroke = 7

const tries_per_stroke = 40

// The sheep is rolled when less than this much wool is in view, so that strokes have room to wind.
const fewest_woolly_rows = 3

type Carving { coat: Coat, top_row: Int, neighbors: List<List<Tuft>> }

// Returns none if it works itself into a corner, which is cheaper to start over than to mend.
pub fn carve(grid: Grid, edit rng: Rng) -> List<Move>? {
  claim if result is some(pattern) { not pattern.has(:undo) }

  neighbors = grid.tufts().map(tuft => grid.neighbors(tuft))
  var carving = Carving { coat: Coat(grid), top_row: first_top_row(grid), neighbors }
  var moves = List<Move>()
  while carving.coat.count(:uncut) > 0 {
    invariant not moves.has(:undo)

    if carving.needs_roll() {
      carving.top_row += 1
      moves.push(:roll(:up))
    } else {
      stroke = try carving.next_stroke(edit rng)
      carving.coat = carving.coat.after(stroke)
      moves.push(:cut(stroke))
    }
  }

  moves
}

fn Carving.wool_in_view(self, top_row: Int) -> List<Tuft> {
  @coat.tufts(:uncut).filter(tuft => @coat.grid.is_in_view(top_row, tuft))
}

fn Carving.needs_roll(self) -> Bool {
  in_view = @wool_in_view(@top_row).size
  in_view < fewest_woolly_rows * @coat.grid.columns and @wool_in_view(@top_row + 1).size > in_view
}

fn Carving.next_stroke(self, edit rng: Rng) -> Stroke? {
  reachable = @wool_in_view(@top_row)
  edge = reachable.filter(tuft => @coat.is_on_edge(tuft))
  for _ in 0..tries_per_stroke {
    length = min(rng.between(shortest_stroke, longest_stroke), @coat.count(:uncut))
    if 0 < @coat.count(:uncut) - length < shortest_stroke { continue }

    start = try @most_urgent(edge, [], edit rng)
    stroke = @wander(start, length, reachable, edit rng) else continue
    if @coat.runs_along_edge(stroke) and @coat.stranded_by(stroke).is_empty() { return stroke }
  }

  none
}

// Grows a path from either of its ends, so that words don't all begin at the edge.
fn Carving.wander(self, start: Tuft, length: Int, reachable: [Tuft], edit rng: Rng) -> Stroke? {
  var stroke: Stroke = [start]
  while stroke.size < length {
    if rng.below(3) == 0 { stroke.reverse() }
    end = stroke[stroke.size - 1]
    choices = @neighbors[end].filter(tuft => reachable.has(tuft) and not stroke.has(tuft))
    stroke.push(try @most_urgent(choices, stroke, edit rng))
  }

  stroke
}

// Picks a tuft, favoring those that are hemmed in or will soon roll out of view.
fn Carving.most_urgent(self, choices: [Tuft], taken: [Tuft], edit rng: Rng) -> Tuft? {
  var ranked = List<(Int, Tuft)>()
  for tuft in choices {
    ways_out = @neighbors[tuft].count(other => @coat.is_uncut(other) and not taken.has(other))
    ranked.push((2 * (ways_out + @coat.grid.rows_below(@top_row, tuft)) + rng.below(9), tuft))
  }

  ranked.min().map(((_, tuft)) => tuft)
}

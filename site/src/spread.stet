// Lays a fleece flat. Slitting it along the seam would break words in two, and might part the
// fleece, so it's unwound instead: each stroke is laid against one that's already down.
import ./coat { Coat }
import ./grid { Grid, Spot, Tuft }

pub data Laid { tuft: Tuft, spot: Spot }

// The strokes, in the order that they were cut. A tuft is only ever moved by whole turns of the
// body, so no two land on the same spot.
pub fn flat(coat: Coat) -> List<List<Laid>> {
  var strokes = List<List<Laid>>(), down = List<Laid>()
  for stroke in coat.strokes {
    laid = laid_against(down, unwound(stroke, coat.grid), coat.grid)
    down.extend(laid)
    strokes.push(laid)
  }

  strokes
}

fn unwound(stroke: [Tuft], grid: Grid) -> List<Laid> {
  var laid = List<Laid>()
  for tuft in stroke {
    spot = grid.spot(tuft)
    previous = laid.last()?.spot else spot
    laid.push(Laid { tuft, spot: spot.moved(rows_to_meet(spot, previous, grid)) })
  }

  laid
}

// A stroke that closes the ring touches both ends of the fleece, and goes where it touches most.
fn laid_against(down: [Laid], stroke: [Laid], grid: Grid) -> List<Laid> {
  var shifts = List<Int>()
  for one in stroke {
    for other in down {
      if grid.touches(one.tuft, other.tuft) {
        shifts.push(rows_to_meet(one.spot, other.spot, grid))
      }
    }
  }

  shift = shifts.max_by(choice => shifts.count(other => other == choice)) else 0
  stroke.map(laid => Laid { ..laid, spot: laid.spot.moved(shift) })
}

// The whole turns, counted in rows, that bring one spot nearest to another.
fn rows_to_meet(from: Spot, to: Spot, grid: Grid) -> Int {
  (to.row - from.row + grid.rows / 2).floor_div(grid.rows) * grid.rows
}

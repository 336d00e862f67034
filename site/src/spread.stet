// Lays a fleece flat. Slitting it along the seam would break words in two, and might part the
// fleece, so it's unwound instead: each stroke is laid against one that's already down.
import ./coat { Coat }
import ./grid { Grid, Spot, Tuft, is_one_of_six }

pub data Laid { tuft: Tuft, spot: Spot }

// Whether a tuft lies where it was on the sheep, give or take whole turns of the body.
spec fn is_in_place(laid: Laid, grid: Grid) -> Bool {
  0 <= laid.tuft < grid.columns * grid.rows
    and laid.spot.column == laid.tuft % grid.columns
    and laid.spot.row.floor_mod(grid.rows) == laid.tuft / grid.columns
}

// Whether two tufts are neighbors on the table.
spec fn meet(one: Laid, other: Laid) -> Bool { would_meet(one, 0, other) }

spec fn would_meet(one: Laid, shift: Int, other: Laid) -> Bool {
  is_one_of_six(
    other.spot,
    one.spot.row + shift - other.spot.row,
    one.spot.column - other.spot.column,
  )
}

// Whether a stroke has all of its tufts, in order, and each lies beside the one before.
spec fn is_laid_whole(laid: [Laid], stroke: [Tuft], grid: Grid) -> Bool {
  laid.size == stroke.size
    and every step in 0..laid.size {
      laid[step].tuft == stroke[step] and is_in_place(laid[step], grid)
    }
    and every step in 1..laid.size { meet(laid[step], laid[step - 1]) }
}

spec fn lie_together(one: [Laid], other: [Laid]) -> Bool {
  any a in one {
    any b in other { meet(a, b) }
  }
}

spec fn has_no_overlaps(strokes: [List<Laid>]) -> Bool {
  every first, one in strokes {
    every second, other in strokes {
      every a in 0..one.size {
        every b in 0..other.size {
          if one[a].spot == other[b].spot { first == second and a == b }
        }
      }
    }
  }
}

// The strokes, in the order that they were cut.
pub fn flat(coat: Coat) -> List<List<Laid>> {
  // No word is left out or broken.
  claim result.size == coat.strokes.size
  claim every index in 0..result.size {
    is_laid_whole(result[index], coat.strokes[index], coat.grid)
  }

  // The fleece is still one piece.
  claim every later in 1..result.size {
    any earlier in 0..later { lie_together(result[later], result[earlier]) }
  }

  // No tuft lies on another.
  claim has_no_overlaps(result)

  var strokes = List<List<Laid>>(), down = List<Laid>()
  for index, stroke in coat.strokes {
    invariant strokes.size == index
    invariant every one in down {
      any earlier in 0..index { strokes[earlier].has(one) }
    }

    loose = unwound(stroke, coat.grid)
    shift = shift_to_join(down, loose, coat.grid)
    laid = moved(loose, shift, coat.grid)
    if index > 0 {
      proof touches_what_is_down(coat, index, strokes, down, loose)
      prove joins(shift, down, loose)
      prove lie_together(laid, down)
      prove any earlier in 0..index { lie_together(laid, strokes[earlier]) }
    }

    down.extend(laid)
    strokes.push(laid)
  }

  proof nothing_overlaps(coat, strokes)
  strokes
}

fn unwound(stroke: [Tuft], grid: Grid) -> List<Laid> {
  proved require every tuft in stroke { 0 <= tuft < grid.columns * grid.rows }
  proved require every step in 1..stroke.size { grid.touches(stroke[step - 1], stroke[step]) }
  claim is_laid_whole(result, stroke, grid)

  var laid = List<Laid>()
  for step, tuft in stroke {
    spot = grid.spot(tuft)
    shift = rows_to_meet(spot, laid.last()?.spot else spot, grid)
    if step > 0 {
      proof neighbors_meet(Laid { tuft, spot }, laid[step - 1], shift, grid)
    }

    laid.push(Laid { tuft, spot: spot.moved(shift) })
  }

  laid
}

// A stroke that closes the ring touches both ends of the fleece, and goes where it touches most.
fn shift_to_join(down: [Laid], stroke: [Laid], grid: Grid) -> Int {
  proved require every one in down { is_in_place(one, grid) }
  proved require every one in stroke { is_in_place(one, grid) }
  claim result.floor_mod(grid.rows) == 0
  claim every one in stroke {
    every other in down {
      if grid.touches(one.tuft, other.tuft) { joins(result, down, stroke) }
    }
  }

  var shifts = List<Int>()
  for step, one in stroke {
    invariant every shift in shifts {
      shift.floor_mod(grid.rows) == 0 and joins(shift, down, stroke)
    }

    invariant if shifts.is_empty() {
      every a in stroke[..step] {
        every b in down { not grid.touches(a.tuft, b.tuft) }
      }
    }

    for at, other in down {
      invariant if shifts.is_empty() {
        every b in down[..at] { not grid.touches(one.tuft, b.tuft) }
      }

      if grid.touches(one.tuft, other.tuft) {
        shift = rows_to_meet(one.spot, other.spot, grid)
        proof neighbors_meet(one, other, shift, grid)
        shifts.push(shift)
      }
    }
  }

  shifts.max_by(choice => shifts.count(other => other == choice)) else 0
}

spec fn joins(shift: Int, down: [Laid], stroke: [Laid]) -> Bool {
  any one in stroke {
    any other in down { would_meet(one, shift, other) }
  }
}

fn moved(stroke: [Laid], shift: Int, grid: Grid) -> List<Laid> {
  proved require shift.floor_mod(grid.rows) == 0
  claim result.size == stroke.size
  claim every step in 0..result.size {
    result[step].tuft == stroke[step].tuft
      and result[step].spot.column == stroke[step].spot.column
      and result[step].spot.row == stroke[step].spot.row + shift
  }

  claim every step in 0..result.size {
    if is_in_place(stroke[step], grid) { is_in_place(result[step], grid) }
  }

  claim every step in 1..result.size {
    if meet(stroke[step], stroke[step - 1]) { meet(result[step], result[step - 1]) }
  }

  stroke.map(laid => Laid { ..laid, spot: laid.spot.moved(shift) })
}

// The whole turns, counted in rows, that bring one spot nearest to another.
fn rows_to_meet(from: Spot, to: Spot, grid: Grid) -> Int {
  claim is_nearest_turn(result, from, to, grid)

  (to.row - from.row + grid.rows / 2).floor_div(grid.rows) * grid.rows
}

spec fn is_nearest_turn(shift: Int, from: Spot, to: Spot, grid: Grid) -> Bool {
  shift.floor_mod(grid.rows) == 0 and 2 * (from.row + shift - to.row).abs() <= grid.rows
}

// Tufts that touched on the sheep meet on the table, once one is moved to the nearest turn.
proof fn neighbors_meet(one: Laid, other: Laid, shift: Int, grid: Grid) {
  require is_in_place(one, grid) and is_in_place(other, grid) and grid.touches(one.tuft, other.tuft)
  require is_nearest_turn(shift, one.spot, other.spot, grid)
  claim would_meet(one, shift, other) by { cases grid.rows }
}

// The coat joins each stroke to an earlier one, and all of those are already down.
proof fn touches_what_is_down(
  coat: Coat,
  index: Int,
  strokes: [List<Laid>],
  down: [Laid],
  loose: [Laid],
) {
  require 0 < index < coat.strokes.size and strokes.size == index
  require every done in 0..index { is_laid_whole(strokes[done], coat.strokes[done], coat.grid) }
  require every done in 0..index {
    every one in strokes[done] { down.has(one) }
  }

  require is_laid_whole(loose, coat.strokes[index], coat.grid)

  spec do_touch = any one in loose {
    any other in down { coat.grid.touches(one.tuft, other.tuft) }
  }

  claim do_touch

  prove every earlier in 0..index {
    every a in 0..coat.strokes[index].size {
      every b in 0..coat.strokes[earlier].size {
        if coat.grid.touches(coat.strokes[index][a], coat.strokes[earlier][b]) { do_touch }
      }
    }
  } by {
    prove down.has(strokes[earlier][b])
    prove coat.grid.touches(loose[a].tuft, strokes[earlier][b].tuft)
  }
}

// A tuft is only ever moved by whole turns of the body, so no two land on the same spot.
proof fn nothing_overlaps(coat: Coat, strokes: [List<Laid>]) {
  require strokes.size == coat.strokes.size
  require every index in 0..strokes.size {
    is_laid_whole(strokes[index], coat.strokes[index], coat.grid)
  }

  claim has_no_overlaps(strokes)

  prove every first, one in strokes {
    every second, other in strokes {
      every a in 0..one.size {
        every b in 0..other.size {
          if one[a].spot == other[b].spot { first == second and a == b }
        }
      }
    }
  } by {
    prove is_in_place(one[a], coat.grid) and is_in_place(other[b], coat.grid)
    prove coat.strokes[first].has(coat.strokes[second][b])
      and coat.strokes[second].has(coat.strokes[first][a])
  }
}

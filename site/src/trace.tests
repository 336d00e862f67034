import ./coat { Coat }

const small = Grid { columns: 2, rows: 6 }

type SmallTuft = Int where 0 <= it < 12
type Step = press(SmallTuft) | slide(SmallTuft) | release

test "whatever the pointer does, the trace is a path" (steps: List<Step>) {
  var trace = Trace()
  for step in steps {
    match step {
      :press(tuft) => trace.press(small, tuft, Point {})
      :slide(tuft) => trace.slide(small, tuft)
      :release => _ = trace.release()
    }

    expect Coat(small).is_path(trace.tufts)
  }
}

// A path of two to eight tufts, as a choice at each step among the neighbors that are left.
data Route { start: SmallTuft, first: u8, rest: List<u8> }

fn Route.tufts(self) -> Stroke {
  var path: Stroke = [@start]
  for choice in [@first] + @rest[..min(@rest.size, 6)] {
    open = small.tufts().filter(tuft => can_extend(small, path, tuft))
    if not open.is_empty() { path.push(open[choice % open.size]) }
  }

  path
}

fn Trace.drag_through(edit self, path: [Tuft]) {
  @press(small, path[0], Point {})
  for tuft in path { @slide(small, tuft) }
  _ = @release()
}

test "a drag traces just its own tufts, whatever was dragged or typed before" (
  earlier: Route,
  later: Route,
  was_typed: Bool,
) {
  var trace = Trace()
  if was_typed { trace = Trace(earlier.tufts()) } else { trace.drag_through(earlier.tufts()) }
  trace.drag_through(later.tufts())
  expect trace.tufts == later.tufts()
}

test "sliding back undoes a tuft, but brushing an earlier one doesn't" {
  var trace = Trace()
  for tuft in [0, 1] {
    trace.press(small, tuft, Point {})
    _ = trace.release()
  }

  trace.press(small, 2, Point {})
  trace.slide(small, 0)
  expect trace.tufts == [0, 1, 2]
  trace.slide(small, 1)
  expect trace.release()
  expect trace.tufts == [0, 1]
}

test "a press is a drag only once it has gone past a wobble, and on to another tuft" {
  (pixels, reached, is_drag) = each((7.9, 1, false), (8.0, 0, false), (8.0, 1, true))
  var trace = Trace()
  trace.press(small, 0, Point {})
  trace.move_to(small, Point(pixels, 0.0), _ => reached)
  expect trace.is_dragging() == is_drag and trace.release() == is_drag
  expect trace.tufts.size == if is_drag { 2 } else { 1 }
}

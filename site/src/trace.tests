import ./coat { Coat }

const small = Grid { columns: 2, rows: 6 }

type SmallTuft = Int where 0 <= it < 12
type Step = press(SmallTuft) | slide(SmallTuft) | release

test "whatever the pointer does, the trace is a path" (steps: List<Step>) {
  var trace = Trace()
  for step in steps {
    match step {
      :press(tuft) => trace.press(small, tuft)
      :slide(tuft) => trace.slide(small, tuft)
      :release => _ = trace.release()
    }

    expect Coat(small).is_path(trace.tufts)
  }
}

test "sliding back undoes a tuft, but brushing an earlier one doesn't" {
  var trace = Trace([0, 1])
  trace.press(small, 2)
  trace.slide(small, 0)
  expect trace.tufts == [0, 1, 2]
  trace.slide(small, 1)
  expect trace.release() == :drag
  expect trace.tufts == [0, 1]
}

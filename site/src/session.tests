import ./playing { had, lamb, thread }

// THREAD is cut, a hint for SHAWL stands, and the fleece is spread for 3 coins.
fn spread_with_a_hint() -> Session {
  var session = Session(Sheep(lamb(1)))
  session.play(:cut(thread))
  session.take_hint(false)
  session.spread()
  session
}

test "resuming a session's progress gives back the whole session" {
  var resumed = Session(Sheep(lamb(1)))
  resumed.resume(spread_with_a_hint().progress())
  expect resumed == spread_with_a_hint()
}

test "resuming takes the save's game and hints, and the higher of the two best prices" {
  (saved_best, best) = each((1, 3), (9, 9))
  saved = Progress { tag: lamb(1), moves: [:cut(had)], best_price: saved_best }
  var session = spread_with_a_hint()
  session.resume(saved)
  expect session.progress() == Progress { ..saved, best_price: best }
}

test "starting over keeps just the count of hints and the best price" {
  var session = spread_with_a_hint()
  session.start_over()
  expect session.progress() == Progress { tag: lamb(1), hints_taken: 1, best_price: 3 }
}

import ./playing { lamb, own_words_on_lamb_3 }

test "each sheep is kept once, and the one played longest ago is forgotten first" {
  var saves = Saves {}
  for number in 2..=31 {
    saves.record(Progress { tag: Tag { breed: :ewe, number } })
    saves.record(Progress { tag: Tag { breed: :ewe, number: 1 } })
  }

  numbers = saves.recent.map(progress => Int(progress.tag.number))
  expect numbers.size == 30 and numbers[..2] == [1, 31] and not numbers.has(2)
}

test "a visit opens on an unfinished sheep, or on today's" {
  (today, ram) = (Tag { breed: :lamb, number: 9 }, Tag { breed: :ram, number: 2 })
  var saves = Saves {}
  expect saves.opening_sheep(today) == today
  saves.record(Progress { tag: ram, moves: [:roll(:up)] })
  expect saves.opening_sheep(today) == ram
  saves.record(Progress { tag: ram, moves: [:roll(:up)], is_spread: true })
  expect saves.opening_sheep(today) == Tag { breed: :ram, number: 9 }
}

test "any saves read back as they were written" (saves: Saves) {
  expect Saves.from_text(json.encode(saves)) == saves
}

test "a saved entry that isn't a sheep's progress is left out, and the rest are kept" (
  before: List<Progress>,
  stray: json.Sample,
  after: List<Progress>,
) {
  if json.try_decode<Progress>(stray.tree().json()) is not none { return }
  entries = before.map(progress => json.encode(progress))
    + [stray.tree().json()]
    + after.map(progress => json.encode(progress))

  expect Saves.from_text("\{\"recent\":[{entries.join(",")}]}") == Saves { recent: before + after }
}

expect Saves.from_text(each("", "[]", `{"recent":7}`, `{"recent":[{"tag":`)) is none

test "an older save counts at its price only if it opens spread, and recording keeps that" {
  tag = Tag { breed: :lamb, number: 1 }
  older = Progress { tag, moves: Sheep(tag).pattern, hints_taken: 2, is_spread: true }
  expect older.best() == 50
  expect Progress { ..older, is_spread: false }.best() is none
  expect Progress { ..older, moves: older.moves + [:cut([])] }.best() is none

  var saves = Saves { recent: [older] }
  saves.record(Progress { tag, hints_taken: 9, best_price: 1 })
  expect saves.of(tag).best_price == 50
}

test "a save from before soothing raises its best only if it opens spread and now fetches more" {
  older = Progress { tag: lamb(3), moves: own_words_on_lamb_3, is_spread: true, best_price: 97 }
  expect older.best() == 100
  expect Progress { ..older, best_price: 120 }.best() == 120
  expect Progress { ..older, hints_taken: 2 }.best() == 97
  expect Progress { ..older, is_spread: false }.best() == 97
  expect Progress { ..older, moves: older.moves + [:cut([])] }.best() == 97

  var saves = Saves {}
  saves.record(older)
  expect saves.of(lamb(3)) == Progress { ..older, best_price: 100, is_priced: true }
}

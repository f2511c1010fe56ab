import ./state { ApiKey }

test "an assessment that saw fewer records than the saved one is dropped" {
  var state = State {}
  state.keys.insert("ann", ApiKey { holder: "Ann", secret_hash: "hash" })
  day = Date.from_day_number(20_000)
  now = day.start_of_day() + 25h
  fresh = Assessment { key: "ann", day, grade: :clean, loads: 2, findings: [] }
  expect apply(edit state, fresh, now) is none
  expect apply(edit state, Assessment { ..fresh, grade: :wasteful, loads: 1 }, now) is none
  expect apply(edit state, Assessment { ..fresh, grade: :wasteful, loads: 3 }, now)?.level
    == some(:warned)
}

// Each test breaks a rule in `State.rules` on purpose, so that it's noticed if the rule is
// weakened.

const now = Moment.from_seconds(1_800_000_000)

fn allows(before: State, change: fn(edit State)) -> Bool {
  var after = copy before, tx = saved_state.fake_tx("", now)
  change(edit after)
  saved_state.run_rules(before, after, edit tx)
  tx.broken_rule is none
}

test "a severe weather warning stays one" {
  var before = State {}
  before.products.put("alerts", Product { kind: :severe_warning })
  expect allows(before, state => state.products.put("city", Product { kind: :standard }))
  expect not allows(before, state => state.products.put("alerts", Product { kind: :standard }))
  expect not allows(before, state => state.products.remove("alerts"))
}

test "what was loaded is never changed or removed" {
  var before = State {}
  before.publications.put(("city", now), "a")
  before.contents.put(("city", "a"), "Sun")
  before.requests.put(("ann", now, "city", "1"), Answer { status: 503, bytes: 0 })
  expect allows(before, state => state.publications.put(("radar", now), "a"))
  expect not allows(before, state => state.publications.put(("city", now), "b"))
  expect not allows(before, state => state.contents.put(("city", "a"), "Rain"))
  expect not allows(before, state => state.requests.remove(("ann", now, "city", "1")))
}

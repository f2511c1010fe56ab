// Each test breaks a rule in `State.rules` on purpose, so that it's noticed if the rule is
// weakened.

const now = Moment.from_seconds(1_800_000_000)

fn allows(before: State, change: fn(edit State)) -> Bool {
  var after = copy before, tx = saved_state.fake_tx("", now)
  change(edit after)
  saved_state.run_rules(before, after, edit tx)
  tx.broken_rule is none
}

test "a severe weather warning stays one" {
  var before = State {}
  before.products.put("alerts", Product { kind: :severe_warning })
  expect allows(before, state => state.products.put("city", Product { kind: :standard }))
  expect not allows(before, state => state.products.put("alerts", Product { kind: :standard }))
  expect not allows(before, state => state.products.remove("alerts"))
}

test "what was loaded is never changed or removed" {
  var before = State {}
  before.publications.put(("city", now), "a")
  before.contents.put(("city", "a"), "Sun")
  before.requests.put(("ann", now, "city", "1"), Answer { status: 503, bytes: 0 })
  expect allows(before, state => state.publications.put(("radar", now), "a"))
  expect not allows(before, state => state.publications.put(("city", now), "b"))
  expect not allows(before, state => state.contents.put(("city", "a"), "Rain"))
  expect not allows(before, state => state.requests.remove(("ann", now, "city", "1")))
}

// Returns whether a key may go from one standing to another, in a change that adds these notices.
fn may_move(from: Standing, to: Standing, steps: [standing.Step] = [:restored]) -> Bool {
  var before = State {}
  key = ApiKey { holder: "Ann", secret_hash: "hash", standing: from }
  before.keys.put("ann", key)
  allows(before, state => {
    state.keys.put("ann", ApiKey { ..key, standing: to })
    for number, step in steps {
      state.notices.put(("ann", number), Notice {
        issued_at: time.Timestamp.of(now),
        day: time.date(now),
        step,
        level: to.level(),
        message: "",
        findings: [],
        clean_days: [],
      })
    }
  })
}

fn down(steps: Int, notice_left: Duration) -> Standing {
  Standing { strikes: List.filled(steps, time.date(now)), notice_ends: now + notice_left }
}

test "a key drops at most one step per notice period" {
  expect may_move(down(1, 0s), down(2, 168h))
  expect not may_move(down(1, 0s), down(3, 168h))
  expect not may_move(down(1, 1s), down(2, 168h))
  expect not may_move(down(1, 0s), down(2, 167h))
  expect not may_move(down(1, 1h), down(0, 0s))
}

test "a step needs a notice, and a drop's notice needs examples" {
  expect may_move(down(1, 0s), down(0, 0s))
  expect not may_move(down(1, 0s), down(0, 0s), [])
  expect not may_move(down(1, 0s), down(2, 168h), [:dropped])
}

// Each test breaks a rule in `State.rules` on purpose, so that it's noticed if the rule is
// weakened.
import time { Timestamp }
import ./findings { Example, Finding }
import ./standing { Step }

const now = Moment.from_seconds(1_800_000_000)

// Returns the name of the first rule that a change breaks, or "" if it's allowed.
fn broken_rule(before: State, change: fn(edit State)) -> Text {
  var after = copy before, tx = saved_state.fake_tx("", now)
  change(edit after)
  saved_state.run_rules(before, after, edit tx)
  tx.broken_rule.map(broken => "{broken.text()}") else ""
}

fn allows(before: State, change: fn(edit State)) -> Bool { broken_rule(before, change) == "" }

test "a severe weather warning stays one" {
  var before = State {}
  before.products.put("alerts", Product { kind: :severe_warning })
  expect allows_load(before, state => state.products.put("city", Product { kind: :standard }))
  expect not allows_load(before, state => state.products.put("alerts", Product { kind: :standard }))
  expect not allows_load(before, state => state.products.remove("alerts"))
}

test "what was loaded is never changed or removed" {
  var before = State {}
  before.publications.put(("city", now), "a")
  before.contents.put(("city", "a"), "Sun")
  before.tag_changes.put(("city", now), ())
  before.requests.put(("ann", now, "city", "1"), Answer { status: 503, bytes: 0 })
  expect allows_load(before, state => state.publications.put(("radar", now), "a"))
  expect not allows_load(before, state => state.publications.put(("city", now), "b"))
  expect not allows_load(before, state => state.contents.put(("city", "a"), "Rain"))
  expect not allows_load(before, state => state.tag_changes.remove(("city", now)))
  expect not allows_load(before, state => state.requests.remove(("ann", now, "city", "1")))
}

fn allows_load(before: State, load: fn(edit State)) -> Bool {
  allows(before, state => {
    load(edit state)
    state.loads += 1
  })
}

// An outage whose times are given from now.
fn outage(starts: Duration, ends: Duration, products: List<Text>? = none) -> Outage {
  Outage {
    span: Span { starts: now + starts, ends: now + ends },
    products: products.map(listed => Set.of(listed)),
    reason: "Works",
    loads: 0,
  }
}

test "an outage never takes back a second that has passed" {
  cases: List<(Outage, Outage?, Bool)> = [
    (outage(1s, 1h), none, true),
    (outage(0s, 1h), none, false),
    (outage(-1h, 1h), outage(-2h, 0s), true),
    (outage(-1h, 1h), outage(-1h, -1s), false),
    (outage(-1h, 1h), outage(-1h + 1s, 1h), false),
    (outage(-1h, 1h), outage(-1h, 1h, ["city"]), false),
    (outage(-2h, -1h, ["city"]), outage(-2h, -1h, ["sea", "city"]), true),
    (outage(-2h, -1h, ["city"]), outage(-2h, -1h, ["sea"]), false),
  ]

  (from, to, is_allowed) = each(cases)
  var before = State {}
  before.outages.put("works", from)
  rule = broken_rule(before, state => {
    state.loads = 1
    match to {
      some(new) => state.outages.put("works", Outage { ..new, loads: 1 })
      none => state.outages.remove("works")
    }
  })

  expect rule == if is_allowed { "" } else { "an outage never takes back a second that has passed" }
}

test "an outage's new times or products count as a load, and a new reason needn't" {
  var before = State {}
  works = outage(0s, 1h, ["city"])
  before.outages.put("works", works)
  expect allows(before, state => state.outages.put("works", Outage { ..works, reason: "Other" }))

  (name, new) = each(("new", works), ("works", outage(0s, 2h, ["city"])), ("works", outage(0s, 1h)))
  expect allows_load(before, state => state.outages.put(name, Outage { ..new, loads: 1 }))
  expect not allows_load(before, state => state.outages.put(name, new))
  expect not allows(before, state => state.outages.put(name, Outage { ..new, loads: 1 }))
}

test "every load is counted" {
  before = State { loads: 1 }
  answer = Answer { status: 200, bytes: 0 }
  expect not allows(before, state => state.publications.put(("city", now), "a"))
  expect not allows(before, state => state.requests.put(("ann", now, "city", "1"), answer))
  expect not allows(before, state => state.products.put("city", Product { kind: :standard }))
  expect not allows(before, state => state.tag_changes.put(("city", now), ()))
  expect not allows(before, state => state.loads = 0)
}

test "a grade is for a day that has ended, and is only replaced by one that saw as many records" {
  var before = State {}
  place = ("ann", days_ago(1))
  review = Review { grade: :clean, loads: 2 }
  before.reviews.put(place, review)
  expect allows(before, state => state.reviews.put(place, Review { ..review, grade: :noisy }))
  expect not allows(before, state => state.reviews.put(place, Review { ..review, loads: 1 }))
  expect not allows(before, state => state.reviews.remove(place))
  expect not allows(before, state => state.reviews.put(("ann", days_ago(0)), review))
}

fn days_ago(count: Int) -> Date { time.date(now - 24h * count) }

fn finding() -> Finding {
  example = Example {
    id: "1",
    at: Timestamp.of(now),
    status: 200,
    verdict: :repeated_download,
    why: "",
  }

  Finding {
    product: "city",
    requests: 60,
    cut_off_at: none,
    wasted: 59,
    wasted_bytes: 0,
    allowance: 1,
    verdicts: Map(),
    rhythm: none,
    storms: 0,
    largest_storms: [],
    examples: [example],
    poll_at: [time.TimeOfDay.from_ms_since_midnight(0)],
  }
}

// A change that takes Ann's key from one standing to another, and saves these notices and grades.
// She already had the `earlier` notices.
data Move {
  from: Standing,
  to: Standing,
  notices: List<Notice>,
  grades: Map<Date, Grade>,
  earlier: List<Notice> = [],
}

// A lawful step for a key that was confined 30 days ago, and whose notice period ends just now.
fn lawful(step: Step) -> Move {
  from = Standing { strikes: [days_ago(40), days_ago(30)], notice_ends: now }
  (day, to) = match step {
    :dropped =>
      (days_ago(1), Standing { strikes: from.strikes + [days_ago(1)], notice_ends: now + 168h })
    :withdrawn => (days_ago(40), Standing { ..from, strikes: [days_ago(30)] })
    :restored => (days_ago(1), Standing { ..from, strikes: [days_ago(40)] })
  }

  notice = Notice {
    issued_at: Timestamp.of(now),
    day,
    step,
    level: to.level(),
    message: "",
    findings: if step == :dropped { [finding()] } else { [] },
    clean_days: if step == :restored { List.filled_by(5, i => days_ago(i + 1)) } else { [] },
  }

  var grades = Map.of(notice.clean_days, clean_day => (clean_day, Grade.clean))
  grades[day] = if step == :dropped { :wasteful } else { :clean }
  Move { from, to, notices: [notice], grades }
}

// Returns the rule that a lawful step breaks once it's been spoiled, or "" if it breaks none.
fn broken_by(step: Step, spoil: fn(edit Move)) -> Text {
  var move = lawful(step), before = State {}
  spoil(edit move)
  key = ApiKey { holder: "Ann", secret_hash: "hash", standing: move.from }
  before.keys.put("ann", key)
  for number, notice in move.earlier { before.notices.put(("ann", number), notice) }
  broken_rule(before, state => {
    state.keys.put("ann", ApiKey { ..key, standing: move.to })
    for number, notice in move.notices {
      state.notices.put(("ann", move.earlier.size + number), notice)
    }

    for day, grade in move.grades { state.reviews.put(("ann", day), Review { grade, loads: 0 }) }
  })
}

test "each kind of step may be taken" {
  expect broken_by(each(Step.all), _ => {}) == ""
}

test "a key drops at most one step per notice period" {
  rule = "a key stays, and drops at most a step per notice period"
  expect broken_by(:dropped, move => move.from.strikes = [days_ago(40)]) == rule
  expect broken_by(:dropped, move => move.from.notice_ends = now + 1s) == rule
  expect broken_by(:dropped, move => move.to.notice_ends = now + 167h) == rule
  expect broken_by(:restored, move => move.from.notice_ends = now + 1h) == rule
}

test "a key is never removed" {
  var before = State {}
  before.keys.put("ann", ApiKey { holder: "Ann", secret_hash: "hash" })
  expect not allows(before, state => state.keys.remove("ann"))
}

test "a step needs a notice" {
  expect broken_by(each(Step.all), move => move.notices = []) == "every step has a notice"
}

const tells_the_step = "a notice tells the step that was taken, and is never changed"

test "a notice can't name another step or level" {
  (taken, step, level) = (each(Step.all), each(Step.all), each(standing.Level.all))
  rule = broken_by(taken, move => {
    move.notices[0].step = step
    move.notices[0].level = level
  })

  // A withdrawal may lift an earlier drop, as a restoration does, but this day never cost a step.
  expect rule == match (taken, step) {
    _ if level != lawful(taken).to.level() => tells_the_step
    (:restored, :withdrawn) => rests_on_grades
    else => if step == taken { "" } else { tells_the_step }
  }
}

test "a notice can't name another day" {
  step = each(Step.dropped, Step.withdrawn)
  expect broken_by(step, move => move.notices[0].day = days_ago(30)) == tells_the_step
}

test "a notice can't be sent twice, or without a step" {
  step = each(Step.all)
  expect broken_by(step, move => move.notices += lawful(step).notices) == tells_the_step
  expect broken_by(step, move => move.to = move.from) == tells_the_step
}

test "a restoration is one step, and lifts the latest drop before its clean days" {
  expect broken_by(:restored, move => move.from.strikes.push(days_ago(20))) == tells_the_step
  expect broken_by(:restored, move => move.to.strikes = [days_ago(30)]) == tells_the_step

  lifted = each(30, 0)
  rule = broken_by(:restored, move => {
    move.from.strikes = [days_ago(30), days_ago(0)]
    move.to.strikes = move.from.strikes.filter(strike => strike != days_ago(lifted))
  })

  expect rule == if lifted == 30 { "" } else { tells_the_step }
}

test "a notice is never changed or removed" {
  var before = State {}
  notice = lawful(:dropped).notices[0]
  before.notices.put(("ann", 0), notice)
  reworded = Notice { ..notice, message: "Never mind." }
  expect broken_rule(before, state => state.notices.put(("ann", 0), reworded)) == tells_the_step
  expect broken_rule(before, state => state.notices.remove(("ann", 0))) == tells_the_step
}

test "a drop's notice needs examples and a schedule for each product" {
  bare = each(Finding { ..finding(), examples: [] }, Finding { ..finding(), poll_at: [] })
  rule = "a drop's notice has examples and a schedule"
  expect broken_by(:dropped, move => move.notices[0].findings = []) == rule
  expect broken_by(:dropped, move => move.notices[0].findings.push(bare)) == rule
}

const rests_on_grades = "a step rests on the key's saved grades"

test "a drop takes a wasteful day, and a withdrawal takes a better grade for that day" {
  step = each(Step.dropped, Step.withdrawn)
  grade = each(Grade.all)
  day = lawful(step).notices[0].day
  expect broken_by(step, move => move.grades[day] = grade)
    == if (grade == :wasteful) == (step == :dropped) { "" } else { rests_on_grades }
  expect broken_by(step, move => move.grades = Map.of_pairs([(days_ago(2), grade)]))
    == rests_on_grades
}

test "a drop that was earned back lifts the latest earlier one, and only once" {
  cases: List<(List<Step>, Int, Text)> = [
    ([:dropped], 60, ""),
    ([:dropped], 50, tells_the_step),
    ([], 60, rests_on_grades),
    ([:dropped, :withdrawn], 60, rests_on_grades),
  ]

  (steps_for_day, kept, rule) = each(cases)
  expect rule == broken_by(:withdrawn, move => {
    move.from.strikes = [days_ago(60), days_ago(50), days_ago(30)]
    move.to.strikes = [days_ago(kept), days_ago(30)]
    move.notices[0].level = :confined
    move.earlier = steps_for_day.map(step => Notice { ..move.notices[0], step })
  })
}

fn spending(day: Date) -> Notice { Notice { ..lawful(:restored).notices[0], clean_days: [day] } }

test "a restoration takes five clean days that haven't earned a step" {
  day = days_ago(each(1..=5))
  grade = each(Grade.noisy, Grade.wasteful)
  expect broken_by(:restored, move => move.grades[day] = grade) == rests_on_grades
  expect broken_by(:restored, move => move.grades.retain((graded, _) => graded != day))
    == rests_on_grades
  expect broken_by(:restored, move => move.earlier = [spending(day)]) == rests_on_grades
  expect broken_by(:restored, move => move.earlier = [spending(days_ago(6))]) == ""
  expect broken_by(:restored, move => move.notices[0].clean_days.truncate(4)) == rests_on_grades
}

test "a run of clean days may skip one that was never reviewed, or is clean and spent" {
  (grade, is_spent) = (each(none, some(Grade.clean), some(Grade.noisy)), each(false, true))
  rule = broken_by(:restored, move => {
    move.notices[0].clean_days[4] = days_ago(6)
    move.grades[days_ago(6)] = :clean
    _ = move.grades.swap_remove(days_ago(5))
    if grade is some(between) { move.grades[days_ago(5)] = between }
    if is_spent { move.earlier = [spending(days_ago(5))] }
  })

  expect rule
    == if grade is none or (grade == some(:clean) and is_spent) { "" } else { rests_on_grades }
}

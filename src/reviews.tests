import random
import server/saved_state
import ./catalog { Product }
import ./downtime { Outage, Span }
import ./findings
import ./grading
import ./plain_key { PlainKey, PlainNotice }
import ./products
import ./records { Answer }
import ./schedule { Schedule }
import ./state { ApiKey }

test "an assessment that saw fewer records than the saved one is dropped" {
  var state = with_keys_and_products()
  day = nth_day(0)
  now = day.start_of_day() + 25h
  publish(edit state, :sea, day, 1)
  fetch(edit state, :ann, :sea, day, 60)
  wasteful = assess_batch(state, day, none)[0]
  fresh = Assessment { ..wasteful, tally: tally_of(:clean), loads: 2 }
  expect apply(edit state, fresh, now) is none
  expect apply(edit state, Assessment { ..wasteful, loads: 1 }, now) is none
  expect apply(edit state, Assessment { ..wasteful, loads: 3 }, now)?.level == some(:warned)
}

test "a batch gives way to a newer outage, if that reaches its day" {
  (since_midnight, gives_way) = each((-5m - 1s, false), (-5m, true), (24h - 1s, true), (24h, false))
  var state = with_keys_and_products()
  day = nth_day(0)
  now = day.start_of_day() + 25h
  publish(edit state, :sea, day, 1)
  fetch(edit state, :ann, :sea, day, 60)
  batch = assess_batch(state, day, none)

  at = day.start_of_day() + since_midnight
  span = Span { starts: at, ends: at }
  state.loads += 1
  state.outages.put("works", Outage { span, products: none, reason: "Works", loads: state.loads })
  expect (apply_batch(edit state, batch, now) is none) == gives_way
  expect (state.reviews.size() == 0) == gives_way
  expect apply_batch(edit state, assess_batch(state, day, none), now) is not none
}

type KeyName = ann | bo
type ProductName = sea | bay
type DayNumber = Int where 0 <= it < 4
type Count = Int where 1 <= it <= 144

// These are ten days apart, so that publications both enter and leave a schedule's history.
fn nth_day(number: DayNumber) -> Date { Date.from_day_number(20_000 + 10 * number) }

fn with_keys_and_products() -> State {
  var state = State {}
  for key in KeyName.all {
    state.keys.insert(key.name, ApiKey { holder: "A holder", secret_hash: key.name })
  }

  for product in ProductName.all {
    state.products.put(product.name, Product { kind: :standard })
  }

  state
}

fn publish(edit state: State, product: ProductName, day: Date, count: Count) {
  for i in 0..count {
    at = day.start_of_day() + 10m * i
    state.publications.put((product.name, at), "{at}")
  }
}

fn fetch(
  edit state: State,
  key: KeyName,
  product: ProductName,
  day: Date,
  count: Count,
  status: Int = 200,
) {
  for i in 0..count {
    at = day.start_of_day() + 1m + 1s * i
    state.requests.put((key.name, at, product.name, "id"), Answer { status, bytes: 0 })
  }
}

// A stored notice. If it's for a drop, it suggests so many polls for each of these products.
data DrawnNotice { key: KeyName, day: DayNumber, step: Step, polls: Map<ProductName, Count> }

fn DrawnNotice.notice(self) -> Notice {
  usages = @polls.map((product, count) => grading.Usage {
    product: product.name,
    next_schedule: Schedule {
      polls: List.filled_by(count, i => time.TimeOfDay.from_ms_since_midnight((10m * i).ms())),
    },
    scheduled_requests: 0,
    notice_requests: 0,
    requests: [],
  })

  Notice {
    issued_at: Timestamp.of(nth_day(3).start_of_day() + 25h),
    day: nth_day(@day),
    step: @step,
    level: :warned,
    message: "",
    findings: if @step == :dropped { usages.map(usage => findings.finding(usage)) } else { [] },
    clean_days: [],
  }
}

type Runs = List<(ProductName, DayNumber, Count)> where it.size <= 4

test "whatever is published, a key may poll as often as any of its earlier notices suggested" (
  runs: Runs,
  history: List<DrawnNotice>,
  number: DayNumber,
) {
  var state = with_keys_and_products()
  for (product, on, count) in runs { publish(edit state, product, nth_day(on), count) }
  for told in history {
    state.notices.insert((told.key.name, state.notices.count_under(told.key.name)), told.notice())
  }

  day = nth_day(number)
  var allowances = Map<(KeyName, Text), Int>()
  for key in KeyName.all {
    drops = history.filter(told => told.key == key and told.day < number and told.step == :dropped)
    for product in ProductName.all {
      scheduled = products.schedule_of(state, product.name, :standard, day)
      suggested = drops.filter_map(told => told.polls.get(product)).max() else 0
      allowance = max(scheduled.polls.size + scheduled.rechecks.size, suggested)
      allowances[(key, product.name)] = allowance
      fetch(edit state, key, product, day, allowance)
    }
  }

  expect assess_batch(state, day, none).map(assessment => assessment.tally.grade())
    == [:clean, :clean]

  var reader = evidence.DayReader.new(day), shown = Map<(KeyName, Text), Int>()
  for key in KeyName.all {
    for finding in add_up(edit reader, state, key.name, :report).findings {
      shown[(key, finding.product)] = finding.allowance
    }
  }

  expect shown == allowances
}

test "a notice's rechecks are safe after its day, and one from before rechecks suggests none" {
  (rechecks, told_on, grade) = each<(Int?, DayNumber, Grade)>(
    (some(72), 0, :clean),
    (some(22), 0, :clean),
    (some(21), 0, :wasteful),
    (some(72), 1, :wasteful),
    (none, 0, :wasteful),
  )

  var state = with_keys_and_products()
  state.publications.put(("sea", Moment.epoch()), "a")
  var notice = DrawnNotice {
    key: :ann,
    day: told_on,
    step: :dropped,
    polls: Map.of_pairs([(ProductName.sea, 71)]),
  }.notice()

  notice.findings[0].recheck_at = rechecks.map(count => {
    List.filled_by(count, i => time.TimeOfDay.from_ms_since_midnight((10m * i + 5m).ms()))
  })

  state.notices.insert(("ann", 0), notice)
  fetch(edit state, :ann, :sea, nth_day(1), 144)
  expect assess_batch(state, nth_day(1), none)[0].tally.grade() == grade
}

// Each product is published once, long ago, so its allowance is 1, and a third download passes it.
test "a drop's notice names or counts every product that passed its allowance" (seed: u64) {
  var rng = random.new(seed), state = with_keys_and_products()
  day = nth_day(0)
  downloads: List<Int> = [60] + List.filled_by(rng.below(30), _ => rng.below(6))
  for number, count in downloads {
    state.products.put("{number}", Product { kind: :standard })
    state.publications.put(("{number}", Moment.epoch()), "a")
    for i in 0..count {
      place = ("ann", day.start_of_day() + 1m * i, "{number}", "id")
      state.requests.put(place, Answer { status: 200, bytes: 0 })
    }
  }

  _ = apply_batch(edit state, assess_batch(state, day, none), day.start_of_day() + 25h)
  notice = state.notices_to("ann")[0]
  left_out = downloads.count(count => count >= 3) - notice.findings.size
  expect notice.findings.size == 10 or (notice.findings.size < 10 and left_out == 0)
  expect notice.message.cut_text("Products left out of this notice: ").1
    == if left_out == 0 { none } else { some("{left_out}. The report for {day} has them all.") }
}

const first_day = 20_000

fn date(number: Int) -> Date { Date.from_day_number(first_day + number) }

// The tally of some day that has this grade.
fn tally_of(grade: Grade) -> Tally {
  var state = with_keys_and_products()
  publish(edit state, :sea, date(0), 1)
  match grade {
    :clean => {}
    :noisy => fetch(edit state, :ann, :sea, date(0), 60, status: 403)
    :wasteful => fetch(edit state, :ann, :sea, date(0), 60)
  }

  tally = assess_batch(state, date(0), none)[0].tally
  expect tally.grade() == grade
  tally
}

// Saves Ann's grade on the morning of `today`, again and again until she stays where she is. Each
// change has to pass the rules.
fn settle(edit state: State, day: Int, tally: Tally, today: Int) {
  now = date(today).start_of_day() + 10h
  loop {
    var before = copy state, tx = saved_state.fake_tx("", now)
    moved = apply(
      edit state,
      Assessment {
        key: "ann",
        day: date(day),
        tally,
        loads: 0,
        notice_count: before.notices.count_under("ann"),
      },
      now,
    )

    saved_state.run_rules(before, state, edit tx)
    expect tx.broken_rule is none
    if moved is none { return }
  }
}

fn told_to_ann(state: State) -> List<PlainNotice> {
  state.notices.all().under("ann").reversed().values().map(notice => PlainNotice {
    day: notice.day.day_number() - first_day,
    step: notice.step.name,
    level: notice.level.name,
    clean_days: notice.clean_days.map(day => day.day_number() - first_day),
  })
}

// Earlier releases left keys with clean days that had earned nothing, and so can a review that's
// cut short.
test "a key that's owed steps gets them all at its next review, before any drop" {
  grade = each(Grade.all)
  var state = with_keys_and_products()
  for day in [0, 9, 18] { settle(edit state, day, tally_of(:wasteful), day + 1) }
  for day in 19..30 {
    state.reviews.put(("ann", date(day)), Review { grade: :clean, loads: 0 })
  }

  expect state.clean_days_needed("ann") == 0

  settle(edit state, 30, tally_of(grade), 31)
  issued = state.notices_to("ann")
  expect issued[3..5].map(notice => notice.clean_days[0]) == [date(23), date(28)]
  expect issued[3..5].all(notice => notice.step == :restored and notice.findings.is_empty())
  expect issued[5..].map(notice => notice.step.name).join(" ")
    == if grade == :wasteful { "dropped" } else { "" }
}

test "a narrowed key with a long history ends its batch, and the next batch goes on from it" {
  var state = with_keys_and_products()
  settle(edit state, 0, tally_of(:wasteful), 1)
  expect assess_batch(state, date(1), none).size == 2

  notice = state.notices_to("ann")[0]
  for number in 1..notices_per_batch { state.notices.insert(("ann", number), notice) }
  expect assess_batch(state, date(1), none).map(each => each.key) == ["ann"]
  expect assess_batch(state, date(1), "ann").map(each => each.key) == ["bo"]
}

// Draws the next few reviews, and moves the calendar on past their days. Any past day may get any
// grade, whether or not it was reviewed or spent.
fn draw_reviews(edit rng: random.Rng, model: PlainKey, edit today: Int) -> List<(Int, Grade)> {
  any_grade = Grade.all[rng.below(3)]
  drop_days = model.notices.filter(told => told.step == "dropped").map(told => told.day)
  match rng.below(10) {
    0..=2 => {
      today += 9
      [(today - 1, :wasteful)]
    }
    3..=5 => {
      count = 1 + rng.below(6)
      today += count + 1
      List.filled_by(count, i => (today - 1 - count + i, Grade.clean)) + [(today - 1, any_grade)]
    }
    6 => [(rng.choice(model.wasteful_days().last_items(4)) else return [], :clean)]
    7 | 8 => [(rng.choice(drop_days.first_items(4)) else return [], any_grade)]
    else => [(today - 1 - rng.below(min(today, 30)), any_grade)]
  }
}

// These histories are longer than the ones that go through the server.
test "whenever its days are graded, a key moves as the plain model does" (seed: u64) {
  var rng = random.new(seed), state = with_keys_and_products(), model = PlainKey {}, today = 1
  tallies = Map.of(Grade.all, grade => (grade, tally_of(grade)))
  for _ in 0..50 {
    for (day, grade) in draw_reviews(edit rng, model, edit today) {
      settle(edit state, day, tallies[grade], today)
      model.review(day, grade.name, today)
      if not model.drops.is_empty() {
        expect state.clean_days_needed("ann") == model.clean_days_needed()
      }
    }

    expect told_to_ann(state) == model.notices
    expect state.standing_of("ann").strikes == model.drops.map(drop => date(drop))
  }
}

import ./catalog { Product }
import ./records { Answer }
import ./state { ApiKey }

test "an assessment that saw fewer records than the saved one is dropped" {
  var state = with_keys_and_products()
  day = nth_day(0)
  now = day.start_of_day() + 25h
  publish(edit state, :sea, day, 1)
  fetch(edit state, :ann, :sea, day, 60)
  wasteful = assess_batch(state, day, none)[0]
  fresh = Assessment { ..wasteful, grade: :clean, loads: 2, findings: [] }
  expect apply(edit state, fresh, now) is none
  expect apply(edit state, Assessment { ..wasteful, loads: 1 }, now) is none
  expect apply(edit state, Assessment { ..wasteful, loads: 3 }, now)?.level == some(:warned)
}

type KeyName = ann | bo
type ProductName = sea | bay
type DayNumber = Int where 0 <= it < 4
type Count = Int where 1 <= it <= 144

// These are ten days apart, so that publications both enter and leave a schedule's history.
fn nth_day(number: DayNumber) -> Date { Date.from_day_number(20_000 + 10 * number) }

fn with_keys_and_products() -> State {
  var state = State {}
  for key in KeyName.all {
    state.keys.insert(key.name, ApiKey { holder: "A holder", secret_hash: key.name })
  }

  for product in ProductName.all {
    state.products.put(product.name, Product { kind: :standard })
  }

  state
}

fn publish(edit state: State, product: ProductName, day: Date, count: Count) {
  for i in 0..count {
    at = day.start_of_day() + 10m * i
    state.publications.put((product.name, at), "{at}")
  }
}

fn fetch(edit state: State, key: KeyName, product: ProductName, day: Date, count: Count) {
  for i in 0..count {
    at = day.start_of_day() + 1m + 1s * i
    state.requests.put((key.name, at, product.name, "id"), Answer { status: 200, bytes: 0 })
  }
}

// A stored notice. If it's for a drop, it suggests so many polls for each of these products.
data Told { key: KeyName, day: DayNumber, step: Step, polls: Map<ProductName, Count> }

fn Told.notice(self) -> Notice {
  usages = @polls.map((product, count) => grading.Usage {
    product: product.name,
    schedule: [],
    next_schedule: List.filled_by(
      count,
      i => time.TimeOfDay.from_ms_since_midnight((10m * i).ms()),
    ),
    notice_polls: 0,
    requests: [],
  })

  Notice {
    issued_at: Timestamp.of(nth_day(3).start_of_day() + 25h),
    day: nth_day(@day),
    step: @step,
    level: :warned,
    message: "",
    findings: if @step == :dropped { findings.worst_first(usages) } else { [] },
    clean_days: [],
  }
}

type Runs = List<(ProductName, DayNumber, Count)> where it.size <= 4

test "whatever is published, a key may poll as often as any of its earlier notices suggested" (
  runs: Runs,
  history: List<Told>,
  number: DayNumber,
) {
  var state = with_keys_and_products()
  for (product, on, count) in runs { publish(edit state, product, nth_day(on), count) }
  for told in history {
    state.notices.insert((told.key.name, state.notices.count_under(told.key.name)), told.notice())
  }

  day = nth_day(number)
  var allowances = Map<(KeyName, Text), Int>()
  for key in KeyName.all {
    drops = history.filter(told => told.key == key and told.day < number and told.step == :dropped)
    for product in ProductName.all {
      scheduled = evidence.product_day(state, product.name, day) else panic("it's in the catalog")
      suggested = drops.filter_map(told => told.polls.get(product)).max() else 0
      allowance = max(scheduled.schedule.size, suggested)
      allowances[(key, product.name)] = allowance
      fetch(edit state, key, product, day, allowance)
    }
  }

  expect assess_batch(state, day, none).map(assessment => assessment.grade) == [:clean, :clean]

  var reader = evidence.DayReader.new(day), shown = Map<(KeyName, Text), Int>()
  for key in KeyName.all {
    for finding in findings.worst_first(reader.usages(state, key.name)) {
      shown[(key, finding.product)] = finding.allowance
    }
  }

  expect shown == allowances
}

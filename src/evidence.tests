import ./catalog { Product }
import ./records { Answer }

test "a flood is judged up to a whole second, so that no retry is parted from its failure" {
  day = Date.from_day_number(20_000)
  start = day.start_of_day()
  var state = State {}
  state.products.put("city", Product { kind: :standard })
  state.publications.put(("city", start - 1h), "a")
  for id, (since, status) in [(0s, 200), (1s, 200), (2s, 200), (2s, 503)] {
    state.requests.put(("ann", start + since, "city", "{id}"), Answer { status, bytes: 0 })
  }

  var short = DayReader { day, max_requests: 3 }, enough = DayReader { day, max_requests: 4 }
  cut = short.usages(state, "ann")[0]
  expect cut.requests.map(judged => judged.verdict) == [:first_fetch, :repeated_download]
  expect cut.cut_off_at == some(start + 2s)

  whole = enough.usages(state, "ann")[0]
  expect whole.requests.size == 4 and whole.cut_off_at is none
}

// Two of these share a whole second, and another is in the next.
const offsets: List<Duration> = [0s, 1h, 1h + 900ms, 1h + 1s, 2h]
const statuses: List<Int> = [200, 200, 304, 206, 403, 429, 503]

type Offset = Int where 0 <= it < 5
type Pick = Int where 0 <= it < 7
data Drawn { offset: Offset, pick: Pick, id: u8, other_id: u8 }
type Lines = List<Drawn> where it.size <= 12

// Returns how many of a log's requests are waste, and the verdicts on its refusals.
fn judge_log(
  changes: [Offset],
  log: Lines,
  id_of: fn(Drawn) -> Int,
) -> (Int, Map<waste.Verdict, Int>) {
  day = Date.from_day_number(20_000)
  start = day.start_of_day()
  var state = State {}
  state.products.put("city", Product { kind: :standard })
  state.publications.put(("city", start - 1h), "old")
  for offset in changes {
    state.publications.put(("city", start + offsets[offset]), "{offset}")
  }

  for i, line in log {
    place = ("ann", start + offsets[line.offset], "city", "{id_of(line)}-{i}")
    state.requests.put(place, Answer { status: statuses[line.pick], bytes: 0 })
  }

  var reader = DayReader.new(day), refusals = Map<waste.Verdict, Int>()
  all = reader.usages(state, "ann").flat_map(usage => usage.requests)
  for judged in all {
    if judged.attempt.status is 403 | 429 { refusals.increment(judged.verdict) }
  }

  (all.count(judged => judged.verdict.is_waste), refusals)
}

test "a log's ids change neither how much is waste nor how its refusals are judged" (
  changes: List<Offset>,
  log: Lines,
) {
  expect judge_log(changes, log, line => line.id) == judge_log(changes, log, line => line.other_id)
}

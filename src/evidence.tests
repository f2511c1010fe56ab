import ./catalog { Product }
import ./records { Answer }

test "a flood is judged up to a whole second, so that no retry is parted from its failure" {
  day = Date.from_day_number(20_000)
  start = day.start_of_day()
  var state = State {}
  state.products.put("city", Product { kind: :standard })
  state.publications.put(("city", start - 1h), "a")
  for id, (since, status) in [(0s, 200), (1s, 200), (2s, 200), (2s, 503)] {
    state.requests.put(("ann", start + since, "city", "{id}"), Answer { status, bytes: 0 })
  }

  var short = DayReader { day, max_requests: 3 }, enough = DayReader { day, max_requests: 4 }
  cut = short.usages(state, "ann")[0]
  expect cut.requests.map(judged => judged.verdict) == [:first_fetch, :repeated_download]
  expect cut.cut_off_at == some(start + 2s)

  whole = enough.usages(state, "ann")[0]
  expect whole.requests.size == 4 and whole.cut_off_at is none
}

// Reads the loaded records and the notices that bear on one day. Days are in UTC.
part evidence_terms

import time { Date }
import server/store
import ./catalog { Kind }
import ./downtime { Span }
import ./findings { Finding }
import ./grading { Usage }
import ./notices { Notice }
import ./records { Answer, Version }
import ./schedule { Schedule }
import ./state { State, is_in_reach }
import ./waste { Attempt, Judged }

// A key's day is judged in memory. Only this many of its requests are read, so that a flood from
// one key can't stop the review of all the others, or its own. Those for warnings are never waste,
// so they're counted apart, and can't crowd out the rest.
const max_requests_judged = 1_000_000
const max_warnings_shown = 100_000
pub const memory_for_a_day = 1 << 30

// Reads keys' requests on one day. While it has room, it keeps what it read of each product for the
// next key, so give it the same state each time.
pub type DayReader {
  pub readonly day: Date,
  max_requests: Int,
  max_warnings: Int = max_warnings_shown,
  products: Map<Text, ProductDay> = Map(),
  room: Int = 0,  // in bytes
}

pub fn DayReader.new(day: Date, room: Int = 0) -> DayReader {
  DayReader { day, max_requests: max_requests_judged, room }
}

// Judges one of the log's products. Returns none if all of its requests were cut off.
pub fn DayReader.usage(edit self, state: State, key: Str, log: DayLog, product: Str) -> Usage? {
  proved require @agrees_with(state) and log.agrees_with(state, key, @day)
  claim @agrees_with(state) and @day == old @day
  claim if result is some(usage) { is_fair_usage(state, key, usage) }
  claim if result is some(usage) { usage.has_schedule_for_waste() }
  claim if result is some(usage) { is_own_usage(state, key, usage) }
  claim if result is some(usage) { honors_notices(state, key, @day, usage) }
  claim if result is some(usage) { honors_outages(state, usage) }

  start = @day.start_of_day()
  known = @read_product(state, product)
  cut_off_at = if known.kind == :severe_warning {
    log.warnings_cut_at
  } else {
    log.forecasts_cut_at
  }

  end = cut_off_at else (start + 24h)
  attempts = log.by_product[product]
  var requests = waste.judge(known.kind, known.changes, attempts, known.outages, known.tag_changes)
  proof verdicts_are_borne_out(state, key, product, @day, known, log.by_product, end, requests)
  proof outages_are_heeded(state, product, @day, known, requests)
  requests.retain(judged => start <= judged.attempt.at < end)
  if requests.is_empty() { return none }
  Usage {
    product,
    next_schedule: known.next_schedule,
    scheduled_requests: known.scheduled_requests,
    notice_requests: notices.most_suggested(log.issued, product, @day),
    requests,
    cut_off_at,
  }
}

fn DayReader.read_product(edit self, state: State, product: Str) -> ProductDay {
  proved require @agrees_with(state)
  claim @agrees_with(state) and @day == old @day and result.agrees_with(state, product, @day)

  if @products.get(product) is some(known) { return known }
  found = product_day(state, product, @day) else panic("a logged product is in the catalog")
  if found.estimated_bytes() <= @room {
    @room -= found.estimated_bytes()
    @products[product] = found
  }

  found
}

// A key's attempts and notices and, if there were too many attempts, the first second that wasn't
// read in full.
pub type DayLog {
  pub readonly by_product: Map<Text, List<Attempt>>,
  forecasts_cut_at: Moment?,
  warnings_cut_at: Moment?,
  issued: List<Notice> = [],
}

pub fn DayReader.read_log(self, state: State, key: Str) -> DayLog {
  claim result.by_product.is_empty() or result.agrees_with(state, key, @day)

  var log = @read_day(state, key)
  if log.by_product.is_empty() { return log }
  add_last_minutes(edit log.by_product, state, key, @day)
  log.issued = state.notices_to(key)
  log
}

fn DayReader.read_day(self, state: State, key: Str) -> DayLog {
  spec first = @day.start_of_day()
  spec end = @day.start_of_day() + 24h
  claim result.is_cut_by(end)

  // Nothing is made up, and no request for a forecast is lost before the cut.
  claim are_logged(state, key, first, result.by_product)
  claim every place: Place {
    if place.0 == key and first <= place.1 < (result.forecasts_cut_at else end) {
      is_read(state, place, result.by_product)
    }
  }

  start = @day.start_of_day()
  var by_product = Map<Text, List<Attempt>>()
  var forecasts = 0, warnings = 0, warnings_cut_at: Moment? = none
  for row in requests_between(state, key, start, start + 24h) {
    invariant every place: Place {
      if place.0 == key and first <= place.1 < end and _rest.rows_left().get(place) is none {
        is_read(state, place, by_product)
      }
    }

    (_, at, product, id) = row.key()
    answer = row.value()
    attempt = Attempt { id, at: to_second(at), status: answer.status, bytes: answer.bytes }
    if state.products.get(product)?.kind == some(:severe_warning) {
      if warnings == @max_warnings {
        warnings_cut_at = warnings_cut_at else attempt.at
        continue
      }

      warnings += 1
    } else {
      if forecasts == @max_requests {
        return DayLog {
          by_product,
          forecasts_cut_at: attempt.at,
          warnings_cut_at: warnings_cut_at else attempt.at,
        }
      }

      forecasts += 1
    }

    by_product.get_or_insert(product, []).push(attempt)
  }

  DayLog { by_product, forecasts_cut_at: none, warnings_cut_at }
}

// A download or a failure in the five minutes before midnight bears on the day's first requests.
// These count toward no limit, so this adds just the last of each, for just the day's products.
fn add_last_minutes(edit by_product: Map<Text, List<Attempt>>, state: State, key: Str, day: Date) {
  spec first = day.start_of_day() - 5m
  proved require are_logged(state, key, first, by_product)
  claim are_logged(state, key, first, by_product) and adds_to(old by_product, by_product)
  claim every place: Place {
    if place.0 == key and first <= place.1 < day.start_of_day() {
      is_stood_for(state, place, day, by_product)
    }
  }

  start = day.start_of_day()
  for row in requests_between(state, key, start - waste.retry_grace, start).reversed() {
    invariant are_logged(state, key, first, by_product) and adds_to(old by_product, by_product)
    invariant every place: Place {
      if place.0 == key and first <= place.1 < start and _rest.rows_left().get(place) is none {
        is_stood_for(state, place, day, by_product)
      }
    }

    (_, at, product, id) = row.key()
    answer = row.value()
    attempt = Attempt { id, at: to_second(at), status: answer.status, bytes: answer.bytes }
    if attempt.outcome() is :refused | :inconclusive { continue }
    edit attempts = by_product.get(product) else continue
    has_later = attempts.first_items(2).any(later => {
      attempt.at <= later.at < start and later.is_failure() == attempt.is_failure()
    })

    if not has_later { attempts.insert(0, attempt) }
  }
}

fn requests_between(
  state: State,
  key: Str,
  first: Moment,
  end: Moment,
) -> store.Iter<Place, Answer, store.OnDisk> {
  claim not result.has_started
  claim every place: Place {
    identical(
      result.plan.rows.get(place),
      if place.0 == key and first <= place.1 < end { state.requests.row(place) } else { none },
    )
  }

  prove every place: Place {
    if place.0 == key {
      starts_after((key, first), place) == (place.1 < first)
        and starts_after((key, end), place) == (place.1 < end)
    }
  } by {
    bounds_by_time(key, first, place)
    bounds_by_time(key, end, place)
  }

  state.requests.all().under(key).from((key, first)).before((key, end))
}

// The names of the outages that reach a day for any of these products, sorted.
pub fn outage_names(state: State, day: Date, products: [Text]) -> List<Text> {
  if products.is_empty() { return [] }
  state.outages_on(day, products).map(((name, _)) => name).sorted()
}

// What requests for a product are compared with on one day.
data ProductDay {
  kind: Kind,
  // those that bear on the day, and one to show that there were earlier ones
  changes: List<Moment>,
  tag_changes: List<Moment>,  // These count for verdicts, but not for schedules.
  outages: List<Span>,
  scheduled_requests: Size,
  next_schedule: Schedule,
}

fn ProductDay.estimated_bytes(self) -> Int {
  times_of_day = @next_schedule.polls.size + @next_schedule.rechecks.size
  512 + 8 * (@changes.size + @tag_changes.size) + 16 * @outages.size + 32 * times_of_day
}

fn product_day(state: State, product: Str, day: Date) -> ProductDay? {
  claim if result is some(found) { found.agrees_with(state, product, day) }

  kind = (try state.products.get(product)).kind
  start = day.start_of_day()
  changes = changes_between(state, product, start - schedule.history, start + 24h)
  first = start - waste.retry_grace
  ProductDay {
    kind,
    changes: changes.filter(at => at >= first or at == changes[0]),
    tag_changes: tag_changes_between(state, product, first, start + 24h),
    outages: outages_of(state, product, day),
    scheduled_requests: schedule.most_requests(kind, changes, start),
    next_schedule: schedule.for_day(kind, changes, start + 24h),
  }
}

pub fn schedule_of(state: State, product: Str, kind: Kind, day: Date) -> Schedule {
  start = day.start_of_day()
  schedule.for_day(kind, changes_between(state, product, start - schedule.history, start), start)
}

fn outages_of(state: State, product: Str, day: Date) -> List<Span> {
  claim are_outages_of(state, product, day, result)

  state.outages_on(day, [product]).map(((_, span)) => span)
}

fn tag_changes_between(state: State, product: Str, start: Moment, end: Moment) -> List<Moment> {
  claim every at: Moment {
    result.has(at) == (start <= at < end and state.tag_changes.row((product, at)) is not none)
  }

  state.tag_changes.all().from((product, start)).before((product, end)).keys().map(((_, at)) => at)
}

// Returns when a product changed. The list begins with the publication that was current at `start`.
// Publishing the same version again isn't a change.
fn changes_between(state: State, product: Str, start: Moment, end: Moment) -> List<Moment> {
  claim every at: Moment {
    if start <= at < end and is_change(state, product, at) { result.has(to_second(at)) }
  }

  all = published(state, product, start, end)
  var changes = List<Moment>(), current: Text? = none
  for done, ((_, at), version) in all {
    invariant current == if done == 0 { none } else { some(all[done - 1].1) }
    invariant every i in 0..done {
      if is_change(state, product, all[i].0.1) { changes.has(to_second(all[i].0.1)) }
    }

    if current != some(version) { changes.push(to_second(at)) }
    current = version
  }

  changes
}

// Returns a product's publications in a span of time, after the one that was current at its start.
fn published(
  state: State,
  product: Str,
  start: Moment,
  end: Moment,
) -> List<((Text, Moment), Version)> {
  claim every ((_, at), version) in result {
    state.publications.row((product, at)) == some(version)
  }

  claim every i in 1..result.size {
    is_previous(state, product, result[i - 1].0.1, result[i].0.1)
  }

  claim every at: Moment {
    if start <= at < end and state.publications.row((product, at)) is not none {
      any i in 0..result.size { result[i].0.1 == at }
    }
  }

  earlier =
    state.publications.all().under(product).before((product, start)).reversed().limit(1).to_list()
  prove earlier.size <= 1
  prove every row in earlier { row.0.0 == product and row.0.1 < start }
  prove every at: Moment {
    if at < start and state.publications.row((product, at)) is not none {
      earlier.size == 1 and at <= earlier[0].0.1
    }
  }

  within = state.publications.all().from((product, start)).before((product, end)).to_list()
  prove every row in within { row.0.0 == product and start <= row.0.1 < end }
  prove every j in 0..within.size {
    every i in 0..j { within[i].0 < within[j].0 }
  }

  prove every j in 0..within.size {
    every i in 0..j { within[i].0.1 < within[j].0.1 }
  }

  prove every at: Moment {
    if start <= at < end and state.publications.row((product, at)) is not none {
      within.map(row => row.0).has((product, at))
    }
  }

  prove every at: Moment {
    if start <= at < end and state.publications.row((product, at)) is not none {
      any i in 0..within.size { within[i].0.1 == at }
    }
  }

  prove every i in 1..within.size {
    is_previous(state, product, within[i - 1].0.1, within[i].0.1)
  }

  prove if earlier.size == 1 and within.size > 0 {
    is_previous(state, product, earlier[0].0.1, within[0].0.1)
  }

  earlier + within
}

// Many logs keep only whole seconds. With anything finer, a request just after a change could seem
// to have come just before it.
fn to_second(at: Moment) -> Moment {
  claim 0s <= at - result < 1s
  claim if at >= Moment.epoch() { result.micros() % 1_000_000 == 0 }

  at.round_down(1s)
}

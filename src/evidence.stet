// Reads the loaded records and the notices that bear on one day. Days are in UTC.
part evidence_terms

import time { Date }
import server/store
import ./changes { is_change }
import ./findings { Finding }
import ./grading { Usage }
import ./notices { Notice }
import ./product_days { ProductCache, ProductDay }
import ./records { Answer, to_second }
import ./state { State }
import ./waste { Attempt, Judged }

// A key's day is judged in memory. Only this many of its requests are read, so that a flood from
// one key can't stop the review of all the others, or its own. Those for warnings are never waste,
// so they're counted apart, and can't crowd out the rest.
const max_requests_judged = 1_000_000
const max_warnings_shown = 100_000
pub const memory_for_a_day = 1 << 30

// Reads keys' requests on one day. While it has room, it keeps what it read of each product for the
// next key, so give it the same state each time.
pub type DayReader {
  pub readonly day: Date,
  max_requests: Int,
  max_warnings: Int = max_warnings_shown,
  products: ProductCache = ProductCache(0),
}

pub fn DayReader.new(day: Date, room: Int = 0) -> DayReader {
  DayReader { day, max_requests: max_requests_judged, products: ProductCache(room) }
}

// Judges one of the log's products. Returns none if all of its requests were cut off.
pub fn DayReader.usage(edit self, state: State, key: Str, log: DayLog, product: Str) -> Usage? {
  proved require @agrees_with(state) and log.agrees_with(state, key, @day)
  claim @agrees_with(state) and @day == old @day
  claim if result is some(usage) { is_fair_usage(state, key, usage) }
  claim if result is some(usage) { usage.has_schedule_for_waste() }
  claim if result is some(usage) { is_own_usage(state, key, usage) }
  claim if result is some(usage) { honors_notices(state, key, @day, usage) }
  claim if result is some(usage) { honors_outages(state, usage) }

  start = @day.start_of_day()
  known = @products.read(state, product, @day)
  cut_off_at = if known.kind == :severe_warning {
    log.warnings_cut_at
  } else {
    log.forecasts_cut_at
  }

  end = cut_off_at else (start + 24h)
  attempts = log.by_product[product]
  var requests = waste.judge(known.kind, known.changes, attempts, known.outages, known.tag_changes)
  proof verdicts_are_borne_out(state, key, product, @day, known, log.by_product, end, requests)
  proof outages_are_heeded(state, product, @day, known, requests)
  requests.retain(judged => start <= judged.attempt.at < end)
  if requests.is_empty() { return none }
  Usage {
    product,
    next_schedule: known.next_schedule,
    scheduled_requests: known.scheduled_requests,
    notice_requests: notices.most_suggested(log.issued, product, @day),
    requests,
    cut_off_at,
  }
}

// A key's attempts and notices and, if there were too many attempts, the first second that wasn't
// read in full.
pub type DayLog {
  pub readonly by_product: Map<Text, List<Attempt>>,
  forecasts_cut_at: Moment?,
  warnings_cut_at: Moment?,
  issued: List<Notice> = [],
}

pub fn DayReader.read_log(self, state: State, key: Str) -> DayLog {
  claim result.by_product.is_empty() or result.agrees_with(state, key, @day)

  var log = @read_day(state, key)
  if log.by_product.is_empty() { return log }
  add_last_minutes(edit log.by_product, state, key, @day)
  log.issued = state.notices_to(key)
  log
}

fn DayReader.read_day(self, state: State, key: Str) -> DayLog {
  spec first = @day.start_of_day()
  spec end = @day.start_of_day() + 24h
  claim result.is_cut_by(end)

  // Nothing is made up, and no request for a forecast is lost before the cut.
  claim are_logged(state, key, first, result.by_product)
  claim every place: Place {
    if place.0 == key and first <= place.1 < (result.forecasts_cut_at else end) {
      is_read(state, place, result.by_product)
    }
  }

  start = @day.start_of_day()
  var by_product = Map<Text, List<Attempt>>()
  var forecasts = 0, warnings = 0, warnings_cut_at: Moment? = none
  for row in requests_between(state, key, start, start + 24h) {
    invariant every place: Place {
      if place.0 == key and first <= place.1 < end and _rest.rows_left().get(place) is none {
        is_read(state, place, by_product)
      }
    }

    (_, at, product, id) = row.key()
    answer = row.value()
    attempt = Attempt { id, at: to_second(at), status: answer.status, bytes: answer.bytes }
    if state.products.get(product)?.kind == some(:severe_warning) {
      if warnings == @max_warnings {
        warnings_cut_at = warnings_cut_at else attempt.at
        continue
      }

      warnings += 1
    } else {
      if forecasts == @max_requests {
        return DayLog {
          by_product,
          forecasts_cut_at: attempt.at,
          warnings_cut_at: warnings_cut_at else attempt.at,
        }
      }

      forecasts += 1
    }

    by_product.get_or_insert(product, []).push(attempt)
  }

  DayLog { by_product, forecasts_cut_at: none, warnings_cut_at }
}

// A download or a failure in the five minutes before midnight bears on the day's first requests.
// These count toward no limit, so this adds just the last of each, for just the day's products.
fn add_last_minutes(edit by_product: Map<Text, List<Attempt>>, state: State, key: Str, day: Date) {
  spec first = day.start_of_day() - 5m
  proved require are_logged(state, key, first, by_product)
  claim are_logged(state, key, first, by_product) and adds_to(old by_product, by_product)
  claim every place: Place {
    if place.0 == key and first <= place.1 < day.start_of_day() {
      is_stood_for(state, place, day, by_product)
    }
  }

  start = day.start_of_day()
  for row in requests_between(state, key, start - waste.retry_grace, start).reversed() {
    invariant are_logged(state, key, first, by_product) and adds_to(old by_product, by_product)
    invariant every place: Place {
      if place.0 == key and first <= place.1 < start and _rest.rows_left().get(place) is none {
        is_stood_for(state, place, day, by_product)
      }
    }

    (_, at, product, id) = row.key()
    answer = row.value()
    attempt = Attempt { id, at: to_second(at), status: answer.status, bytes: answer.bytes }
    if attempt.outcome() is :refused | :inconclusive { continue }
    edit attempts = by_product.get(product) else continue
    has_later = attempts.first_items(2).any(later => {
      attempt.at <= later.at < start and later.is_failure() == attempt.is_failure()
    })

    if not has_later { attempts.insert(0, attempt) }
  }
}

fn requests_between(
  state: State,
  key: Str,
  first: Moment,
  end: Moment,
) -> store.Iter<Place, Answer, store.OnDisk> {
  claim not result.has_started
  claim every place: Place {
    identical(
      result.plan.rows.get(place),
      if place.0 == key and first <= place.1 < end { state.requests.row(place) } else { none },
    )
  }

  prove every place: Place {
    if place.0 == key {
      starts_after((key, first), place) == (place.1 < first)
        and starts_after((key, end), place) == (place.1 < end)
    }
  } by {
    bounds_by_time(key, first, place)
    bounds_by_time(key, end, place)
  }

  state.requests.all().under(key).from((key, first)).before((key, end))
}

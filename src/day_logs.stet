// Reads one key's requests on one day, and the notices that it has been sent. Days are in UTC.
import time { Date }
import server/store
import ./catalog { Kind }
import ./notices { Notice }
import ./records { Answer, to_second }
import ./state { State }
import ./waste { Attempt }

// A key's day is judged in memory. Only this many of its requests are read, so that a flood from
// one key can't stop the review of all the others, or its own. Those for warnings are never waste,
// so they're counted apart, and can't crowd out the rest.
pub data Limits { max_requests: Int = 1_000_000, max_warnings: Int = 100_000 }

pub const memory_for_a_day = 1 << 30

// Where a request is stored: its key, time, product and id.
pub type Place = (Text, Moment, Text, Text)

pub type DayLog {
  pub readonly by_product: Map<Text, List<Attempt>>,
  forecasts_cut_at: Moment?,
  warnings_cut_at: Moment?,
  pub readonly issued: List<Notice> = [],
}

// The first second that wasn't read in full, if there were too many requests for this kind.
pub fn DayLog.cut_off_at(self, kind: Kind) -> Moment? {
  if kind == :severe_warning { @warnings_cut_at } else { @forecasts_cut_at }
}

pub fn read_log(state: State, key: Str, day: Date, limits: Limits) -> DayLog {
  claim result.by_product.is_empty() or result.agrees_with(state, key, day)

  var log = read_day(state, key, day, limits)
  if log.by_product.is_empty() { return log }
  add_last_minutes(edit log.by_product, state, key, day)
  log.issued = state.notices_to(key)
  log
}

fn read_day(state: State, key: Str, day: Date, limits: Limits) -> DayLog {
  spec first = day.start_of_day()
  spec end = day.start_of_day() + 24h
  claim result.is_cut_by(end)

  // Nothing is made up, and no request for a forecast is lost before the cut.
  claim are_logged(state, key, first, result.by_product)
  claim every place: Place {
    if place.0 == key and first <= place.1 < (result.forecasts_cut_at else end) {
      is_read(state, place, result.by_product)
    }
  }

  start = day.start_of_day()
  var by_product = Map<Text, List<Attempt>>()
  var forecasts = 0, warnings = 0, warnings_cut_at: Moment? = none
  for row in requests_between(state, key, start, start + 24h) {
    invariant every place: Place {
      if place.0 == key and first <= place.1 < end and _rest.rows_left().get(place) is none {
        is_read(state, place, by_product)
      }
    }

    (product, attempt) = attempt_of(row.key(), row.value())
    if state.products.get(product)?.kind == some(:severe_warning) {
      if warnings == limits.max_warnings {
        warnings_cut_at = warnings_cut_at else attempt.at
        continue
      }

      warnings += 1
    } else {
      if forecasts == limits.max_requests {
        return DayLog {
          by_product,
          forecasts_cut_at: attempt.at,
          warnings_cut_at: warnings_cut_at else attempt.at,
        }
      }

      forecasts += 1
    }

    by_product.get_or_insert(product, []).push(attempt)
  }

  DayLog { by_product, forecasts_cut_at: none, warnings_cut_at }
}

// A download or a failure in the five minutes before midnight bears on the day's first requests.
// These count toward no limit, so this adds just the last of each, for just the day's products. A
// 304 counts as a download here, since it shows as well that the key had the forecast.
fn add_last_minutes(edit by_product: Map<Text, List<Attempt>>, state: State, key: Str, day: Date) {
  spec first = day.start_of_day() - 5m
  proved require are_logged(state, key, first, by_product)
  claim are_logged(state, key, first, by_product) and adds_to(old by_product, by_product)
  claim every place: Place {
    if place.0 == key and first <= place.1 < day.start_of_day() {
      is_stood_for(state, place, day, by_product)
    }
  }

  start = day.start_of_day()
  for row in requests_between(state, key, start - waste.retry_grace, start).reversed() {
    invariant are_logged(state, key, first, by_product) and adds_to(old by_product, by_product)
    invariant every place: Place {
      if place.0 == key and first <= place.1 < start and _rest.rows_left().get(place) is none {
        is_stood_for(state, place, day, by_product)
      }
    }

    (product, attempt) = attempt_of(row.key(), row.value())
    if not (attempt.is_delivery() or attempt.is_failure()) { continue }
    edit attempts = by_product.get(product) else continue

    // This walks backward and adds at the front, one download and one failure at most. So any that
    // it has added are among the first two, and the day's own attempts needn't be searched.
    has_later = attempts.first_items(2).any(later => {
      attempt.at <= later.at < start
        and if attempt.is_failure() { later.is_failure() } else { later.is_delivery() }
    })

    if not has_later { attempts.insert(0, attempt) }
  }
}

// Returns a stored request's product too.
fn attempt_of(take place: Place, answer: Answer) -> (Text, Attempt) {
  (_, at, product, id) = take place
  (product, Attempt { id, at: to_second(at), status: answer.status, bytes: answer.bytes })
}

fn requests_between(
  state: State,
  key: Str,
  first: Moment,
  end: Moment,
) -> store.Iter<Place, Answer, store.OnDisk> {
  claim not result.has_started
  claim every place: Place {
    identical(
      result.plan.rows.get(place),
      if place.0 == key and first <= place.1 < end { state.requests.row(place) } else { none },
    )
  }

  prove every place: Place {
    if place.0 == key {
      starts_after((key, first), place) == (place.1 < first)
        and starts_after((key, end), place) == (place.1 < end)
    }
  } by {
    bounds_by_time(key, first, place)
    bounds_by_time(key, end, place)
  }

  state.requests.all().under(key).from((key, first)).before((key, end))
}

// ## Terms for the claims

// Whether this is a key's log for a day, with just its notices.
pub spec fn DayLog.agrees_with(self, state: State, key: Str, day: Date) -> Bool {
  end = day.start_of_day() + 24h
  @is_cut_by(end)
    and are_logged(state, key, day.start_of_day() - 5m, @by_product)
    and are_all_read(state, key, day, @forecasts_cut_at else end, @by_product)
    and (every notice in @issued { state.has_notice(key, notice) })
    and every number: Int {
      if state.notices.row((key, number)) is some(stored) {
        any notice in @issued { identical(notice, stored) }
      }
    }
}

spec fn DayLog.is_cut_by(self, end: Moment) -> Bool {
  (if @forecasts_cut_at is some(cut) { cut <= end and cut == to_second(cut) })
    and if @warnings_cut_at is some(cut) { cut <= end }
}

pub spec fn is_logged(state: State, key: Str, product: Str, attempt: Attempt) -> Bool {
  any at: Moment {
    to_second(at) == attempt.at
      and state.requests.row((key, at, product, attempt.id))?.status == some(attempt.status)
  }
}

pub spec fn are_logged(
  state: State,
  key: Str,
  first: Moment,
  by_product: Map<Text, List<Attempt>>,
) -> Bool {
  every product, attempts in by_product {
    every attempt in attempts {
      first <= attempt.at and is_logged(state, key, product, attempt)
    }
  }
}

// Whether nothing is missing that bears on the day's requests for forecasts before `end`.
pub spec fn are_all_read(
  state: State,
  key: Str,
  day: Date,
  end: Moment,
  by_product: Map<Text, List<Attempt>>,
) -> Bool {
  start = day.start_of_day()
  (every place: Place {
    if place.0 == key and start <= place.1 < end { is_read(state, place, by_product) }
  })
    and every place: Place {
      if place.0 == key and start - 5m <= place.1 < start {
        is_stood_for(state, place, day, by_product)
      }
    }
}

// Whether the request for a forecast that's stored here, if there is one, is among its product's
// attempts.
spec fn is_read(state: State, place: Place, by_product: Map<Text, List<Attempt>>) -> Bool {
  if state.requests.row(place) is some(answer)
      and state.products.row(place.2)?.kind != some(:severe_warning) {
    by_product.get(place.2) is some(attempts) and any attempt in attempts {
      attempt.at == to_second(place.1) and attempt.status == answer.status
    }
  }
}

// Whether the download or the failure that's stored here, if there is one, or a later one of its
// kind before the day, is among its product's attempts, if that has any. So the last one is.
spec fn is_stood_for(
  state: State,
  place: Place,
  day: Date,
  by_product: Map<Text, List<Attempt>>,
) -> Bool {
  if state.requests.row(place) is some(answer) and by_product.get(place.2) is some(attempts) {
    (if answer.status >= 500 {
      any attempt in attempts {
        attempt.status >= 500 and to_second(place.1) <= attempt.at < day.start_of_day()
      }
    })
      and if answer.status is 200 | 304 {
        any attempt in attempts {
          attempt.status is 200 | 304 and to_second(place.1) <= attempt.at < day.start_of_day()
        }
      }
  }
}

// Whether every attempt in the first is in the second.
spec fn adds_to(before: Map<Text, List<Attempt>>, after: Map<Text, List<Attempt>>) -> Bool {
  every product, attempts in before {
    after.get(product) is some(more) and every attempt in attempts { more.has(attempt) }
  }
}

// ## Lemmas

spec fn starts_after(bound: store.Prefix<Place>, place: Place) -> Bool { bound.follows(place) }

// Among one key's requests, a walk's bound is a bound on their times.
proof fn bounds_by_time(key: Text, at: Moment, place: Place) {
  claim if place.0 == key { starts_after((key, at), place) == (place.1 < at) }
}

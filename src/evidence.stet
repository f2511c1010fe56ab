// Reads the loaded records and the notices that bear on one day. Days are in UTC.
part evidence_terms

import time { Date }
import server/store
import ./catalog { Kind }
import ./downtime { Span }
import ./findings { Finding }
import ./grading { Usage }
import ./notices
import ./records { Version }
import ./schedule { Schedule }
import ./state { State, is_in_reach }
import ./waste { Attempt, Judged }

// A key's day is judged in memory. Only this many of its requests are read, so that a flood from
// one key can't stop the review of all the others, or its own. Those for warnings are never waste,
// so they're counted apart, and can't crowd out the rest.
const max_requests_judged = 1_000_000
const max_warnings_shown = 100_000
pub const memory_for_a_day = 1 << 30

// Reads keys' requests on one day, and each product's publications just once for all of them. Give
// it the same state each time.
pub type DayReader {
  day: Date,
  max_requests: Int,
  max_warnings: Int = max_warnings_shown,
  products: Map<Text, ProductDay> = Map(),
}

pub fn DayReader.new(day: Date) -> DayReader {
  DayReader { day, max_requests: max_requests_judged }
}

pub fn DayReader.usages(edit self, state: State, key: Str) -> List<Usage> {
  proved require @agrees_with(state)
  claim @agrees_with(state) and @day == old @day
  claim every usage in result { is_fair_usage(state, key, usage) }
  claim every usage in result { usage.has_schedule_for_waste() }
  claim every usage in result { is_own_usage(state, key, usage) }
  claim every usage in result { honors_notices(state, key, @day, usage) }
  claim every usage in result { honors_outages(state, usage) }

  start = @day.start_of_day()
  DayLog { by_product, forecasts_cut_at, warnings_cut_at } = @read_log(state, key)
  if by_product.is_empty() { return [] }
  issued = state.notices_to(key)

  var usages = List<Usage>()
  for product, attempts in by_product {
    invariant @agrees_with(state)
    invariant every usage in usages { is_fair_usage(state, key, usage) }
    invariant every usage in usages { usage.has_schedule_for_waste() }
    invariant every usage in usages { is_own_usage(state, key, usage) }
    invariant every usage in usages { honors_notices(state, key, @day, usage) }
    invariant every usage in usages { honors_outages(state, usage) }

    known = @products.get_or_insert_by(product, () => {
      product_day(state, product, @day) else panic("a logged product is in the catalog")
    })

    cut_off_at = if known.kind == :severe_warning { warnings_cut_at } else { forecasts_cut_at }
    end = cut_off_at else (start + 24h)
    var requests =
      waste.judge(known.kind, known.changes, attempts, known.outages, known.tag_changes)
    proof verdicts_are_borne_out(state, key, product, @day, known, by_product, end, requests)
    proof outages_are_heeded(state, product, @day, known, requests)
    requests.retain(judged => start <= judged.attempt.at < end)
    if requests.is_empty() { continue }
    usage = Usage {
      product,
      next_schedule: known.next_schedule,
      scheduled_requests: known.scheduled_requests,
      notice_requests: notices.most_suggested(issued, product, @day),
      requests,
      cut_off_at,
    }

    prove is_fair_usage(state, key, usage)
    prove is_own_usage(state, key, usage)
    prove honors_notices(state, key, @day, usage)
    prove honors_outages(state, usage)
    usages.push(usage)
  }

  usages
}

// A key's attempts and, if there were too many, the first second that wasn't read in full.
data DayLog {
  by_product: Map<Text, List<Attempt>>,
  forecasts_cut_at: Moment?,
  warnings_cut_at: Moment?,
}

// The log begins before midnight, since a failure then excuses the retries just after it.
fn DayReader.read_log(self, state: State, key: Str) -> DayLog {
  spec first = @day.start_of_day() - 5m
  spec end = @day.start_of_day() + 24h
  claim if result.forecasts_cut_at is some(cut) { cut <= end and cut == to_second(cut) }
  claim if result.warnings_cut_at is some(cut) { cut <= end }

  // Nothing is made up, and no request for a forecast is lost before the cut.
  claim are_logged(state, key, first, result.by_product)
  claim every place: Place {
    if place.0 == key and first <= place.1 < (result.forecasts_cut_at else end) {
      is_read(state, place, result.by_product)
    }
  }

  start = @day.start_of_day()
  prove every place: Place {
    if place.0 == key {
      starts_after((key, first), place) == (place.1 < first)
        and starts_after((key, end), place) == (place.1 < end)
    }
  } by {
    bounds_by_time(key, first, place)
    bounds_by_time(key, end, place)
  }

  rows = state.requests.all()
    .under(key)
    .from((key, start - waste.retry_grace))
    .before((key, start + 24h))
  var by_product = Map<Text, List<Attempt>>()
  var forecasts = 0, warnings = 0, warnings_cut_at: Moment? = none
  prove every place: Place {
    identical(
      rows.plan.rows.get(place),
      if place.0 == key and first <= place.1 < end { state.requests.row(place) } else { none },
    )
  }

  for row in rows {
    invariant are_logged(state, key, first, by_product)
    invariant every place: Place {
      if place.0 == key and first <= place.1 < end and _rest.rows_left().get(place) is none {
        is_read(state, place, by_product)
      }
    }

    (_, at, product, id) = row.key()
    answer = row.value()
    attempt = Attempt { id, at: to_second(at), status: answer.status, bytes: answer.bytes }
    if at < start {
      // These don't count toward a limit. One of each status in a second says all that matters.
      if by_product.get(product) is some(earlier) and has_twin(earlier, attempt) { continue }
    } else if state.products.get(product)?.kind == some(:severe_warning) {
      if warnings == @max_warnings {
        warnings_cut_at = warnings_cut_at else attempt.at
        continue
      }

      warnings += 1
    } else {
      if forecasts == @max_requests {
        return DayLog {
          by_product,
          forecasts_cut_at: attempt.at,
          warnings_cut_at: warnings_cut_at else attempt.at,
        }
      }

      forecasts += 1
    }

    by_product.get_or_insert(product, []).push(attempt)
  }

  DayLog { by_product, forecasts_cut_at: none, warnings_cut_at }
}

// Whether one of the attempts just before this one has the same second and status.
fn has_twin(earlier: [Attempt], attempt: Attempt) -> Bool {
  claim if result {
    any twin in earlier { twin.at == attempt.at and twin.status == attempt.status }
  }

  for other in reverse earlier {
    if other.at != attempt.at { break }
    if other.status == attempt.status { return true }
  }

  false
}

// The names of the outages that reach a day for any of these products, sorted.
pub fn outage_names(state: State, day: Date, usages: [Usage]) -> List<Text> {
  if usages.is_empty() { return [] }
  state.outages_on(day, usages.map(usage => usage.product)).map(((name, _)) => name).sorted()
}

// What requests for a product are compared with on one day.
data ProductDay {
  kind: Kind,
  changes: List<Moment>,
  tag_changes: List<Moment>,  // These count for verdicts, but not for schedules.
  outages: List<Span>,
  scheduled_requests: Int,
  next_schedule: Schedule,
}

fn product_day(state: State, product: Str, day: Date) -> ProductDay? {
  claim if result is some(found) { found.agrees_with(state, product, day) }

  kind = (try state.products.get(product)).kind
  start = day.start_of_day()
  changes = changes_between(state, product, start - schedule.history, start + 24h)
  ProductDay {
    kind,
    changes,
    tag_changes: tag_changes_between(state, product, start - waste.retry_grace, start + 24h),
    outages: outages_of(state, product, day),
    scheduled_requests: schedule.most_requests(kind, changes, start),
    next_schedule: schedule.for_day(kind, changes, start + 24h),
  }
}

pub fn schedule_of(state: State, product: Str, kind: Kind, day: Date) -> Schedule {
  start = day.start_of_day()
  schedule.for_day(kind, changes_between(state, product, start - schedule.history, start), start)
}

fn outages_of(state: State, product: Str, day: Date) -> List<Span> {
  claim are_outages_of(state, product, day, result)

  state.outages_on(day, [product]).map(((_, span)) => span)
}

fn tag_changes_between(state: State, product: Str, start: Moment, end: Moment) -> List<Moment> {
  claim every at: Moment {
    result.has(at) == (start <= at < end and state.tag_changes.row((product, at)) is not none)
  }

  state.tag_changes.all().from((product, start)).before((product, end)).keys().map(((_, at)) => at)
}

// Returns when a product changed. The list begins with the publication that was current at `start`.
// Publishing the same version again isn't a change.
fn changes_between(state: State, product: Str, start: Moment, end: Moment) -> List<Moment> {
  claim every at: Moment {
    if start <= at < end and is_change(state, product, at) { result.has(to_second(at)) }
  }

  all = published(state, product, start, end)
  var changes = List<Moment>(), current: Text? = none
  for done, ((_, at), version) in all {
    invariant current == if done == 0 { none } else { some(all[done - 1].1) }
    invariant every i in 0..done {
      if is_change(state, product, all[i].0.1) { changes.has(to_second(all[i].0.1)) }
    }

    if current != some(version) { changes.push(to_second(at)) }
    current = version
  }

  changes
}

// Returns a product's publications in a span of time, after the one that was current at its start.
fn published(
  state: State,
  product: Str,
  start: Moment,
  end: Moment,
) -> List<((Text, Moment), Version)> {
  claim every ((_, at), version) in result {
    state.publications.row((product, at)) == some(version)
  }

  claim every i in 1..result.size {
    is_previous(state, product, result[i - 1].0.1, result[i].0.1)
  }

  claim every at: Moment {
    if start <= at < end and state.publications.row((product, at)) is not none {
      any i in 0..result.size { result[i].0.1 == at }
    }
  }

  earlier =
    state.publications.all().under(product).before((product, start)).reversed().limit(1).to_list()
  prove earlier.size <= 1
  prove every row in earlier { row.0.0 == product and row.0.1 < start }
  prove every at: Moment {
    if at < start and state.publications.row((product, at)) is not none {
      earlier.size == 1 and at <= earlier[0].0.1
    }
  }

  within = state.publications.all().from((product, start)).before((product, end)).to_list()
  prove every row in within { row.0.0 == product and start <= row.0.1 < end }
  prove every j in 0..within.size {
    every i in 0..j { within[i].0 < within[j].0 }
  }

  prove every j in 0..within.size {
    every i in 0..j { within[i].0.1 < within[j].0.1 }
  }

  prove every at: Moment {
    if start <= at < end and state.publications.row((product, at)) is not none {
      within.map(row => row.0).has((product, at))
    }
  }

  prove every at: Moment {
    if start <= at < end and state.publications.row((product, at)) is not none {
      any i in 0..within.size { within[i].0.1 == at }
    }
  }

  prove every i in 1..within.size {
    is_previous(state, product, within[i - 1].0.1, within[i].0.1)
  }

  prove if earlier.size == 1 and within.size > 0 {
    is_previous(state, product, earlier[0].0.1, within[0].0.1)
  }

  earlier + within
}

// Many logs keep only whole seconds. With anything finer, a request just after a change could seem
// to have come just before it.
fn to_second(at: Moment) -> Moment {
  claim 0s <= at - result < 1s
  claim if at >= Moment.epoch() { result.micros() % 1_000_000 == 0 }

  at.round_down(1s)
}

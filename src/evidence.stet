// Judges a key's requests for each product against the stored records that bear on one day.
import time { Date }
import ./changes { is_change }
import ./day_logs { DayLog, Limits, Place, are_all_read, are_logged, is_logged }
import ./findings { Finding }
import ./grading { Usage }
import ./notices
import ./product_days { ProductCache, ProductDay }
import ./records { to_second }
import ./state { State }
import ./waste { Attempt, Judged }

// Reads keys' requests on one day. While it has room, it keeps what it read of each product for the
// next key, so give it the same state each time.
pub type DayReader {
  pub readonly day: Date,
  limits: Limits = Limits {},
  products: ProductCache = ProductCache(0),
}

// `room` is in bytes.
pub fn DayReader.new(day: Date, room: Int = 0) -> DayReader {
  DayReader { day, products: ProductCache(room) }
}

pub fn DayReader.read_log(self, state: State, key: Str) -> DayLog {
  claim result.by_product.is_empty() or result.agrees_with(state, key, @day)

  day_logs.read_log(state, key, @day, @limits)
}

// Judges one of the log's products. Returns none if all of its requests were cut off.
pub fn DayReader.usage(edit self, state: State, key: Str, log: DayLog, product: Str) -> Usage? {
  proved require @agrees_with(state) and log.agrees_with(state, key, @day)
  claim @agrees_with(state) and @day == old @day
  claim if result is some(usage) { is_fair_usage(state, key, usage) }
  claim if result is some(usage) { usage.has_schedule_for_waste() }
  claim if result is some(usage) { is_own_usage(state, key, usage) }
  claim if result is some(usage) { honors_notices(state, key, @day, usage) }
  claim if result is some(usage) { honors_outages(state, usage) }

  start = @day.start_of_day()
  known = @products.read(state, product, @day)
  cut_off_at = log.cut_off_at(known.timeline.kind)
  end = cut_off_at else (start + 24h)
  attempts = log.by_product[product]
  var requests = waste.judge(known.timeline, attempts)
  proof verdicts_are_borne_out(state, key, product, @day, known, log.by_product, end, requests)
  proof outages_are_heeded(state, product, @day, known, requests)
  requests.retain(judged => start <= judged.attempt.at < end)
  if requests.is_empty() { return none }
  Usage {
    product,
    next_schedule: known.next_schedule,
    scheduled_requests: known.scheduled_requests,
    notice_requests: notices.most_suggested(log.issued, product, @day),
    requests,
    cut_off_at,
  }
}

// ## Terms for the claims
// These describe the stored rows themselves, so the claims cover finding the records as well as
// judging them.

pub spec fn DayReader.agrees_with(self, state: State) -> Bool { @products.agrees_with(state, @day) }

pub spec fn is_fair_usage(state: State, key: Str, usage: Usage) -> Bool {
  every judged in usage.requests {
    if judged.verdict.is_waste { is_borne_out(state, key, usage.product, judged) }
  }
}

// For a request to be waste, the records have to show that the key made it and already had the
// forecast. They can have no change or new ETag since then, and no failure since then or in the
// last five minutes.
spec fn is_borne_out(state: State, key: Str, product: Str, judged: Judged) -> Bool {
  held = judged.held_since else return false
  asked = judged.attempt.at
  state.products.row(product)?.kind != some(:severe_warning)
    and is_logged(state, key, product, judged.attempt)
    and (if judged.attempt.status >= 400 { held < asked } else { held <= asked })
    and was_delivered(state, key, product, held)
    and (every at: Moment {
      not (is_change(state, product, at) and held <= to_second(at) <= asked)
    })
    and (every at: Moment {
      if held <= at <= asked { state.tag_changes.row((product, at)) is none }
    })
    and every place: Place {
      if place.0 == key and place.2 == product and is_failure(state, place) {
        not (min(held, asked - 5m) <= to_second(place.1) <= asked)
      }
    }
}

pub spec fn honors_outages(state: State, usage: Usage) -> Bool {
  every judged in usage.requests { is_judged_by_outages(state, usage.product, judged) }
}

// A request for a forecast has an outage's verdict exactly when a stored one covers it. And it's
// only waste if no outage covers a moment since the key got the forecast, or in the last five
// minutes.
spec fn is_judged_by_outages(state: State, product: Str, judged: Judged) -> Bool {
  asked = judged.attempt.at
  (judged.verdict == :during_outage)
      == (state.products.row(product)?.kind != some(:severe_warning) and any name: Text {
        state.outages.row(name) is some(outage) and outage.covers(product, asked)
      })
    and if judged.verdict.is_waste {
      judged.held_since is some(held) and every name: Text {
        every at: Moment {
          if state.outages.row(name) is some(outage) and outage.covers(product, at) {
            not (min(held, asked - 5m) <= at <= asked)
          }
        }
      }
    }
}

// The key may poll and recheck as often as any of its stored notices about an earlier day said.
pub spec fn honors_notices(state: State, key: Str, day: Date, usage: Usage) -> Bool {
  every number: Int {
    if state.notices.row((key, number)) is some(notice) and notice.day < day {
      every finding in notice.findings {
        if finding.product == usage.product { times_in(finding) <= usage.notice_requests }
      }
    }
  }
}

spec fn times_in(finding: Finding) -> Int {
  match finding.recheck_at {
    some(rechecks) => finding.poll_at.size + rechecks.size
    none => finding.poll_at.size
  }
}

// The requests are in the key's own log, and only a notice of its own lets it make more.
pub spec fn is_own_usage(state: State, key: Str, usage: Usage) -> Bool {
  (every judged in usage.requests { is_logged(state, key, usage.product, judged.attempt) })
    and (usage.notice_requests == 0 or any number: Int {
      state.notices.row((key, number)) is some(notice) and any finding in notice.findings {
        finding.product == usage.product and times_in(finding) == usage.notice_requests
      }
    })
}

spec fn was_delivered(state: State, key: Str, product: Str, second: Moment) -> Bool {
  any got: Attempt {
    got.at == second and got.status is 200 | 304 and is_logged(state, key, product, got)
  }
}

spec fn is_failure(state: State, place: Place) -> Bool {
  state.requests.row(place) is some(answer) and answer.status >= 500
}

// ## Lemmas

// What `waste.judge` promises of a product's attempts is true of the stored records too.
proof fn verdicts_are_borne_out(
  state: State,
  key: Str,
  product: Str,
  day: Date,
  known: ProductDay,
  by_product: Map<Text, List<Attempt>>,
  end: Moment,
  all: [Judged],
) {
  spec first = day.start_of_day() - 5m
  spec attempts = by_product.get(product) else []

  require known.agrees_with(state, product, day)
  require are_logged(state, key, first, by_product)
  require if known.timeline.kind != :severe_warning {
    end == to_second(end)
      and end <= day.start_of_day() + 24h
      and are_all_read(state, key, day, end, by_product)
  }

  require every judged in all { waste.heeds_tag_changes(judged, known.timeline) }
  require all.size == attempts.size
  require every i in 0..all.size {
    all[i].attempt == attempts[i] and waste.is_fair(all[i], i, known.timeline, attempts)
  }

  claim every judged in all {
    is_logged(state, key, product, judged.attempt)
      and if judged.verdict.is_waste and day.start_of_day() <= judged.attempt.at < end {
        is_borne_out(state, key, product, judged)
      }
  }
}

// What `waste.judge` promises of a product's outages is true of the stored ones too.
proof fn outages_are_heeded(
  state: State,
  product: Str,
  day: Date,
  known: ProductDay,
  all: [Judged],
) {
  require known.agrees_with(state, product, day)
  require every judged in all { waste.heeds_outages(judged, known.timeline) }
  require every judged in all {
    if judged.verdict.is_waste {
      judged.held_since is some(held) and day.start_of_day() - 5m <= held
    }
  }

  claim every judged in all {
    if day.start_of_day() <= judged.attempt.at < day.start_of_day() + 24h {
      is_judged_by_outages(state, product, judged)
    }
  }
}

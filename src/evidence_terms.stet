// The terms that evidence.stet's claims use. They describe the stored rows themselves, so those
// claims cover finding the records as well as judging them. None of this runs.
part of evidence

// Where a request is stored: its key, time, product and id.
type Place = (Text, Moment, Text, Text)

// ## What a holder is promised

pub spec fn is_fair_usage(state: State, key: Str, usage: Usage) -> Bool {
  every judged in usage.requests {
    if judged.verdict.is_waste { is_borne_out(state, key, usage.product, judged) }
  }
}

// For a request to be waste, the records have to show that the key made it and already had the
// forecast. They can have no change or new ETag since then, and no failure since then or in the
// last five minutes.
spec fn is_borne_out(state: State, key: Str, product: Str, judged: Judged) -> Bool {
  held = judged.held_since else return false
  asked = judged.attempt.at
  state.products.row(product)?.kind != some(:severe_warning)
    and is_logged(state, key, product, judged.attempt)
    and (if judged.attempt.status >= 400 { held < asked } else { held <= asked })
    and was_delivered(state, key, product, held)
    and (every at: Moment {
      not (is_change(state, product, at) and held <= to_second(at) <= asked)
    })
    and (every at: Moment {
      if held <= at <= asked { state.tag_changes.row((product, at)) is none }
    })
    and every place: Place {
      if place.0 == key and place.2 == product and is_failure(state, place) {
        not (min(held, asked - 5m) <= to_second(place.1) <= asked)
      }
    }
}

pub spec fn honors_outages(state: State, usage: Usage) -> Bool {
  every judged in usage.requests { is_judged_by_outages(state, usage.product, judged) }
}

// A request for a forecast has an outage's verdict exactly when a stored one covers it. And it's
// only waste if no outage covers a moment since the key got the forecast, or in the last five
// minutes.
spec fn is_judged_by_outages(state: State, product: Str, judged: Judged) -> Bool {
  asked = judged.attempt.at
  (judged.verdict == :during_outage)
      == (state.products.row(product)?.kind != some(:severe_warning) and any name: Text {
        state.outages.row(name) is some(outage) and outage.covers(product, asked)
      })
    and if judged.verdict.is_waste {
      judged.held_since is some(held) and every name: Text {
        every at: Moment {
          if state.outages.row(name) is some(outage) and outage.covers(product, at) {
            not (min(held, asked - 5m) <= at <= asked)
          }
        }
      }
    }
}

// The key may poll and recheck as often as any of its stored notices about an earlier day said.
pub spec fn honors_notices(state: State, key: Str, day: Date, usage: Usage) -> Bool {
  every number: Int {
    if state.notices.row((key, number)) is some(notice) and notice.day < day {
      every finding in notice.findings {
        if finding.product == usage.product { times_in(finding) <= usage.notice_requests }
      }
    }
  }
}

spec fn times_in(finding: Finding) -> Int {
  match finding.recheck_at {
    some(rechecks) => finding.poll_at.size + rechecks.size
    none => finding.poll_at.size
  }
}

// The requests are in the key's own log, and only a notice of its own lets it make more.
pub spec fn is_own_usage(state: State, key: Str, usage: Usage) -> Bool {
  (every judged in usage.requests { is_logged(state, key, usage.product, judged.attempt) })
    and (usage.notice_requests == 0 or any number: Int {
      state.notices.row((key, number)) is some(notice) and any finding in notice.findings {
        finding.product == usage.product and times_in(finding) == usage.notice_requests
      }
    })
}

pub spec fn DayReader.agrees_with(self, state: State) -> Bool { @products.agrees_with(state, @day) }

// ## Requests

spec fn is_logged(state: State, key: Str, product: Str, attempt: Attempt) -> Bool {
  any at: Moment {
    to_second(at) == attempt.at
      and state.requests.row((key, at, product, attempt.id))?.status == some(attempt.status)
  }
}

spec fn are_logged(
  state: State,
  key: Str,
  first: Moment,
  by_product: Map<Text, List<Attempt>>,
) -> Bool {
  every product, attempts in by_product {
    every attempt in attempts {
      first <= attempt.at and is_logged(state, key, product, attempt)
    }
  }
}

spec fn was_delivered(state: State, key: Str, product: Str, second: Moment) -> Bool {
  any got: Attempt {
    got.at == second and got.status is 200 | 304 and is_logged(state, key, product, got)
  }
}

spec fn is_failure(state: State, place: Place) -> Bool {
  state.requests.row(place) is some(answer) and answer.status >= 500
}

// Whether the request for a forecast that's stored here, if there is one, is among its product's
// attempts.
spec fn is_read(state: State, place: Place, by_product: Map<Text, List<Attempt>>) -> Bool {
  if state.requests.row(place) is some(answer)
      and state.products.row(place.2)?.kind != some(:severe_warning) {
    by_product.get(place.2) is some(attempts) and any attempt in attempts {
      attempt.at == to_second(place.1) and attempt.status == answer.status
    }
  }
}

// Whether the failure that's stored here, if there is one, or a later one before the day, is among
// its product's attempts, if that has any.
spec fn is_stood_for(
  state: State,
  place: Place,
  day: Date,
  by_product: Map<Text, List<Attempt>>,
) -> Bool {
  if is_failure(state, place) and by_product.get(place.2) is some(attempts) {
    any attempt in attempts {
      attempt.status >= 500 and to_second(place.1) <= attempt.at < day.start_of_day()
    }
  }
}

// Whether every attempt in the first is in the second.
spec fn adds_to(before: Map<Text, List<Attempt>>, after: Map<Text, List<Attempt>>) -> Bool {
  every product, attempts in before {
    after.get(product) is some(more) and every attempt in attempts { more.has(attempt) }
  }
}

spec fn DayLog.is_cut_by(self, end: Moment) -> Bool {
  (if @forecasts_cut_at is some(cut) { cut <= end and cut == to_second(cut) })
    and if @warnings_cut_at is some(cut) { cut <= end }
}

// Whether nothing is missing that bears on the day's requests for forecasts before `end`.
spec fn are_all_read(
  state: State,
  key: Str,
  day: Date,
  end: Moment,
  by_product: Map<Text, List<Attempt>>,
) -> Bool {
  start = day.start_of_day()
  (every place: Place {
    if place.0 == key and start <= place.1 < end { is_read(state, place, by_product) }
  })
    and every place: Place {
      if place.0 == key and start - 5m <= place.1 < start {
        is_stood_for(state, place, day, by_product)
      }
    }
}

// Whether this is a key's log for a day, with just its notices.
pub spec fn DayLog.agrees_with(self, state: State, key: Str, day: Date) -> Bool {
  end = day.start_of_day() + 24h
  @is_cut_by(end)
    and are_logged(state, key, day.start_of_day() - 5m, @by_product)
    and are_all_read(state, key, day, @forecasts_cut_at else end, @by_product)
    and (every notice in @issued { state.has_notice(key, notice) })
    and every number: Int {
      if state.notices.row((key, number)) is some(stored) {
        any notice in @issued { identical(notice, stored) }
      }
    }
}

// ## Lemmas

spec fn starts_after(bound: store.Prefix<Place>, place: Place) -> Bool { bound.follows(place) }

// Among one key's requests, a walk's bound is a bound on their times.
proof fn bounds_by_time(key: Text, at: Moment, place: Place) {
  claim if place.0 == key { starts_after((key, at), place) == (place.1 < at) }
}

// What `waste.judge` promises of a product's attempts is true of the stored records too.
proof fn verdicts_are_borne_out(
  state: State,
  key: Str,
  product: Str,
  day: Date,
  known: ProductDay,
  by_product: Map<Text, List<Attempt>>,
  end: Moment,
  all: [Judged],
) {
  spec first = day.start_of_day() - 5m
  spec attempts = by_product.get(product) else []

  require known.agrees_with(state, product, day)
  require are_logged(state, key, first, by_product)
  require if known.kind != :severe_warning {
    end == to_second(end)
      and end <= day.start_of_day() + 24h
      and are_all_read(state, key, day, end, by_product)
  }

  require every judged in all { waste.heeds_tag_changes(judged, known.tag_changes) }
  require all.size == attempts.size
  require every i in 0..all.size {
    all[i].attempt == attempts[i] and waste.is_fair(all[i], i, known.kind, known.changes, attempts)
  }

  claim every judged in all {
    is_logged(state, key, product, judged.attempt)
      and if judged.verdict.is_waste and day.start_of_day() <= judged.attempt.at < end {
        is_borne_out(state, key, product, judged)
      }
  }
}

// What `waste.judge` promises of a product's outages is true of the stored ones too.
proof fn outages_are_heeded(
  state: State,
  product: Str,
  day: Date,
  known: ProductDay,
  all: [Judged],
) {
  require known.agrees_with(state, product, day)
  require every judged in all { waste.heeds_outages(judged, known.kind, known.outages) }
  require every judged in all {
    if judged.verdict.is_waste {
      judged.held_since is some(held) and day.start_of_day() - 5m <= held
    }
  }

  claim every judged in all {
    if day.start_of_day() <= judged.attempt.at < day.start_of_day() + 24h {
      is_judged_by_outages(state, product, judged)
    }
  }
}

// Which requests were waste. A request is waste only when the records show that the key already had
// the current forecast, so a tie or a gap in them goes in the key's favor.
import json { Json }
import ./catalog { Kind }
import ./downtime { Span }
import ./records { ByteCount, Status }

// One request for a product. Its time is in whole seconds.
pub data Attempt { id: Text, at: Moment, status: Status, bytes: ByteCount }

pub type Outcome = downloaded | not_modified | refused | agency_failed | inconclusive

table outcome_of(status: Status) -> Outcome {
  200       => :downloaded
  304       => :not_modified
  400..=499 => :refused
  500..=599 => :agency_failed
  else      => :inconclusive  // such as a redirect, or one range of a large file
}

pub fn Attempt.outcome(self) -> Outcome { outcome_of(@status) }

pub fn Attempt.is_delivery(self) -> Bool { @outcome() is :downloaded | :not_modified }

pub fn Attempt.is_failure(self) -> Bool { @outcome() == :agency_failed }

pub fn Attempt.found_product_closed(self) -> Bool { @status == 403 }

pub table Verdict     | is_waste: Bool {
  severe_warning      | false
  first_fetch         | false
  changed             | false
  agency_failure      | false
  retry_after_failure | false
  unjudged            | false
  repeated_download   | true
  needless_check      | true
  needless_retry      | true
  during_outage       | false
}

pub Verdict is Json

// `held_since` is the last time before this attempt that the key got or confirmed the forecast. For
// a refusal, it's in an earlier second.
pub data Judged { attempt: Attempt, verdict: Verdict, held_since: Moment? }

// What a product's requests are judged against. The lists may be in any order.
pub data Timeline {
  kind: Kind,
  changes: List<Moment>,           // when its publications say that it changed
  tag_changes: List<Moment> = [],  // when a load changed its ETag
  outages: List<Span> = [],        // when operators say that it failed
}

// Judges one key's attempts at one product.
pub fn judge(timeline: Timeline, attempts: [Attempt]) -> List<Judged> {
  require every i in 1..attempts.size { attempts[i - 1].at <= attempts[i].at }
  claim result.size == attempts.size
  claim every i in 0..result.size { result[i].attempt == attempts[i] }
  claim every i in 0..result.size { is_fair(result[i], i, timeline, attempts) }
  claim every judged in result { heeds_outages(judged, timeline) }
  claim every judged in result { heeds_tag_changes(judged, timeline) }

  // Every plain repeat is found.
  claim every i in 0..result.size {
    every got in 0..i {
      if is_repeat(attempts[i], attempts[got], timeline, attempts)
          and is_clear_of(timeline.outages, attempts[got].at, attempts[i].at)
          and has_none_between(timeline.tag_changes, attempts[got].at, attempts[i].at) {
        result[i].verdict.is_waste
      }
    }
  }

  change_times = timeline.changes.sorted()
  tag_times = timeline.tag_changes.sorted()
  failure_times =
    attempts.filter(each => each.outcome() == :agency_failed).map(each => each.at).sorted()
  prove every other in attempts {
    if other.status >= 500 { failure_times.has(other.at) }
  }

  prove every failed in failure_times {
    any other in attempts { other.status >= 500 and other.at == failed }
  }

  spans = outermost(timeline.outages)
  var all = List<Judged>(), last_delivery: Moment? = none, earlier_delivery: Moment? = none
  for done, attempt in attempts {
    invariant if last_delivery is some(held) {
      was_delivered(attempts, done, held) and done > 0 and held <= attempts[done - 1].at
    }

    invariant if earlier_delivery is some(held) {
      was_delivered(attempts, done, held) and done > 0 and held < attempts[done - 1].at
    }

    invariant every got in 0..done {
      if attempts[got].status is 200 | 304 {
        last_delivery is some(held)
          and attempts[got].at <= held
          and if attempts[got].at < held {
            earlier_delivery is some(earlier) and attempts[got].at <= earlier
          }
      }
    }

    // Attempts in one second may be listed in any order, so a refusal is judged by what the key
    // held before that second.
    if last_delivery != some(attempt.at) { earlier_delivery = last_delivery }
    held_since = if attempt.outcome() == :refused { earlier_delivery } else { last_delivery }

    verdict = verdict_for(timeline.kind, attempt, Past {
      held_since,
      last_change: latest(change_times, attempt.at),
      last_tag_change: latest(tag_times, attempt.at),
      last_failure: latest(failure_times, attempt.at),
      outage_ends: last_to_end(spans, attempt.at),
    })

    all.push(Judged { attempt, verdict, held_since })
    if attempt.is_delivery() { last_delivery = attempt.at }
  }

  all
}

// A client's workers may each retry, so a failure excuses more than the first retry that succeeds.
pub const retry_grace = 5m

// What had happened by the second of an attempt.
data Past {
  held_since: Moment?,
  last_change: Moment?,
  last_tag_change: Moment?,
  last_failure: Moment?,
  outage_ends: Moment?,  // the latest end of those that had begun, which may be still to come
}

fn verdict_for(kind: Kind, attempt: Attempt, past: Past) -> Verdict {
  if kind == :severe_warning { return :severe_warning }
  if past.outage_ends is some(ends) and attempt.at <= ends { return :during_outage }
  if_unexcused: Verdict = match attempt.outcome() {
    :agency_failed => return :agency_failure
    :inconclusive => return :unjudged
    :downloaded => :repeated_download
    :not_modified => :needless_check
    :refused => :needless_retry
  }

  // An outage that's over counts as a failure in its last second.
  if past.excuses(attempt, past.last_failure) or past.excuses(attempt, past.outage_ends) {
    return :retry_after_failure
  }

  held = past.held_since else return :first_fetch
  has_new_tag = past.last_tag_change is some(loaded) and loaded >= held

  // With no earlier publication to compare it with, a load mustn't make it count against the key,
  // as a repeat would, or a refusal of a changed forecast.
  change = past.last_change
    else return if has_new_tag and attempt.outcome() != :refused { :changed } else { :unjudged }
  if change >= held or has_new_tag { :changed } else { if_unexcused }
}

fn Past.excuses(self, attempt: Attempt, failure: Moment?) -> Bool {
  failed = failure else return false
  has_recovered = @held_since is some(got) and got > failed
  not has_recovered or attempt.at - failed <= retry_grace
}

// Returns the latest of `times` that isn't after `limit`.
fn latest(times: [Moment], limit: Moment) -> Moment? {
  proved require times.is_sorted()
  claim every each in times {
    if each <= limit { result is some(found) and each <= found }
  }

  claim if result is some(found) { found <= limit and times.has(found) }

  times.get(times.partition_point(each => each <= limit) - 1)
}

// Sorts spans, and leaves out any that's inside an earlier one, so that their ends are in order
// too.
fn outermost(spans: [Span]) -> List<Span> {
  claim are_in_order(result)
  claim every span in result { spans.has(span) }
  claim every span in spans {
    any outer in result { outer.starts <= span.starts and span.ends <= outer.ends }
  }

  sorted = spans.sorted_by(span => span.starts)
  var kept = List<Span>()
  for done, span in sorted {
    invariant every outer in kept {
      any i in 0..done { sorted[i] == outer }
    }

    invariant every i in 0..done {
      any outer in kept {
        outer.starts <= sorted[i].starts and sorted[i].ends <= outer.ends
      }
    }

    if kept.last() is some(last) and span.ends <= last.ends { continue }
    kept.push(span)
  }

  kept
}

// Returns the latest end of the spans that have begun by `limit`.
fn last_to_end(spans: [Span], limit: Moment) -> Moment? {
  proved require are_in_order(spans)
  claim every span in spans {
    if span.starts <= limit { result is some(ends) and span.ends <= ends }
  }

  claim if result is some(ends) {
    any span in spans { span.starts <= limit and span.ends == ends }
  }

  spans.get(spans.partition_point(span => span.starts <= limit) - 1)?.ends
}

// ## Terms for the claims

// What a holder is promised. For a request to be waste, it isn't for a severe weather warning, the
// key had the forecast, and since then the forecast hasn't changed and the agency hasn't failed.
// Nor has it failed in the last five minutes. A refusal may have come before a delivery with the
// same time, so it takes an earlier one.
pub spec fn is_fair(
  judged: Judged,
  position: Int,
  timeline: Timeline,
  attempts: [Attempt],
) -> Bool {
  if judged.verdict.is_waste {
    timeline.kind != :severe_warning
      and judged.held_since is some(held)
      and held <= judged.attempt.at
      and (if 400 <= judged.attempt.status <= 499 { held < judged.attempt.at })
      and was_delivered(attempts, position, held)
      and (any change in timeline.changes { change < held })
      and judged.attempt.status is 200 | 304 | 400..=499
      and (every change in timeline.changes { not (held <= change <= judged.attempt.at) })
      and (every other in attempts {
        not (other.status >= 500 and held <= other.at <= judged.attempt.at)
      })
      and (every other in attempts {
        not (other.status >= 500 and 0s <= judged.attempt.at - other.at <= 5m)
      })
  } else {
    true
  }
}

// What the agency is promised. Whether `again` asks for the published forecast that `got`
// delivered, with no change or failure to excuse it.
spec fn is_repeat(again: Attempt, got: Attempt, timeline: Timeline, attempts: [Attempt]) -> Bool {
  timeline.kind != :severe_warning
    and got.status is 200 | 304
    and (again.status is 200 | 304 or (again.status is 400..=499 and got.at < again.at))
    and (any change in timeline.changes { change < got.at })
    and (every change in timeline.changes { not (got.at <= change <= again.at) })
    and (every other in attempts {
      if other.status >= 500 and other.at <= again.at {
        other.at < got.at and again.at - other.at > 5m
      }
    })
}

// Whether one of the first `count` attempts got or confirmed the forecast at this time.
spec fn was_delivered(attempts: [Attempt], count: Int, at: Moment) -> Bool {
  any i, got in attempts {
    i < count and got.at == at and (got.status == 200 or got.status == 304)
  }
}

// Just the requests for a forecast that an outage covers have its verdict, and it's never waste to
// ask again until one that has begun is well over.
pub spec fn heeds_outages(judged: Judged, timeline: Timeline) -> Bool {
  asked = judged.attempt.at
  (judged.verdict == :during_outage)
      == (timeline.kind != :severe_warning
        and any span in timeline.outages { span.starts <= asked <= span.ends })
    and if judged.verdict.is_waste {
      judged.held_since is some(held) and is_clear_of(timeline.outages, held, asked)
    }
}

// Whether each outage that had begun when the key asked had ended before the key got the forecast,
// and over five minutes before it asked.
spec fn is_clear_of(outages: [Span], held: Moment, asked: Moment) -> Bool {
  every span in outages {
    if span.starts <= asked { span.ends < held and asked - span.ends > 5m }
  }
}

// A request is never waste if a load has changed the ETag since the key got the forecast.
pub spec fn heeds_tag_changes(judged: Judged, timeline: Timeline) -> Bool {
  if judged.verdict.is_waste {
    judged.held_since is some(held)
      and has_none_between(timeline.tag_changes, held, judged.attempt.at)
  }
}

spec fn has_none_between(times: [Moment], held: Moment, asked: Moment) -> Bool {
  every at in times { not (held <= at <= asked) }
}

spec fn are_in_order(spans: [Span]) -> Bool {
  every i in 0..spans.size {
    every j in 0..i {
      spans[j].starts <= spans[i].starts and spans[j].ends <= spans[i].ends
    }
  }
}

// ## Lemmas

// Declaring an outage, or lengthening one, makes no request waste that wasn't. Nothing calls this.
pub fn outages_add_no_waste(
  timeline: Timeline,
  attempts: [Attempt],
  after: List<Span>,
) -> ProofOnly<Bool> {
  require every i in 1..attempts.size { attempts[i - 1].at <= attempts[i].at }
  require every span in timeline.outages {
    any outer in after { outer.starts <= span.starts and span.ends <= outer.ends }
  }

  claim result

  was = judge(timeline, attempts)
  now = judge(Timeline { ..timeline, outages: after }, attempts)
  proof_only(every i in 0..now.size { not now[i].verdict.is_waste or was[i].verdict.is_waste })
}

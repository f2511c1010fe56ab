// Patterns in one key's requests for one product, which are given in the order of their times.
import json { Json }
import time { Timestamp }
import ./waste { Attempt, Judged }

// A rhythm is steady if four gaps in five are within a tenth of the median, as with a timer.
pub data Rhythm is Json { median_gap_seconds: Int, is_steady: Bool }

// Returns none if there are too few requests to have a rhythm.
pub fn rhythm(requests: [Judged]) -> Rhythm? {
  if requests.size < 3 { return none }
  var gaps =
    List.filled_by(requests.size - 1, i => requests[i + 1].attempt.at - requests[i].attempt.at)
  gaps.sort()
  median = gaps[gaps.size / 2]
  leeway = max(median / 10, 1s)  // Times are in whole seconds, so even a timer's gaps vary by one.
  near = gaps.count(gap => (gap - median).abs() <= leeway)
  Rhythm { median_gap_seconds: median.seconds(), is_steady: near * 5 >= gaps.size * 4 }
}

const min_storm_requests = 10
const max_retry_gap = 30s

// A run of errors that were each retried at once. It's reported whoever was at fault.
pub data Storm is Json {
  from: Timestamp,
  to: Timestamp,
  requests: Int,
  agency_failures: Int,
  wasted: Int,
}

pub fn storms(requests: [Judged]) -> List<Storm> {
  var found = List<Storm>(), start = 0
  for end in 1..=requests.size {
    if end < requests.size and is_quick_retry(requests[end - 1].attempt, requests[end].attempt) {
      continue
    }

    if end - start >= min_storm_requests { found.push(storm_of(requests[start..end])) }
    start = end
  }

  found
}

fn is_quick_retry(previous: Attempt, next: Attempt) -> Bool {
  previous.outcome() is :refused | :agency_failed and next.at - previous.at <= max_retry_gap
}

fn storm_of(run: [Judged]) -> Storm {
  require not run.is_empty()

  Storm {
    from: Timestamp.of(run[0].attempt.at),
    to: Timestamp.of(run[run.size - 1].attempt.at),
    requests: run.size,
    agency_failures: run.count(each => each.attempt.outcome() == :agency_failed),
    wasted: run.count(each => each.verdict.is_waste),
  }
}

fn at(seconds: Int) -> Moment { Moment.from_seconds(seconds) }

// A request is its time in seconds and its status, and an outage is its first and last seconds.
fn verdicts(
  changes: [Int],
  requests: [(Int, Int)],
  kind: Kind = :standard,
  outages: [(Int, Int)] = [],
  tag_changes: [Int] = [],
) -> List<Verdict> {
  attempts =
    requests.map(((seconds, status)) => Attempt { id: "", at: at(seconds), status, bytes: 0 })
  timeline = Timeline {
    kind,
    changes: changes.map(seconds => at(seconds)),
    tag_changes: tag_changes.map(seconds => at(seconds)),
    outages: outages.map(((first, last)) => Span { starts: at(first), ends: at(last) }),
  }

  judge(timeline, attempts).map(judged => judged.verdict)
}

test "asking again is waste until the forecast changes" {
  expect verdicts([0, 45], [(10, 200), (20, 200), (30, 304), (40, 429), (50, 200), (60, 200)]) == [
    :first_fetch,
    :repeated_download,
    :needless_check,
    :needless_retry,
    :changed,
    :repeated_download,
  ]
}

test "a forecast stays changed until the key has got it" {
  expect verdicts([0, 15], [(10, 200), (20, 429), (30, 403), (40, 200)])
    == [:first_fetch, :changed, :changed, :changed]
}

test "a download at the instant of a change may have got either forecast" {
  expect verdicts([0, 20], [(10, 200), (20, 200), (30, 200), (40, 200)])
    == [:first_fetch, :changed, :changed, :repeated_download]
}

test "a failure excuses every retry until one succeeds, however late" {
  expect verdicts([0], [(10, 200), (20, 503), (5000, 429), (9000, 200), (9001, 200)]) == [
    :first_fetch,
    :agency_failure,
    :retry_after_failure,
    :retry_after_failure,
    :repeated_download,
  ]
}

test "a failure excuses everything for five minutes" {
  expect verdicts([0], [(20, 500), (21, 200), (320, 200), (321, 200)])
    == [:agency_failure, :retry_after_failure, :retry_after_failure, :repeated_download]
}

test "a retry in the same second as its failure may be listed before it" {
  expect verdicts([0], [(10, 200), (20, 200), (20, 503)])[1] == :retry_after_failure
}

test "warnings, ranges and products with no publications are never waste" {
  expect verdicts([0], [(10, 200), (20, 200)], :severe_warning)[1] == :severe_warning
  expect verdicts([0], [(10, 200), (20, 206)])[1] == :unjudged
  expect verdicts([], [(10, 200), (20, 200)])[1] == :unjudged
}

test "an outage covers both of its ends whatever the status, but not a request for a warning" {
  status = each(200, 206, 304, 403, 404, 503)
  requests = [(10, 200), (19, 200), (20, status), (30, status)]
  expect verdicts([0], requests, outages: [(20, 30)])
    == [:first_fetch, :repeated_download, :during_outage, :during_outage]
  expect verdicts([0], requests, :severe_warning, [(20, 30)])[3] == :severe_warning
}

test "an outage inside a longer one doesn't end it" {
  expect verdicts([0], [(50, 200), (400, 200), (401, 200)], outages: [(20, 30), (10, 100)])
    == [:during_outage, :retry_after_failure, :repeated_download]
}

type Tick = Int where 0 <= it < 20
type Pick = Int where 0 <= it < 6

// The claims say when a request isn't waste. This also finds waste that goes unnoticed.
test "matches a search of the whole log" (change_ticks: List<Tick>, picks: List<(Tick, Pick)>) {
  changes = change_ticks.map(tick => tick * 100)
  requests = picks
    .map(((tick, pick)) => (tick * 100, [200, 200, 304, 206, 429, 503][pick]))
    .sorted_by(request => request.0)
  for i, verdict in verdicts(changes, requests) {
    (now, status) = requests[i]
    failures =
      requests.filter(request => request.1 == 503 and request.0 <= now).map(request => request.0)
    known = changes.filter(change => change <= now)
    has_current = requests[..i].any(((got, answer)) => {
      answer is 200 | 304
        and (status != 429 or got < now)
        and (known + failures).all(event => event < got)
    })

    is_excused =
      status is 206 | 503 or known.is_empty() or failures.any(failed => now - failed <= 300)
    expect verdict.is_waste == (has_current and not is_excused)
  }
}

// The verdicts on other requests are those that a 5xx at the end of each outage would lead to.
test "an outage is judged as the failure that it stands for" (
  change_ticks: List<Tick>,
  picks: List<(Tick, Pick)>,
  outage_ticks: List<(Tick, Pick)>,
) {
  changes = change_ticks.map(tick => tick * 100)
  requests = picks
    .map(((tick, pick)) => (tick * 100, [200, 200, 304, 206, 403, 503][pick]))
    .sorted_by(request => request.0)
  outages = outage_ticks.map(((tick, length)) => (tick * 100, (tick + length) * 100))
  with_failures = (requests + outages.map(((_, last)) => (last, 599))).sorted_by(each => each.0)

  var expected = List<Verdict>()
  for i, verdict in verdicts(changes, with_failures) {
    (now, status) = with_failures[i]
    if status == 599 { continue }
    is_covered = outages.any(((first, last)) => first <= now <= last)
    expected.push(if is_covered { :during_outage } else { verdict })
  }

  expect verdicts(changes, requests, outages: outages) == expected
}

test "a new ETag is judged as a change, unless that would count against the key" (
  change_ticks: List<Tick>,
  tag_ticks: List<Tick>,
  picks: List<(Tick, Pick)>,
) {
  (changes, tags) = (change_ticks.map(tick => tick * 100), tag_ticks.map(tick => tick * 100))
  requests = picks
    .map(((tick, pick)) => (tick * 100, [200, 200, 304, 206, 429, 503][pick]))
    .sorted_by(request => request.0)
  (without, as_changes) = (verdicts(changes, requests), verdicts(changes + tags, requests))
  for i, verdict in verdicts(changes, requests, tag_changes: tags) {
    would_count = without[i] == :unjudged and (as_changes[i].is_waste or requests[i].1 == 429)
    expect verdict == if would_count { :unjudged } else { as_changes[i] }
  }
}

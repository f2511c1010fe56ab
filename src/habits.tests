import ./waste { Timeline }

// Each run is a count of requests, the gap before each, and their status.
fn traffic(runs: [(Int, Duration, Int)]) -> List<Judged> {
  var attempts = List<Attempt>(), at = Moment.epoch()
  for (count, gap, status) in runs {
    for _ in 0..count {
      at += gap
      attempts.push(Attempt { id: "", at, status, bytes: 0 })
    }
  }

  waste.judge(Timeline { kind: :standard, changes: [Moment.epoch()] }, attempts)
}

test "a timer is steady despite jitter and a pause" {
  found = rhythm(traffic([(10, 60s, 200), (1, 3h, 200), (5, 62s, 200)]))
  expect found == some(Rhythm { median_gap_seconds: 60, is_steady: true })
}

test "scattered requests aren't steady, and two have no rhythm" {
  expect rhythm(traffic([(3, 10s, 200), (2, 5m, 200), (2, 1h, 200)]))?.is_steady == some(false)
  expect rhythm(traffic([(each(0..3), 1m, 200)])) is none
}

test "a storm takes ten requests, each soon after an error" {
  expect storms(traffic([(10, 30s, 429)])).size == 1
  expect storms(traffic([(9, 30s, 429)])).is_empty()
  expect storms(traffic([(10, 31s, 429)])).is_empty()
  expect storms(traffic([(10, 1s, 200)])).is_empty()
  expect storms([]).is_empty()
}

test "a storm against the agency's failures has no waste, and one against refusals does" {
  found = storms(traffic([(12, 1s, 503), (1, 1s, 200), (1, 1h, 429), (19, 1s, 429)]))
  expect found.map(storm => (storm.requests, storm.agency_failures, storm.wasted))
    == [(13, 12, 0), (20, 0, 20)]
}

import ./schedule { Schedule }
import ./waste { Attempt, Timeline }

// One download of a product that doesn't change, and then runs of refusals an hour apart.
pub fn usage(product: Str, runs: [Int], allowance: Int = 1) -> Usage {
  var attempts: List<Attempt> = [Attempt { id: "", at: Moment.epoch() + 1s, status: 200, bytes: 0 }]
  for hour, size in runs {
    for second in 0..size {
      at = Moment.epoch() + 1h * (hour + 1) + 1s * second
      attempts.push(Attempt { id: "", at, status: 429, bytes: 0 })
    }
  }

  Usage {
    product,
    next_schedule: Schedule { polls: [TimeOfDay.from_ms_since_midnight(0)] },
    scheduled_requests: allowance,
    notice_requests: 0,
    requests: waste.judge(Timeline { kind: :standard, changes: [Moment.epoch()] }, attempts),
  }
}

test "a finding counts every storm, and shows the five largest" {
  found = finding(usage("city", [10, 15, 11, 14, 12, 13]))
  expect found.storms == 6
  expect found.largest_storms.map(storm => storm.requests) == [15, 14, 13, 12, 11]
}

test "a finding has up to three examples, and none twice" {
  wasted = each(0..6)
  expect finding(usage("city", [wasted])).examples.size == min(wasted, 3)
}

import ./schedule { Schedule }
import ./waste { Attempt }

// One download of a product that doesn't change, and then runs of refusals an hour apart.
fn usage(product: Str, runs: [Int], allowance: Int = 1) -> Usage {
  var attempts: List<Attempt> = [Attempt { id: "", at: Moment.epoch() + 1s, status: 200, bytes: 0 }]
  for hour, size in runs {
    for second in 0..size {
      at = Moment.epoch() + 1h * (hour + 1) + 1s * second
      attempts.push(Attempt { id: "", at, status: 429, bytes: 0 })
    }
  }

  Usage {
    product,
    next_schedule: Schedule { polls: [TimeOfDay.from_ms_since_midnight(0)] },
    scheduled_requests: allowance,
    notice_requests: 0,
    requests: waste.judge(:standard, [Moment.epoch()], attempts),
  }
}

fn behind_a_drop(usages: [Usage]) -> List<Finding> {
  var worst = Worst()
  for each in usages { worst.add(each) }
  worst.findings
}

test "a drop names the ten products that passed their allowance by most" {
  usages = List.filled_by(12, i => usage("{i}", [30], allowance: 12 - i))
  expect behind_a_drop(usages).map(each => each.product) == List.filled_by(10, i => "{11 - i}")
}

test "a drop doesn't name a product that kept within its allowance" {
  usages = [usage("within", [99], allowance: 99), usage("over", [2]), usage("once", [])]
  expect behind_a_drop(usages).map(each => each.product) == ["over"]
}

test "a drop doesn't name a product that kept within its polls and rechecks" {
  usages = [Usage { ..usage("within", [9]), notice_requests: 9 }, usage("over", [2])]
  expect behind_a_drop(usages).map(each => each.product) == ["over"]
}

test "a finding counts every storm, and shows the five largest" {
  found = finding(usage("city", [10, 15, 11, 14, 12, 13]))
  expect found.storms == 6
  expect found.largest_storms.map(storm => storm.requests) == [15, 14, 13, 12, 11]
}

test "a finding has up to three examples, and none twice" {
  wasted = each(0..6)
  expect finding(usage("city", [wasted])).examples.size == min(wasted, 3)
}

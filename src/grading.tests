import ./catalog { Kind }
import ./waste { Attempt, Timeline }

// Requests a minute apart for a product that doesn't change, and whose schedule has four polls.
fn usage(count: Int, status: Int, kind: Kind = :standard) -> Usage {
  attempts = List.filled_by(count, i => Attempt {
    id: "",
    at: Moment.epoch() + 1m * (i + 1),
    status,
    bytes: 0,
  })

  Usage {
    product: "city",
    next_schedule: Schedule {},
    scheduled_requests: 4,
    notice_requests: 0,
    requests: waste.judge(Timeline { kind, changes: [Moment.epoch()] }, attempts),
  }
}

fn grade(usages: [Usage]) -> Grade {
  var excess = Excess()
  for each in usages { excess.add(each) }
  excess.grade()
}

test "a day may have its first fetch, its allowance and 50 more" {
  status = each(200, 304)
  expect grade([usage(55, status)]) == :clean
  expect grade([usage(56, status)]) == :wasteful
}

test "products share the tolerance, but not their allowances" {
  expect grade([usage(30, 200), usage(31, 200)]) == :wasteful
  expect grade([usage(56, 200), usage(1, 200)]) == :wasteful
  expect grade(List.filled_by(500, _ => usage(4, 200))) == :clean
}

// The same, but each of the four polls has two rechecks.
fn with_rechecks(count: Int, status: Int) -> Usage {
  Usage { ..usage(count, status), scheduled_requests: 12 }
}

test "a product costs only what passes its polls and rechecks" {
  expect grade(List.filled(500, with_rechecks(13, 304)) + [usage(55, 200)]) == :clean
  expect grade([with_rechecks(14, 304), usage(54, 200)]) == :clean
  expect grade([with_rechecks(14, 304), usage(55, 200)]) == :wasteful
  expect grade(List.filled(500, with_rechecks(12, 403))) == :clean
  expect grade(List.filled(50, with_rechecks(13, 403))) == :clean
  expect grade(List.filled(51, with_rechecks(13, 403))) == :noisy
}

// An outage or a late record can excuse any request, whether or not it was past the allowance.
test "excusing one more request never makes a grade worse" {
  status = each(304, 403)
  var day = List.filled(10, with_rechecks(20, status)), before = grade(day)
  for position in 0..20 {
    for product in 0..day.size {
      day[product].requests[position].verdict = :during_outage
      expect Int(grade(day)) <= Int(before)
      before = grade(day)
    }
  }

  expect before == :clean
}

test "knocking on a closed product is noisy" {
  expect grade([usage(54, 403)]) == :clean
  expect grade([usage(each(55, 1000), 403)]) == :noisy
}

test "silence, the agency's failures and any amount of polling for warnings are clean" {
  expect grade([]) == :clean
  expect grade([usage(1000, 503)]) == :clean
  expect grade([usage(1000, each(200, 403, 429), :severe_warning)]) == :clean
}

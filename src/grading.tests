import time { TimeOfDay }
import ./catalog { Kind }
import ./waste { Attempt }

// Requests a minute apart for a product that doesn't change, and whose schedule has four polls.
fn usage(count: Int, status: Int, kind: Kind = :standard) -> Usage {
  attempts = List.filled_by(count, i => Attempt {
    id: "",
    at: Moment.epoch() + 1m * (i + 1),
    status,
    bytes: 0,
  })

  Usage {
    product: "city",
    schedule: Schedule {
      polls: List.filled_by(4, i => TimeOfDay.from_ms_since_midnight((6h * i).ms())),
    },
    next_schedule: Schedule {},
    notice_polls: 0,
    requests: waste.judge(kind, [Moment.epoch()], attempts),
  }
}

test "a day may have its first fetch, its allowance and 50 more" {
  status = each(200, 304)
  expect grade([usage(55, status)]) == :clean
  expect grade([usage(56, status)]) == :wasteful
}

test "products share the tolerance, but not their allowances" {
  expect grade([usage(30, 200), usage(31, 200)]) == :wasteful
  expect grade([usage(56, 200), usage(1, 200)]) == :wasteful
  expect grade(List.filled_by(500, _ => usage(4, 200))) == :clean
}

test "knocking on a closed product is noisy" {
  expect grade([usage(54, 403)]) == :clean
  expect grade([usage(each(55, 1000), 403)]) == :noisy
}

test "silence, an outage and any amount of polling for warnings are clean" {
  expect grade([]) == :clean
  expect grade([usage(1000, 503)]) == :clean
  expect grade([usage(1000, each(200, 403, 429), :severe_warning)]) == :clean
}

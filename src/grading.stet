// Grades one key's day.
import ./schedule { Schedule }
import ./standing { Grade }
import ./waste { Judged }

// How many requests a day may have beyond its products' allowances, as for debugging or a restart.
const tolerance = 50

// A key's requests for a product on one day, and its schedules for that day and the next.
pub data Usage {
  product: Text,
  schedule: Schedule,
  next_schedule: Schedule,
  notice_polls: Int,     // the most that the key's notices about earlier days suggested
  notice_requests: Int,  // the same, for polls and rechecks together
  requests: List<Judged>,
  cut_off_at: Moment? = none,  // where judging stopped, on a day with too many requests
}

// A key that follows a schedule finds nothing new when the agency is late or publishes less. So it
// may waste as many requests as the day's schedule has polls, or as a notice told it to make.
pub fn Usage.allowance(self) -> Int { max(@schedule.polls.size, @notice_polls) }

pub spec fn Usage.has_schedule_for_waste(self) -> Bool {
  every judged in @requests {
    if judged.verdict.is_waste { not @next_schedule.polls.is_empty() }
  }
}

pub fn Usage.wasted(self) -> Int { @requests.count(judged => judged.verdict.is_waste) }

pub fn Usage.excess_waste(self) -> Int { @excess(@wasted()) }

fn Usage.excess_noise(self) -> Int { @excess(@requests.count(judged => is_noise(judged))) }

// Rechecks don't raise the allowance. But a key that was told to make them must be safe in doing
// so, and so nothing counts against it while it keeps within its polls and rechecks together.
fn Usage.excess(self, count: Int) -> Int {
  suggested = max(@schedule.polls.size + @schedule.rechecks.size, @notice_requests)
  if count <= suggested { 0 } else { max(count - @allowance(), 0) }
}

// A refused request for a forecast that the key lacks isn't waste. But if it didn't count here, a
// suspended key would earn its access back without changing anything. A failure excuses other
// refusals until the key gets the forecast, but it will never get a closed one. In an outage,
// even a 403 may be the agency's mistake.
fn is_noise(judged: Judged) -> Bool {
  if judged.verdict is :severe_warning | :during_outage { return false }
  judged.verdict.is_waste
    or judged.attempt.found_product_closed()
    or (judged.verdict is :first_fetch | :changed and judged.attempt.outcome() == :refused)
}

pub fn grade(usages: [Usage]) -> Grade {
  // Polling no more often than suggested is clean, whatever the agency published or answered.
  claim if every usage in usages {
    usage.requests.size <= usage.schedule.polls.size + usage.schedule.rechecks.size
      or usage.requests.size <= usage.notice_polls
      or usage.requests.size <= usage.notice_requests
  } {
    result == :clean
  }

  // So is making up to 50 more requests than the schedules have, however they're spread.
  claim if usages.sum(usage => {
    max(usage.requests.size - usage.schedule.polls.size - usage.schedule.rechecks.size, 0)
  }) <= 50 {
    result == :clean
  }

  // Only waste makes a day wasteful, and it takes more than 50 requests.
  claim if result == :wasteful {
    usages.sum(usage => usage.requests.count(judged => judged.verdict.is_waste)) > 50
  }

  // Waste that passes the allowances by more than 50 in all is always wasteful, and less never is.
  // That leaves out the products whose rechecks could explain it.
  claim (result == :wasteful) == (usages.sum(usage => beyond_polls(usage, waste_in(usage))) > 50)

  claim if result == :wasteful {
    any usage in usages { usage.excess_waste() > 0 }
  }

  // Refused requests for what the key lacks are all that can keep another day from being clean.
  claim (result == :clean)
    == (usages.sum(usage => beyond_polls(usage, waste_in(usage) + other_refusals_in(usage))) <= 50)

  // Nothing but a declared outage makes a clean day of hammering a closed product.
  claim if result == :clean {
    usages.sum(usage => beyond_polls(usage, closed_in(usage))) <= 50
  }

  if usages.sum(usage => usage.excess_waste()) > tolerance { return :wasteful }
  if usages.sum(usage => usage.excess_noise()) > tolerance { :noisy } else { :clean }
}

// The claims count for themselves, so that they don't share a slip with the code above.
spec fn beyond_polls(usage: Usage, count: Int) -> Int {
  if count - usage.schedule.rechecks.size <= usage.schedule.polls.size { return 0 }
  if count <= usage.notice_requests { return 0 }
  max(min(count - usage.schedule.polls.size, count - usage.notice_polls), 0)
}

spec fn waste_in(usage: Usage) -> Int {
  usage.requests.count(judged => {
    judged.verdict is :repeated_download | :needless_check | :needless_retry
  })
}

spec fn other_refusals_in(usage: Usage) -> Int {
  usage.requests.count(judged => {
    match judged.verdict {
      :first_fetch | :changed => 400 <= judged.attempt.status <= 499
      :retry_after_failure | :agency_failure | :unjudged => judged.attempt.status == 403
      else => false
    }
  })
}

spec fn closed_in(usage: Usage) -> Int {
  usage.requests.count(judged => {
    judged.attempt.status == 403 and judged.verdict is not :severe_warning | :during_outage
  })
}

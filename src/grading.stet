// Grades one key's day.
import ./schedule { Schedule }
import ./standing { Grade }
import ./waste { Judged }

// How many requests a day may have beyond its products' allowances, as for debugging or a restart.
const tolerance = 50

// A key's requests for a product on one day, and its schedule for the next.
pub data Usage {
  product: Text,
  next_schedule: Schedule,
  scheduled_requests: Size,  // the most polls and rechecks that it may have been given for the day
  notice_requests: Int,      // the most that its notices about earlier days suggested
  requests: List<Judged>,
  cut_off_at: Moment? = none,  // where judging stopped, on a day with too many requests
}

// A key that follows a schedule finds nothing new when the agency is late or publishes less. So it
// may waste as many requests as a schedule or a notice told it to make.
pub fn Usage.allowance(self) -> Int { max(@scheduled_requests, @notice_requests) }

pub fn Usage.wasted(self) -> Int { @requests.count(judged => judged.verdict.is_waste) }

pub fn Usage.excess_waste(self) -> Int { @excess(@wasted()) }

fn Usage.excess_noise(self) -> Int { @excess(@requests.count(judged => is_noise(judged))) }

fn Usage.excess(self, count: Int) -> Int { max(count - @allowance(), 0) }

// A refused request for a forecast that the key lacks isn't waste. But if it didn't count here, a
// suspended key would earn its access back without changing anything. A failure excuses other
// refusals until the key gets the forecast, but it will never get a closed one. In an outage,
// even a 403 may be the agency's mistake.
fn is_noise(judged: Judged) -> Bool {
  if judged.verdict is :severe_warning | :during_outage { return false }
  judged.verdict.is_waste
    or judged.attempt.found_product_closed()
    or (judged.verdict is :first_fetch | :changed and judged.attempt.outcome() == :refused)
}

// How far a day's products have passed their allowances, in all. Only the claims see `usages`,
// which are the products that have been added.
pub type Excess { pub readonly waste: Int, noise: Int, pub readonly usages: ProofOnly<List<Usage>> }
  claim @waste == waste_beyond_allowances(@usages)
  claim @noise == noise_beyond_allowances(@usages)

pub fn Excess.new() -> Excess { Excess { waste: 0, noise: 0, usages: proof_only([]) } }

pub fn Excess.add(edit self, usage: Usage) {
  claim identical(@usages, old @usages + [usage])

  @waste += usage.excess_waste()
  @noise += usage.excess_noise()
  @usages = proof_only(@usages + [usage])
}

pub fn Excess.grade(self) -> Grade {
  claim is_grade_of(result, @usages)

  // Polling no more often than suggested is clean, whatever the agency published or answered. So is
  // making up to 50 more requests, however they're spread.
  claim if @usages.sum(usage => {
    max(usage.requests.size - max(usage.scheduled_requests, usage.notice_requests), 0)
  }) <= 50 {
    result == :clean
  }

  // Nothing but a declared outage makes a clean day of hammering a closed product.
  claim if result == :clean {
    @usages.sum(usage => beyond_allowance(usage, closed_in(usage))) <= 50
  }

  if @waste > tolerance { :wasteful } else if @noise > tolerance { :noisy } else { :clean }
}

// ## Terms for the claims
// These count for themselves, so that they don't share a slip with the code above.

// Waste that passes the allowances by more than 50 in all is always wasteful, and less never is.
// Refused requests for what the key lacks are all that can keep another day from being clean.
pub spec fn is_grade_of(grade: Grade, usages: [Usage]) -> Bool {
  (grade == :wasteful) == (waste_beyond_allowances(usages) > 50)
    and (grade == :clean) == (noise_beyond_allowances(usages) <= 50)
}

spec fn waste_beyond_allowances(usages: [Usage]) -> Int {
  usages.sum(usage => beyond_allowance(usage, waste_in(usage)))
}

spec fn noise_beyond_allowances(usages: [Usage]) -> Int {
  usages.sum(usage => beyond_allowance(usage, waste_in(usage) + other_refusals_in(usage)))
}

spec fn beyond_allowance(usage: Usage, count: Int) -> Int {
  max(min(count - usage.scheduled_requests, count - usage.notice_requests), 0)
}

spec fn waste_in(usage: Usage) -> Int {
  usage.requests.count(judged => {
    judged.verdict is :repeated_download | :needless_check | :needless_retry
  })
}

spec fn other_refusals_in(usage: Usage) -> Int {
  usage.requests.count(judged => {
    match judged.verdict {
      :first_fetch | :changed => 400 <= judged.attempt.status <= 499
      :retry_after_failure | :agency_failure | :unjudged => judged.attempt.status == 403
      else => false
    }
  })
}

spec fn closed_in(usage: Usage) -> Int {
  usage.requests.count(judged => {
    judged.attempt.status == 403 and judged.verdict is not :severe_warning | :during_outage
  })
}

pub spec fn Usage.has_schedule_for_waste(self) -> Bool {
  every judged in @requests {
    if judged.verdict.is_waste { not @next_schedule.polls.is_empty() }
  }
}

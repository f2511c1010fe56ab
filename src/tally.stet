// Adds up a key's day, for a report or for a review.
import time { Date }
import ./evidence { DayReader }
import ./findings { Finding, finding, worst_first }
import ./grading { Excess, Usage }
import ./standing { Grade }
import ./state { State }

const findings_per_notice = 10

// A report has a finding for every product. A review keeps only what a notice may need, which is
// the worst of the products whose waste counted against the day, and how many others did.
pub type Purpose = report | review

pub type Tally {
  pub readonly purpose: Purpose,
  pub readonly excess: Excess,
  pub readonly findings: List<Finding> = [],
  pub readonly left_out: Int = 0,
  // The names of those that reach the day for its products. A review needs them only for a key
  // that has a drop to withdraw.
  pub readonly outages: List<Text> = [],
}
  // So a drop can always be explained.
  claim if @purpose == :review {
    (if @excess.waste > 0 { not @findings.is_empty() })
      and every each in @findings { not each.examples.is_empty() and not each.poll_at.is_empty() }
  }

  claim if @purpose == :review {
    @findings.size <= 10 and (@left_out == 0 or @findings.size == 10)
  }

pub fn Tally.grade(self) -> Grade {
  claim grading.is_grade_of(result, @excess.usages)

  @excess.grade()
}

// A key may have fetched the whole catalog, so this holds one product's usage at a time.
pub fn add_up(edit reader: DayReader, state: State, key: Str, purpose: Purpose) -> Tally {
  proved require reader.agrees_with(state)
  claim reader.agrees_with(state) and reader.day == old reader.day
  claim result.purpose == purpose and result.is_of(state, key, reader.day)
  claim if purpose == :report {
    identical(result.findings, worst_first(result.excess.usages.map(usage => finding(usage))))
  }

  names_outages = purpose == :report or state.standing_of(key).level() != :good
  log = reader.read_log(state, key)
  var tally = Tally { purpose, excess: Excess() }, products = List<Text>()
  for product, _ in log.by_product {
    invariant if purpose == :report {
      identical(tally.findings, tally.excess.usages.map(usage => finding(usage)))
    }

    tally.add(reader.usage(state, key, log, product) else continue)
    if names_outages { products.push(product) }
  }

  if purpose == :report { tally.findings = worst_first(tally.findings) }
  tally.outages = state.outage_names(reader.day, products)
  tally
}

fn Tally.add(edit self, usage: Usage) {
  proved require usage.has_schedule_for_waste()
  claim @purpose == old @purpose and identical(@excess.usages, old @excess.usages + [usage])
  claim if @purpose == :report { identical(@findings, old @findings + [finding(usage)]) }

  // In a review, a product that passed its allowance is either named or counted, and no other is.
  claim if @purpose == :review {
    @findings.size + @left_out - (old @findings.size + old @left_out)
      == if usage.wasted() > usage.allowance() { 1 } else { 0 }
  }

  @excess.add(usage)
  if @purpose == :review and usage.excess_waste() == 0 { return }
  @findings.push(finding(usage))
  if @purpose == :report { return }

  @findings = worst_first(@findings)
  if @findings.size > findings_per_notice {
    @findings.truncate(findings_per_notice)
    @left_out += 1
  }
}

// ## Terms for the claims

// Whether all that was added up is true to the key's stored records and notices, and the outages.
pub spec fn Tally.is_of(self, state: State, key: Str, day: Date) -> Bool {
  every usage in @excess.usages {
    evidence.is_fair_usage(state, key, usage)
      and evidence.is_own_usage(state, key, usage)
      and evidence.honors_notices(state, key, day, usage)
      and evidence.honors_outages(state, usage)
  }
}

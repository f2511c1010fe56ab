// What a holder is told about a day's requests for a product.
import json { Json }
import time { TimeOfDay, Timestamp }
import ./grading { Usage }
import ./habits { Rhythm, Storm }
import ./waste { Judged, Verdict }

const storms_shown = 5
const findings_per_notice = 10

pub data Finding is Json {
  product: Text,
  requests: Int,
  cut_off_at: Timestamp?,
  wasted: Int,
  wasted_bytes: Int,
  allowance: Int,
  verdicts: Map<Text, Int>,
  rhythm: Rhythm?,
  storms: Int,
  largest_storms: List<Storm>,
  examples: List<Example>,
  poll_at: List<TimeOfDay>,             // the schedule for the next day
  recheck_at: List<TimeOfDay>? = none,  // none in a notice from before there were rechecks
}

pub fn Finding.polls_and_rechecks(self) -> Int { @poll_at.size + (@recheck_at?.size else 0) }

pub data Example is Json { id: Text, at: Timestamp, status: Int, verdict: Verdict, why: Text }

// The products whose waste passed their allowance by most come first.
pub fn worst_first(usages: [Usage]) -> List<Finding> {
  var all = usages.map(usage => finding(usage))
  all.sort_by(each => rank(each))
  all
}

fn rank(found: Finding) -> (Bool, Int) { (found.wasted == 0, found.allowance - found.wasted) }

// The worst of the products whose waste counted against a day, for a drop's notice, and how many
// others did.
pub type Worst { pub readonly findings: List<Finding>, pub readonly left_out: Int }
  claim every each in @findings { not each.examples.is_empty() and not each.poll_at.is_empty() }
  claim @findings.size <= 10 and (@left_out == 0 or @findings.size == 10)

pub fn Worst.new() -> Worst { Worst { findings: [], left_out: 0 } }

pub fn Worst.add(edit self, usage: Usage) {
  proved require usage.has_schedule_for_waste()

  // A product that passed its allowance is either named or counted, and no other is.
  claim @findings.size + @left_out - (old @findings.size + old @left_out)
    == if usage.wasted() > usage.allowance() { 1 } else { 0 }

  if usage.excess_waste() == 0 { return }
  @findings.push(finding(usage))
  @findings.sort_by(each => rank(each))
  if @findings.size > findings_per_notice {
    @findings.truncate(findings_per_notice)
    @left_out += 1
  }
}

fn finding(usage: Usage) -> Finding {
  claim result.wasted == usage.wasted() and result.allowance == usage.allowance()
  claim result.examples.is_empty() == (result.wasted == 0)
  claim result.poll_at == usage.next_schedule.polls
  claim result.recheck_at == some(usage.next_schedule.rechecks)

  var verdicts = Map<Text, Int>()
  for judged in usage.requests { verdicts.increment(judged.verdict.name) }

  wasted = usage.requests.filter(judged => judged.verdict.is_waste)
  var storms = habits.storms(usage.requests)
  storms.sort_by(storm => -storm.requests)
  Finding {
    product: usage.product,
    requests: usage.requests.size,
    cut_off_at: usage.cut_off_at.map(at => Timestamp.of(at)),
    wasted: wasted.size,
    wasted_bytes: wasted.sum(judged => judged.attempt.bytes),
    allowance: usage.allowance(),
    verdicts,
    rhythm: habits.rhythm(usage.requests),
    storms: storms.size,
    largest_storms: storms.first_items(storms_shown),
    examples: examples(wasted),
    poll_at: usage.next_schedule.polls,
    recheck_at: usage.next_schedule.rechecks,
  }
}

// The first, the middle and the last show whether it was one burst or went on all day.
fn examples(wasted: [Judged]) -> List<Example> {
  claim result.is_empty() == wasted.is_empty()

  if wasted.is_empty() { return [] }
  var positions: List<Int> = [0, wasted.size / 2, wasted.size - 1]
  positions.dedup()
  positions.map(position => example(wasted[position]))
}

fn example(judged: Judged) -> Example {
  held = judged.held_since else panic("a request is waste only if the key had the forecast")
  Example {
    id: judged.attempt.id,
    at: Timestamp.of(judged.attempt.at),
    status: judged.attempt.status,
    verdict: judged.verdict,
    why: "The key already had this forecast at {Timestamp.of(held)}, and it hadn't changed since.",
  }
}

// What a holder is told about a day's requests for a product.
import json { Json }
import time { TimeOfDay, Timestamp }
import ./grading { Usage }
import ./habits { Rhythm, Storm }
import ./waste { Judged, Verdict }

const storms_shown = 5

pub data Finding is Json {
  product: Text,
  requests: Int,
  cut_off_at: Timestamp?,
  wasted: Int,
  wasted_bytes: Int,
  allowance: Int,
  verdicts: Map<Text, Int>,
  rhythm: Rhythm?,
  storms: Int,
  largest_storms: List<Storm>,
  examples: List<Example>,
  poll_at: List<TimeOfDay>,             // the schedule for the next day
  recheck_at: List<TimeOfDay>? = none,  // none in a notice from before there were rechecks
}

pub fn Finding.polls_and_rechecks(self) -> Int { @poll_at.size + (@recheck_at?.size else 0) }

pub data Example is Json { id: Text, at: Timestamp, status: Int, verdict: Verdict, why: Text }

// The products whose waste passed their allowance by most come first, and ties keep their order.
pub fn worst_first(take all: List<Finding>) -> List<Finding> {
  all.sort_by(each => (each.wasted == 0, each.allowance - each.wasted))
  all
}

pub fn finding(usage: Usage) -> Finding {
  claim result.wasted == usage.wasted() and result.allowance == usage.allowance()
  claim result.examples.is_empty() == (result.wasted == 0)
  claim result.poll_at == usage.next_schedule.polls
  claim result.recheck_at == some(usage.next_schedule.rechecks)

  var verdicts = Map<Text, Int>()
  for judged in usage.requests { verdicts.increment(judged.verdict.name) }

  wasted = positions_of_waste(usage.requests)
  var storms = habits.storms(usage.requests)
  storms.sort_by(storm => -storm.requests)
  Finding {
    product: usage.product,
    requests: usage.requests.size,
    cut_off_at: usage.cut_off_at.map(at => Timestamp.of(at)),
    wasted: wasted.size,
    wasted_bytes: wasted.sum(position => usage.requests[position].attempt.bytes),
    allowance: usage.allowance(),
    verdicts,
    rhythm: habits.rhythm(usage.requests),
    storms: storms.size,
    largest_storms: storms.first_items(storms_shown),
    examples: examples(usage.requests, wasted),
    poll_at: usage.next_schedule.polls,
    recheck_at: usage.next_schedule.rechecks,
  }
}

// A day may have a million requests, so these aren't copied.
fn positions_of_waste(requests: [Judged]) -> List<Int> {
  claim result.size == requests.count(judged => judged.verdict.is_waste)

  var positions = List<Int>()
  for position, judged in requests {
    if judged.verdict.is_waste { positions.push(position) }
  }

  positions
}

// The first, the middle and the last show whether it was one burst or went on all day.
fn examples(requests: [Judged], wasted: [Int]) -> List<Example> {
  claim result.is_empty() == wasted.is_empty()

  if wasted.is_empty() { return [] }
  var picks: List<Int> = [0, wasted.size / 2, wasted.size - 1]
  picks.dedup()
  picks.map(pick => example(requests[wasted[pick]]))
}

fn example(judged: Judged) -> Example {
  held = judged.held_since else panic("a request is waste only if the key had the forecast")
  Example {
    id: judged.attempt.id,
    at: Timestamp.of(judged.attempt.at),
    status: judged.attempt.status,
    verdict: judged.verdict,
    why: "The key already had this forecast at {Timestamp.of(held)}, and it hadn't changed since.",
  }
}

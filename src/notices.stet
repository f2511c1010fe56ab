// What a holder is told at each step. A notice is saved as it was issued.
import json { Json }
import time { Date, Timestamp }
import ./findings { Finding }
import ./standing { Level, Standing, Step, StepTaken }

pub data Notice is Json {
  issued_at: Timestamp,
  day: Date,  // whose review led to the step
  step: Step,
  level: Level,
  message: Text,
  findings: List<Finding>,  // the products behind a drop
  clean_days: List<Date>,   // the days that a restoration spent, newest first
}

pub fn Notice.has_examples_and_schedules(self) -> Bool {
  not @findings.is_empty()
    and @findings.all(finding => not finding.examples.is_empty() and not finding.poll_at.is_empty())
}

// Whether it names the one step between two standings, the day behind that and the new level.
pub fn Notice.tells_step(self, from: Standing, to: Standing) -> Bool {
  @level == to.level() and match @step {
    :dropped => to.strikes == from.strikes + [@day]
    :withdrawn if from.strikes.has(@day) => is_lifted(@day, from, to)
    :withdrawn => from.drop_before(@day) is some(drop) and is_lifted(drop, from, to)
    :restored => @clean_days.last() is some(oldest)
      and from.drop_before(oldest) is some(drop)
      and is_lifted(drop, from, to)
  }
}

// Whether two standings differ by just this drop, which is in force in the first.
fn is_lifted(drop: Date, from: Standing, to: Standing) -> Bool {
  from.strikes.find(drop) is some(at)
    and to.strikes == from.strikes[..at] + from.strikes[at + 1..]
    and to.notice_ends == from.notice_ends
}

pub fn Notice.spends(self, day: Date) -> Bool { @step == :restored and @clean_days.has(day) }

pub fn spent_days(issued: [Notice]) -> Set<Date> {
  claim every day: Date {
    result.has(day) == any notice in issued { notice.spends(day) }
  }

  Set.of(issued.filter(notice => notice.step == :restored).flat_map(notice => notice.clean_days))
}

// The steps that a day's reviews have led to.
pub fn steps_for(issued: [Notice], day: Date) -> List<Step> {
  claim every step: Step {
    result.has(step) == any notice in issued { notice.step == step and notice.day == day }
  }

  issued.filter(notice => notice.day == day).map(notice => notice.step)
}

// Returns the most requests that any of a key's notices about a day before `day` suggested for a
// product, or 0 if none did. A holder sets their timer once, so nothing later takes that back.
pub fn most_suggested(issued: [Notice], product: Str, day: Date) -> Int {
  claim every notice in issued {
    every finding in notice.findings {
      if notice.day < day and finding.product == product { finding.polls_and_rechecks() <= result }
    }
  }

  claim result == 0 or any notice in issued {
    notice.day < day and any finding in notice.findings {
      finding.product == product and finding.polls_and_rechecks() == result
    }
  }

  var most = 0
  for notice in issued {
    if notice.day >= day { continue }
    for finding in notice.findings {
      if finding.product == product { most = max(most, finding.polls_and_rechecks()) }
    }
  }

  most
}

pub fn message(
  taken: StepTaken,
  day: Date,
  new_level: Level,
  outages: [Text],
  left_out: Int,
) -> Text {
  access = access_at(new_level)
  match taken.step {
    :dropped => "This key wasted too many requests on {day}. {access} Poll at the suggested times:"
      + " every {standing.clean_days_per_step} clean days in a row earn a step back."
      + " If a poll finds nothing new, try again at the recheck times."
      + products_left_out(left_out, day)
    :restored => "This key had {standing.clean_days_per_step} clean days in a row. {access}"
    :withdrawn if taken.drop == day => "{graded_again(day, outages)} {access}"
    :withdrawn =>
      "{graded_again(day, outages)} That step was already earned back, so the clean days"
        + " now count against the earlier drop, for {taken.drop}. {access}"
  }
}

fn products_left_out(count: Int, day: Date) -> Text {
  if count == 0 { return "" }
  " Products left out of this notice: {count}. The report for {day} has them all."
}

fn graded_again(day: Date, outages: [Text]) -> Text {
  verdict = "{day} was graded again and wasn't wasteful."
  if outages.is_empty() { verdict } else { "{verdict} Outages that day: {outages.join(", ")}." }
}

table access_at(level: Level) -> Str {
  :good      => "It's in good standing."
  :warned    => "It's warned, and may fetch every product."
  :confined  => "It's confined to essential products and severe weather warnings."
  :suspended => "It's suspended, and may fetch only severe weather warnings."
}

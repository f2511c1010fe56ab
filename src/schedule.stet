// Fits a daily polling schedule to the times when a product really changed.
import time { TimeOfDay }
import ./catalog { Kind }

// A day's schedule is fitted to the changes in this time before it.
pub const history = 24h * 14

const max_wait_minutes = 30
const minutes_per_day = 1440
const recheck_delays = [15m, 60m]

// Times of day, in UTC and in order. A recheck is for a holder whose poll, and any recheck since,
// found nothing new.
pub data Schedule { polls: List<TimeOfDay> = [], rechecks: List<TimeOfDay> = [] }

// Returns the schedule for the day that begins at `start`. Severe weather warnings have none, since
// past ones say nothing of when the next will come.
pub fn for_day(kind: Kind, changes: [Moment], start: Moment) -> Schedule {
  claim result.polls.is_empty() == (kind == :severe_warning)

  if kind == :severe_warning { return Schedule {} }
  recent = changes.filter(at => start - history <= at < start)
  polls = fit(recent)
  Schedule { polls, rechecks: if recent.is_empty() { [] } else { rechecks_after(polls) } }
}

// Takes the polls in order. A recheck has to come before the next poll, which after the day's last
// is its first, a day later.
fn rechecks_after(polls: [TimeOfDay]) -> List<TimeOfDay> {
  require not polls.is_empty()

  first_tomorrow = since_midnight(polls[0]) + 24h
  var times = List<TimeOfDay>()
  for i, poll in polls {
    next = if i + 1 < polls.size { since_midnight(polls[i + 1]) } else { first_tomorrow }
    for delay in recheck_delays {
      if since_midnight(poll) + delay < next { times.push(poll.plus(delay)) }
    }
  }

  times.sort()
  times
}

fn since_midnight(at: TimeOfDay) -> Duration { Duration.from_ms(at.ms_since_midnight()) }

// Returns the times of day to poll at, in UTC and in order. Changes at about the same time on
// different days share one poll, which follows the latest of them. A product that hasn't changed
// gets one poll a day.
fn fit(changes: [Moment]) -> List<TimeOfDay> {
  claim not result.is_empty()

  if changes.is_empty() { return [time_at(0)] }

  // Days are counted from the end of the longest lull, so that midnight splits no group.
  due_minutes = changes.map(change => change.seconds().floor_div(60) + 1)
  origin = end_of_longest_lull(due_minutes)
  var dues = due_minutes.map(due => {
    ((due - origin).floor_mod(minutes_per_day), (due - origin).floor_div(minutes_per_day))
  })

  dues.sort()
  dues.dedup()
  var times = group_ends(dues).map(minute => time_at(origin + minute))
  times.sort()
  times.dedup()
  times
}

// Takes (minute, day) pairs in order, and returns the last minute of each group. A group has at
// most one change from each day, so a product that changes every few minutes gets a poll for each.
fn group_ends(dues: [(Int, Int)]) -> List<Int> {
  claim result.is_empty() == dues.is_empty()

  var ends = List<Int>(), group_start = 0, group_days = Set<Int>()
  for (minute, day) in dues {
    if ends.is_empty() or minute - group_start >= max_wait_minutes or group_days.has(day) {
      ends.push(minute)
      group_start = minute
      group_days = Set()
    }

    ends[ends.size - 1] = minute
    group_days.add(day)
  }

  ends
}

fn end_of_longest_lull(due_minutes: [Int]) -> Int {
  require not due_minutes.is_empty()

  minutes = due_minutes.map(due => due.floor_mod(minutes_per_day)).sorted()
  var previous = minutes[minutes.size - 1] - minutes_per_day, longest = 0, end = 0
  for minute in minutes {
    if minute - previous > longest {
      longest = minute - previous
      end = minute
    }

    previous = minute
  }

  end
}

// This wraps around midnight.
fn time_at(minute: Int) -> TimeOfDay { TimeOfDay.from_ms_since_midnight(minute * 60_000) }

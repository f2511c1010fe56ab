// Fits a daily polling schedule to the times when a product really changed.
import time { TimeOfDay }
import ./catalog { Kind }

// A day's schedule is fitted to the changes in this time before it.
pub const history = 24h * 14

const max_wait_minutes = 30
const minutes_per_day = 1440
const first_recheck = 15m
const second_recheck = 60m

// Times of day, in UTC and in order. A recheck is for a holder whose poll, and any recheck since,
// found nothing new.
pub data Schedule { polls: List<TimeOfDay> = [], rechecks: List<TimeOfDay> = [] }

// Returns the schedule for the day that begins at `start`. Severe weather warnings have none, since
// past ones say nothing of when the next will come.
pub fn for_day(kind: Kind, changes: [Moment], start: Moment) -> Schedule {
  claim result.polls.is_empty() == (kind == :severe_warning)

  // A recheck never falls on a poll, and each list is in order, with no time twice.
  claim every at in result.rechecks { not result.polls.has(at) }
  claim is_rising(result.polls) and is_rising(result.rechecks)

  spec has_changed = any at in changes { start - 24h * 14 <= at < start }
  claim if kind == :severe_warning or not has_changed {
    result.rechecks.is_empty()
  } else {
    every at: TimeOfDay { result.rechecks.has(at) == is_recheck(result.polls, at) }
  }

  if kind == :severe_warning { return Schedule {} }
  recent = changes.filter(at => start - history <= at < start)
  polls = fit(recent)
  Schedule { polls, rechecks: if recent.is_empty() { [] } else { rechecks_after(polls) } }
}

// The most polls and rechecks that a holder may have been given for the day that begins at `start`.
// They can read that schedule before the last day's changes are loaded, or the last two days'.
pub fn most_requests(kind: Kind, changes: [Moment], start: Moment) -> Size {
  var most = 0
  for days_missing in 0..=2 {
    given = for_day(kind, changes.filter(at => at < start - 24h * days_missing), start)
    most = max(most, given.polls.size + given.rechecks.size)
  }

  most
}

// A recheck has to come before the next poll.
fn rechecks_after(polls: [TimeOfDay]) -> List<TimeOfDay> {
  proved require is_rising(polls)
  claim is_rising(result)
  claim every at: TimeOfDay { result.has(at) == is_recheck(polls, at) }

  var times = List<TimeOfDay>()
  for i, poll in polls {
    invariant every at: TimeOfDay {
      times.has(at) == any done in 0..i { is_recheck_of(polls, polls[done], at) }
    }

    gap = gap_after(polls, i)
    if first_recheck < gap { times.push(poll.plus(first_recheck)) }
    if second_recheck < gap { times.push(poll.plus(second_recheck)) }
  }

  times.sort()
  times.dedup()
  times
}

// The time from a poll to the next, which after the day's last is its first, a day later.
fn gap_after(polls: [TimeOfDay], i: Int) -> Duration {
  proved require is_rising(polls) and 0 <= i < polls.size
  claim every at: TimeOfDay {
    (ms_from(polls[i], at) < result.ms()) == is_latest(polls, polls[i], at)
  }

  if i + 1 < polls.size {
    return since_midnight(polls[i + 1]) - since_midnight(polls[i])
  }

  since_midnight(polls[0]) + 24h - since_midnight(polls[i])
}

fn since_midnight(at: TimeOfDay) -> Duration { Duration.from_ms(at.ms_since_midnight()) }

// Returns the times of day to poll at, in UTC and in order. Changes at about the same time on
// different days share one poll, which follows the latest of them. A product that hasn't changed
// gets one poll a day.
fn fit(changes: [Moment]) -> List<TimeOfDay> {
  claim not result.is_empty() and is_rising(result)

  if changes.is_empty() { return [time_at(0)] }

  // Days are counted from the end of the longest lull, so that midnight splits no group.
  due_minutes = changes.map(change => change.seconds().floor_div(60) + 1)
  origin = end_of_longest_lull(due_minutes)
  var dues = due_minutes.map(due => {
    ((due - origin).floor_mod(minutes_per_day), (due - origin).floor_div(minutes_per_day))
  })

  dues.sort()
  dues.dedup()
  var times = group_ends(dues).map(minute => time_at(origin + minute))
  times.sort()
  times.dedup()
  times
}

// Takes (minute, day) pairs in order, and returns the last minute of each group. A group has at
// most one change from each day, so a product that changes every few minutes gets a poll for each.
fn group_ends(dues: [(Int, Int)]) -> List<Int> {
  claim result.is_empty() == dues.is_empty()

  var ends = List<Int>(), group_start = 0, group_days = Set<Int>()
  for (minute, day) in dues {
    if ends.is_empty() or minute - group_start >= max_wait_minutes or group_days.has(day) {
      ends.push(minute)
      group_start = minute
      group_days = Set()
    }

    ends[ends.size - 1] = minute
    group_days.add(day)
  }

  ends
}

fn end_of_longest_lull(due_minutes: [Int]) -> Int {
  require not due_minutes.is_empty()

  minutes = due_minutes.map(due => due.floor_mod(minutes_per_day)).sorted()
  var previous = minutes[minutes.size - 1] - minutes_per_day, longest = 0, end = 0
  for minute in minutes {
    if minute - previous > longest {
      longest = minute - previous
      end = minute
    }

    previous = minute
  }

  end
}

// This wraps around midnight.
fn time_at(minute: Int) -> TimeOfDay { TimeOfDay.from_ms_since_midnight(minute * 60_000) }

// ## Terms for the claims

spec fn is_rising(times: [TimeOfDay]) -> Bool {
  every j in 0..times.size {
    every i in 0..j { times[i] < times[j] }
  }
}

// Whether a time is 15 or 60 minutes after the latest poll, going round the clock.
spec fn is_recheck(polls: [TimeOfDay], at: TimeOfDay) -> Bool {
  any poll in polls { is_recheck_of(polls, poll, at) }
}

spec fn is_recheck_of(polls: [TimeOfDay], poll: TimeOfDay, at: TimeOfDay) -> Bool {
  (ms_from(poll, at) == 15 * 60_000 or ms_from(poll, at) == 60 * 60_000)
    and is_latest(polls, poll, at)
}

spec fn is_latest(polls: [TimeOfDay], poll: TimeOfDay, at: TimeOfDay) -> Bool {
  every other in polls { ms_from(other, at) >= ms_from(poll, at) }
}

spec fn ms_from(earlier: TimeOfDay, later: TimeOfDay) -> Int {
  gap = later.ms_since_midnight() - earlier.ms_since_midnight()
  if gap < 0 { gap + 86_400_000 } else { gap }
}

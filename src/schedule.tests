fn fitted(changes: [Duration]) -> Text {
  fit(changes.map(since => Moment.epoch() + since))
    .map(poll => "{poll.hour.zero_pad(2)}:{poll.minute.zero_pad(2)}")
    .join(" ")
}

test "a run that's sometimes late gets one poll, after its latest time" {
  expect fitted([6h, 18h, 30h + 12m, 42h + 3m, 54h + 5m, 66h]) == "06:13 18:04"
}

test "a run on either side of midnight gets one poll" {
  expect fitted([24h - 5m, 48h + 4m, 72h - 1m]) == "00:05"
}

test "a product that changes every five minutes gets a poll for each change" {
  expect fit(List.filled_by(288 * 14, i => Moment.epoch() + 5m * i + 17s * (i % 7))).size == 288
}

expect fitted([]) == "00:00"

test "each change is fetched within half an hour, and each poll follows a change" (
  minutes: List<i16>,
  second: u8,
) {
  changes = minutes.map(minute => Moment.from_seconds(Int(minute) * 60 + second))
  polls = fit(changes)
  expect polls.is_sorted() and not polls.is_empty()
  for change in changes { expect polls.any(poll => 0s < wait_for(poll, change) <= 30m) }
  if changes.is_empty() { return }
  for poll in polls {
    expect changes.any(change => 0s < wait_for(poll, change) <= 1m)
  }
}

fn wait_for(poll: TimeOfDay, change: Moment) -> Duration {
  Duration.from_ms((poll.ms_since_midnight() - change.ms()).floor_mod(86_400_000))
}

// Minutes from one change to the next, on both sides of each recheck.
const gaps: List<Int> = [0, 1, 14, 15, 16, 45, 59, 60, 61, 600, 1380, 1425]
type Gap = Int where 0 <= it < 12

test "a recheck is any minute that's 15 or 60 after the latest poll" (
  first: u16,
  picks: List<Gap>,
) {
  var changes: List<Moment> = [Moment.epoch() + 1m * (first % 1440)]
  for pick in picks.first_items(12) { changes.push(changes[changes.size - 1] + 1m * gaps[pick]) }
  found = for_day(:standard, changes, Moment.epoch() + 24h * 14)
  expect found.polls == fit(changes)

  // This walks the clock twice, so that the second day begins with the first one's last poll.
  var expected = List<TimeOfDay>(), since_poll = 0
  for minute in 0..2 * 1440 {
    now = TimeOfDay.from_ms_since_midnight(minute * 60_000)
    since_poll = if found.polls.has(now) { 0 } else { since_poll + 1 }
    if minute >= 1440 and since_poll is 15 | 60 { expected.push(now) }
  }

  expect found.rechecks == expected
}

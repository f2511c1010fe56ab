fn fitted(changes: [Duration]) -> Text {
  fit(changes.map(since => Moment.epoch() + since))
    .map(poll => "{poll.hour.zero_pad(2)}:{poll.minute.zero_pad(2)}")
    .join(" ")
}

test "a run that's sometimes late gets one poll, after its latest time" {
  expect fitted([6h, 18h, 30h + 12m, 42h + 3m, 54h + 5m, 66h]) == "06:13 18:04"
}

test "a run on either side of midnight gets one poll" {
  expect fitted([24h - 5m, 48h + 4m, 72h - 1m]) == "00:05"
}

test "a product that changes every five minutes gets a poll for each change" {
  expect fit(List.filled_by(288 * 14, i => Moment.epoch() + 5m * i + 17s * (i % 7))).size == 288
}

expect fitted([]) == "00:00"

test "each change is fetched within half an hour, and each poll follows a change" (
  minutes: List<i16>,
  second: u8,
) {
  changes = minutes.map(minute => Moment.from_seconds(Int(minute) * 60 + second))
  polls = fit(changes)
  expect polls.is_sorted() and not polls.is_empty()
  for change in changes { expect polls.any(poll => 0s < wait_for(poll, change) <= 30m) }
  if changes.is_empty() { return }
  for poll in polls {
    expect changes.any(change => 0s < wait_for(poll, change) <= 1m)
  }
}

fn wait_for(poll: TimeOfDay, change: Moment) -> Duration {
  Duration.from_ms((poll.ms_since_midnight() - change.ms()).floor_mod(86_400_000))
}

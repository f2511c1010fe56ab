// How a key gets back, by clean days and by corrected grades.
import json
import time { Date }
import server/scenarios
import ../plain_key { PlainKey, PlainNotice }
import ./helpers {
  days_in, excuse, listed_days, live_from, live_through, log, march, move_clock_to, narrowed,
  open_products, polls, review, set_up, steps_on, with_server,
}

with scenarios

// Excuses a wasteful day, and returns the steps that its next review takes.
fn correct(day: Moment) -> List<Text> {
  excuse(day)
  steps_on(day)
}

test "a corrected day that's the fifth clean one both withdraws its drop and earns a step" {
  with_server(() => {
    ann = set_up()
    for date in [1, 10] { _ = live_through(march(date), requests: 53) }
    for date in 11..=14 { _ = live_through(march(date), requests: 1) }
    excuse(march(10))
    reply = review(march(10))
    expect ann.get("/keys/ann").text_at("level") == "good"
    expect [0, 1].map(i => reply.text_at("steps.{i}.step")) == ["withdrawn", "restored"]
    expect reply.int_at("keys") == 1
  })
}

test "a correction that completes five clean days earns a step, whatever came after them" {
  with_server(() => {
    _ = set_up()
    live_from(march(1), "wccwccw")
    expect narrowed() == ("warned", 5)
    expect correct(march(4)) == ["restored good"]
    expect listed_days() == [6, 5, 4, 3, 2].map(march)
  })
}

test "clean days earn back an earlier drop, and leave a later one in force" {
  with_server(() => {
    ann = set_up()
    live_from(march(1), "wccwcc---w")
    expect narrowed() == ("confined", 5)
    notice_ends = ann.get("/keys/ann").text_at("notice_ends")
    expect correct(march(4)) == ["restored warned"]
    expect narrowed() == ("warned", 5)
    expect ann.get("/keys/ann").text_at("notice_ends") == notice_ends
    expect correct(march(1)) == []
    expect correct(march(10)) == ["withdrawn good"]
  })
}

test "a correction that makes nine clean days spends the oldest five, and keeps the rest" {
  with_server(() => {
    _ = set_up()
    live_from(march(1), "w--------wccccwcccc")
    expect narrowed() == ("confined", 1)
    expect correct(march(15)) == ["restored warned"]
    expect narrowed() == ("warned", 1)
    expect listed_days() == [15, 14, 13, 12, 11].map(march)
    expect live_through(march(20), requests: 0).text_at("steps.0.level") == "good"
    expect listed_days() == [20, 19, 18, 17, 16].map(march)
  })
}

test "spent days neither count nor break a run" {
  with_server(() => {
    _ = set_up()
    live_from(march(1), "w--------w--------wccwccccccc")
    expect narrowed() == ("confined", 3)
    expect listed_days() == [27, 26, 25, 24, 23].map(march)
    expect correct(march(22)) == ["restored warned"]
    expect listed_days() == [29, 28, 22, 21, 20].map(march)
    expect narrowed() == ("warned", 5)
  })
}

test "a disproved drop that was earned back lifts the earlier one, once" {
  with_server(() => {
    ann = set_up()
    live_from(march(1), "w--------wccccc")
    expect narrowed() == ("warned", 5)
    expect correct(march(10)) == ["withdrawn good"]
    newest = ann.get("/keys/ann/notices")
    expect newest.text_at("notices.0.day") == "2027-03-10"
    expect newest.text_at("notices.0.message")
      .contains("now count against the earlier drop, for 2027-03-01")
    expect steps_on(march(10)) == []
  })
}

test "a day earns one withdrawal, however often its grade changes" {
  with_server(() => {
    _ = set_up()
    live_from(march(1), "w--------w--------wccccc")
    expect narrowed() == ("confined", 5)
    expect correct(march(19)) == ["withdrawn warned"]
    expect narrowed() == ("warned", 4)

    noon = march(19) + 12h
    log(polls("ann", "city", noon, 5))
    expect steps_on(march(19)) == []
    expect narrowed() == ("warned", 5)

    log(polls("ann", "city", noon + 30s, 1, status: 503))
    expect steps_on(march(19)) == []
    expect narrowed() == ("warned", 4)

    // Its drop was lifted in place of the 19th's, so it counts as earned back.
    expect correct(march(10)) == ["withdrawn good"]
  })
}

test "a disproved drop that was earned back doesn't lift a later one" {
  with_server(() => {
    ann = set_up()
    live_from(march(1), "wccccc---w")
    before = ann.get("/keys/ann/notices").body
    expect correct(march(1)) == []
    expect ann.get("/keys/ann/notices").body == before
    expect narrowed() == ("warned", 5)
  })
}

// ## Whole histories

// `excused` loads failures that explain the waste of the latest wasteful day, and reviews it again.
// `first_excused` does that for the oldest.
type Event =
  | wasteful_day
  | noisy_day
  | clean_day
  | four_clean_days
  | unreviewed_week
  | excused
  | first_excused

type Events = List<Event> where it.size <= 10

// A review leaves no step for a repeat of it to take.
fn review_twice(day: Moment) {
  _ = review(day)
  expect review(day).json_at("steps") == "[]"
}

test "a key's standing, notices and feed agree with a plain model" (events: Events) {
  set_time_limit(120s)
  expect_plain_history(events)
}

// Drawn histories seldom correct the drop of a key that has had others.
test "a drop is corrected as in the model, at any level and between any clean days" {
  set_time_limit(120s)
  (earlier_drops, (before, after)) =
    (each(0..3), each((0, 3), (0, 4), (0, 5), (2, 2), (4, 0), (4, 4), (4, 9)))
  var events = List<Event>()
  for _ in 0..earlier_drops { events += [:wasteful_day, :unreviewed_week] }
  events += List.filled(before, Event.clean_day) + [:wasteful_day]
  events += List.filled(after, Event.clean_day) + [:excused, :noisy_day]
  expect_plain_history(events)
}

// The model numbers its days.
fn number_of(day: Moment) -> Int { time.date(day).day_number() }

fn expect_plain_history(events: [Event]) {
  with_server(() => {
    ann = set_up()
    var model = PlainKey {}, today = march(1)
    for event in events {
      days: List<(Text, Int, Int)> = match event {
        :wasteful_day => [("wasteful", 53, 200)]
        :noisy_day => [("noisy", 53, 403)]
        :clean_day => [("clean", 52, 200)]
        :four_clean_days => List.filled(4, ("clean", 0, 200))
        :unreviewed_week | :excused | :first_excused => []
      }

      if event == :unreviewed_week { today += 24h * 8 }
      for (grade, count, status) in days {
        day = today
        today += 24h
        move_clock_to(today + 10h)
        log(polls("ann", "city", day, count, status: status))
        review_twice(day)
        model.review(number_of(day), grade, number_of(today))
      }

      corrected = match event {
        :excused => model.wasteful_days().max()
        :first_excused => model.wasteful_days().min()
        else => none
      }

      if corrected is some(number) {
        day = Date.from_day_number(number).start_of_day()
        excuse(day)
        review_twice(day)
        model.review(number, "clean", number_of(today))
      }

      expect ann.get("/keys/ann").text_at("level") == model.level()
      if not model.drops.is_empty() { expect narrowed().1 == model.clean_days_needed() }
      expect open_products(ann)
        == ["alerts", "city", "radar"].first_items(min(4 - model.drops.size, 3)).join(" ")
    }

    reply = ann.get("/keys/ann/notices")
    told = List.filled_by(reply.int_at("notices.size"), i => {
      expect reply.text_at("notices.{i}.message").contains(reply.text_at("notices.{i}.level"))
      PlainNotice {
        day: json.decode<Date>(reply.json_at("notices.{i}.day")).day_number(),
        step: reply.text_at("notices.{i}.step"),
        level: reply.text_at("notices.{i}.level"),
        clean_days: days_in(reply, "notices.{i}.clean_days").map(number_of),
      }
    })

    expect told == model.notices
  })
}

// How much waste a key is allowed, so that it can do as it was told.
import time
import server/scenarios { TestClient }
import ./helpers {
  add_product, add_towns, change, december, graded, january, log, march, move_clock_to, offsets_in,
  operator, polls, polls_at, register, report_on, review, schedule_on, spaced, steps_on, waste_in,
  with_server,
}

with scenarios

// ## Following a day's schedule

// Every poll and recheck in a product's schedule for a day, in order.
fn read_schedule(holder: TestClient, product: Str, day: Moment) -> List<Moment> {
  reply = holder.get("/products/{product}/schedule?day={time.date(day)}")
  ["poll_at", "recheck_at"]
    .flat_map(field => offsets_in(reply, field))
    .map(since => day + since)
    .sorted()
}

// Ann gets a 200 for each product at the first of these times, and a 304 at the rest.
fn follow(products: [Text], times: [Moment]) {
  log(products.flat_map(product => {
    polls_at("ann", product, times[..1]) + polls_at("ann", product, times[1..], status: 304)
  }))
}

test "a key is safe in following a schedule that the day before's publications then shortened" {
  with_server(() => {
    (towns, ann) = (add_towns(10), register("ann"))
    move_clock_to(march(2) + 10h)
    change(towns, List.filled_by(24, hour => march(1) + 1h * hour + 1m * (hour % 2)))
    times = read_schedule(ann, towns[0], march(3))
    expect times.size == 60

    move_clock_to(march(6) + 10h)
    change(towns, spaced(march(2) + 1m, 24, 1h))
    expect read_schedule(ann, towns[0], march(3)).size == 48
    for later in 0..3 { follow(towns, times.map(at => at + 24h * later)) }
    expect steps_on(march(3)) == []
    expect report_on("ann", march(3)).text_at("grade") == "clean"
    for (date, allowance) in [(3, 60), (4, 60), (5, 48)] {
      expect waste_in(report_on("ann", march(date))) == List.filled(10, (59, allowance))
    }
  })
}

test "a key that follows ten schedules still has 50 requests to spare" {
  (status, count, more, grade) = each(
    (200, 14, 0, "clean"),
    (200, 18, 0, "clean"),
    (200, 18, 1, "wasteful"),
    (403, 17, 0, "clean"),
    (403, 17, 1, "noisy"),
  )

  with_server(() => {
    towns = add_towns(10)
    _ = register("bob")
    move_clock_to(march(3) + 10h)
    change(towns, spaced(march(1), 4, 6h))
    log(towns.flat_map(town => polls("bob", town, march(2), count, status: status)))
    wasted = if status == 200 { count - 1 } else { 0 }
    expect waste_in(report_on("bob", march(2))) == List.filled(10, (wasted, 12))

    log(polls("bob", towns[0], march(2) + 12h, more, status: status))
    expect report_on("bob", march(2)).text_at("grade") == grade
    expect steps_on(march(2)).is_empty() == (grade != "wasteful")
  })
}

// Minutes past an hour of the morning, which are near enough to share a poll or to part one.
const minutes_past: List<Int> = [0, 1, 14, 29, 45]
type MinutePick = Int where 0 <= it < 5
type MorningHour = Int where 0 <= it < 3
type Morning = List<(MorningHour, MinutePick)> where it.size <= 4
type Mornings = List<Morning> where it.size <= 4

// Each day's publications are loaded the next morning. Ann may read a day's schedule on that day or
// the one before, and on either side of that morning's load.
test "whenever a key read its schedule, it may follow it and make 50 more requests" (
  mornings: Mornings,
) {
  with_server(() => {
    (towns, ann) = (add_towns(2), register("ann"))
    change(towns, [january(30)])
    last = 2 + mornings.size
    var longest = List<Moment>()
    for date in 2..=last {
      move_clock_to(march(date) + 10h)
      for has_loaded in [false, true] {
        if has_loaded and date > 2 {
          change(
            towns,
            mornings[date - 3].map(
              ((hour, pick)) => march(date - 1) + 1h * hour + 1m * minutes_past[pick]
            ),
          )
        }

        if date < last - 1 { continue }
        times = read_schedule(ann, towns[0], march(last))
        if times.size > longest.size { longest = times }
      }
    }

    // She had the forecasts before midnight, so every one of these is waste.
    move_clock_to(march(last + 1) + 10h)
    follow(towns, [march(last) - 1m] + longest)
    log(polls("ann", towns[0], march(last) + 12h + 30s, 50))
    expect report_on("ann", march(last)).text_at("grade") == "clean"
  })
}

// "sea" changes every 20 minutes on January 1, and never again. Returns how many requests it takes
// to follow the schedule for January 2 on a day when no poll or recheck finds anything.
fn set_up_stalled_sea() -> Int {
  add_product("sea")
  change(["sea"], spaced(january(1), 72, 20m))
  _ = register("ann")
  found = schedule_on("sea", january(2))
  found.int_at("poll_at.size") + found.int_at("recheck_at.size")
}

test "a key that makes every recheck in the day's schedule is clean" {
  status = each(200, 304, 403)
  with_server(() => {
    expect set_up_stalled_sea() == 144
    log(polls("ann", "sea", january(2), 144, status: status))
    expect report_on("ann", january(2)).text_at("grade") == "clean"
    expect review(january(2)).int_at("steps.size") == 0
  })
}

// ## Following a notice

test "a key that makes every recheck in its notice is restored, though nothing is published" {
  with_server(() => {
    suggested = set_up_stalled_sea()
    log(polls("ann", "sea", january(1), 1440))
    expect review(january(1)).text_at("steps.0.level") == "warned"

    // By now the day's own schedule is one poll, and no recheck.
    for date in 20..25 {
      log(polls("ann", "sea", january(date), suggested))
      expect graded("ann", january(date)) == ("clean", 143, 144)
      expect review(january(date)).int_at("wasteful") == 0
    }

    expect operator().get("/keys/ann").text_at("level") == "good"
    _ = register("bo")
    log(polls("bo", "sea", january(20), suggested))
    expect graded("bo", january(20)) == ("wasteful", 143, 1)
  })
}

// "sea" changes four times a day, but every ten minutes on December 22. Ann is warned for January
// 1, while that storm still shapes the schedule. Returns the notice's times, since midnight.
fn warn_after_a_storm() -> List<Duration> {
  add_product("sea")
  change(["sea"], spaced(december(13), 26 * 4, 6h))
  change(["sea"], spaced(december(22), 144, 10m))
  ann = register("ann")
  log(polls("ann", "sea", january(1), 1440))
  expect review(january(1)).text_at("steps.0.level") == "warned"
  offsets_in(ann.get("/keys/ann/notices"), "notices.0.findings.0.poll_at")
}

test "a key that obeys its notice is restored, and keeps that allowance" {
  (requests, grade) = each((195, "clean"), (196, "wasteful"))
  with_server(() => {
    suggested = warn_after_a_storm()
    expect suggested.size == 141
    expect operator().get("/keys/ann/notices").int_at("notices.0.findings.0.recheck_at.size") == 3
    for date in 2..=6 {
      log(polls_at("ann", "sea", suggested.map(since => january(date) + since)))
      expect review(january(date)).int_at("wasteful") == 0
      expect report_on("ann", january(date)).text_at("grade") == "clean"
    }

    expect operator().get("/keys/ann").text_at("level") == "good"
    expect report_on("ann", january(5)).int_at("findings.0.allowance") == 144
    expect graded("ann", january(6)) == ("clean", 137, 144)
    expect report_on("ann", january(6)).int_at("findings.0.poll_at.size") == 4

    log(polls("ann", "sea", january(7) + 1m, requests))
    expect graded("ann", january(7)) == (grade, requests - 1, 144)
  })
}

test "a notice does nothing for another key" {
  with_server(() => {
    suggested = warn_after_a_storm()
    _ = register("bo")
    log(polls_at("bo", "sea", suggested.map(since => january(6) + since)))
    expect graded("bo", january(6)) == ("wasteful", 137, 12)
    expect review(january(6)).json_at("steps") == `[{"key":"bo","step":"dropped","level":"warned"}]`
  })
}

test "a notice doesn't excuse the day that it's about" {
  with_server(() => {
    add_product("bay")
    change(["bay"], spaced(january(1), 144, 10m))
    cy = register("cy")
    log(polls("cy", "bay", january(1) + 1m, 60, gap: 1s))
    expect review(january(1)).text_at("steps.0.level") == "warned"
    expect cy.get("/keys/cy/notices").int_at("notices.0.findings.0.poll_at.size") == 144
    expect review(january(1)).int_at("steps.size") == 0
    expect graded("cy", january(1)) == ("wasteful", 59, 1)
  })
}

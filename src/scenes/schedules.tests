// When a holder is told to poll and to recheck.
import server/scenarios { TestClient }
import ./helpers {
  Published, add_products, change, february, log, march, move_clock_to, polls, publish, register,
  report_on, restart, schedule_on, set_up, spaced, steps_on, times_in, verdicts_on, with_server,
}

with scenarios

test "a schedule follows the last two weeks' real changes" {
  with_server(() => {
    add_products()
    ann = register("ann")
    publish([
      Published { product: "city", at: february(14) + 3h, version: "too-old" },
      Published { product: "city", at: february(15) + 9h, version: "too-old" },
      Published { product: "city", at: february(27) + 6h + 10m, version: "a" },
      Published { product: "city", at: february(27) + 12h, version: "a" },
      Published { product: "city", at: february(28) + 6h, version: "b" },
      Published { product: "radar", at: february(28) + 20h, version: "c" },
    ])

    expect ann.get("/products/city/schedule").json_at("poll_at") == `["06:11:00"]`
    expect ann.get("/products/city/schedule?day=2027-02-20").json_at("poll_at") == `["03:01:00"]`
    expect ann.get("/products/alerts/schedule").text_at("error") == "always_open"
    expect ann.get("/products/tides/schedule").status() == 404
  })
}

test "there's no schedule for a day after tomorrow, and the other refusals come first" {
  with_server(() => {
    ann = set_up()
    move_clock_to(march(3) - 1s)
    expect schedule_on("city", march(3)).status() == 200
    for refused in [
      schedule_on("city", march(4)),
      ann.get("/products/city/schedule?day=9999-12-31"),
    ] {
      expect refused.status() == 409
      expect refused.text_at("error") == "too_far_ahead"
    }

    move_clock_to(march(3))
    expect schedule_on("city", march(4)).status() == 200
    expect ann.get("/products/tides/schedule?day=2027-03-20").status() == 404
    expect ann.get("/products/alerts/schedule?day=2027-03-20").text_at("error") == "always_open"
  })
}

// ## Rechecks

// Adds the products, of which only "city" has been published, and returns Ann on March 3.
fn set_up_city(changes: [Moment]) -> TestClient {
  add_products()
  move_clock_to(march(3) + 10h)
  change(["city"], changes)
  register("ann")
}

test "each poll has a recheck after 15 minutes, and another after 60" {
  with_server(() => {
    _ = set_up_city([march(1) + 6h, march(1) + 18h])
    expect schedule_on("city", march(2)).body
      == `{"product":"city","day":"2027-03-02","poll_at":["06:01:00","18:01:00"],`
        + `"recheck_at":["06:16:00","07:01:00","18:16:00","19:01:00"]}`
  })
}

test "a recheck comes strictly before the next poll" {
  with_server(() => {
    _ = set_up_city([6h, 6h + 15m, 6h + 31m, 7h + 31m, 8h + 32m].map(at => march(1) + at))
    expect times_in(schedule_on("city", march(2)))
      == ("06:01 06:16 06:32 07:32 08:33", "06:31 06:47 07:47 08:32 08:48 09:33")
  })
}

test "a recheck wraps around midnight, but doesn't pass the first poll" {
  with_server(() => {
    _ = set_up_city([march(1) + 23h + 49m])
    expect times_in(schedule_on("city", march(2))) == ("23:50", "00:05 00:50")
    change(["city"], [march(1) + 19m])
    expect times_in(schedule_on("city", march(2))) == ("00:20 23:50", "00:05 00:35 01:20")
  })
}

test "a poll at midnight has rechecks, unless the product hasn't changed in 14 days" {
  with_server(() => {
    _ = set_up_city([march(1) + 23h + 59m])
    move_clock_to(march(15) + 10h)
    expect times_in(schedule_on("city", march(15))) == ("00:00", "00:15 01:00")
    expect times_in(schedule_on("city", march(16))) == ("00:00", "")
  })
}

test "a product that changes every five minutes has no room for rechecks" {
  with_server(() => {
    _ = set_up_city(spaced(march(1), 288, 5m))
    expect schedule_on("city", march(2)).int_at("poll_at.size") == 288
    expect schedule_on("city", march(2)).json_at("recheck_at") == "[]"
  })
}

test "a severe weather warning has no rechecks" {
  with_server(() => {
    ann = set_up_city([])
    publish([Published { product: "alerts", at: march(1) + 6h, version: "a" }])
    log(polls("ann", "alerts", march(2) + 7h, 1))
    expect times_in(report_on("ann", march(2)), "findings.0.") == ("", "")
    expect ann.get("/products/alerts/schedule").status() == 409
  })
}

test "a report and a drop's notice have the next day's rechecks, and the notice keeps them" {
  with_server(() => {
    ann = set_up_city([march(1) + 6h, march(2) + 6h + 40m])
    log(polls("ann", "city", march(2) + 12h, 120))
    expect steps_on(march(2)) == ["dropped warned"]
    suggested = ("06:01 06:41", "06:16 06:56 07:41")
    expect times_in(report_on("ann", march(2)), "findings.0.") == suggested
    sent = ann.get("/keys/ann/notices")
    expect times_in(sent, "notices.0.findings.0.") == suggested
    expect sent.text_at("notices.0.message")
      .ends_with("earn a step back. If a poll finds nothing new, try again at the recheck times.")

    restart()
    expect ann.get("/keys/ann/notices").body == sent.body
    change(["city"], [march(2) + 20h])
    expect steps_on(march(2)) == []
    expect ann.get("/keys/ann/notices").body == sent.body
    expect times_in(report_on("ann", march(2)), "findings.0.")
      == ("06:01 06:41 20:01", "06:16 06:56 07:41 20:16 21:01")
  })
}

test "a request at a recheck time gets its verdict like any other" {
  with_server(() => {
    _ = set_up_city([march(1) + 6h, march(2) + 6h + 40m])
    _ = register("bob")
    for (at, status) in [(5h, 200), (6h + 1m, 304), (6h + 16m, 304), (7h + 1m, 200)] {
      log(polls("bob", "city", march(2) + at, 1, status: status))
    }

    expect verdicts_on("bob", march(2), "city")
      == `{"first_fetch":1,"needless_check":2,"changed":1}`
  })
}

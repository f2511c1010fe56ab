// Which requests are waste, as a report shows them.
import json
import server/scenarios { Reply, TestClient }
import ../findings { Finding }
import ./helpers {
  Lead, Logged, Published, Release, add_product, add_products, change, february, forecast_in,
  graded, january, leads, log, march, move_clock_to, polls, publish, publish_at, register,
  report_on, restart, review, schedule_on, set_up, times_in, try_publish, verdicts_on, with_server,
}

with scenarios

test "a failure just before midnight excuses retries on the next day" {
  with_server(() => {
    ann = set_up()
    log(
      polls("ann", "city", february(28) - 1s, 1, status: 503)
        + polls("ann", "city", february(28), 99, gap: 1s)
    )
    expect ann.get("/keys/ann/days/2027-02-28").json_at("findings.0.verdicts")
      == `{"retry_after_failure":99}`
  })
}

test "the last download or 304 before midnight makes a repeat of the next day's first" {
  with_server(() => {
    add_products()
    change(["city"], [february(1)])
    _ = register("ann")
    move_clock_to(march(3))
    for (since, status) in [(-4m, 200), (-2m, 304), (-1m, 429), (10m, 200)] {
      log(polls("ann", "city", march(2) + since, 1, status: status))
    }

    report = report_on("ann", march(2))
    expect report.int_at("findings.0.requests") == 1
    expect verdicts_on("ann", march(2), "city") == `{"repeated_download":1}`
    expect report.text_at("findings.0.examples.0.why")
      == "The key already had this forecast at 2027-03-01T23:58:00Z, and it hadn't changed since."
  })
}

test "one failure doesn't make a clean day of hammering a closed product" {
  with_server(() => {
    _ = set_up()
    log(
      polls("ann", "radar", february(28), 1, status: 503)
        + polls("ann", "radar", february(28) + 1m, 1400, status: 403)
    )
    expect graded("ann", february(28)) == ("noisy", 0, 1)
  })
}

test "retries that are throttled after a failure cost nothing" {
  with_server(() => {
    _ = set_up()
    log(
      polls("ann", "radar", february(28), 1, status: 503)
        + polls("ann", "radar", february(28) + 1m, 1400, status: 429)
    )
    expect graded("ann", february(28)) == ("clean", 0, 1)
  })
}

test "a change counts even if it brings back an old version, or the log has rounded its time" {
  with_server(() => {
    ann = set_up()
    publish([
      Published { product: "city", at: february(28) + 30s, version: "new" },
      Published { product: "city", at: february(28) + 2m + 500ms, version: "old" },
    ])

    log(polls("ann", "city", february(28), 3))
    expect ann.get("/keys/ann/days/2027-02-28").int_at("findings.0.verdicts.changed") == 2
  })
}

// ## Requests in one second

// "city" changes at 00:00 and 02:00 on January 7. Each of the key's requests for it is an id, a
// time since midnight and a status.
fn set_up_log(key: Str, requests: [(Text, Duration, Int)]) {
  add_product("city")
  change(["city"], [january(7), january(7) + 2h])
  _ = register(key)
  log(requests.map(((id, since, status)) => Logged {
    id,
    key,
    product: "city",
    at: january(7) + since,
    status,
    bytes: 0,
  }))
}

test "a download doesn't make waste of the refusals in its second, whatever their ids" {
  (id, status) = (each("a", "z"), each(200, 304))
  with_server(() => {
    var requests: List<(Text, Duration, Int)> = [("first", 1h, 200), (id, 150m, status)]
    for i in 0..60 { requests.push(("b{i}", 150m, 429)) }
    set_up_log("di", requests)
    expect verdicts_on("di", january(7), "city") == `{"first_fetch":1,"changed":61}`
    expect graded("di", january(7)) == ("noisy", 0, 1)
    expect review(january(7)).int_at("steps.size") == 0
  })
}

test "a refused retry is excused in the second that the key recovers, and not in the next" {
  with_server(() => {
    set_up_log("ed", [
      ("7", 3h, 200),
      ("8", 4h, 503),
      ("9", 5h, 429),
      ("10", 5h, 200),
      ("11", 5h + 1s, 429),
    ])
    expect verdicts_on("ed", january(7), "city")
      == `{"first_fetch":1,"agency_failure":1,"retry_after_failure":2,"needless_retry":1}`
  })
}

test "sharing a second excuses neither a second download nor a refusal of what was already held" {
  with_server(() => {
    set_up_log("flo", [
      ("6", 1h, 200),
      ("7", 150m, 200),
      ("8", 150m, 200),
      ("9", 3h, 429),
      ("10", 3h, 200),
    ])
    expect verdicts_on("flo", january(7), "city")
      == `{"first_fetch":1,"changed":1,"repeated_download":2,"needless_retry":1}`
  })
}

// ## Loads that change the ETag

const ten = march(1) + 10h

fn forecast(version: Str, at: Moment, content: Text?) -> Published {
  Published { product: "city", at, version, content }
}

// Ann fetches "city" from the feed at this time, and that's logged as it happened.
fn download_at(ann: TestClient, at: Moment) -> Reply {
  move_clock_to(at)
  reply = ann.get("/feed/city")
  log(polls("ann", "city", at, 1, status: reply.status()))
  reply
}

test "the first download after a load changes the feed isn't a repeat, and moves no poll" {
  sun = forecast("a", ten - 2h, "Sun")
  (first, second, next_polls) = each(
    (sun, forecast("b", ten - 1m, "Rain"), "08:01 10:00"),
    (sun, forecast("b", ten + 4m, "Rain"), "08:01 10:05"),
    (forecast("a", ten - 2h, none), sun, "08:01"),
  )

  with_server(() => {
    add_products()
    ann = register("ann")
    publish_at(ten - 2h, [first])
    _ = download_at(ann, ten)
    publish_at(ten + 2s, [second])
    _ = download_at(ann, ten + 5s)
    publish_at(ten + 7s, [second])
    _ = download_at(ann, ten + 10s)
    restart()
    expect verdicts_on("ann", march(1), "city")
      == `{"first_fetch":1,"changed":1,"repeated_download":1}`
    expect times_in(schedule_on("city", march(2))).0 == next_polls
    expect times_in(report_on("ann", march(1)), "findings.0.").0 == next_polls
  })
}

type Forecasts = List<(Lead, Release, Bool)> where it.size <= 3
type Loads = List<Forecasts> where it.size <= 8

// Ann downloads once after each batch. One that contradicts another is refused, and changes
// nothing.
test "a download is never waste if the feed sent something new" (batches: Loads) {
  with_server(() => {
    ann = set_up()
    var held = forecast_in(download_at(ann, ten - 30s))
    for i, batch in batches {
      now = ten + 1m * i
      move_clock_to(now)
      loaded = try_publish(batch.map(((lead, release, has_content)) => {
        forecast(release.name, now + leads[lead], if has_content { some("Rain") } else { none })
      }))

      expect loaded.status() is 200 | 409
      got = forecast_in(download_at(ann, now + 30s))
      found = json.decode<Finding>(report_on("ann", march(1)).json_at("findings.0"))
      last_waste = found.examples.last().map(example => example.at.moment())
      if got != held { expect last_waste != some(now + 30s) }
      held = got
    }
  })
}

test "a product's first publication makes no waste before its time, though the feed serves it" {
  status = each(200, 429)
  with_server(() => {
    add_products()
    ann = register("ann")
    publish_at(ten, [forecast("a", ten + 4m, "Sun")])
    _ = download_at(ann, ten)
    log(polls("ann", "city", ten + 1s, 100, gap: 1s, status: status))
    expect graded("ann", march(1)) == ("clean", 0, 1)
  })
}

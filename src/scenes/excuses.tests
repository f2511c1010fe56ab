// What an outage excuses, and the reviews that follow it.
import tasks
import server/scenarios { TestClient }
import ./helpers {
  Declared, add_product, change, days_in, declare, february, graded, january, listed_days,
  live_from, log, march, move_clock_to, narrowed, open_products, operator, outage_names, polls,
  polls_at, register, report_on, restart, review, set_up, steps_on, try_declare, try_review,
  verdicts_on, with_server,
}

with scenarios

// Declares an outage, and returns the days that are to be reviewed.
fn to_review(name: Str, outage: Declared) -> List<Moment> {
  days_in(try_declare(name, outage), "days_to_review")
}

// Like `set_up`, with the standard product "sea" too.
fn set_up_with_sea() -> TestClient {
  add_product("sea")
  change(["sea"], [january(30)])
  set_up()
}

fn bad_file() -> Declared {
  Declared { starts: march(1) + 6h, ends: march(1) + 8h, products: ["city"] }
}

test "an outage mends a report at once, and a review then withdraws the warning" {
  with_server(() => {
    (ann, cy) = (set_up_with_sea(), register("cy"))
    move_clock_to(march(2) + 10h)
    log(polls("ann", "city", march(1) + 6h, 131) + polls("cy", "sea", march(1) + 6h, 131))
    expect steps_on(march(1)) == ["dropped warned", "dropped warned"]
    expect graded("ann", march(1)) == ("wasteful", 130, 1)

    expect to_review("bad-file", bad_file()) == [march(1)]
    expect narrowed().0 == "warned"
    report = ann.get("/keys/ann/days/2027-03-01")
    expect report.text_at("grade") == "clean"
    expect report.json_at("outages") == `["bad-file"]`
    expect verdicts_on("ann", march(1), "city")
      == `{"during_outage":121,"retry_after_failure":5,"repeated_download":5}`

    expect review(march(1)).json_at("steps") == `[{"key":"ann","step":"withdrawn","level":"good"}]`
    expect ann.get("/keys/ann/notices").text_at("notices.0.message")
      == "2027-03-01 was graded again and wasn't wasteful. Outages that day: bad-file."
        + " It's in good standing."
    expect graded("cy", march(1)) == ("wasteful", 130, 1)
    expect cy.get("/keys/cy/days/2027-03-01").json_at("outages") == "[]"
    expect to_review("bad-file", bad_file()) == []
  })
}

test "overlapping outages are both named, and lift an earlier drop if theirs was earned back" {
  with_server(() => {
    ann = set_up()
    live_from(march(1), "w--------wccccc")
    log(polls("ann", "alerts", march(10) + 15m, 1))
    for (name, outage) in [
      ("b", Declared { starts: march(10), ends: march(10) + 20m }),
      ("a", Declared { starts: march(10) + 10m, ends: march(10) + 30m, products: ["city"] }),
      ("c", Declared { starts: march(10), ends: march(10) + 1h, products: ["radar"] }),
    ] {
      declare(name, outage)
    }

    expect verdicts_on("ann", march(10), "city")
      == `{"during_outage":31,"retry_after_failure":5,"repeated_download":17}`
    expect verdicts_on("ann", march(10), "alerts") == `{"severe_warning":1}`
    expect report_on("ann", march(10)).json_at("outages") == `["a","b"]`
    expect steps_on(march(10)) == ["withdrawn good"]
    expect ann.get("/keys/ann/notices").text_at("notices.0.message")
      == "2027-03-10 was graded again and wasn't wasteful. Outages that day: a, b. That step was"
        + " already earned back, so the clean days now count against the earlier drop, for"
        + " 2027-03-01. It's in good standing."
  })
}

test "a report lists an outage for any product in its findings, even one that it excuses nothing of" {
  with_server(() => {
    _ = set_up()
    log(polls("ann", "alerts", february(28), 1))
    declare("all", Declared { starts: february(26), ends: february(28) + 1h })
    evening = Declared { starts: february(28) + 20h, ends: march(1), products: ["alerts", "city"] }
    declare("evening", evening)
    expect report_on("ann", february(28)).json_at("outages") == `["all","evening"]`
    expect report_on("ann", february(27)).json_at("outages") == "[]"
  })
}

test "an outage excuses nothing before it starts, and one download after it ends" {
  with_server(() => {
    move_clock_to(march(2) + 10h)
    _ = set_up()
    declare("bad-file", bad_file())
    times = [5h, 6h - 1s, 6h, 9h, 9h + 1m]
    log(polls_at("ann", "city", times.map(since => march(1) + since)))
    expect verdicts_on("ann", march(1), "city")
      == `{"first_fetch":1,"repeated_download":2,"during_outage":1,"retry_after_failure":1}`
    expect [0, 1].map(i => report_on("ann", march(1)).text_at("findings.0.examples.{i}.at"))
      == ["2027-03-01T05:59:59Z", "2027-03-01T09:01:00Z"]
  })
}

test "a 403 isn't noise in an outage, and is after it" {
  with_server(() => {
    _ = set_up_with_sea()
    live_from(march(1), "w--------wcccc")
    move_clock_to(march(16) + 10h)
    log(polls("ann", "sea", march(15) + 10h, 120, status: 403))
    expect steps_on(march(15)) == []
    expect graded("ann", march(15)).0 == "noisy"

    var closed = Declared { starts: march(15) + 10h, ends: march(15) + 11h + 7m }
    expect to_review("closed", closed) == [march(15)]
    expect verdicts_on("ann", march(15), "sea") == `{"during_outage":68,"retry_after_failure":52}`
    expect steps_on(march(15)) == []
    expect narrowed() == ("confined", 5)

    closed.ends = march(15) + 11h + 8m
    expect to_review("closed", closed) == [march(15)]
    expect steps_on(march(15)) == ["restored warned"]
    expect listed_days() == [15, 14, 13, 12, 11].map(march)
  })
}

test "an outage reaches the next day if it ends in the five minutes before it" {
  with_server(() => {
    ann = set_up()
    live_from(march(3), "c")
    move_clock_to(march(5) + 10h)
    log(polls("ann", "city", march(4), 3, gap: 1s))
    expect steps_on(march(4)) == []

    var night = Declared { starts: march(3) + 23h, ends: march(4) - 5m - 1s, products: ["city"] }
    expect to_review("night", night) == [march(3)]
    expect verdicts_on("ann", march(4), "city") == `{"first_fetch":1,"repeated_download":2}`
    expect outage_names(ann.get("/outages?day=2027-03-04")) == []

    night.ends = march(4) - 5m
    expect to_review("night", night) == [3, 4].map(march)
    expect verdicts_on("ann", march(4), "city") == `{"retry_after_failure":1,"repeated_download":2}`
    expect outage_names(ann.get("/outages?day=2027-03-04")) == ["night"]
  })
}

test "an outage of every product covers later ones, and leaves rhythms, storms and the feed alone" {
  with_server(() => {
    ann = set_up()
    move_clock_to(march(2) + 10h)
    log(polls("ann", "city", march(1) + 6h, 20, gap: 1s, status: 404))
    before = report_on("ann", march(1))
    declare("all", Declared { starts: march(1), ends: march(3) })
    expect verdicts_on("ann", march(1), "city") == `{"during_outage":20}`
    for field in ["rhythm", "largest_storms", "allowance", "poll_at"] {
      expect report_on("ann", march(1)).json_at("findings.0.{field}")
        == before.json_at("findings.0.{field}")
    }

    expect open_products(ann) == "alerts city radar"

    add_product("bay")
    change(["bay"], [january(30)])
    log(polls("ann", "bay", march(1) + 6h, 60))
    expect verdicts_on("ann", march(1), "bay") == `{"during_outage":60}`
  })
}

// ## The days to review

test "a repeated PUT shows the days that are left, and only new times or products add to them" {
  with_server(() => {
    _ = set_up()
    live_from(march(1), "cc-cc")
    var long = Declared { starts: march(2), ends: march(8), products: ["city", "radar"] }
    expect to_review("long", long) == [2, 4, 5].map(march)
    _ = review(march(4))
    _ = register("bo")  // Bo has no grades, so none of them is out of date.
    log(polls("ann", "city", march(4), 1))
    expect to_review("other", Declared { starts: march(4) + 1h, ends: march(4) + 1h }) == [march(4)]
    restart()

    long.starts += 500ms
    long.products = ["radar", "city", "radar"]
    long.reason = "It was the disks."
    expect to_review("long", long) == [2, 5].map(march)
    expect operator().get("/outages").text_at("outages.1.reason") == "It was the disks."
    long.products = none
    expect to_review("long", long) == [2, 4, 5].map(march)
  })
}

test "a review that's under way when an outage is declared is heeded or listed" {
  with_server(() => {
    ann = set_up()
    log(polls("ann", "city", february(28), 60))
    outage = Declared { starts: february(28), ends: february(28) + 1h }
    replies = simulate(only: [], () => tasks.map_index(2, i => {
      if i == 0 { try_declare("works", outage) } else { try_review(february(28)) }
    }))

    is_warned = ann.get("/keys/ann").text_at("level") == "warned"
    expect replies[1].int_at("wasteful") == if is_warned { 1 } else { 0 }
    expect replies[0].json_at("days_to_review") == if is_warned { `["2027-02-28"]` } else { "[]" }
  })
}

test "whatever fails, a slow review doesn't overrule one that saw an outage" {
  set_time_limit(5m)
  with_server(() => {
    ann = set_up()
    log(polls("ann", "city", february(28), 60))
    outage = Declared { starts: february(28), ends: february(28) + 1h }
    _ = simulate(() => tasks.map_index(2, i => {
      if i == 0 { _ = try_declare("works", outage) }
      try_review(february(28))
    }))

    if not to_review("works", outage).is_empty() { _ = review(february(28)) }
    expect to_review("works", outage) == []
    expect ann.get("/keys/ann").text_at("level") == "good"
  })
}

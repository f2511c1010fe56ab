// Declaring, changing and listing outages. excuses.tests has what they do for a key.
import json
import tasks
import server/scenarios { Reply, anonymous }
import ./helpers {
  Declared, add_product, days_in, declare, february, live_from, march, move_clock_to, narrowed,
  operator, outage_names, restart, set_up, try_declare, with_server,
}

with scenarios

test "an outage is saved in whole seconds, with its products sorted and each once" {
  with_server(() => {
    _ = set_up()
    add_product("sea")
    outage = Declared {
      starts: march(2) + 6h + 900ms,
      ends: march(2) + 6h + 100ms,
      reason: "Works",
    }

    expect try_declare("all", outage).body
      == `{"outage":"all","starts":"2027-03-02T06:00:00Z","ends":"2027-03-02T06:00:00Z",`
        + `"reason":"Works","days_to_review":[]}`
    expect try_declare("two", Declared { ..outage, products: ["sea", "city", "sea"] })
        .json_at("products")
      == `["city","sea"]`
  })
}

test "an outage lasts from one second to seven days, and a bad one isn't saved" {
  with_server(() => {
    ann = set_up()
    second = Declared { starts: march(2) + 6h, ends: march(2) + 6h }
    for (bad, field) in [
      (Declared { ..second, ends: march(9) + 6h + 1s }, "ends"),
      (Declared { ..second, ends: march(2) + 6h - 1ms }, "ends"),
      (Declared { ..second, products: ["city", "tides"] }, "products[1]"),
      (Declared { ..second, products: [] }, "products"),
      (Declared { ..second, reason: "" }, "reason"),
      (Declared { ..second, reason: "é".repeat(250) + "." }, "reason"),
    ] {
      reply = try_declare("works", bad)
      expect reply.status() == 400
      expect reply.text_at("field") == field
    }

    expect ann.put("/outages/works", json.encode(second)).status() == 403
    expect operator().delete("/outages/works").status() == 404
    expect try_declare("Works", second).status() == 404

    declare("works", Declared { ..second, reason: "é".repeat(250) })
    declare("week", Declared { ..second, ends: march(9) + 6h + 999ms })
    expect ann.delete("/outages/works").status() == 403
  })
}

test "an outage may be at either end of the calendar" {
  (date, clock) =
    each(("0000-01-01", "00:00:00"), ("1969-12-31", "23:59:59"), ("9999-12-31", "23:59:59"))
  with_server(() => {
    at = "{date}T{clock}.9999999Z"
    body = json.object().put("starts", at).put("ends", at).put("reason", "Works").finish()
    reply = operator().put("/outages/works", body)
    expect reply.text_at("ends") == "{date}T{clock}Z"
    expect days_in(reply, "days_to_review") == []
    expect outage_names(operator().get("/outages?day={date}")) == ["works"]
  })
}

// ## Changing one

fn is_refused_as_begun(reply: Reply) -> Bool {
  reply.status() == 409 and reply.text_at("error") == "outage_begun"
}

test "an outage that has begun may grow or end early, and takes nothing back" {
  with_server(() => {
    _ = set_up()
    add_product("sea")
    move_clock_to(march(10) + 12h)
    var works = Declared {
      starts: march(10) + 11h,
      ends: march(10) + 15h,
      products: ["city", "sea"],
    }

    declare("works", works)
    saved = operator().get("/outages").body
    for refused in [
      Declared { ..works, starts: march(10) + 11h + 30m },
      Declared { ..works, products: ["city"] },
      Declared { ..works, products: ["city", "radar"] },
      Declared { ..works, ends: march(10) + 12h - 1s },
    ] {
      expect is_refused_as_begun(try_declare("works", refused))
    }

    expect is_refused_as_begun(operator().delete("/outages/works"))
    expect operator().get("/outages").body == saved

    works.ends = march(10) + 12h + 30m
    declare("works", works)
    works.starts = march(10) + 10h
    declare("works", works)
    works.reason = "The works found a fault."
    declare("works", works)
    works.products = ["radar", "sea", "city"]
    declare("works", works)
    works.products = none
    declare("works", works)
    works.products = ["alerts", "city", "radar", "sea"]
    expect is_refused_as_begun(try_declare("works", works))
  })
}

test "an outage that hasn't begun may be moved, narrowed and deleted" {
  with_server(() => {
    _ = set_up()
    move_clock_to(march(10) + 12h)
    declare("plan", Declared { starts: march(11) + 6h, ends: march(11) + 8h })
    moved = Declared { starts: march(12) + 6h, ends: march(12) + 8h }
    declare("plan", moved)
    declare("plan", Declared { ..moved, products: ["city"] })
    expect operator().delete("/outages/plan").status() == 204
    expect operator().delete("/outages/plan").status() == 404
  })
}

test "an outage begins with its first second, and may end with the current one" {
  with_server(() => {
    works = Declared { starts: march(2) + 6h, ends: march(2) + 8h }
    for name in ["a", "b"] { declare(name, works) }
    move_clock_to(march(2) + 6h - 500ms)
    expect operator().delete("/outages/a").status() == 204
    move_clock_to(march(2) + 6h)
    expect is_refused_as_begun(operator().delete("/outages/b"))

    move_clock_to(march(2) + 7h + 500ms)
    expect is_refused_as_begun(try_declare("b", Declared { ..works, ends: march(2) + 7h - 1s }))
    declare("b", Declared { ..works, ends: march(2) + 7h })

    // Once it's over, its end may only stay or move later.
    move_clock_to(march(3))
    declare("b", Declared { ..works, ends: march(2) + 7h })
    declare("b", works)
    expect is_refused_as_begun(try_declare("b", Declared { ..works, ends: march(2) + 7h }))
  })
}

test "of two operators who widen an outage at once, neither undoes the other" {
  with_server(() => {
    _ = set_up()
    works = Declared { starts: february(28), ends: march(2), products: ["city"] }
    declare("works", works)
    lists: List<List<Text>> = [["alerts", "city"], ["city", "radar"]]
    statuses = simulate(only: [], () => tasks.map(lists, products => {
      try_declare("works", Declared { ..works, products }).status()
    }))

    expect statuses.sorted() == [200, 409]
    expect operator().get("/outages").json_at("outages.0.products")
      == json.encode(lists[if statuses[0] == 200 { 0 } else { 1 }])
  })
}

// ## Listing them

test "outages outlast a restart, and even a suspended key's holder reads them in pages" {
  with_server(() => {
    ann = set_up()
    live_from(march(1), "w--------w--------w")
    expect narrowed().0 == "suspended"
    tied = Declared { starts: march(2) + 6h, ends: march(2) + 7h, reason: "Works" }
    declare("y", Declared { ..tied, products: ["radar", "city"] })
    declare("z", Declared { starts: march(5) + 6h, ends: march(5) + 7h })
    declare("x", tied)
    restart()

    first = ann.get("/outages?limit=2")
    expect outage_names(first) == ["z", "x"]
    expect first.json_at("outages.1")
      == `{"outage":"x","starts":"2027-03-02T06:00:00Z","ends":"2027-03-02T07:00:00Z",`
        + `"reason":"Works"}`
    expect ann.get("/outages?limit=2&from={first.text_at("next")}").body
      == `{"outages":[{"outage":"y","starts":"2027-03-02T06:00:00Z","ends":"2027-03-02T07:00:00Z",`
        + `"reason":"Works","products":["city","radar"]}],"next":null}`
    expect anonymous().get("/outages").status() == 401
  })
}

test "a day's outages are those that cover any of it, or of the five minutes before it" {
  with_server(() => {
    for (name, starts, ends) in [
      ("too-late", march(11), march(11)),
      ("last-second", march(11) - 1s, march(12)),
      ("too-early", march(10) - 1h, march(10) - 5m - 1s),
      ("week-before", march(3) - 5m, march(10) - 5m),
      ("week-too-early", march(3) - 5m - 1s, march(10) - 5m - 1s),
    ] {
      declare(name, Declared { starts, ends })
    }

    first = operator().get("/outages?day=2027-03-10&limit=1")
    expect outage_names(first) == ["last-second"]
    rest = operator().get("/outages?day=2027-03-10&limit=1&from={first.text_at("next")}")
    expect outage_names(rest) == ["week-before"]
    expect rest.json_at("next") == "null"
    for other in ["0000-01-01", "9999-12-31"] {
      expect outage_names(operator().get("/outages?day={other}")) == []
    }

    expect operator().get("/outages?day=soon").status() == 400
  })
}

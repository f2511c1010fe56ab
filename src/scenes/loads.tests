// Loading batches of publications and of requests.
import server/scenarios
import ./helpers {
  Logged, Published, add_products, change, february, march, move_clock_to, operator, polls,
  register, report_on, set_up, try_log, try_publish, with_server,
}

with scenarios

test "one bad publication refuses its whole batch, and is named" {
  with_server(() => {
    add_products()
    good = Published { product: "city", at: march(1), version: "a", content: "Sun" }
    for (bad, status, field) in [
      (Published { ..good, product: "tides" }, 400, "product"),
      (Published { ..good, at: march(2) }, 400, "at"),
      (Published { ..good, version: "b" }, 409, "version"),
      (Published { ..good, at: march(1) + 1h, content: "Rain" }, 409, "content"),
    ] {
      reply = try_publish([good, bad])
      expect reply.status() == status
      expect reply.text_at("field") == "publications[1].{field}"
    }

    expect try_publish([good]).int_at("added") == 1
  })
}

test "logs that overlap add each request once, even within one second" {
  with_server(() => {
    add_products()
    _ = register("ann")
    expect try_log(polls("ann", "city", march(1), 3, gap: 0s)).body
      == `{"added":3,"already_loaded":0}`
    expect try_log(polls("ann", "city", march(1), 5, gap: 0s)).body
      == `{"added":2,"already_loaded":3}`
  })
}

test "a log line is the same in any time zone, and may leave out its bytes" {
  with_server(() => {
    add_products()
    change(["city"], [february(1)])
    _ = register("ann")
    move_clock_to(march(4))
    line = `{"id":"1","key":"ann","product":"city","at":"TIME","status":200}`
    lines = ["2027-03-03T01:00:00+02:00", "2027-03-02T23:00:00Z", "2027-03-02T23:30:00Z"].map(
      at => line.replace("TIME", at)
    )
    expect operator().post("/requests", `{"requests":[` + lines.join(",") + "]}").body
      == `{"added":2,"already_loaded":1}`

    report = report_on("ann", march(2))
    expect ["requests", "wasted", "wasted_bytes"].map(field => report.int_at("findings.0.{field}"))
      == [2, 1, 0]
    expect report_on("ann", march(3)).json_at("findings") == "[]"
  })
}

test "an empty batch is accepted, and adds nothing" {
  with_server(() => {
    for reply in [try_log([]), try_publish([])] {
      expect reply.status() == 200
      expect reply.body == `{"added":0,"already_loaded":0}`
    }
  })
}

test "one bad log line refuses its whole batch, and is named" {
  with_server(() => {
    add_products()
    _ = register("ann")
    good = polls("ann", "city", march(1), 1)[0]
    for (bad, status, field) in [
      (Logged { ..good, key: "bo" }, 400, ".key"),
      (Logged { ..good, product: "tides" }, 400, ".product"),
      (Logged { ..good, at: march(2) }, 400, ".at"),
      (Logged { ..good, status: 600 }, 400, ".status"),
      (Logged { ..good, bytes: -1 }, 400, ".bytes"),
      (Logged { ..good, status: 503 }, 409, ""),
    ] {
      reply = try_log([good, bad])
      expect reply.status() == status
      expect reply.text_at("field") == "requests[1]{field}"
    }

    expect try_log([good]).int_at("added") == 1
  })
}

test "a record may be five minutes ahead of the server's clock, and no more" {
  (ahead, status) = each((5m, 200), (5m + 1s, 400))
  with_server(() => {
    _ = set_up()
    at = Clock.now().round_down(1ms) + ahead  // The server reads its clock in whole milliseconds.
    expect try_log(polls("ann", "city", at, 1)).status() == status
    published = Published { product: "city", at, version: "a" }
    expect try_publish([published]).status() == status
  })
}

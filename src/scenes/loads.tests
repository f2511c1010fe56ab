// Loading batches of publications and of requests.
import server/scenarios
import ./helpers {
  Logged, Published, add_products, march, polls, register, set_up, try_log, try_publish,
  with_server,
}

with scenarios

test "one bad publication refuses its whole batch, and is named" {
  with_server(() => {
    add_products()
    good = Published { product: "city", at: march(1), version: "a", content: "Sun" }
    for (bad, status, field) in [
      (Published { ..good, product: "tides" }, 400, "product"),
      (Published { ..good, at: march(2) }, 400, "at"),
      (Published { ..good, version: "b" }, 409, "version"),
      (Published { ..good, at: march(1) + 1h, content: "Rain" }, 409, "content"),
    ] {
      reply = try_publish([good, bad])
      expect reply.status() == status
      expect reply.text_at("field") == "publications[1].{field}"
    }

    expect try_publish([good]).int_at("added") == 1
  })
}

test "logs that overlap add each request once, even within one second" {
  with_server(() => {
    add_products()
    _ = register("ann")
    expect try_log(polls("ann", "city", march(1), 3, gap: 0s)).body
      == `{"added":3,"already_loaded":0}`
    expect try_log(polls("ann", "city", march(1), 5, gap: 0s)).body
      == `{"added":2,"already_loaded":3}`
  })
}

test "one bad log line refuses its whole batch, and is named" {
  with_server(() => {
    add_products()
    _ = register("ann")
    good = polls("ann", "city", march(1), 1)[0]
    for (bad, status, field) in [
      (Logged { ..good, key: "bo" }, 400, ".key"),
      (Logged { ..good, product: "tides" }, 400, ".product"),
      (Logged { ..good, at: march(2) }, 400, ".at"),
      (Logged { ..good, status: 600 }, 400, ".status"),
      (Logged { ..good, bytes: -1 }, 400, ".bytes"),
      (Logged { ..good, status: 503 }, 409, ""),
    ] {
      reply = try_log([good, bad])
      expect reply.status() == status
      expect reply.text_at("field") == "requests[1]{field}"
    }

    expect try_log([good]).int_at("added") == 1
  })
}

test "a record may be five minutes ahead of the server's clock, and no more" {
  (ahead, status) = each((5m, 200), (5m + 1s, 400))
  with_server(() => {
    _ = set_up()
    at = Clock.now().round_down(1ms) + ahead  // The server reads its clock in whole milliseconds.
    expect try_log(polls("ann", "city", at, 1)).status() == status
    published = Published { product: "city", at, version: "a" }
    expect try_publish([published]).status() == status
  })
}

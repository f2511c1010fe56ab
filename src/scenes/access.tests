// Who may call each route, and what one holder can learn of another.
import server/access_test { Customer }
import server/request_search
import server/scenarios { anonymous }
import server/two_worlds
import ./helpers {
  Declared, Logged, Published, add_products, declare, february, live_through, log, march, operator,
  polls, publish, publish_every_minute, register, review, set_up, try_log, with_server,
}

with scenarios

// A holder whose key has been warned. The next two tests find each route by themselves.
fn set_up_customer(name: Str) -> Customer {
  add_products()
  publish([Published { product: "city", at: february(27), version: "a" }])
  holder = register(name)
  log(polls(name, "city", february(28), 60).map(line => Logged { ..line, id: "{name}-{line.id}" }))
  _ = review(february(28))
  declare("works", Declared { starts: march(2), ends: march(3) })
  for path in ["/keys/{name}/days/2027-02-28", "/feed/city", "/products/city/schedule"] {
    expect holder.get(path).status() == 200
  }

  Customer {
    people: [holder],
    staff: [operator()],
    staff_only: [
      "GET /keys",
      "POST /keys",
      "POST /keys/:key/secret",
      "PUT /products/:product",
      "POST /publications",
      "POST /requests",
      "POST /reviews",
      "PUT /outages/:outage",
      "DELETE /outages/:outage",
    ],
  }
}

test "each route keeps holders apart" {
  set_time_limit(5m)
  access_test.run(with_server, set_up_customer)
}

test "no sequence of requests breaks a rule" (seed: request_search.Seed) {
  request_search.run(with_server, seed, set_up_customer)
}

// This leaves out a holder's tries at loading logs, since varying each field of these batches takes
// gigabytes. The first test checks that holders are refused there.
test "a holder can't tell that another key made requests and was warned" {
  set_time_limit(5m)
  two_worlds.run(with_server, except: ["POST /requests"], scene: worlds => {
    (ann, anna) = (set_up(), register("anna"))
    log(polls("anna", "city", february(28), 60))
    _ = worlds.secretly(owner: ann, outsiders: [anna, anonymous()], () => {
      loaded = try_log(
        polls("ann", "city", february(28), 60) + polls("ann", "radar", february(28), 1, status: 503)
      )

      expect loaded.status() == 200
      loaded
    })

    _ = review(february(28))
    worlds.also_get(["/keys/ann/days/2027-02-28", "/keys/anna/days/2027-02-28"])
  })
}

test "another key's cursor doesn't lead to its notices" {
  name = each("an", "anna", "bo")  // These are on either side of "ann" in the tables.
  with_server(() => {
    ann = set_up()
    other = register(name)
    _ = live_through(march(1), requests: 60)
    publish_every_minute(march(1))
    _ = review(march(1))
    cursor = ann.get("/keys/ann/notices?limit=1").text_at("next")
    expect other.get("/keys/{name}/notices?from={cursor}").body == `{"notices":[],"next":null}`
  })
}

test "anyone may ask whether the server is up" {
  with_server(() => { expect anonymous().get("/healthz").status() == 200 })
}

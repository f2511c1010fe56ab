// These tests run the real server on a simulated network, disk and clock. Each begins on
// 2027-03-01, just after 09:00 UTC.
import json
import tasks
import time
import server/access_test { Customer }
import server/request_search
import server/scenarios { Reply, TestClient, anonymous, as_user, kill, start }
import server/two_worlds

with scenarios

const operator_token = "an-operator-token-for-tests"

fn with_server(scene: fn()) {
  scenarios.run(main, settings: ["OPERATOR_TOKENS=olga:{operator_token}"], scene)
}

fn bearer(name: Str, token: Str) -> TestClient {
  as_user(name).with_header("authorization", "Bearer {token}")
}

fn operator() -> TestClient { bearer("olga", operator_token) }

fn add_products() {
  for (product, kind) in [
    ("alerts", "severe_warning"),
    ("city", "essential"),
    ("radar", "standard"),
  ] {
    body = json.object().put("kind", kind).finish()
    expect operator().put("/products/{product}", body).status() == 200
  }
}

// Returns the new key's holder.
fn register(key: Str) -> TestClient {
  reply =
    operator().post("/keys", json.object().put("key", key).put("holder", "{key} Ltd").finish())
  bearer(key, reply.text_at("secret"))
}

// Midnight on a day that's counted from the one when the tests begin.
fn day(number: Int) -> Moment {
  (time.parse("2027-03-01T00:00:00Z") else panic("that's a time")) + 24h * number
}

data Published is json.Json { product: Text, at: Moment, version: Text, content: Text? = none }

fn publish(published: List<Published>) -> Reply {
  operator().post("/publications", json.object().put("publications", published).finish())
}

data Logged is json.Json { id: Text, key: Text, product: Text, at: Moment, status: Int, bytes: Int }

// A key's requests for a product, at an even pace.
fn polls(
  key: Str,
  product: Str,
  first: Moment,
  count: Int,
  gap: Duration = 1m,
  status: Int = 200,
) -> List<Logged> {
  bytes = if status == 200 { 1000 } else { 0 }
  List.filled_by(count, i => Logged { id: "{i}", key, product, at: first + gap * i, status, bytes })
}

fn log(lines: List<Logged>) -> Reply {
  operator().post("/requests", json.object().put("requests", lines).finish())
}

// Adds the products, each published once, a month ago, and returns the holder of the key "ann".
fn set_up() -> TestClient {
  add_products()
  first =
    ["alerts", "city", "radar"].map(product => Published { product, at: day(-30), version: "old" })
  expect publish(first).status() == 200
  register("ann")
}

fn review(number: Int) -> Reply {
  operator().post("/reviews", json.object().put("day", "{time.date(day(number))}").finish())
}

// Moves the clock to just after a day, on which Ann polled this many times, and reviews the day.
fn live_through(number: Int, requests: Int) -> Reply {
  scenarios.move_clock(day(number + 1) + 10h - Clock.now())
  expect log(polls("ann", "city", day(number), requests)).status() == 200
  review(number)
}

// These changes explain all of the requests that `live_through(0, requests: 60)` logs.
fn publish_every_minute() -> Reply {
  publish(List.filled_by(60, i => Published {
    product: "city",
    at: day(0) + 1m * i + 30s,
    version: "{i}",
  }))
}

data Declared is json.Json {
  starts: Moment,
  ends: Moment,
  products: List<Text>? = none,
  reason: Text = "A broken file was served.",
}

fn declare(name: Str, outage: Declared) -> Reply {
  operator().put("/outages/{name}", json.encode(outage))
}

// A holder whose key has been warned. The next two tests find each route by themselves.
fn set_up_customer(name: Str) -> Customer {
  add_products()
  _ = publish([Published { product: "city", at: day(-2), version: "a" }])
  holder = register(name)
  _ = log(polls(name, "city", day(-1), 60).map(line => Logged { ..line, id: "{name}-{line.id}" }))
  _ = review(-1)
  expect declare("works", Declared { starts: day(1), ends: day(2) }).status() == 200
  for path in ["/keys/{name}/days/2027-02-28", "/feed/city", "/products/city/schedule"] {
    expect holder.get(path).status() == 200
  }

  Customer {
    people: [holder],
    staff: [operator()],
    staff_only: [
      "GET /keys",
      "POST /keys",
      "POST /keys/:key/secret",
      "PUT /products/:product",
      "POST /publications",
      "POST /requests",
      "POST /reviews",
      "PUT /outages/:outage",
      "DELETE /outages/:outage",
    ],
  }
}

test "each route keeps holders apart" {
  set_time_limit(5m)
  access_test.run(with_server, set_up_customer)
}

// This leaves out a holder's tries at loading logs, since varying each field of these batches takes
// gigabytes. The test above checks that holders are refused there.
test "a holder can't tell that another key made requests and was warned" {
  set_time_limit(5m)
  two_worlds.run(with_server, except: ["POST /requests"], scene: worlds => {
    (ann, anna) = (set_up(), register("anna"))
    expect log(polls("anna", "city", day(-1), 60)).status() == 200
    _ = worlds.secretly(owner: ann, outsiders: [anna, anonymous()], () => {
      log(polls("ann", "city", day(-1), 60) + polls("ann", "radar", day(-1), 1, status: 503))
    })

    expect review(-1).status() == 200
    worlds.also_get(["/keys/ann/days/2027-02-28", "/keys/anna/days/2027-02-28"])
  })
}

test "another key's cursor doesn't lead to its notices" {
  name = each("an", "anna", "bo")  // These are on either side of "ann" in the tables.
  with_server(() => {
    ann = set_up()
    other = register(name)
    _ = live_through(0, requests: 60)
    _ = publish_every_minute()
    _ = review(0)
    cursor = ann.get("/keys/ann/notices?limit=1").text_at("next")
    expect other.get("/keys/{name}/notices?from={cursor}").body == `{"notices":[],"next":null}`
  })
}

test "no sequence of requests breaks a rule" (seed: request_search.Seed) {
  request_search.run(with_server, seed, set_up_customer)
}

// These tests run the real server on a simulated network, disk and clock. Each begins on
// 2027-03-01, just after 09:00 UTC.
import json
import tasks
import time
import server/access_test { Customer }
import server/request_search
import server/scenarios { Reply, TestClient, anonymous, as_user, kill, start }
import server/two_worlds

with scenarios

const operator_token = "an-operator-token-for-tests"

fn with_server(scene: fn()) {
  scenarios.run(main, settings: ["OPERATOR_TOKENS=olga:{operator_token}"], scene)
}

fn bearer(name: Str, token: Str) -> TestClient {
  as_user(name).with_header("authorization", "Bearer {token}")
}

fn operator() -> TestClient { bearer("olga", operator_token) }

fn add_products() {
  for (product, kind) in [
    ("alerts", "severe_warning"),
    ("city", "essential"),
    ("radar", "standard"),
  ] {
    body = json.object().put("kind", kind).finish()
    expect operator().put("/products/{product}", body).status() == 200
  }
}

// Returns the new key's holder.
fn register(key: Str) -> TestClient {
  reply =
    operator().post("/keys", json.object().put("key", key).put("holder", "{key} Ltd").finish())
  bearer(key, reply.text_at("secret"))
}

// Midnight on a day that's counted from the one when the tests begin.
fn day(number: Int) -> Moment {
  (time.parse("2027-03-01T00:00:00Z") else panic("that's a time")) + 24h * number
}

data Published is json.Json { product: Text, at: Moment, version: Text, content: Text? = none }

fn publish(published: List<Published>) -> Reply {
  operator().post("/publications", json.object().put("publications", published).finish())
}

data Logged is json.Json { id: Text, key: Text, product: Text, at: Moment, status: Int, bytes: Int }

// A key's requests for a product, at an even pace.
fn polls(
  key: Str,
  product: Str,
  first: Moment,
  count: Int,
  gap: Duration = 1m,
  status: Int = 200,
) -> List<Logged> {
  bytes = if status == 200 { 1000 } else { 0 }
  List.filled_by(count, i => Logged { id: "{i}", key, product, at: first + gap * i, status, bytes })
}

fn log(lines: List<Logged>) -> Reply {
  operator().post("/requests", json.object().put("requests", lines).finish())
}

// Adds the products, each published once, a month ago, and returns the holder of the key "ann".
fn set_up() -> TestClient {
  add_products()
  first =
    ["alerts", "city", "radar"].map(product => Published { product, at: day(-30), version: "old" })
  expect publish(first).status() == 200
  register("ann")
}

fn review(number: Int) -> Reply {
  operator().post("/reviews", json.object().put("day", "{time.date(day(number))}").finish())
}

// Moves the clock to just after a day, on which Ann polled this many times, and reviews the day.
fn live_through(number: Int, requests: Int) -> Reply {
  scenarios.move_clock(day(number + 1) + 10h - Clock.now())
  expect log(polls("ann", "city", day(number), requests)).status() == 200
  review(number)
}

fn open_products(holder: TestClient) -> Text {
  ["alerts", "city", "radar"]
    .filter(product => holder.get("/feed/{product}").status() == 200)
    .join(" ")
}

// These changes explain all of the requests that `live_through(0, requests: 60)` logs.
fn publish_every_minute() -> Reply {
  publish(List.filled_by(60, i => Published {
    product: "city",
    at: day(0) + 1m * i + 30s,
    version: "{i}",
  }))
}

// The number that `day` and `review` take for a date in March 2027.
fn march(date: Int) -> Int { date - 1 }

// Lives through March from a date on, with a letter for each day: `w` is wasteful, `c` is clean and
// `-` is never reviewed.
fn live_from(date: Int, days: Str) {
  for i, letter in days.bytes {
    if letter == '-' { continue }
    expect live_through(march(date + i), requests: if letter == 'w' { 53 } else { 0 }).status()
      == 200
  }
}

// Reviews a date in March, and returns each step with the level that it led to.
fn steps_on(date: Int) -> List<Text> {
  reply = review(march(date))
  List.filled_by(reply.int_at("steps.size"), i => {
    "{reply.text_at("steps.{i}.step")} {reply.text_at("steps.{i}.level")}"
  })
}

// Ann's level, and the clean days that she needs.
fn narrowed() -> (Text, Int) {
  reply = operator().get("/keys/ann")
  (reply.text_at("level"), reply.int_at("clean_days_needed"))
}

// The dates in March that Ann's newest notice lists.
fn listed_dates() -> List<Int> {
  listed = operator().get("/keys/ann/notices").json_at("notices.0.clean_days")
  json.decode<List<time.Date>>(listed).map(date => number_of(date) + 1)
}

fn number_of(date: time.Date) -> Int { date.day_number() - time.date(day(0)).day_number() }

fn report_on(key: Str, number: Int) -> Reply {
  operator().get("/keys/{key}/days/{time.date(day(number))}")
}

// A day's grade, and its first product's waste and allowance.
fn graded(key: Str, number: Int) -> (Text, Int, Int) {
  report = report_on(key, number)
  (
    report.text_at("grade"),
    report.int_at("findings.0.wasted"),
    report.int_at("findings.0.allowance"),
  )
}

// Publishes new versions of a standard product, at an even pace.
fn publish_run(product: Str, first: Moment, count: Int, gap: Duration) {
  expect operator().put("/products/{product}", `{"kind":"standard"}`).status() == 200
  times = List.filled_by(count, i => first + gap * i)
  expect publish(times.map(at => Published { product, at, version: "{at}" })).status() == 200
}

// ## Outages

// A time on a date in March 2027.
fn on(date: Int, since_midnight: Duration) -> Moment { day(march(date)) + since_midnight }

// The clock moves by whole milliseconds, and mustn't stop short.
fn move_clock_to(at: Moment) { scenarios.move_clock(at - Clock.now().round_down(1ms)) }

// Like `set_up`, with the standard product "sea" too.
fn set_up_with_sea() -> TestClient {
  publish_run("sea", day(-30), 1, 0s)
  set_up()
}

data Declared is json.Json {
  starts: Moment,
  ends: Moment,
  products: List<Text>? = none,
  reason: Text = "A broken file was served.",
}

fn declare(name: Str, outage: Declared) -> Reply {
  operator().put("/outages/{name}", json.encode(outage))
}

// Declares an outage, and returns the dates in March that are to be reviewed.
fn to_review(name: Str, outage: Declared) -> List<Int> { dates_to_review(declare(name, outage)) }

fn dates_to_review(reply: Reply) -> List<Int> {
  json.decode<List<time.Date>>(reply.json_at("days_to_review")).map(date => number_of(date) + 1)
}

fn names_in(page: Reply) -> List<Text> {
  List.filled_by(page.int_at("outages.size"), i => page.text_at("outages.{i}.outage"))
}

fn bad_file() -> Declared {
  Declared { starts: on(1, 6h), ends: on(1, 8h), products: ["city"] }
}

// Each verdict on Ann's requests for a product on a date in March, and how many had it.
fn verdicts_on(date: Int, product: Str) -> Text {
  report = report_on("ann", march(date))
  for i in 0..report.int_at("findings.size") {
    if report.text_at("findings.{i}.product") == product {
      return report.json_at("findings.{i}.verdicts")
    }
  }

  panic("the report doesn't have that product")
}

test "an outage mends a report at once, and a review then withdraws the warning" {
  with_server(() => {
    (ann, cy) = (set_up_with_sea(), register("cy"))
    move_clock_to(on(2, 10h))
    expect log(polls("ann", "city", on(1, 6h), 131) + polls("cy", "sea", on(1, 6h), 131)).status()
      == 200
    expect steps_on(1) == ["dropped warned", "dropped warned"]
    expect graded("ann", march(1)) == ("wasteful", 130, 1)

    expect to_review("bad-file", bad_file()) == [1]
    expect narrowed().0 == "warned"
    report = ann.get("/keys/ann/days/2027-03-01")
    expect report.text_at("grade") == "clean"
    expect report.json_at("outages") == `["bad-file"]`
    expect verdicts_on(1, "city")
      == `{"during_outage":121,"retry_after_failure":5,"repeated_download":5}`

    expect review(march(1)).json_at("steps") == `[{"key":"ann","step":"withdrawn","level":"good"}]`
    expect ann.get("/keys/ann/notices").text_at("notices.0.message")
      == "2027-03-01 was graded again and wasn't wasteful. Outages that day: bad-file."
        + " It's in good standing."
    expect graded("cy", march(1)) == ("wasteful", 130, 1)
    expect cy.get("/keys/cy/days/2027-03-01").json_at("outages") == "[]"
    expect to_review("bad-file", bad_file()) == []
  })
}

test "overlapping outages are both named, and lift an earlier drop if theirs was earned back" {
  with_server(() => {
    ann = set_up()
    live_from(1, "w--------wccccc")
    expect log(polls("ann", "alerts", on(10, 15m), 1)).status() == 200
    for (name, outage) in [
      ("b", Declared { starts: on(10, 0s), ends: on(10, 20m) }),
      ("a", Declared { starts: on(10, 10m), ends: on(10, 30m), products: ["city"] }),
      ("c", Declared { starts: on(10, 0s), ends: on(10, 1h), products: ["radar"] }),
    ] {
      expect declare(name, outage).status() == 200
    }

    expect verdicts_on(10, "city")
      == `{"during_outage":31,"retry_after_failure":5,"repeated_download":17}`
    expect verdicts_on(10, "alerts") == `{"severe_warning":1}`
    expect report_on("ann", march(10)).json_at("outages") == `["a","b"]`
    expect steps_on(10) == ["withdrawn good"]
    expect ann.get("/keys/ann/notices").text_at("notices.0.message")
      == "2027-03-10 was graded again and wasn't wasteful. Outages that day: a, b. That step was"
        + " already earned back, so the clean days now count against the earlier drop, for"
        + " 2027-03-01. It's in good standing."
  })
}

test "a report lists an outage for any product in its findings, even one that it excuses nothing of" {
  with_server(() => {
    _ = set_up()
    expect log(polls("ann", "alerts", day(-1), 1)).status() == 200
    expect declare("all", Declared { starts: day(-3), ends: day(-1) + 1h }).status() == 200
    evening = Declared { starts: day(-1) + 20h, ends: day(0), products: ["alerts", "city"] }
    expect declare("evening", evening).status() == 200
    expect report_on("ann", -1).json_at("outages") == `["all","evening"]`
    expect report_on("ann", -2).json_at("outages") == "[]"
  })
}

test "an outage excuses nothing before it starts, and one download after it ends" {
  with_server(() => {
    move_clock_to(on(2, 10h))
    _ = set_up()
    expect declare("bad-file", bad_file()).status() == 200
    times = [5h, 6h - 1s, 6h, 9h, 9h + 1m]
    expect log(times.flat_map(since => polls("ann", "city", on(1, since), 1))).status() == 200
    expect verdicts_on(1, "city")
      == `{"first_fetch":1,"repeated_download":2,"during_outage":1,"retry_after_failure":1}`
    expect [0, 1].map(i => report_on("ann", march(1)).text_at("findings.0.examples.{i}.at"))
      == ["2027-03-01T05:59:59Z", "2027-03-01T09:01:00Z"]
  })
}

test "a 403 isn't noise in an outage, and is after it" {
  with_server(() => {
    _ = set_up_with_sea()
    live_from(1, "w--------wcccc")
    move_clock_to(on(16, 10h))
    expect log(polls("ann", "sea", on(15, 10h), 120, status: 403)).status() == 200
    expect steps_on(15) == []
    expect graded("ann", march(15)).0 == "noisy"

    var closed = Declared { starts: on(15, 10h), ends: on(15, 11h + 7m) }
    expect to_review("closed", closed) == [15]
    expect verdicts_on(15, "sea") == `{"during_outage":68,"retry_after_failure":52}`
    expect steps_on(15) == []
    expect narrowed() == ("confined", 5)

    closed.ends = on(15, 11h + 8m)
    expect to_review("closed", closed) == [15]
    expect steps_on(15) == ["restored warned"]
    expect listed_dates() == [15, 14, 13, 12, 11]
  })
}

test "an outage reaches the next day if it ends in the five minutes before it" {
  with_server(() => {
    ann = set_up()
    live_from(3, "c")
    move_clock_to(on(5, 10h))
    expect log(polls("ann", "city", on(4, 0s), 3, gap: 1s)).status() == 200
    expect steps_on(4) == []

    var night = Declared { starts: on(3, 23h), ends: on(4, -5m - 1s), products: ["city"] }
    expect to_review("night", night) == [3]
    expect verdicts_on(4, "city") == `{"first_fetch":1,"repeated_download":2}`
    expect names_in(ann.get("/outages?day=2027-03-04")) == []

    night.ends = on(4, -5m)
    expect to_review("night", night) == [3, 4]
    expect verdicts_on(4, "city") == `{"retry_after_failure":1,"repeated_download":2}`
    expect names_in(ann.get("/outages?day=2027-03-04")) == ["night"]
  })
}

test "an outage of every product covers later ones, and leaves rhythms, storms and the feed alone" {
  with_server(() => {
    ann = set_up()
    move_clock_to(on(2, 10h))
    expect log(polls("ann", "city", on(1, 6h), 20, gap: 1s, status: 404)).status() == 200
    before = report_on("ann", march(1))
    expect declare("all", Declared { starts: on(1, 0s), ends: on(3, 0s) }).status() == 200
    expect verdicts_on(1, "city") == `{"during_outage":20}`
    for field in ["rhythm", "largest_storms", "allowance", "poll_at"] {
      expect report_on("ann", march(1)).json_at("findings.0.{field}")
        == before.json_at("findings.0.{field}")
    }

    expect open_products(ann) == "alerts city radar"

    publish_run("bay", day(-30), 1, 0s)
    expect log(polls("ann", "bay", on(1, 6h), 60)).status() == 200
    expect verdicts_on(1, "bay") == `{"during_outage":60}`
  })
}

test "a repeated PUT shows the days that are left, and only new times or products add to them" {
  with_server(() => {
    _ = set_up()
    live_from(1, "cc-cc")
    var long = Declared { starts: on(2, 0s), ends: on(8, 0s), products: ["city", "radar"] }
    expect to_review("long", long) == [2, 4, 5]
    _ = review(march(4))
    _ = register("bo")  // Bo has no grades, so none of them is out of date.
    expect log(polls("ann", "city", on(4, 0s), 1)).status() == 200
    expect to_review("other", Declared { starts: on(4, 1h), ends: on(4, 1h) }) == [4]
    kill()
    start([])

    long.starts += 500ms
    long.products = ["radar", "city", "radar"]
    long.reason = "It was the disks."
    expect to_review("long", long) == [2, 5]
    expect operator().get("/outages").text_at("outages.1.reason") == "It was the disks."
    long.products = none
    expect to_review("long", long) == [2, 4, 5]
  })
}

test "a review that's under way when an outage is declared is heeded or listed" {
  with_server(() => {
    ann = set_up()
    _ = log(polls("ann", "city", day(-1), 60))
    outage = Declared { starts: day(-1), ends: day(-1) + 1h }
    replies = simulate(only: [], () => tasks.map_index(2, i => {
      if i == 0 { declare("works", outage) } else { review(-1) }
    }))

    is_warned = ann.get("/keys/ann").text_at("level") == "warned"
    expect replies[1].int_at("wasteful") == if is_warned { 1 } else { 0 }
    expect replies[0].json_at("days_to_review") == if is_warned { `["2027-02-28"]` } else { "[]" }
  })
}

test "whatever fails, a slow review doesn't overrule one that saw an outage" {
  set_time_limit(5m)
  with_server(() => {
    ann = set_up()
    _ = log(polls("ann", "city", day(-1), 60))
    outage = Declared { starts: day(-1), ends: day(-1) + 1h }
    _ = simulate(() => tasks.map_index(2, i => {
      if i == 0 { _ = declare("works", outage) }
      review(-1)
    }))

    if not to_review("works", outage).is_empty() { expect review(-1).status() == 200 }
    expect to_review("works", outage) == []
    expect ann.get("/keys/ann").text_at("level") == "good"
  })
}

// A holder whose key has been warned. The next two tests find each route by themselves.
fn set_up_customer(name: Str) -> Customer {
  add_products()
  _ = publish([Published { product: "city", at: day(-2), version: "a" }])
  holder = register(name)
  _ = log(polls(name, "city", day(-1), 60).map(line => Logged { ..line, id: "{name}-{line.id}" }))
  _ = review(-1)
  expect declare("works", Declared { starts: day(1), ends: day(2) }).status() == 200
  for path in ["/keys/{name}/days/2027-02-28", "/feed/city", "/products/city/schedule"] {
    expect holder.get(path).status() == 200
  }

  Customer {
    people: [holder],
    staff: [operator()],
    staff_only: [
      "GET /keys",
      "POST /keys",
      "POST /keys/:key/secret",
      "PUT /products/:product",
      "POST /publications",
      "POST /requests",
      "POST /reviews",
      "PUT /outages/:outage",
      "DELETE /outages/:outage",
    ],
  }
}

test "each route keeps holders apart" {
  set_time_limit(5m)
  access_test.run(with_server, set_up_customer)
}

// This leaves out a holder's tries at loading logs, since varying each field of these batches takes
// gigabytes. The test above checks that holders are refused there.
test "a holder can't tell that another key made requests and was warned" {
  set_time_limit(5m)
  two_worlds.run(with_server, except: ["POST /requests"], scene: worlds => {
    (ann, anna) = (set_up(), register("anna"))
    expect log(polls("anna", "city", day(-1), 60)).status() == 200
    _ = worlds.secretly(owner: ann, outsiders: [anna, anonymous()], () => {
      log(polls("ann", "city", day(-1), 60) + polls("ann", "radar", day(-1), 1, status: 503))
    })

    expect review(-1).status() == 200
    worlds.also_get(["/keys/ann/days/2027-02-28", "/keys/anna/days/2027-02-28"])
  })
}

test "another key's cursor doesn't lead to its notices" {
  name = each("an", "anna", "bo")  // These are on either side of "ann" in the tables.
  with_server(() => {
    ann = set_up()
    other = register(name)
    _ = live_through(0, requests: 60)
    _ = publish_every_minute()
    _ = review(0)
    cursor = ann.get("/keys/ann/notices?limit=1").text_at("next")
    expect other.get("/keys/{name}/notices?from={cursor}").body == `{"notices":[],"next":null}`
  })
}

test "no sequence of requests breaks a rule" (seed: request_search.Seed) {
  request_search.run(with_server, seed, set_up_customer)
}

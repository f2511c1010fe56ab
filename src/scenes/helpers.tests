// What the scenes in this folder share. A scene runs the real server on a simulated network, disk
// and clock, and begins on March 1, 2027, just after 09:00 UTC.
//
// A helper that changes something expects the server to accept it. Its `try_` form returns the
// reply instead, for a test that looks at that or expects a refusal.
import json
import time { Date }
import server/scenarios { Reply, TestClient, as_user, kill, start }
import ../findings { Finding }
import ../main

// ## The server and its callers

const operator_token = "an-operator-token-for-tests"
pub const operators_setting: Text = "OPERATOR_TOKENS=olga:{operator_token}"

pub fn with_server(scene: fn()) {
  scenarios.run(main.main, settings: [operators_setting], scene)
}

pub fn restart() {
  kill()
  start([])
}

pub fn bearer(name: Str, token: Str) -> TestClient {
  as_user(name).with_header("authorization", "Bearer {token}")
}

pub fn operator() -> TestClient { bearer("olga", operator_token) }

// Returns the new key's holder.
pub fn register(key: Str) -> TestClient {
  reply =
    operator().post("/keys", json.object().put("key", key).put("holder", "{key} Ltd").finish())
  bearer(key, reply.text_at("secret"))
}

// ## Days and times
// A day is named by its midnight, so `march(2)` is a day and `march(2) + 6h` is a time on it.

pub fn december(date: Int) -> Moment { midnight(2026, 12, date) }

pub fn january(date: Int) -> Moment { midnight(2027, 1, date) }

pub fn february(date: Int) -> Moment { midnight(2027, 2, date) }

pub fn march(date: Int) -> Moment { midnight(2027, 3, date) }

fn midnight(year: Int, month: Int, date: Int) -> Moment {
  (Date.of(year, month, date) else panic("there's no such day")).start_of_day()
}

// The days in a list of dates, at a path in a reply.
pub fn days_in(reply: Reply, path: Str) -> List<Moment> {
  json.decode<List<Date>>(reply.json_at(path)).map(date => date.start_of_day())
}

// This many times, at an even pace.
pub fn spaced(first: Moment, count: Int, gap: Duration) -> List<Moment> {
  List.filled_by(count, i => first + gap * i)
}

// The clock moves by whole milliseconds, and mustn't stop short.
pub fn move_clock_to(at: Moment) { scenarios.move_clock(at - Clock.now().round_down(1ms)) }

// ## The catalog

pub fn add_product(product: Str, kind: Str = "standard") {
  body = json.object().put("kind", kind).finish()
  expect operator().put("/products/{product}", body).status() == 200
}

// Adds this many essential products, and returns their names.
pub fn add_towns(count: Int) -> List<Text> {
  towns = List.filled_by(count, i => "town-{i.zero_pad(2)}")
  for town in towns { add_product(town, "essential") }
  towns
}

// Adds a product of each kind.
pub fn add_products() {
  add_product("alerts", "severe_warning")
  add_product("city", "essential")
  add_product("radar", "standard")
}

// Adds a product of each kind, each published once, a month ago, and returns the holder of the key
// "ann".
pub fn set_up() -> TestClient {
  add_products()
  publish(["alerts", "city", "radar"].map(product => Published {
    product,
    at: january(30),
    version: "old",
  }))

  register("ann")
}

// ## Publications

pub data Published is json.Json { product: Text, at: Moment, version: Text, content: Text? = none }

pub fn try_publish(batch: List<Published>) -> Reply {
  operator().post("/publications", json.object().put("publications", batch).finish())
}

pub fn publish(batch: List<Published>) { expect try_publish(batch).status() == 200 }

pub fn publish_at(now: Moment, batch: List<Published>) {
  move_clock_to(now)
  publish(batch)
}

// Publishes a new version of each product at each of these times.
pub fn change(products: [Text], times: [Moment]) {
  publish(products.flat_map(product => times.map(at => Published { product, at, version: "{at}" })))
}

// The version and the content that the feed sent.
pub fn forecast_in(reply: Reply) -> (Text, Text?) {
  published = json.decode<Published>(reply.body)
  (published.version, published.content)
}

// For drawn publications. A lead is how far one's time is ahead of its load. Loads are a minute
// apart, so some times repeat.
pub const leads: List<Duration> = [-1h, -2m, -61s, -1m, -1s, 0s, 1s, 1m, 4m, 5m]
pub type Lead = Int where 0 <= it < 10
pub type Release = a | b

// ## Requests

pub data Logged is json.Json {
  id: Text,
  key: Text,
  product: Text,
  at: Moment,
  status: Int,
  bytes: Int,
}

// A key's requests for a product, at an even pace.
pub fn polls(
  key: Str,
  product: Str,
  first: Moment,
  count: Int,
  gap: Duration = 1m,
  status: Int = 200,
) -> List<Logged> {
  bytes = if status == 200 { 1000 } else { 0 }
  List.filled_by(count, i => Logged { id: "{i}", key, product, at: first + gap * i, status, bytes })
}

// A key's requests for a product, one at each of these times.
pub fn polls_at(key: Str, product: Str, times: [Moment], status: Int = 200) -> List<Logged> {
  times.flat_map(at => polls(key, product, at, 1, status: status))
}

pub fn try_log(lines: List<Logged>) -> Reply {
  operator().post("/requests", json.object().put("requests", lines).finish())
}

pub fn log(lines: List<Logged>) { expect try_log(lines).status() == 200 }

// ## Reviews

pub fn try_review(day: Moment) -> Reply {
  operator().post("/reviews", json.object().put("day", time.date(day)).finish())
}

pub fn review(day: Moment) -> Reply {
  reply = try_review(day)
  expect reply.status() == 200
  reply
}

// Reviews a day, and returns each step with the level that it led to.
pub fn steps_on(day: Moment) -> List<Text> {
  reply = review(day)
  List.filled_by(reply.int_at("steps.size"), i => {
    "{reply.text_at("steps.{i}.step")} {reply.text_at("steps.{i}.level")}"
  })
}

// Moves the clock to the morning after a day on which Ann polled "city" this many times, and
// reviews the day.
pub fn live_through(day: Moment, requests: Int) -> Reply {
  move_clock_to(day + 24h + 10h)
  log(polls("ann", "city", day, requests))
  review(day)
}

// Lives through the days from `first` on, with a letter for each: `w` is wasteful, `c` is clean and
// `-` is never reviewed.
pub fn live_from(first: Moment, days: Str) {
  for i, letter in days.bytes {
    if letter == '-' { continue }
    _ = live_through(first + 24h * i, requests: if letter == 'w' { 53 } else { 0 })
  }
}

// Loads a failure that explains the waste on one of `live_from`'s wasteful days.
pub fn excuse(day: Moment) { log(polls("ann", "city", day + 30s, 1, status: 503)) }

// These changes explain all of the requests that `live_through(day, requests: 60)` logs.
pub fn publish_every_minute(day: Moment) { change(["city"], spaced(day + 30s, 60, 1m)) }

// ## Outages

pub data Declared is json.Json {
  starts: Moment,
  ends: Moment,
  products: List<Text>? = none,
  reason: Text = "A broken file was served.",
}

pub fn try_declare(name: Str, outage: Declared) -> Reply {
  operator().put("/outages/{name}", json.encode(outage))
}

pub fn declare(name: Str, outage: Declared) { expect try_declare(name, outage).status() == 200 }

pub fn outage_names(page: Reply) -> List<Text> {
  List.filled_by(page.int_at("outages.size"), i => page.text_at("outages.{i}.outage"))
}

// ## Standings

// Which of the products from `add_products` the feed gives a holder.
pub fn open_products(holder: TestClient) -> Text {
  ["alerts", "city", "radar"]
    .filter(product => holder.get("/feed/{product}").status() == 200)
    .join(" ")
}

// Ann's level, and the clean days that she needs.
pub fn narrowed() -> (Text, Int) {
  reply = operator().get("/keys/ann")
  (reply.text_at("level"), reply.int_at("clean_days_needed"))
}

// The clean days that Ann's newest notice lists.
pub fn listed_days() -> List<Moment> {
  days_in(operator().get("/keys/ann/notices"), "notices.0.clean_days")
}

// ## Reports and schedules

pub fn report_on(key: Str, day: Moment) -> Reply {
  operator().get("/keys/{key}/days/{time.date(day)}")
}

// A day's grade, and its first product's waste and allowance.
pub fn graded(key: Str, day: Moment) -> (Text, Int, Int) {
  report = report_on(key, day)
  (
    report.text_at("grade"),
    report.int_at("findings.0.wasted"),
    report.int_at("findings.0.allowance"),
  )
}

// Each verdict on a key's requests for a product, and how many had it, as JSON.
pub fn verdicts_on(key: Str, day: Moment, product: Str) -> Text {
  report = report_on(key, day)
  for i in 0..report.int_at("findings.size") {
    if report.text_at("findings.{i}.product") == product {
      return report.json_at("findings.{i}.verdicts")
    }
  }

  panic("the report doesn't have that product")
}

pub fn schedule_on(product: Str, day: Moment) -> Reply {
  operator().get("/products/{product}/schedule?day={time.date(day)}")
}

// The polls and the rechecks under a path in a reply, as in ("06:01 18:01", "06:16").
pub fn times_in(reply: Reply, path: Str = "") -> (Text, Text) {
  (
    without_seconds(reply.json_at("{path}poll_at")),
    without_seconds(reply.json_at("{path}recheck_at")),
  )
}

fn without_seconds(times: Str) -> Text {
  json.decode<List<Text>>(times).map(at => at.trim_suffix(":00")).join(" ")
}

// The times of day at a path in a reply, since midnight.
pub fn offsets_in(reply: Reply, path: Str) -> List<Duration> {
  json.decode<List<time.TimeOfDay>>(reply.json_at(path))
    .map(at => Duration.from_ms(at.ms_since_midnight()))
}

// Each finding's waste and allowance.
pub fn waste_in(reply: Reply, path: Str = "findings") -> List<(Int, Int)> {
  json.decode<List<Finding>>(reply.json_at(path)).map(each => (each.wasted, each.allowance))
}

// Which publication the feed serves, and its ETag.
import json
import tasks
import server/scenarios { anonymous }
import ./helpers {
  Lead, Published, Release, add_products, forecast_in, january, leads, march, move_clock_to,
  operator, publish, publish_at, register, restart, schedule_on, set_up, times_in, try_publish,
  with_server,
}

with scenarios

test "the feed keeps a publication that came on time when an older one is loaded after it" {
  with_server(() => {
    add_products()
    ann = register("ann")
    expect ann.get("/feed/city").status() == 404

    rain = Published { product: "city", at: march(1) + 6h, version: "b", content: "Rain" }
    sun = Published { product: "city", at: march(1), version: "a", content: "Sun" }
    publish([rain])
    expect try_publish([rain, sun]).body == `{"added":1,"already_loaded":1}`

    reply = ann.get("/feed/city")
    expect reply.text_at("content") == "Rain"
    expect ann.with_header("if-none-match", reply.header("etag")).get("/feed/city").status() == 304
    expect anonymous().get("/feed/city").status() == 401
    expect operator().get("/feed/city").text_at("error") == "not_a_key"
  })
}

test "a warning's text reaches a holder who fetched it before the text was loaded" {
  with_server(() => {
    ann = set_up()
    etag = ann.get("/feed/alerts").header("etag")
    with_text = Published { product: "alerts", at: january(30), version: "old", content: "Tornado" }
    publish([with_text])
    reply = ann.with_header("if-none-match", etag).get("/feed/alerts")
    expect reply.status() == 200
    expect reply.text_at("content") == "Tornado"
  })
}

test "a version that's published again has a new time, but keeps its ETag and adds no poll" {
  with_server(() => {
    add_products()
    ann = register("ann")
    first = Published { product: "city", at: march(2) + 6h, version: "a", content: "Sun" }
    publish_at(march(2) + 6h, [first])
    etag = ann.get("/feed/city").header("etag")

    publish_at(march(2) + 12h, [Published { ..first, at: march(2) + 12h }])
    expect ann.with_header("if-none-match", etag).get("/feed/city").status() == 304
    again = ann.get("/feed/city")
    expect again.status() == 200
    expect again.text_at("at") == "2027-03-02T12:00:00Z"

    head = ann.call("HEAD", "/feed/city", "")
    expect head.status() == 200
    expect head.header("etag") == etag
    expect head.body == ""
    expect times_in(schedule_on("city", march(3))).0 == "06:01"
  })
}

type Releases = List<(Release, Bool)> where it.size <= 8

// Each load is the latest publication, and comes with its content or without.
test "a holder gets a 304 just when they have the current version and content" (loads: Releases) {
  with_server(() => {
    ann = set_up()
    var held = ann.get("/feed/alerts")
    for i, (release, has_content) in loads {
      publish([
        Published {
          product: "alerts",
          at: march(1) + 1m * i,
          version: release.name,
          content: if has_content { some("Storm {release}") } else { none },
        },
      ])

      reply = ann.with_header("if-none-match", held.header("etag")).get("/feed/alerts")
      is_current = forecast_in(held) == forecast_in(ann.get("/feed/alerts"))
      expect reply.status() == if is_current { 304 } else { 200 }
      if not is_current { held = reply }
    }
  })
}

// ## Fast clocks

const ten = march(1) + 10h

fn warning(text: Str, at: Moment) -> Published {
  Published { product: "alerts", at, version: text.replace(" ", "-"), content: text }
}

test "a warning from a fast clock gives way to a newer one, and doesn't come back" {
  with_server(() => {
    add_products()
    ann = register("ann")
    watch = warning("Watch", ten + 4m)
    publish_at(ten, [watch])
    has_watch = ann.with_header("if-none-match", ann.get("/feed/alerts").header("etag"))
    publish_at(ten + 1m, [warning("Take cover", ten + 1m)])
    expect ann.get("/feed/alerts").text_at("content") == "Take cover"
    expect has_watch.get("/feed/alerts").status() == 200

    move_clock_to(ten + 5m)
    expect has_watch.get("/feed/alerts").text_at("content") == "Take cover"
    restart()
    expect has_watch.get("/feed/alerts").text_at("content") == "Take cover"
    expect try_publish([watch]).int_at("already_loaded") == 1
    expect has_watch.get("/feed/alerts").text_at("content") == "Take cover"

    publish_at(ten + 6m, [warning("All clear", ten + 2m)])
    expect ann.get("/feed/alerts").text_at("content") == "All clear"
  })
}

test "a warning from a fast clock stays if the other is from before the second of its load" {
  (issued, served) = each((ten, "Take cover"), (ten - 1s, "Watch"))
  with_server(() => {
    add_products()
    publish_at(ten, [warning("Watch", ten + 4m)])
    publish_at(ten + 1m, [warning("Take cover", issued)])
    expect register("ann").get("/feed/alerts").text_at("content") == served
  })
}

test "of two warnings in one batch, the one with the later time is served" {
  with_server(() => {
    add_products()
    publish_at(ten + 1m, [warning("Watch", ten + 4m), warning("Take cover", ten + 1m)])
    expect register("ann").get("/feed/alerts").text_at("content") == "Watch"
  })
}

test "of warnings that are loaded at once, the newest is served" {
  with_server(() => {
    ann = set_up()
    publish_at(ten, [warning("Watch", ten + 4m)])
    move_clock_to(ten + 3m)
    warnings = [
      warning("Take cover", ten + 1m),
      warning("All clear", ten + 2m),
      warning("Watch", ten + 4m),
    ]
    statuses = simulate(only: [], () => tasks.map(warnings, each => try_publish([each]).status()))
    expect statuses == [200, 200, 200]
    expect ann.get("/feed/alerts").text_at("content") == "All clear"
  })
}

type Leads = List<Lead> where it.size <= 3
type Batches = List<Leads> where it.size <= 8

test "no warning is hidden by one loaded before it was issued, and none comes back" (
  batches: Batches,
) {
  with_server(() => {
    ann = set_up()
    var load_times = Map.of_pairs([(january(30), march(1))]), served: List<Moment> = [january(30)]
    for i, batch in batches {
      now = ten + 1m * i
      times = batch.map(lead => now + leads[lead])
      publish_at(now, times.map(at => Published { product: "alerts", at, version: "{at}" }))

      new_times = times.filter(at => not load_times.has(at))
      for at in new_times { load_times[at] = now }

      shown = json.decode<Published>(ann.get("/feed/alerts").body).at
      expect load_times[shown] == now or new_times.all(issued => issued < load_times[shown])
      if served.last() == some(shown) { continue }
      expect not served.has(shown)
      served.push(shown)
    }
  })
}

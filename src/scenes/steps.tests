// How reviews narrow a key, and what its holder is told.
import time
import server/scenarios
import ./helpers {
  Published, add_products, add_towns, change, february, january, live_through, log, march,
  move_clock_to, open_products, operator, polls, publish, publish_every_minute, register, report_on,
  review, set_up, spaced, steps_on, try_review, waste_in, with_server,
}

with scenarios

test "a wasteful key is narrowed step by step, and earns each step back" {
  with_server(() => {
    (ann, bo) = (set_up(), register("bo"))
    var story = List<Text>()
    for day in spaced(march(1), 45, 24h) {
      reply = live_through(day, requests: if day <= march(28) { 60 } else { 1 })
      if reply.int_at("steps.size") > 0 {
        story.push("{time.date(day)} {reply.text_at("steps.0.level")}: {open_products(ann)}")
        expect open_products(bo) == "alerts city radar"
      }
    }

    expect story == [
      "2027-03-01 warned: alerts city radar",
      "2027-03-10 confined: alerts city",
      "2027-03-19 suspended: alerts",
      "2027-04-02 confined: alerts city",
      "2027-04-07 warned: alerts city radar",
      "2027-04-12 good: alerts city radar",
    ]
  })
}

test "a narrowed key is told what's closed to it and why, and can still read schedules" {
  with_server(() => {
    add_products()
    change(["city", "radar"], [february(1)])
    ann = register("ann")
    for date in [1, 10] { _ = live_through(march(date), requests: 60) }
    expect ann.get("/feed/radar").status() == 403
    expect ann.get("/feed/radar").text_at("error") == "confined"
    expect ann.get("/keys/ann").json_at("may_fetch") == `["severe_warning","essential"]`

    _ = live_through(march(19), requests: 60)
    expect ann.get("/feed/city").status() == 403
    expect ann.get("/feed/city").text_at("error") == "suspended"
    expect ann.get("/keys/ann").json_at("may_fetch") == `["severe_warning"]`
    expect ann.get("/products/city/schedule").status() == 200
    expect ann.get("/feed/tides").status() == 404
  })
}

test "a backlog of wasteful weeks costs one step" {
  with_server(() => {
    ann = set_up()
    for day in [january(30), february(9), february(19), february(28)] {
      log(polls("ann", "city", day, 60))
      expect review(day).int_at("wasteful") == 1
    }

    expect ann.get("/keys/ann").text_at("level") == "warned"
  })
}

test "a day can't be reviewed before it ends, and reviewing it again earns nothing" {
  with_server(() => {
    _ = set_up()
    expect try_review(march(1)).text_at("error") == "day_not_over"
    _ = live_through(march(1), requests: 60)
    _ = live_through(march(2), requests: 0)
    for _ in 0..5 { expect review(march(2)).int_at("steps.size") == 0 }
    for date in 23..=28 { expect review(february(date)).int_at("steps.size") == 0 }
    expect operator().post("/reviews", `{"day":"0000-01-01"}`).int_at("steps.size") == 0
    expect operator().post("/reviews", `{"day":"9999-12-31"}`).text_at("error") == "day_not_over"
  })
}

test "a review reaches the keys past its first batch" {
  with_server(() => {
    _ = set_up()
    for number in 0..100 { _ = register("a{number}") }
    reply = live_through(march(1), requests: 60)
    expect reply.int_at("keys") == 101
    next = operator().get("/keys?limit=100").text_at("next")
    expect operator().get("/keys?from={next}").text_at("keys.0.level") == "warned"
    expect reply.json_at("steps") == `[{"key":"ann","step":"dropped","level":"warned"}]`
  })
}

// ## Notices

test "a holder is shown why they were warned, how to get back, and when they have" {
  with_server(() => {
    ann = set_up()
    publish([Published { product: "city", at: march(1) + 6h, version: "a" }])
    _ = live_through(march(1), requests: 60)
    warning = ann.get("/keys/ann/notices")
    expect warning.json_at("notices.0.findings.0.poll_at") == `["06:01:00"]`
    expect warning.text_at("notices.0.findings.0.examples.0.at") == "2027-03-01T00:01:00Z"
    expect warning.text_at("notices.0.findings.0.examples.0.why").contains("2027-03-01T00:00:00Z")
    expect ann.get("/keys/ann").text_at("notice_ends").starts_with("2027-03-09T10:00")

    for date in 2..=6 {
      expect ann.get("/keys/ann").int_at("clean_days_needed") == 7 - date
      _ = live_through(march(date), requests: 1)
    }

    newest = ann.get("/keys/ann/notices?limit=1")
    expect newest.text_at("notices.0.step") == "restored"
    expect newest.int_at("notices.0.clean_days.size") == 5
    expect ann.get("/keys/ann/notices?from={newest.text_at("next")}").body == warning.body
    expect register("bo").get("/keys/ann/notices").status() == 404
  })
}

test "a notice says how many products it left out" {
  with_server(() => {
    (towns, ann, bob) = (add_towns(11), register("ann"), register("bob"))
    move_clock_to(march(21) + 10h)
    change(towns, [march(1)])
    for i, town in towns {
      anns = polls("ann", town, march(2), 100) + polls("ann", town, march(20), 1)
      log(anns + polls("bob", town, march(2), if i < 10 { 100 } else { 4 }))
    }

    expect steps_on(march(2)) == ["dropped warned", "dropped warned"]
    sent = ann.get("/keys/ann/notices")
    expect waste_in(sent, "notices.0.findings") == List.filled(10, (99, 3))
    expect sent.text_at("notices.0.message").ends_with(
      "recheck times. Products left out of this notice: 1. The report for 2027-03-02 has them all."
    )

    expect waste_in(report_on("ann", march(2))) == List.filled(11, (99, 3))
    expect waste_in(report_on("ann", march(20))) == [(0, 1)] + List.filled(10, (0, 3))
    expect report_on("ann", march(20)).text_at("findings.0.product") == towns[10]
    expect not sent.contains(towns[10])
    expect bob.get("/keys/bob/notices").text_at("notices.0.message").ends_with("recheck times.")
  })
}

test "a warning is withdrawn when late publications show that the forecast had changed" {
  with_server(() => {
    ann = set_up()
    expect live_through(march(1), requests: 60).text_at("steps.0.level") == "warned"
    publish_every_minute(march(1))
    expect review(march(1)).text_at("steps.0.step") == "withdrawn"
    expect ann.get("/keys/ann").text_at("level") == "good"
    expect ann.get("/keys/ann/notices").text_at("notices.0.message")
      == "2027-03-01 was graded again and wasn't wasteful. It's in good standing."
  })
}

// A key's daily report.
import server/scenarios
import ./helpers {
  Published, add_product, change, february, log, march, move_clock_to, polls, publish, register,
  set_up, steps_on, waste_in, with_server,
}

with scenarios

test "a report compares a day's requests with its real changes" {
  with_server(() => {
    ann = set_up()
    publish([
      Published { product: "city", at: february(27) + 1h, version: "a" },
      Published { product: "city", at: february(28) + 1h + 30s, version: "b" },
      Published { product: "city", at: february(28) + 90m + 30s, version: "b" },
      Published { product: "city", at: february(28) + 20h, version: "c" },
    ])

    log(polls("ann", "alerts", february(28), 100) + polls("ann", "city", february(28), 120))
    report = ann.get("/keys/ann/days/2027-02-28")
    expect report.text_at("grade") == "wasteful"
    expect report.json_at("findings.0.verdicts")
      == `{"first_fetch":1,"repeated_download":118,"changed":1}`
    expect report.int_at("findings.0.wasted_bytes") == 118_000
    expect report.json_at("findings.0.rhythm") == `{"median_gap_seconds":60,"is_steady":true}`
    expect [0, 1, 2].map(i => report.text_at("findings.0.examples.{i}.id")) == ["1", "60", "119"]
    expect report.json_at("findings.0.poll_at") == `["01:01:00","20:01:00"]`
    expect report.int_at("findings.0.allowance") == 3
    expect report.json_at("findings.1.poll_at") == "[]"
    expect report.json_at("findings.1.verdicts") == `{"severe_warning":100}`

    for other in ["2027-02-27", "2027-03-01", "0000-01-01", "9999-12-31"] {
      expect ann.get("/keys/ann/days/{other}").int_at("findings.size") == 0
    }

    expect register("bo").get("/keys/ann/days/2027-02-28").status() == 404
  })
}

test "products that tie are in the order of their first requests, and then of their names" {
  with_server(() => {
    ann = register("ann")
    move_clock_to(march(3) + 10h)
    for (product, since) in [("sea", 6h), ("city", 7h), ("bay", 7h)] {
      add_product(product)
      change([product], [february(1)])
      log(polls("ann", product, march(2) + since, 30))
    }

    expect steps_on(march(2)) == ["dropped warned"]
    for (reply, path) in [
      (ann.get("/keys/ann/days/2027-03-02"), "findings"),
      (ann.get("/keys/ann/notices"), "notices.0.findings"),
    ] {
      expect waste_in(reply, path) == List.filled(3, (29, 1))
      expect [0, 1, 2].map(i => reply.text_at("{path}.{i}.product")) == ["sea", "bay", "city"]
    }
  })
}

test "a holder who has run out of reports can still fetch warnings, and others are unaffected" {
  with_server(() => {
    ann = set_up()
    for _ in 0..120 { expect ann.get("/keys/ann/days/2027-02-28").status() == 200 }
    expect ann.get("/keys/ann/days/2027-02-28").status() == 429
    expect ann.get("/feed/alerts").status() == 200
    expect register("bo").get("/keys/bo/days/2027-02-28").status() == 200
  })
}

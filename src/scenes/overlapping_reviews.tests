// Reviews that run at the same time, or meet crashes and disk faults.
import tasks
import server/scenarios
import ./helpers {
  add_product, change, excuse, february, graded, january, listed_days, live_from, log, march,
  narrowed, operator, polls, publish_every_minute, register, review, set_up, spaced, try_review,
  with_server,
}

with scenarios

test "whatever fails, two reviews at once and a retry warn a key just once" {
  set_time_limit(5m)
  with_server(() => {
    ann = set_up()
    log(polls("ann", "city", february(28), 60))
    _ = simulate(() => tasks.map_index(2, _ => try_review(february(28))))
    _ = review(february(28))
    expect ann.get("/keys/ann").text_at("level") == "warned"
    expect ann.get("/keys/ann/notices").int_at("notices.size") == 1
  })
}

test "a slow review doesn't overrule one that saw more records" {
  with_server(() => {
    ann = set_up()
    log(polls("ann", "city", march(1), 60))
    scenarios.move_clock(24h)
    statuses = simulate(only: [], () => tasks.map_index(2, i => {
      if i == 0 { publish_every_minute(march(1)) }
      try_review(march(1)).status()
    }))

    expect statuses == [200, 200]
    expect ann.get("/keys/ann").text_at("level") == "good"
  })
}

test "a slow review doesn't overrule one that saw a product become a warning" {
  with_server(() => {
    ann = set_up()
    log(polls("ann", "city", february(28), 60))
    statuses = simulate(only: [], () => tasks.map_index(2, i => {
      if i == 0 { add_product("city", "severe_warning") }
      try_review(february(28)).status()
    }))

    expect statuses == [200, 200]
    expect ann.get("/keys/ann").text_at("level") == "good"
  })
}

test "a review counts a notice that's issued while it runs" {
  with_server(() => {
    add_product("bay")
    change(["bay"], spaced(january(1), 144, 10m))
    cy = register("cy")
    log(polls("cy", "bay", january(1) + 1m, 60, gap: 1s))
    log(polls("cy", "bay", january(20), 60))
    statuses =
      simulate(only: [], () => tasks.map_index(2, i => try_review(january([1, 20][i])).status()))
    expect statuses == [200, 200]

    // Whichever review is saved first warns the key. A notice about the 1st makes the 20th clean.
    is_excused = cy.get("/keys/cy/notices").text_at("notices.0.day") == "2027-01-01"
    expect graded("cy", january(20))
      == if is_excused { ("clean", 59, 144) } else { ("wasteful", 59, 1) }
    expect cy.get("/keys/cy").int_at("clean_days_needed") == if is_excused { 4 } else { 5 }
  })
}

type Week = Int where 0 <= it < 3

test "however reviews overlap, a key is credited with the days that its reports call clean" (
  weeks: [Week; 2],
) {
  set_time_limit(120s)
  with_server(() => {
    add_product("bay")
    change(["bay"], spaced(january(1), 60, 10m))
    cy = register("cy")
    days: List<Moment> = [january(1)] + weeks.map(week => january(20) + 24h * 7 * week)
    for day in days { log(polls("cy", "bay", day + 1m, 60, gap: 1s)) }
    statuses = simulate(only: [], () => tasks.map(days, day => try_review(day).status()))
    expect statuses == [200, 200, 200]

    var newest_first = days.sorted().reversed()
    newest_first.dedup()
    clean_days = newest_first.find_where(day => graded("cy", day).0 != "clean")
    expect clean_days == some(5 - cy.get("/keys/cy").int_at("clean_days_needed"))
  })
}

// Ann's steps back, newest first.
fn steps_back() -> List<Text> {
  reply = operator().get("/keys/ann/notices")
  List
    .filled_by(reply.int_at("notices.size"), i => reply.text_at("notices.{i}.step"))
    .filter(step => step != "dropped")
}

test "whatever fails, two reviews of a correction at once and a retry take each step once" {
  set_time_limit(5m)
  with_server(() => {
    _ = set_up()
    live_from(march(1), "w--------w--------wcccc")
    excuse(march(19))
    _ = simulate(() => tasks.map_index(2, _ => try_review(march(19))))
    _ = review(march(19))
    expect steps_back() == ["restored", "withdrawn"]
    expect listed_days() == [23, 22, 21, 20, 19].map(march)
    expect narrowed() == ("warned", 5)
  })
}

test "two corrections that are reviewed at once complete one run between them" {
  with_server(() => {
    _ = set_up()
    live_from(march(1), "w--------wcwcwcw")
    dates = [12, 14]
    for date in dates { excuse(march(date)) }
    statuses = simulate(only: [], () => tasks.map(dates, date => try_review(march(date)).status()))
    expect statuses == [200, 200]
    expect steps_back() == ["restored"]
    expect listed_days() == [15, 14, 13, 12, 11].map(march)
  })
}

// Data that earlier releases left.
import json
import time
import server/rules
import server/saved_state
import server/saved_state_disk
import server/scenarios { kill, start }
import ../main
import ../notices { Notice }
import ../state { Review, State, database }
import ./helpers {
  add_products, change, january, live_from, log, march, move_clock_to, narrowed, operators_setting,
  polls, register, set_up, steps_on,
}

with scenarios

type OldData = owed_days | old_notice

// Restarts the server on its data, with something added as an earlier release would have left it.
fn restart_with(added: OldData) {
  kill()
  start(["OLD_DATA={added}"])
}

fn with_server_for_old_data(scene: fn()) {
  scenarios.run(main_with_old_data, settings: [operators_setting], scene)
}

fn main_with_old_data() -> u8 {
  if OldData.from_name(Env.get("OLD_DATA") else "") is some(added) {
    save(added) catch _ { return 1 }
  }

  main.main()
}

fn save(added: OldData) {
  with saved_state.Store = saved_state_disk.open(database) {
    database.change(rules.no_caller(), (saved, tx) => match added {
      :owed_days => add_owed_days(edit saved)
      :old_notice => add_old_notice(edit saved, tx.now)
    })
  }
}

// Saves clean grades for March 20 to 30, and takes no step for them.
fn add_owed_days(edit saved: State) {
  for date in 20..=30 {
    saved.reviews.put(("ann", time.date(march(date))), Review { grade: :clean, loads: saved.loads })
  }
}

test "one review takes every step that a key is owed, and repeating it moves nobody" {
  with_server_for_old_data(() => {
    _ = set_up()
    live_from(march(1), "w--------w--------w")
    move_clock_to(march(31) + 24h + 10h)
    restart_with(:owed_days)
    expect narrowed() == ("suspended", 0)

    log(polls("ann", "city", march(31), 53))
    expect steps_on(march(31)) == ["restored confined", "restored warned", "dropped confined"]
    expect steps_on(march(31)) == []
  })
}

// As the last release without rechecks sent it.
const old_notice = `{"issued_at":"2027-01-08T19:41:53.944Z","day":"2027-01-04","step":"dropped",`
  + `"level":"warned","message":"This key wasted too many requests on 2027-01-04. It's warned, `
  + `and may fetch every product. Poll at the suggested times: every 5 clean days in a row `
  + `earn a step back.","findings":[{"product":"city","requests":60,"wasted":59,`
  + `"wasted_bytes":53100,"allowance":1,"verdicts":{"first_fetch":1,"repeated_download":59},`
  + `"rhythm":{"median_gap_seconds":60,"is_steady":true},"storms":0,"largest_storms":[],`
  + `"examples":[{"id":"01","at":"2027-01-04T07:01:00Z","status":200,`
  + `"verdict":"repeated_download","why":"The key already had this forecast at `
  + `2027-01-04T07:00:00Z, and it hadn't changed since."},{"id":"30",`
  + `"at":"2027-01-04T07:30:00Z","status":200,"verdict":"repeated_download","why":"The key `
  + `already had this forecast at 2027-01-04T07:29:00Z, and it hadn't changed since."},`
  + `{"id":"59","at":"2027-01-04T07:59:00Z","status":200,"verdict":"repeated_download",`
  + `"why":"The key already had this forecast at 2027-01-04T07:58:00Z, and it hadn't changed `
  + `since."}],"poll_at":["06:01:00"]}],"clean_days":[]}`

fn add_old_notice(edit saved: State, now: Moment) {
  notice = json.decode<Notice>(old_notice) catch _ { panic("that's a notice") }
  saved.reviews.put(("ann", notice.day), Review { grade: :wasteful, loads: saved.loads })
  saved.notices.insert(("ann", 0), notice)
  _ = saved.keys.update("ann", key => {
    key.standing.strikes = [notice.day]
    key.standing.notice_ends = now + 168h
  })
}

test "a notice from before there were rechecks reads as it did" {
  with_server_for_old_data(() => {
    add_products()
    change(["city"], [january(4) + 6h])
    ann = register("ann")
    restart_with(:old_notice)
    expect ann.get("/keys/ann/notices").body == `{"notices":[` + old_notice + `],"next":null}`
  })
}

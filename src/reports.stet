// The route for a key's daily report, which is worked out afresh from the records loaded so far.
import error
import json { Json }
import time { Date }
import server/http { MaybeStaff, Request }
import server/rate
import server/slots
import server/verbs { Verbs }
import ./access
import ./catalog { Name }
import ./day_logs
import ./evidence
import ./findings { Finding }
import ./grading { Usage }
import ./standing { Grade }
import ./state { State, database }
import ./tally

pub fn add_routes(edit router: http.Router<Text>) {
  // A report may compute for 40 times `cpu` in all, and fits four schedules for each product.
  options = http.Options { time_limit: 5m, cpu: 400ms, memory: day_logs.memory_for_a_day }
  router.with(options, group => { group.read("GET /keys/:key/days/:day", show) })
}

// A report reads a whole day's log, and the holders with the longest are those who poll in a loop.
const holders_rate = rate.Rate { name: "reports", n: 120, per: 1h }

pub data Report is Json {
  key: Text,
  day: Date,
  grade: Grade,
  findings: List<Finding>,
  outages: List<Text>,
}

fn show(caller: MaybeStaff<Text>, request: Request, key: Name, day: Date) -> Report {
  if caller.staff is none { rate.enforce(holders_rate, caller.caller.id) }

  // Each report holds its day in memory, so a caller's reports take turns.
  slots.run_when_free(caller.caller.id, () => 1, 4m, () => {
    database.read(request, state => report_reply(state, caller, key, day))
  }) else fail error.new(429, "Your earlier reports are still being made.", code: "busy")
}

pub fn report_reply(state: State, caller: MaybeStaff<Text>, key: Str, day: Date) -> Report {
  // A report is made from this key's own requests and notices, and every stored outage.
  claim if succeeds {
    any usages: List<Usage> {
      (every usage in usages { evidence.is_own_usage(state, key, usage) })
        and (every usage in usages { evidence.honors_outages(state, usage) })
        and grading.is_grade_of(result.grade, usages)
        and identical(
          result.findings,
          findings.worst_first(usages.map(each => findings.finding(each))),
        )
    }
  }

  _ = access.visible_key(state, caller, key)
  var reader = evidence.DayReader.new(day)
  total = tally.add_up(edit reader, state, key, :report)
  Report { key, day, grade: total.grade(), findings: total.findings, outages: total.outages }
}

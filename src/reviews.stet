// The daily review, which grades every key's day and takes the steps that follow.
import error
import json { Json }
import time { Date, Timestamp }
import server/http { Request, Staff }
import server/verbs { Verbs }
import ./day_logs
import ./evidence { DayReader }
import ./notices { Notice }
import ./standing { Grade, GradedDay, Level, Step, StepTaken }
import ./state { Review, State, database, is_fair_move, run_is_counted }
import ./tally { Tally, add_up }

pub fn add_routes(edit router: http.Router<Text>) {
  memory = day_logs.memory_for_a_day + room_for_products
  router.with(http.Options { time_limit: 2h, memory }, group => {
    group.write("POST /reviews", review)
  })
}

const keys_per_batch = 100

// A batch's keys share what was read of this many bytes of products, or over 100,000 hourly ones.
const room_for_products = 256 << 20

// A narrowed key's notices are read while other writers wait, so a batch ends once it has this
// many.
const notices_per_batch = 500

data Wanted is Json { day: Date }
data Moved is Json { key: Text, step: Step, level: Level }
data Summary is Json { day: Date, keys: Int = 0, wasteful: Int = 0, steps: List<Moved> = [] }

// The logs are read outside any change, so that a long review can't hold up a new warning. If it's
// cut short, the same request finishes it, and the keys that were done don't move again.
fn review(operator: Staff<Text>, request: Request, wanted: Wanted) -> Summary {
  day = wanted.day
  if day >= time.date(Clock.now()) {
    fail error.conflict("That day hasn't ended.", code: "day_not_over")
  }

  var summary = Summary { day }, last_key: Text? = none
  loop {
    batch = database.read(request, state => assess_batch(state, day, last_key))
    last = batch.last() else break

    // If this gives way, the same keys are assessed again.
    if not take_steps(operator, batch, edit summary.steps) { continue }
    last_key = last.key
    summary.keys += batch.size
    summary.wasteful += batch.count(assessment => assessment.tally.grade() == :wasteful)
  }

  summary
}

// Saves a batch's grades, and takes every step that's due. Returns false if it had to give way to
// another review, or to an outage.
fn take_steps(operator: Staff<Text>, batch: [Assessment], edit steps: List<Moved>) -> Bool {
  var unsettled = copy batch
  while not unsettled.is_empty() {
    taken = database.change(operator, (state, tx) => apply_batch(edit state, unsettled, tx.now))
      else return false

    // A change takes a key one step at most, and another may be due after a step back. That step's
    // notice raises no allowance, so the assessment still stands.
    unsettled.retain(each => taken.any(moved => moved.key == each.key and moved.step != :dropped))
    for edit each in unsettled { each.notice_count += 1 }
    steps += taken
  }

  true
}

// `loads` and `notice_count` say which records and which of the key's notices it saw.
type Assessment { key: Text, day: Date, tally: Tally, loads: Int, notice_count: Int }
  claim @tally.purpose == :review

fn assess_batch(state: State, day: Date, after_key: Text?) -> List<Assessment> {
  var reader = DayReader(day, room_for_products), batch = List<Assessment>(), notices_to_read = 0
  for key in state.keys.all().after(after_key).limit(keys_per_batch).keys() {
    assessment = assess(edit reader, state, key)
    if state.standing_of(key).level() != :good { notices_to_read += assessment.notice_count }
    batch.push(assessment)
    if notices_to_read >= notices_per_batch { break }
  }

  batch
}

fn assess(edit reader: DayReader, state: State, key: Str) -> Assessment {
  proved require reader.agrees_with(state)
  claim reader.agrees_with(state)
  claim result.tally.is_of(state, result.key, result.day)

  Assessment {
    key,
    day: reader.day,
    tally: add_up(edit reader, state, key, :review),
    loads: state.loads,
    notice_count: state.notices.count_under(key),
  }
}

// Saves nothing and returns none if another review has sent one of these keys a notice since it was
// assessed, because that may have raised its allowance. It does the same if an outage has been set
// for the day since, which may cover the requests that they'd be dropped for.
fn apply_batch(edit state: State, batch: [Assessment], now: Moment) -> List<Moved>? {
  claim every key: Text { is_kept_or_moved(old state, state, key, now) }
  claim every key: Text {
    every number: Int { is_kept_or_told(old state, state, key, number) }
  }

  claim every place: (Text, Date) { is_kept_or_fresher(old state, state, place) }

  // No grade is saved that missed an outage on its day.
  claim (every each in batch { (old state).has_seen_outages(each.day, each.loads) })
    or (result is none and identical(state, old state))

  if batch.any(each => each.notice_count != state.notices.count_under(each.key)) { return none }
  seen = Set.of(batch.map(each => (each.day, each.loads)))  // so that a batch looks just once
  if seen.any(((day, loads)) => state.has_outage_since(day, loads)) { return none }

  var steps = List<Moved>()
  for assessment in batch {
    invariant every key: Text { is_kept_or_moved(old state, state, key, now) }
    invariant every key: Text {
      every number: Int { is_kept_or_told(old state, state, key, number) }
    }

    invariant every place: (Text, Date) { is_kept_or_fresher(old state, state, place) }

    spec earlier = state
    if apply(edit state, assessment, now) is some(moved) { steps.push(moved) }

    // This key had no notice earlier in the batch.
    prove notices_of(earlier, assessment.key) == notices_of(old state, assessment.key)

    // So it still had the standing that the batch began with.
    prove earlier.standing_of(assessment.key) == (old state).standing_of(assessment.key)
    prove every number: Int { is_kept_or_told(old state, state, assessment.key, number) } by {
      is_first_step(old state, earlier, state, assessment.key, number)
    }

    prove every key: Text {
      every number: Int {
        key == assessment.key or is_kept_or_told(old state, state, key, number)
      }
    }
  }

  steps
}

fn apply(edit state: State, assessment: Assessment, now: Moment) -> Moved? {
  spec name = assessment.key
  spec from = (old state).standing_of(name)
  claim notices_of(old state, name) == assessment.notice_count
  claim is_kept_or_moved(old state, state, name, now)
  claim every number: Int { is_kept_or_told(old state, state, name, number) }
  claim every other: Text { other == name or is_untouched(old state, state, other) }

  // The rules allow a review that does nothing. These say what it has to do.
  spec is_fresh = not ((old state).reviews.row((name, assessment.day)) is some(saved)
    and saved.loads > assessment.loads)
  claim if is_fresh {
    state.grade_of(name, assessment.day) == some(assessment.tally.grade())
  }

  // A key's latest day narrows it, if that's wasteful and began after its notice period.
  spec is_latest = every day: Date {
    day <= assessment.day or (old state).grade_of(name, day) is none
  }

  spec has_had_notice =
    not (from.notice_ends is some(ends) and (now < ends or assessment.day.start_of_day() < ends))
  claim if is_fresh
      and assessment.tally.grade() == :wasteful
      and is_latest
      and has_had_notice
      and result?.step != some(:restored) {
    state.standing_of(name).strikes.size == min(from.strikes.size + 1, 3)
  }

  // A better grade withdraws its day's drop, or an earlier one if that was earned back. A day earns
  // that once.
  spec is_owed = not (old state).was_told(name, :withdrawn, assessment.day)
    and (from.strikes.has(assessment.day)
      or ((old state).was_told(name, :dropped, assessment.day)
        and any strike in from.strikes { strike < assessment.day }))
  claim if is_fresh and assessment.tally.grade() != :wasteful and is_owed {
    result?.step == some(:withdrawn)
      and state.standing_of(name).strikes.size == from.strikes.size - 1
  }

  // Five unspent clean days in a row lift a key that has a drop before them, whatever came after.
  claim every days: List<Date> {
    if is_fresh
        and state.is_clean_run(name, days, old state)
        and from.strikes.any(strike => strike < days[4]) {
      state.standing_of(name).strikes.size == from.strikes.size - 1
    }
  }

  // The oldest five go first.
  claim every days: List<Date> {
    if result?.step == some(:restored)
        and state.is_clean_run(name, days, old state)
        and from.strikes.any(strike => strike < days[4]) {
      state.notices.row((name, assessment.notice_count)) is some(notice)
        and notice.clean_days.last() is some(oldest)
        and oldest <= days[4]
    }
  }

  Assessment { key, day, tally, loads, notice_count } = assessment
  grade = tally.grade()
  if state.notices.count_under(key) != notice_count { panic("a batch has each key once") }

  // Another review of this day may have overtaken this one, with records that it didn't see.
  if state.reviews.get((key, day)) is some(other) and other.loads > loads { return none }
  state.reviews.put((key, day), Review { grade, loads })

  var row = state.keys.get(key) else panic("a key is never removed")
  spec graded = state
  history = state.history(key, day)
  prove every days: List<Date> {
    if graded.is_clean_run(name, days, old state) and from.strikes.any(strike => strike < days[4]) {
      any i in 0..history.counted.size {
        standing.earns_step(from, history.counted, i) and history.counted[i].day == days[4]
      }
    }
  } by {
    prove graded.is_clean_run(name, days, graded)
    run_is_counted(graded, name, from.strikes.min() else days[4], history.counted, days)
  }

  taken = try row.standing.review(GradedDay { day, grade }, history, now)
  StepTaken { step, clean_days, .. } = taken
  level = row.standing.level()
  state.notices.insert((key, notice_count), Notice {
    issued_at: Timestamp.of(now),
    day,
    step,
    level,
    message: notices.message(taken, day, level, tally.outages, tally.left_out),
    findings: if step == :dropped { tally.findings } else { [] },
    clean_days,
  })

  state.keys.put(key, row)
  Moved { key, step, level }
}

// ## Terms for the claims

spec fn notices_of(state: State, key: Str) -> Int { state.notices.count_in(:under(key)) }

// Whether a key stays, and either keeps its standing or has a new notice and has moved fairly.
spec fn is_kept_or_moved(before: State, after: State, key: Str, now: Moment) -> Bool {
  (from, to) = (before.standing_of(key), after.standing_of(key))
  (after.keys.row(key) is none) == (before.keys.row(key) is none)
    and if notices_of(after, key) == notices_of(before, key) {
      to == from
    } else {
      notices_of(after, key) > notices_of(before, key) and is_fair_move(from, to, now)
    }
}

// Whether a notice is as it was, or else is its key's next one and tells the step that it took.
spec fn is_kept_or_told(before: State, after: State, key: Str, number: Int) -> Bool {
  was = before.notices.row((key, number))
  now = after.notices.row((key, number))
  if identical(was, now) { return true }
  was is none
    and number == notices_of(before, key)
    and number < notices_of(after, key)
    and now is some(notice)
    and notice.tells_step(before.standing_of(key), after.standing_of(key))
    and after.calls_for(key, notice, before)
    and (notice.step != :dropped or notice.has_examples_and_schedules())
}

spec fn is_kept_or_fresher(before: State, after: State, place: (Text, Date)) -> Bool {
  if before.reviews.row(place) is some(was) {
    after.reviews.row(place) is some(now) and now.loads >= was.loads
  }
}

spec fn is_untouched(before: State, after: State, key: Str) -> Bool {
  identical(after.keys.row(key), before.keys.row(key))
    and notices_of(after, key) == notices_of(before, key)
    and (every day: Date { after.grade_of(key, day) == before.grade_of(key, day) })
    and every number: Int {
      identical(after.notices.row((key, number)), before.notices.row((key, number)))
    }
}

// ## Lemmas

proof fn is_first_step(first: State, earlier: State, later: State, key: Str, number: Int) {
  require notices_of(earlier, key) == notices_of(first, key)
  require earlier.standing_of(key) == first.standing_of(key)
  require every other: Int { is_kept_or_told(first, earlier, key, other) }
  require is_kept_or_told(earlier, later, key, number)
  claim is_kept_or_told(first, later, key, number)

  prove every other: Int {
    identical(earlier.notices.row((key, other)), first.notices.row((key, other)))
  }

  prove every day: Date { earlier.is_spent(key, day) == first.is_spent(key, day) }
}

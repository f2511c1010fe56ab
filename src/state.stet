// The stored data, and the rules that every change to it has to follow.
part state_history

import error
import time { Date }
import server/saved_state { Tx }
import server/store
import ./catalog { Product }
import ./downtime { Outage, Span }
import ./notices { Notice }
import ./records { Answer, Version }
import ./serving { Served }
import ./standing { Grade, GradedDay, History, Standing, Step }
import ./waste

pub type Holder = Text where 1 <= it.size <= 200
pub data ApiKey { holder: Holder, secret_hash: Text, standing: Standing = Standing {} }
pub data KeyIndexes { secret_hash: store.Index<Text> }

KeyIndexes is store.Indexes<Text, ApiKey> {
  fn add_keys(edit self, _name: Text, key: ApiKey) { @secret_hash.add_unique(key.secret_hash) }
}

pub data OutageIndexes { latest_first: store.Index<Int> }

OutageIndexes is store.Indexes<Text, Outage> {
  fn add_keys(edit self, _name: Text, outage: Outage) {
    @latest_first.add(rank(outage.span.starts))
  }
}

// A later start has a lower rank. Walking an index backward would reverse the names in a tie too.
fn rank(starts: Moment) -> Int { -starts.micros() }

// `loads` is the State's count when the day was assessed.
pub data Review { grade: Grade, loads: Int }

pub type State {
  pub products: store.Table<Text, Product> = store.Table(),                         // by name
  pub keys: store.Table<Text, ApiKey, store.InMemory, KeyIndexes> = store.Table(),  // by name

  // By product and time.
  pub publications: store.Table<(Text, Moment), Version, store.OnDisk> = store.Table(),

  // By product and version.
  pub contents: store.Table<(Text, Text), Text, store.OnDisk> = store.Table(),

  // By product. Earlier releases didn't keep this, and served the one with the latest time.
  pub served: store.Table<Text, Served> = store.Table(),

  // The whole seconds in which a load changed a product's ETag.
  pub tag_changes: store.Table<(Text, Moment), (), store.OnDisk> = store.Table(),

  // By key, time, product and request id.
  pub requests: store.Table<(Text, Moment, Text, Text), Answer, store.OnDisk> = store.Table(),

  // By name.
  pub outages: store.Table<Text, Outage, store.InMemory, OutageIndexes> = store.Table(),

  // How many batches of publications and requests have been loaded, products saved, and outages
  // given new times or products.
  pub loads: Int = 0,

  // By key and reviewed day.
  pub reviews: store.Table<(Text, Date), Review, store.OnDisk> = store.Table(),

  // By key, and numbered from 0 for each.
  pub notices: store.Table<(Text, Int), Notice, store.OnDisk> = store.Table(),
}

pub State is store.Tables

pub const database = saved_state.Database<State>.new()

// Whether all that was loaded in an earlier state is still here, as it was.
pub spec fn State.has_records_of(self, earlier: State) -> Bool {
  (every place: (Text, Moment) {
    if earlier.publications.row(place) is some(was) {
      identical(@publications.row(place), some(was))
    }
  })
    and (every place: (Text, Text) {
      if earlier.contents.row(place) is some(was) { identical(@contents.row(place), some(was)) }
    })
    and (every place: (Text, Moment) {
      if earlier.tag_changes.row(place) is not none { @tag_changes.row(place) is not none }
    })
    and every place: (Text, Moment, Text, Text) {
      if earlier.requests.row(place) is some(was) { identical(@requests.row(place), some(was)) }
    }
}

pub spec fn State.grade_of(self, key: Str, day: Date) -> Grade? { @reviews.row((key, day))?.grade }

pub spec fn State.has_notice(self, key: Str, notice: Notice) -> Bool {
  any number: Int { identical(@notices.row((key, number)), some(notice)) }
}

pub State is saved_state.Stored {
  fn check_caller(self, user: saved_state.AppUser, _now: Moment) {
    hash = user.key_hash else return
    if @keys.find(it => it.secret_hash, hash) is none {
      fail error.new(401, code: "secret_replaced")
    }
  }

  fn rules(before: State, after: State, edit tx: Tx) {
    // A new table won't compile until it's listed here. Give it a rule, or write `name: _`.
    State {
      products,
      keys,
      publications,
      contents,
      served: _,
      tag_changes,
      requests,
      outages,
      loads,
      reviews,
      notices: issued,
    } = after

    // Otherwise, changing a product's kind would close warnings to suspended keys.
    still_warnings = products.all_changes(before.products, (_, was, now) => {
      was?.kind != some(:severe_warning) or now?.kind == some(:severe_warning)
    })

    kept_warnings = tx.keeps_rule("a severe weather warning stays one", still_warnings)
    proved require kept_warnings

    records_stay = publications.all_old_rows(before.publications, _ => false)
      and contents.all_old_rows(before.contents, _ => false)
      and tag_changes.all_old_rows(before.tag_changes, _ => false)
      and requests.all_old_rows(before.requests, _ => false)

    kept_records = tx.keeps_rule("what was loaded is never changed or removed", records_stay)
    proved require kept_records

    past_stays = outages.all_changes(before.outages, (_, was, now) => {
      earlier = was else return true
      keeps_the_past(earlier, now, tx.now)
    })

    kept_past = tx.keeps_rule("an outage never takes back a second that has passed", past_stays)
    proved require kept_past

    // A review tells from this count whether another one saw more records.
    has_same_records = products.all_changes(before.products, (_, _, _) => false)
      and publications.all_changes(before.publications, (_, _, _) => false)
      and tag_changes.all_changes(before.tag_changes, (_, _, _) => false)
      and requests.all_changes(before.requests, (_, _, _) => false)

    loads_counted = loads > before.loads or (loads == before.loads and has_same_records)
    kept_loads_counted = tx.keeps_rule("every load is counted", loads_counted)
    proved require kept_loads_counted

    outages_counted = outages.all_changes(before.outages, (_, was, now) => {
      outage = now else return true
      (was is some(earlier) and outage == Outage { ..earlier, reason: outage.reason })
        or before.loads < outage.loads <= loads
    })

    kept_outages_counted =
      tx.keeps_rule("an outage's new times or products count as a load", outages_counted)
    proved require kept_outages_counted

    grades_stay = reviews.all_changes(before.reviews, (_, was, now) => {
      now is some(review) and not (was is some(earlier) and review.loads < earlier.loads)
    })

    kept_grades =
      tx.keeps_rule("a grade stays, until one that saw as many records replaces it", grades_stay)
    proved require kept_grades

    days_ended = reviews.all_changes(before.reviews, ((_, day), _, _) => day < time.date(tx.now))
    tx.guard_rule("only a day that has ended is graded", days_ended)

    fair_drops = keys.all_changes(before.keys, (_, was, now) => {
      key = now else return false
      is_fair_move(was?.standing else Standing {}, key.standing, tx.now)
    })

    kept_fair_drops =
      tx.keeps_rule("a key stays, and drops at most a step per notice period", fair_drops)
    proved require kept_fair_drops

    steps_announced = keys.all_changes(before.keys, (name, _, _) => {
      after.standing_of(name) == before.standing_of(name)
        or issued.count_under(name) > before.notices.count_under(name)
    })

    kept_steps_announced = tx.keeps_rule("every step has a notice", steps_announced)
    proved require kept_steps_announced

    notices_tell = issued.all_changes(before.notices, ((name, number), was, now) => {
      was is none
        and number == before.notices.count_under(name)
        and now is some(notice)
        and notice.tells_step(before.standing_of(name), after.standing_of(name))
    })

    kept_notices_tell =
      tx.keeps_rule("a notice tells the step that was taken, and is never changed", notices_tell)
    proved require kept_notices_tell

    steps_earned = issued.all_changes(before.notices, ((name, _), _, now) => {
      now is some(notice) and after.has_grades_for(name, notice, before)
    })

    kept_steps_earned = tx.keeps_rule("a step rests on the key's saved grades", steps_earned)
    proved require kept_steps_earned

    drops_explained = issued.all_changes(before.notices, (_, _, now) => {
      now is some(notice) and (notice.step != :dropped or notice.has_examples_and_schedules())
    })

    kept_drops_explained =
      tx.keeps_rule("a drop's notice has examples and a schedule", drops_explained)
    proved require kept_drops_explained
  }
}

pub fn State.standing_of(self, key: Str) -> Standing { @keys.get(key)?.standing else Standing {} }

// The outages that start near enough to a day that they may reach it, the latest first.
pub fn State.outages_near(
  self,
  day: Date,
) -> store.Iter<Text, Outage, store.InMemory, store.ByIndex<Int>> {
  start = day.start_of_day()
  @outages
    .all_by(it => it.latest_first)
    .after(rank(start + 24h))
    .through(rank(start - waste.retry_grace - downtime.max_length))
}

// The names and times of the outages that reach a day for any of these products. Rows are read in
// place, since one may list thousands of products.
pub fn State.outages_on(self, day: Date, products: [Text]) -> List<(Text, Span)> {
  claim every (name, span) in result {
    @outages.row(name) is some(outage) and outage.span == span and is_wanted(outage, day, products)
  }

  claim every name: Text {
    if @outages.row(name) is some(outage) and is_wanted(outage, day, products) {
      result.has((name, outage.span))
    }
  }

  var found = List<(Text, Span)>()
  for row in @outages_near(day) {
    invariant every name: Text {
      if @outages.row(name) is some(outage)
          and is_wanted(outage, day, products)
          and _rest.rows_left().get(name) is none {
        found.has((name, outage.span))
      }
    }

    (span, is_for_any) =
      row.read(outage => (outage.span, products.any(product => outage.is_for(product))))
    if is_for_any and span.reaches(day) { found.push((row.key(), span)) }
  }

  found
}

// The names of those outages, sorted.
pub fn State.outage_names(self, day: Date, products: [Text]) -> List<Text> {
  if products.is_empty() { return [] }
  @outages_on(day, products).map(((name, _)) => name).sorted()
}

spec fn is_wanted(outage: Outage, day: Date, products: [Text]) -> Bool {
  is_in_reach(outage, day)
    and any product in products { outage.covers(product, outage.span.starts) }
}

// Whether an outage that reaches a day got its times or products after this many loads.
pub fn State.has_outage_since(self, day: Date, loads: Int) -> Bool {
  claim result or @has_seen_outages(day, loads)

  for row in @outages_near(day) {
    if row.read(outage => outage.loads > loads and outage.span.reaches(day)) { return true }
  }

  false
}

pub spec fn State.has_seen_outages(self, day: Date, loads: Int) -> Bool {
  every name: Text {
    if @outages.row(name) is some(outage) and is_in_reach(outage, day) { outage.loads <= loads }
  }
}

// Whether an outage covers any of a day, or of the five minutes before it.
pub spec fn is_in_reach(outage: Outage, day: Date) -> Bool {
  max(outage.span.starts, day.start_of_day() - 5m) <= outage.span.ends
    and outage.span.starts < day.start_of_day() + 24h
}

// Whether the key's grades call for the step in a notice. `before` is the state before that step.
fn State.has_grades_for(self, key: Str, notice: Notice, before: State) -> Bool {
  claim result == @calls_for(key, notice, before)

  grade = @reviews.get((key, notice.day))?.grade
  match notice.step {
    :dropped => grade == some(:wasteful)
    :withdrawn => {
      steps = notices.steps_for(before.notices_to(key), notice.day)
      grade is some(:clean) | some(:noisy)
        and (before.standing_of(key).strikes.has(notice.day) or steps.has(:dropped))
        and not steps.has(:withdrawn)
    }
    :restored => @has_clean_run(key, notice.clean_days, before)
  }
}

fn State.has_clean_run(self, key: Str, days: [Date], before: State) -> Bool {
  claim result == @is_clean_run(key, days, before)

  spent = notices.spent_days(before.notices_to(key))
  days.size == 5
    and (every i in 1..5 { days[i] < days[i - 1] })
    and days.all(day => @reviews.get((key, day))?.grade == some(:clean) and not spent.has(day))
    and @graded_days(key, days[4]).all(graded => {
      graded.day > days[0]
        or (graded.grade == :clean and (days.has(graded.day) or spent.has(graded.day)))
    })
}

// The same, for claims.
pub spec fn State.calls_for(self, key: Str, notice: Notice, before: State) -> Bool {
  match notice.step {
    :dropped => @grade_of(key, notice.day) == some(:wasteful)
    :withdrawn => @grade_of(key, notice.day) is some(:clean) | some(:noisy)
      and (before.standing_of(key).strikes.has(notice.day)
        or before.was_told(key, :dropped, notice.day))
      and not before.was_told(key, :withdrawn, notice.day)
    :restored => @is_clean_run(key, notice.clean_days, before)
  }
}

// Whether these are five clean days, newest first, that weren't spent `before`, and any other
// graded day among them is clean and was spent.
pub spec fn State.is_clean_run(self, key: Str, days: [Date], before: State) -> Bool {
  days.size == 5
    and (every i in 1..5 { days[i] < days[i - 1] })
    and (every day in days {
      @grade_of(key, day) == some(:clean) and not before.is_spent(key, day)
    })
    and every day: Date {
      if days[4] <= day <= days[0] and @grade_of(key, day) is some(grade) {
        grade == :clean and (days.has(day) or before.is_spent(key, day))
      }
    }
}

// Whether all that an outage covered up to the current second is still covered. `to` is none if it
// was removed.
fn keeps_the_past(from: Outage, to: Outage?, now: Moment) -> Bool {
  claim every product: Text {
    every second: Moment {
      if result and second <= now.round_down(1s) and from.covers(product, second) {
        to is some(new) and new.covers(product, second)
      }
    }
  }

  last_second = min(from.span.ends, now.round_down(1s))
  if now < from.span.starts { return true }
  new = to else return false
  new.span.starts <= from.span.starts and last_second <= new.span.ends and match new.products {
    some(kept) => from.products is some(listed) and listed.all(product => kept.has(product))
    none => true
  }
}

// A drop is one step, comes after the last notice period and starts another. Nothing shortens one.
pub fn is_fair_move(from: Standing, to: Standing, now: Moment) -> Bool {
  if from.notice_ends is some(ends) and not to.is_protected_until(ends) { return false }
  steps_down = Int(to.level()) - Int(from.level())
  if steps_down <= 0 { return true }
  steps_down == 1
    and not from.is_on_notice(now)
    and to.is_protected_until(now + standing.notice_period)
}

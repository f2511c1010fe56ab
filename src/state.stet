// The stored data. Its parts have the rules that every change has to follow, and its lookups.
part state_rules, state_history

import error
import time { Date }
import server/saved_state { Tx }
import server/store
import ./catalog { Product }
import ./downtime { Outage, Span }
import ./notices { Notice }
import ./records { Answer, Version }
import ./serving { Served }
import ./standing { Grade, GradedDay, History, Standing, Step }
import ./waste

pub type Holder = Text where 1 <= it.size <= 200
pub data ApiKey { holder: Holder, secret_hash: Text, standing: Standing = Standing {} }
pub data KeyIndexes { secret_hash: store.Index<Text> }

KeyIndexes is store.Indexes<Text, ApiKey> {
  fn add_keys(edit self, _name: Text, key: ApiKey) { @secret_hash.add_unique(key.secret_hash) }
}

pub data OutageIndexes { latest_first: store.Index<Int> }

OutageIndexes is store.Indexes<Text, Outage> {
  fn add_keys(edit self, _name: Text, outage: Outage) {
    @latest_first.add(rank(outage.span.starts))
  }
}

// A later start has a lower rank. Walking an index backward would reverse the names in a tie too.
fn rank(starts: Moment) -> Int { -starts.micros() }

// `loads` is the State's count when the day was assessed.
pub data Review { grade: Grade, loads: Int }

pub type State {
  pub products: store.Table<Text, Product> = store.Table(),                         // by name
  pub keys: store.Table<Text, ApiKey, store.InMemory, KeyIndexes> = store.Table(),  // by name

  // By product and time.
  pub publications: store.Table<(Text, Moment), Version, store.OnDisk> = store.Table(),

  // By product and version.
  pub contents: store.Table<(Text, Text), Text, store.OnDisk> = store.Table(),

  // By product. Earlier releases didn't keep this, and served the one with the latest time.
  pub served: store.Table<Text, Served> = store.Table(),

  // The whole seconds in which a load changed a product's ETag.
  pub tag_changes: store.Table<(Text, Moment), (), store.OnDisk> = store.Table(),

  // By key, time, product and request id.
  pub requests: store.Table<(Text, Moment, Text, Text), Answer, store.OnDisk> = store.Table(),

  // By name.
  pub outages: store.Table<Text, Outage, store.InMemory, OutageIndexes> = store.Table(),

  // How many batches of publications and requests have been loaded, products saved, and outages
  // given new times or products.
  pub loads: Int = 0,

  // By key and reviewed day.
  pub reviews: store.Table<(Text, Date), Review, store.OnDisk> = store.Table(),

  // By key, and numbered from 0 for each.
  pub notices: store.Table<(Text, Int), Notice, store.OnDisk> = store.Table(),
}

pub State is store.Tables

pub const database = saved_state.Database<State>.new()

// Whether all that was loaded in an earlier state is still here, as it was.
pub spec fn State.has_records_of(self, earlier: State) -> Bool {
  (every place: (Text, Moment) {
    if earlier.publications.row(place) is some(was) {
      identical(@publications.row(place), some(was))
    }
  })
    and (every place: (Text, Text) {
      if earlier.contents.row(place) is some(was) { identical(@contents.row(place), some(was)) }
    })
    and (every place: (Text, Moment) {
      if earlier.tag_changes.row(place) is not none { @tag_changes.row(place) is not none }
    })
    and every place: (Text, Moment, Text, Text) {
      if earlier.requests.row(place) is some(was) { identical(@requests.row(place), some(was)) }
    }
}

pub spec fn State.grade_of(self, key: Str, day: Date) -> Grade? { @reviews.row((key, day))?.grade }

pub spec fn State.has_notice(self, key: Str, notice: Notice) -> Bool {
  any number: Int { identical(@notices.row((key, number)), some(notice)) }
}

pub fn State.standing_of(self, key: Str) -> Standing { @keys.get(key)?.standing else Standing {} }

// The outages that start near enough to a day that they may reach it, the latest first.
pub fn State.outages_near(
  self,
  day: Date,
) -> store.Iter<Text, Outage, store.InMemory, store.ByIndex<Int>> {
  start = day.start_of_day()
  @outages
    .all_by(it => it.latest_first)
    .after(rank(start + 24h))
    .through(rank(start - waste.retry_grace - downtime.max_length))
}

// The names and times of the outages that reach a day for any of these products. Rows are read in
// place, since one may list thousands of products.
pub fn State.outages_on(self, day: Date, products: [Text]) -> List<(Text, Span)> {
  claim every (name, span) in result {
    @outages.row(name) is some(outage) and outage.span == span and is_wanted(outage, day, products)
  }

  claim every name: Text {
    if @outages.row(name) is some(outage) and is_wanted(outage, day, products) {
      result.has((name, outage.span))
    }
  }

  var found = List<(Text, Span)>()
  for row in @outages_near(day) {
    invariant every name: Text {
      if @outages.row(name) is some(outage)
          and is_wanted(outage, day, products)
          and _rest.rows_left().get(name) is none {
        found.has((name, outage.span))
      }
    }

    (span, is_for_any) =
      row.read(outage => (outage.span, products.any(product => outage.is_for(product))))
    if is_for_any and span.reaches(day) { found.push((row.key(), span)) }
  }

  found
}

// The names of those outages, sorted.
pub fn State.outage_names(self, day: Date, products: [Text]) -> List<Text> {
  if products.is_empty() { return [] }
  @outages_on(day, products).map(((name, _)) => name).sorted()
}

spec fn is_wanted(outage: Outage, day: Date, products: [Text]) -> Bool {
  is_in_reach(outage, day)
    and any product in products { outage.covers(product, outage.span.starts) }
}

// Whether an outage that reaches a day got its times or products after this many loads.
pub fn State.has_outage_since(self, day: Date, loads: Int) -> Bool {
  claim result or @has_seen_outages(day, loads)

  for row in @outages_near(day) {
    if row.read(outage => outage.loads > loads and outage.span.reaches(day)) { return true }
  }

  false
}

pub spec fn State.has_seen_outages(self, day: Date, loads: Int) -> Bool {
  every name: Text {
    if @outages.row(name) is some(outage) and is_in_reach(outage, day) { outage.loads <= loads }
  }
}

// Whether an outage covers any of a day, or of the five minutes before it.
pub spec fn is_in_reach(outage: Outage, day: Date) -> Bool {
  max(outage.span.starts, day.start_of_day() - 5m) <= outage.span.ends
    and outage.span.starts < day.start_of_day() + 24h
}

// Whether the key's grades call for the step in a notice. `before` is the state before that step.
fn State.has_grades_for(self, key: Str, notice: Notice, before: State) -> Bool {
  claim result == @calls_for(key, notice, before)

  grade = @reviews.get((key, notice.day))?.grade
  match notice.step {
    :dropped => grade == some(:wasteful)
    :withdrawn => {
      steps = notices.steps_for(before.notices_to(key), notice.day)
      grade is some(:clean) | some(:noisy)
        and (before.standing_of(key).strikes.has(notice.day) or steps.has(:dropped))
        and not steps.has(:withdrawn)
    }
    :restored => @has_clean_run(key, notice.clean_days, before)
  }
}

fn State.has_clean_run(self, key: Str, days: [Date], before: State) -> Bool {
  claim result == @is_clean_run(key, days, before)

  spent = notices.spent_days(before.notices_to(key))
  days.size == 5
    and (every i in 1..5 { days[i] < days[i - 1] })
    and days.all(day => @reviews.get((key, day))?.grade == some(:clean) and not spent.has(day))
    and @graded_days(key, days[4]).all(graded => {
      graded.day > days[0]
        or (graded.grade == :clean and (days.has(graded.day) or spent.has(graded.day)))
    })
}

// The same, for claims.
pub spec fn State.calls_for(self, key: Str, notice: Notice, before: State) -> Bool {
  match notice.step {
    :dropped => @grade_of(key, notice.day) == some(:wasteful)
    :withdrawn => @grade_of(key, notice.day) is some(:clean) | some(:noisy)
      and (before.standing_of(key).strikes.has(notice.day)
        or before.was_told(key, :dropped, notice.day))
      and not before.was_told(key, :withdrawn, notice.day)
    :restored => @is_clean_run(key, notice.clean_days, before)
  }
}

// Whether these are five clean days, newest first, that weren't spent `before`, and any other
// graded day among them is clean and was spent.
pub spec fn State.is_clean_run(self, key: Str, days: [Date], before: State) -> Bool {
  days.size == 5
    and (every i in 1..5 { days[i] < days[i - 1] })
    and (every day in days {
      @grade_of(key, day) == some(:clean) and not before.is_spent(key, day)
    })
    and every day: Date {
      if days[4] <= day <= days[0] and @grade_of(key, day) is some(grade) {
        grade == :clean and (days.has(day) or before.is_spent(key, day))
      }
    }
}

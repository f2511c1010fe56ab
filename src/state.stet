// The stored data, and the rules that every change to it has to follow.
import error
import time { Date }
import server/saved_state { Tx }
import server/store
import ./catalog { Product }
import ./notices { Notice }
import ./records { Answer, Version }
import ./standing { Grade, GradedDay, Standing }

pub type Holder = Text where 1 <= it.size <= 200
pub data ApiKey { holder: Holder, secret_hash: Text, standing: Standing = Standing {} }
pub data KeyIndexes { secret_hash: store.Index<Text> }

KeyIndexes is store.Indexes<Text, ApiKey> {
  fn add_keys(edit self, _name: Text, key: ApiKey) { @secret_hash.add_unique(key.secret_hash) }
}

// `loads` is the State's count when the day was assessed.
pub data Review { grade: Grade, loads: Int }

pub type State {
  pub products: store.Table<Text, Product> = store.Table(),                         // by name
  pub keys: store.Table<Text, ApiKey, store.InMemory, KeyIndexes> = store.Table(),  // by name

  // By product and time.
  pub publications: store.Table<(Text, Moment), Version, store.OnDisk> = store.Table(),

  // By product and version.
  pub contents: store.Table<(Text, Text), Text, store.OnDisk> = store.Table(),

  // By key, time, product and request id.
  pub requests: store.Table<(Text, Moment, Text, Text), Answer, store.OnDisk> = store.Table(),

  // How many batches of publications and requests have been loaded.
  pub loads: Int = 0,

  // By key and reviewed day.
  pub reviews: store.Table<(Text, Date), Review, store.OnDisk> = store.Table(),

  // By key, and numbered from 0 for each.
  pub notices: store.Table<(Text, Int), Notice, store.OnDisk> = store.Table(),
}

pub State is store.Tables

pub const database = saved_state.Database<State>.new()

// Returns as many of a key's latest graded days as it takes to earn a step, newest first.
pub fn State.recent_days(self, key: Str) -> List<GradedDay> {
  latest = @reviews.all().under(key).reversed().limit(standing.clean_days_per_step)
  latest.map(row => GradedDay { day: row.key().1, grade: row.value().grade })
}

pub State is saved_state.Stored {
  fn check_caller(self, user: saved_state.AppUser, _now: Moment) {
    hash = user.key_hash else return
    if @keys.find(it => it.secret_hash, hash) is none {
      fail error.new(401, code: "secret_replaced")
    }
  }

  fn rules(before: State, after: State, edit tx: Tx) {
    // A new table won't compile until it's listed here. Give it a rule, or write `name: _`.
    State {
      products,
      keys,
      publications,
      contents,
      requests,
      loads: _,
      reviews: _,
      notices: issued,
    } = after

    // Otherwise, changing a product's kind would close warnings to suspended keys.
    still_warnings = products.all_changes(before.products, (_, was, now) => {
      was?.kind != some(:severe_warning) or now?.kind == some(:severe_warning)
    })

    kept_warnings = tx.keeps_rule("a severe weather warning stays one", still_warnings)
    proved require kept_warnings

    records_stay = publications.all_old_rows(before.publications, _ => false)
      and contents.all_old_rows(before.contents, _ => false)
      and requests.all_old_rows(before.requests, _ => false)

    tx.guard_rule("what was loaded is never changed or removed", records_stay)

    fair_drops = keys.all_changes(before.keys, (_, was, now) => {
      key = now else return false
      is_fair_move(was?.standing else Standing {}, key.standing, tx.now)
    })

    kept_fair_drops =
      tx.keeps_rule("a key stays, and drops at most a step per notice period", fair_drops)
    proved require kept_fair_drops

    steps_announced = keys.all_changes(before.keys, (name, _, _) => {
      after.standing_of(name) == before.standing_of(name)
        or issued.count_under(name) > before.notices.count_under(name)
    })

    kept_steps_announced = tx.keeps_rule("every step has a notice", steps_announced)
    proved require kept_steps_announced

    notices_tell = issued.all_changes(before.notices, ((name, number), was, now) => {
      was is none
        and number == before.notices.count_under(name)
        and now is some(notice)
        and notice.tells_step(before.standing_of(name), after.standing_of(name))
    })

    kept_notices_tell =
      tx.keeps_rule("a notice tells the step that was taken, and is never changed", notices_tell)
    proved require kept_notices_tell

    drops_explained = issued.all_changes(before.notices, (_, _, now) => {
      if now is some(notice) and notice.step == :dropped {
        notice.has_examples_and_schedules()
      } else {
        true
      }
    })

    tx.guard_rule("a drop's notice has examples and a schedule", drops_explained)
  }
}

pub fn State.standing_of(self, key: Str) -> Standing { @keys.get(key)?.standing else Standing {} }

// A drop is one step, comes after the last notice period and starts another. Nothing shortens one.
fn is_fair_move(from: Standing, to: Standing, now: Moment) -> Bool {
  if from.notice_ends is some(ends) and not to.is_protected_until(ends) { return false }
  steps_down = Int(to.level()) - Int(from.level())
  if steps_down <= 0 { return true }
  steps_down == 1
    and not from.is_on_notice(now)
    and to.is_protected_until(now + standing.notice_period)
}

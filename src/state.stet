// The stored data. Its parts have the rules that every change has to follow, and its lookups.
part state_rules, state_outages, state_history, state_steps

import error
import time { Date }
import server/saved_state { Tx }
import server/store
import ./catalog { Product }
import ./downtime { Outage, Span }
import ./notices { Notice }
import ./records { Answer, Version }
import ./serving { Served }
import ./standing { Grade, GradedDay, History, Standing, Step }
import ./waste

pub type Holder = Text where 1 <= it.size <= 200
pub data ApiKey { holder: Holder, secret_hash: Text, standing: Standing = Standing {} }
pub data KeyIndexes { secret_hash: store.Index<Text> }

KeyIndexes is store.Indexes<Text, ApiKey> {
  fn add_keys(edit self, _name: Text, key: ApiKey) { @secret_hash.add_unique(key.secret_hash) }
}

pub data OutageIndexes { latest_first: store.Index<Int> }

OutageIndexes is store.Indexes<Text, Outage> {
  fn add_keys(edit self, _name: Text, outage: Outage) {
    @latest_first.add(rank(outage.span.starts))
  }
}

// A later start has a lower rank. Walking an index backward would reverse the names in a tie too.
fn rank(starts: Moment) -> Int { -starts.micros() }

// `loads` is the State's count when the day was assessed.
pub data Review { grade: Grade, loads: Int }

pub type State {
  pub products: store.Table<Text, Product> = store.Table(),                         // by name
  pub keys: store.Table<Text, ApiKey, store.InMemory, KeyIndexes> = store.Table(),  // by name

  // By product and time.
  pub publications: store.Table<(Text, Moment), Version, store.OnDisk> = store.Table(),

  // By product and version.
  pub contents: store.Table<(Text, Text), Text, store.OnDisk> = store.Table(),

  // By product. Earlier releases didn't keep this, and served the one with the latest time.
  pub served: store.Table<Text, Served> = store.Table(),

  // The whole seconds in which a load changed a product's ETag.
  pub tag_changes: store.Table<(Text, Moment), (), store.OnDisk> = store.Table(),

  // By key, time, product and request id.
  pub requests: store.Table<(Text, Moment, Text, Text), Answer, store.OnDisk> = store.Table(),

  // By name.
  pub outages: store.Table<Text, Outage, store.InMemory, OutageIndexes> = store.Table(),

  // How many batches of publications and requests have been loaded, products saved, and outages
  // given new times or products.
  pub loads: Int = 0,

  // By key and reviewed day.
  pub reviews: store.Table<(Text, Date), Review, store.OnDisk> = store.Table(),

  // By key, and numbered from 0 for each.
  pub notices: store.Table<(Text, Int), Notice, store.OnDisk> = store.Table(),
}

pub State is store.Tables

pub const database = saved_state.Database<State>.new()

pub fn State.standing_of(self, key: Str) -> Standing { @keys.get(key)?.standing else Standing {} }

// ## Terms for the claims

// Whether all that was loaded in an earlier state is still here, as it was.
pub spec fn State.has_records_of(self, earlier: State) -> Bool {
  (every place: (Text, Moment) {
    if earlier.publications.row(place) is some(was) {
      identical(@publications.row(place), some(was))
    }
  })
    and (every place: (Text, Text) {
      if earlier.contents.row(place) is some(was) { identical(@contents.row(place), some(was)) }
    })
    and (every place: (Text, Moment) {
      if earlier.tag_changes.row(place) is not none { @tag_changes.row(place) is not none }
    })
    and every place: (Text, Moment, Text, Text) {
      if earlier.requests.row(place) is some(was) { identical(@requests.row(place), some(was)) }
    }
}

pub spec fn State.grade_of(self, key: Str, day: Date) -> Grade? { @reviews.row((key, day))?.grade }

pub spec fn State.has_notice(self, key: Str, notice: Notice) -> Bool {
  any number: Int { identical(@notices.row((key, number)), some(notice)) }
}

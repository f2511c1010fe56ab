// The stored data, and the rules that every change to it has to follow.
import error
import server/saved_state { Tx }
import server/store
import ./catalog { Product }
import ./records { Answer, Version }
import ./standing { Standing }

pub type Holder = Text where 1 <= it.size <= 200
pub data ApiKey { holder: Holder, secret_hash: Text, standing: Standing = Standing {} }
pub data KeyIndexes { secret_hash: store.Index<Text> }

KeyIndexes is store.Indexes<Text, ApiKey> {
  fn add_keys(edit self, _name: Text, key: ApiKey) { @secret_hash.add_unique(key.secret_hash) }
}

pub type State {
  pub products: store.Table<Text, Product> = store.Table(),                         // by name
  pub keys: store.Table<Text, ApiKey, store.InMemory, KeyIndexes> = store.Table(),  // by name

  // By product and time.
  pub publications: store.Table<(Text, Moment), Version, store.OnDisk> = store.Table(),

  // By product and version.
  pub contents: store.Table<(Text, Text), Text, store.OnDisk> = store.Table(),

  // By key, time, product and request id.
  pub requests: store.Table<(Text, Moment, Text, Text), Answer, store.OnDisk> = store.Table(),
}

pub State is store.Tables

pub const database = saved_state.Database<State>.new()

pub State is saved_state.Stored {
  fn check_caller(self, user: saved_state.AppUser, _now: Moment) {
    hash = user.key_hash else return
    if @keys.find(it => it.secret_hash, hash) is none {
      fail error.new(401, code: "secret_replaced")
    }
  }

  fn rules(before: State, after: State, edit tx: Tx) {
    // A new table won't compile until it's listed here. Give it a rule, or write `name: _`.
    State { products, keys: _, publications, contents, requests } = after

    // Otherwise, changing a product's kind would close warnings to suspended keys.
    still_warnings = products.all_changes(before.products, (_, was, now) => {
      was?.kind != some(:severe_warning) or now?.kind == some(:severe_warning)
    })

    kept_warnings = tx.keeps_rule("a severe weather warning stays one", still_warnings)
    proved require kept_warnings

    records_stay = publications.all_old_rows(before.publications, _ => false)
      and contents.all_old_rows(before.contents, _ => false)
      and requests.all_old_rows(before.requests, _ => false)

    tx.guard_rule("what was loaded is never changed or removed", records_stay)
  }
}

// The stored data, and the rules that every change to it has to follow.
import server/saved_state { Tx }
import server/store
import ./catalog { Product }

pub type State {
  pub products: store.Table<Text, Product> = store.Table(),  // by name
}

pub State is store.Tables

pub const database = saved_state.Database<State>.new()

pub State is saved_state.Stored {
  fn rules(before: State, after: State, edit tx: Tx) {
    // A new table won't compile until it's listed here. Give it a rule, or write `name: _`.
    State { products } = after

    // Otherwise, changing a product's kind would close warnings to suspended keys.
    still_warnings = products.all_changes(before.products, (_, was, now) => {
      was?.kind != some(:severe_warning) or now?.kind == some(:severe_warning)
    })

    kept_warnings = tx.keeps_rule("a severe weather warning stays one", still_warnings)
    proved require kept_warnings
  }
}

// Finds when a product changed, from its stored publications and the loads that changed its ETag.
import ./records { Version, to_second }
import ./state { State }

// Returns when a product changed. The list begins with the publication that was current at `start`.
// Publishing the same version again isn't a change.
pub fn changes_between(state: State, product: Str, start: Moment, end: Moment) -> List<Moment> {
  claim every at: Moment {
    if start <= at < end and is_change(state, product, at) { result.has(to_second(at)) }
  }

  all = published(state, product, start, end)
  var changes = List<Moment>(), current: Text? = none
  for done, ((_, at), version) in all {
    invariant current == if done == 0 { none } else { some(all[done - 1].1) }
    invariant every i in 0..done {
      if is_change(state, product, all[i].0.1) { changes.has(to_second(all[i].0.1)) }
    }

    if current != some(version) { changes.push(to_second(at)) }
    current = version
  }

  changes
}

// Returns a product's publications in a span of time, after the one that was current at its start.
fn published(
  state: State,
  product: Str,
  start: Moment,
  end: Moment,
) -> List<((Text, Moment), Version)> {
  claim every ((_, at), version) in result {
    state.publications.row((product, at)) == some(version)
  }

  claim every i in 1..result.size {
    is_previous(state, product, result[i - 1].0.1, result[i].0.1)
  }

  claim every at: Moment {
    if start <= at < end and state.publications.row((product, at)) is not none {
      any i in 0..result.size { result[i].0.1 == at }
    }
  }

  earlier =
    state.publications.all().under(product).before((product, start)).reversed().limit(1).to_list()
  prove earlier.size <= 1
  prove every row in earlier { row.0.0 == product and row.0.1 < start }
  prove every at: Moment {
    if at < start and state.publications.row((product, at)) is not none {
      earlier.size == 1 and at <= earlier[0].0.1
    }
  }

  within = state.publications.all().from((product, start)).before((product, end)).to_list()
  prove every row in within { row.0.0 == product and start <= row.0.1 < end }
  prove every j in 0..within.size {
    every i in 0..j { within[i].0 < within[j].0 }
  }

  prove every j in 0..within.size {
    every i in 0..j { within[i].0.1 < within[j].0.1 }
  }

  prove every at: Moment {
    if start <= at < end and state.publications.row((product, at)) is not none {
      within.map(row => row.0).has((product, at))
    }
  }

  prove every at: Moment {
    if start <= at < end and state.publications.row((product, at)) is not none {
      any i in 0..within.size { within[i].0.1 == at }
    }
  }

  prove every i in 1..within.size {
    is_previous(state, product, within[i - 1].0.1, within[i].0.1)
  }

  prove if earlier.size == 1 and within.size > 0 {
    is_previous(state, product, earlier[0].0.1, within[0].0.1)
  }

  earlier + within
}

pub fn tag_changes_between(state: State, product: Str, start: Moment, end: Moment) -> List<Moment> {
  claim every at: Moment {
    result.has(at) == (start <= at < end and state.tag_changes.row((product, at)) is not none)
  }

  state.tag_changes.all().from((product, start)).before((product, end)).keys().map(((_, at)) => at)
}

// ## Terms for the claims

// Whether something was published at this time, other than the version just before it.
pub spec fn is_change(state: State, product: Str, at: Moment) -> Bool {
  state.publications.row((product, at)) is some(version) and every earlier: Moment {
    if is_previous(state, product, earlier, at) {
      state.publications.row((product, earlier)) != some(version)
    }
  }
}

spec fn is_previous(state: State, product: Str, earlier: Moment, at: Moment) -> Bool {
  earlier < at and every between: Moment {
    if earlier < between < at { state.publications.row((product, between)) is none }
  }
}

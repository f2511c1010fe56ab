// Which of a product's publications the feed serves, and under which ETag.
import ./records { Publication, Version }
import ./state { State }

// `loaded_at` is none for one that was loaded before those times were kept.
pub data Served { at: Moment, loaded_at: Moment? }

// Whether a batch's latest new publication takes this one's place. One that was loaded before its
// own time came from a fast clock, so its load is the better guess at when it was issued.
pub fn Served.gives_way_to(self, new_at: Moment, now: Moment) -> Bool {
  // Nothing is hidden by what was loaded before it was issued.
  claim if @loaded_at is some(loaded) and loaded <= new_at and new_at != @at { result }
  claim if new_at > @at { result }

  // Nor by what's older on both clocks.
  claim if new_at < @at and @loaded_at is some(loaded) and loaded - new_at >= 1s { not result }

  // If its time is still ahead, it was loaded early, and this is the earliest that could have been.
  loaded = @loaded_at else if now < @at { @at - records.max_clock_skew } else { @at }
  new_at > @at or (loaded < @at and new_at >= loaded.round_down(1s))
}

// Returns none if the product has never been published.
pub fn current(state: State, product: Str) -> Served? {
  state.served.get(product) else Served { at: try latest(state, product), loaded_at: none }
}

fn latest(state: State, product: Str) -> Moment? {
  claim match result {
    some(at) => is_latest(state, product, at)
    none => every at: Moment { state.publications.row((product, at)) is none }
  }

  ((_, at), _) = try state.publications.all().under(product).reversed().limit(1).to_list().first()
  at
}

pub fn version_at(state: State, product: Str, at: Moment) -> Version {
  state.publications.get((product, at)) else panic("what's served was loaded")
}

// A version's content may be loaded later, and those who fetched it before then need it too. No
// version has a ~ in it.
pub fn tag_of(publication: Publication) -> Text {
  if publication.content is none { "{publication.version}~" } else { publication.version }
}

// What one batch added to a product.
pub data Additions {
  latest: (Moment, Version)? = none,  // of its new publications
  contents: List<Version> = [],       // the versions that got their content
}

// Serves what a batch added, if the rule says so, and saves the second if that changes the ETag.
// `was` is what was being served before the batch was saved.
pub fn update(edit state: State, product: Str, was: Served?, added: Additions, now: Moment) {
  claim state.has_records_of(old state)

  old_version = was.map(each => version_at(state, product, each.at))
  var version = old_version
  if added.latest is some((at, new)) and (was?.gives_way_to(at, now) else true) {
    state.served.put(product, Served { at, loaded_at: now })
    version = new
  }

  if changes_tag(old_version, version, added) {
    state.tag_changes.put((product, now.round_down(1s)), ())
  }
}

// Whether `tag_of` has another answer after a batch. Comparing the tags themselves would read every
// product's content while other writers wait.
fn changes_tag(old_version: Version?, version: Version?, added: Additions) -> Bool {
  version != old_version or (version is some(same) and added.contents.has(same))
}

// ## Terms for the claims

pub spec fn is_served(state: State, product: Str, at: Moment) -> Bool {
  match state.served.row(product) {
    some(row) => row.at == at
    none => is_latest(state, product, at)
  }
}

spec fn is_latest(state: State, product: Str, at: Moment) -> Bool {
  state.publications.row((product, at)) is not none and every later: Moment {
    if later > at { state.publications.row((product, later)) is none }
  }
}

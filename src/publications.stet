// Loading what the agency published, and serving the latest of it to keys.
import error
import json { Json }
import time { Timestamp }
import server/http { Request, Response, SignedIn, Staff }
import server/verbs { Verbs }
import ./access
import ./catalog { Name }
import ./records { Loaded, Version }
import ./serving { Served }
import ./state { State, database }

pub fn add_routes(edit router: http.Router<Text>) {
  router.read("GET /feed/:product", feed)
  router.with(http.Options { max_body: records.max_batch_bytes, time_limit: 2m }, group => {
    group.write("POST /publications", load)
  })
}

pub data Publication is Json { product: Name, at: Timestamp, version: Version, content: Text? }

type Publications = List<Publication> where it.size <= records.max_batch
data Batch is Json { publications: Publications }

fn load(operator: Staff<Text>, request: Request, batch: Batch) -> Response {
  database.write(request, operator, (state, tx) => {
    added = add_batch(edit state, batch.publications, tx.now)
    state.loads += 1
    http.json_of(200, Loaded { added, already_loaded: batch.publications.size - added })
  })
}

// Returns how many of the publications are new.
fn add_batch(edit state: State, batch: [Publication], now: Moment) -> Int {
  claim state.has_records_of(old state)

  products = Set.of<Text>(batch.map(publication => publication.product)).keys()
  was_served = Map.of(products, product => (product, served(state, product)))
  var added = 0, latest_new = Map<Text, (Moment, Version)>(), new_contents = Set<(Text, Text)>()
  for index, publication in batch {
    Publication { product, at, version, content } = publication
    if content is not none and not state.contents.has((product, version)) {
      new_contents.add((product, version))
    }

    if not add(edit state, publication, "publications[{index}]", now) { continue }
    added += 1
    if latest_new.get(product) is some((other, _)) and other > at.moment() { continue }
    latest_new[product] = (at.moment(), version)
  }

  for product, was in was_served {
    old_version = was.map(each => version_at(state, product, each.at))
    var version = old_version
    if latest_new.get(product) is some((at, new)) and (was?.gives_way_to(at, now) else true) {
      state.served.put(product, Served { at, loaded_at: now })
      version = new
    }

    // Comparing the tags themselves would read every product's content while other writers wait.
    if version != old_version or (version is some(same) and new_contents.has((product, same))) {
      state.tag_changes.put((product, now.round_down(1s)), ())
    }
  }

  added
}

// Returns whether the publication is new. `field` says where it is in the request.
fn add(edit state: State, new: Publication, field: Str, now: Moment) -> Bool {
  claim state.has_records_of(old state)

  at = new.at.moment()
  if not state.products.has(new.product) {
    fail records.invalid("{field}.product", "isn't in the catalog")
  }

  if records.is_in_future(at, now) { fail records.invalid("{field}.at", "is in the future") }

  // New content under an old version would hide a change, and make requests for it look like waste.
  if new.content is some(content) {
    match state.contents.get((new.product, new.version)) {
      some(known) => if known != content { fail records.contradiction("{field}.content") }
      none => state.contents.insert((new.product, new.version), content)
    }
  }

  if state.publications.get((new.product, at)) is some(known) {
    if known != new.version { fail records.contradiction("{field}.version") }
    return false
  }

  state.publications.insert((new.product, at), new.version)
  true
}

fn feed(caller: SignedIn<Text>, request: Request, product: Name) -> Response {
  key = access.own_key(caller)
  publication = database.read(request, state => fetch(state, key, product))

  // The tag is weak, since a reissue of the same version has another time.
  current = http.Version { tag: publication.tag(), weak: true }
  condition = request.check_preconditions(current)
  if condition is not :full { return condition.empty_response(current) }
  http.json_of(200, publication).header("etag", current.etag())
}

// A version's content may be loaded later, and those who fetched it before then need it too. No
// version has a ~ in it.
fn Publication.tag(self) -> Text {
  if @content is none { "{@version}~" } else { @version }
}

pub fn fetch(state: State, key: Str, product: Name) -> Publication {
  // Every registered key gets the current severe weather warning, whatever its standing.
  claim every at: Moment {
    if state.keys.row(key) is not none
        and state.products.row(product)?.kind == some(:severe_warning)
        and is_served(state, product, at) {
      succeeds
        and result.at == Timestamp.of(at)
        and state.publications.row((product, at)) == some(result.version)
        and result.content == state.contents.row((product, result.version))
    }
  }

  access.check_may_fetch(state, key, product)
  at = served(state, product)?.at else fail error.not_found("Nothing has been published yet.")
  version = version_at(state, product, at)
  Publication {
    product,
    at: Timestamp.of(at),
    version,
    content: state.contents.get((product, version)),
  }
}

fn version_at(state: State, product: Str, at: Moment) -> Version {
  state.publications.get((product, at)) else panic("what's served was loaded")
}

fn served(state: State, product: Str) -> Served? {
  state.served.get(product) else Served { at: try latest(state, product), loaded_at: none }
}

fn latest(state: State, product: Str) -> Moment? {
  claim match result {
    some(at) => is_latest(state, product, at)
    none => every at: Moment { state.publications.row((product, at)) is none }
  }

  ((_, at), _) = try state.publications.all().under(product).reversed().limit(1).to_list().first()
  at
}

spec fn is_served(state: State, product: Str, at: Moment) -> Bool {
  match state.served.row(product) {
    some(row) => row.at == at
    none => is_latest(state, product, at)
  }
}

spec fn is_latest(state: State, product: Str, at: Moment) -> Bool {
  state.publications.row((product, at)) is not none and every later: Moment {
    if later > at { state.publications.row((product, later)) is none }
  }
}

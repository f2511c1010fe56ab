// Loading what the agency published.
import json { Json }
import server/http { Request, Response, Staff }
import server/verbs { Verbs }
import ./records { Loaded, Publication }
import ./serving { Additions }
import ./state { State, database }

pub fn add_routes(edit router: http.Router<Text>) {
  router.with(records.large_body(), group => { group.write("POST /publications", load) })
}

type Publications = List<Publication> where it.size <= records.max_batch
data Batch is Json { publications: Publications }

fn load(operator: Staff<Text>, request: Request, batch: Batch) -> Response {
  database.write(request, operator, (state, tx) => {
    added = add_batch(edit state, batch.publications, tx.now)
    state.loads += 1
    http.json_of(200, Loaded { added, already_loaded: batch.publications.size - added })
  })
}

// Returns how many of the publications are new.
fn add_batch(edit state: State, batch: [Publication], now: Moment) -> Int {
  claim state.has_records_of(old state)

  // This is read first, since for data from an earlier release it goes by the saved publications.
  products = Set.of<Text>(batch.map(publication => publication.product)).keys()
  was_served = Map.of(products, product => (product, serving.current(state, product)))

  (count, added) = save_batch(edit state, batch, now)
  for product, was in was_served {
    serving.update(edit state, product, was, added[product], now)
  }

  count
}

// Returns how many of the publications are new, and what was added to each of their products.
fn save_batch(edit state: State, batch: [Publication], now: Moment) -> (Int, Map<Text, Additions>) {
  claim state.has_records_of(old state)

  var count = 0, by_product = Map<Text, Additions>()
  for index, new in batch {
    (field, at) = ("publications[{index}]", new.at.moment())
    if not state.products.has(new.product) {
      fail records.invalid("{field}.product", "isn't in the catalog")
    }

    if records.is_in_future(at, now) { fail records.invalid("{field}.at", "is in the future") }

    edit added = by_product.get_or_insert(new.product, Additions {})
    if save_content(edit state, new, field) { added.contents.push(new.version) }
    if not save_version(edit state, new, field) { continue }
    count += 1
    if added.latest is some((other, _)) and other > at { continue }
    added.latest = (at, new.version)
  }

  (count, by_product)
}

// Returns whether it has content that's new. `field` says where it is in the request.
fn save_content(edit state: State, new: Publication, field: Str) -> Bool {
  claim state.has_records_of(old state)

  content = new.content else return false

  // New content under an old version would hide a change, and make requests for it look like waste.
  if state.contents.get((new.product, new.version)) is some(known) {
    if known != content { fail records.contradiction("{field}.content") }
    return false
  }

  state.contents.insert((new.product, new.version), content)
  true
}

// Returns whether the publication is new.
fn save_version(edit state: State, new: Publication, field: Str) -> Bool {
  claim state.has_records_of(old state)

  at = new.at.moment()
  if state.publications.get((new.product, at)) is some(known) {
    if known != new.version { fail records.contradiction("{field}.version") }
    return false
  }

  state.publications.insert((new.product, at), new.version)
  true
}

// The routes that declare outages, change them and list them.
import error
import format
import json { Json }
import time { Date, Timestamp }
import server/http { Request, Response, SignedIn, Staff }
import server/verbs { Verbs }
import ./catalog { Name }
import ./downtime { Outage, Reason }
import ./queries { Paging, WantedDay }
import ./records
import ./state { State, database }

pub fn add_routes(edit router: http.Router<Text>) {
  router.read("GET /outages", list)
  router.write("DELETE /outages/:outage", delete)

  // An outage may list much of a large catalog.
  router.with(records.large_body(), group => { group.write("PUT /outages/:outage", put) })
}

data OutageView is Json {
  outage: Text,
  starts: Timestamp,
  ends: Timestamp,
  reason: Text,
  products: List<Text>?,
}

fn view(name: Str, outage: Outage) -> OutageView {
  OutageView {
    outage: name,
    starts: Timestamp.of(outage.span.starts),
    ends: Timestamp.of(outage.span.ends),
    reason: outage.reason,
    products: outage.products.map(listed => listed.keys().sorted()),
  }
}

data OutagePage { outages: List<OutageView>, next: Text? }
OutagePage is Json { writes_null = true }

fn list(_: SignedIn<Text>, request: Request, wanted: WantedDay, paging: Paging) -> OutagePage {
  database.read(request, state => {
    rows = match wanted.day {
      some(day) => state.outages_near(day)
      none => state.outages.all_by(it => it.latest_first)
    }

    page = rows.page<OutageView>(paging.from, paging.limit, (name, outage) => {
      if wanted.day is some(day) and not outage.span.reaches(day) { return none }
      view(name, outage)
    })

    OutagePage { outages: page.items, next: page.next }
  })
}

type Products = List<Name> where not it.is_empty(), "must name a product, or be left out"
data NewOutage is Json { starts: Timestamp, ends: Timestamp, products: Products?, reason: Reason }

data Saved is Json { outage: format.Flat<OutageView>, days_to_review: List<Date> }

// Every key's grades are read outside the change, so that they can't hold up a new warning.
fn put(operator: Staff<Text>, request: Request, outage: Name, new: NewOutage) -> Saved {
  saved = database.change(operator, (state, tx) => save(edit state, outage, new, tx.now))
  Saved {
    outage: format.Flat { value: view(outage, saved) },
    days_to_review: database.read(request, state => days_to_review(state, saved)),
  }
}

fn save(edit state: State, name: Str, new: NewOutage, now: Moment) -> Outage {
  span = downtime.span_of(new.starts.moment(), new.ends.moment())
    else fail records.invalid("ends", "must be from 0 to 7 days after starts")
  if new.products?.find_where(product => not state.products.has(product)) is some(index) {
    fail records.invalid("products[{index}]", "isn't in the catalog")
  }

  var outage = Outage {
    span,
    products: new.products.map(listed => Set.of<Text>(listed)),
    reason: new.reason,
    loads: state.loads + 1,
  }

  if state.outages.get(name) is some(was) {
    if not was.may_become(outage, now) { fail begun() }
    if was.span == outage.span and was.products == outage.products { outage.loads = was.loads }
  }

  state.loads = max(state.loads, outage.loads)
  state.outages.put(name, outage)
  outage
}

// The days that an outage reaches on which some key's saved grade didn't see it as it is now.
fn days_to_review(state: State, outage: Outage) -> List<Date> {
  keys = state.keys.all().keys()
  outage.span.days().filter(day => {
    keys.any(key => state.reviews.get((key, day)) is some(review) and review.loads < outage.loads)
  })
}

fn delete(operator: Staff<Text>, request: Request, outage: Name) -> Response {
  database.write(request, operator, (state, tx) => {
    if error.found(state.outages.get(outage)).has_begun(tx.now) { fail begun() }
    state.outages.remove(outage)
    http.empty(204)
  })
}

fn begun() -> error.Error {
  error.conflict(
    "This outage has begun, so it keeps its products and the seconds that have passed.",
    code: "outage_begun",
  )
}

// Reads the loaded records that bear on one day. Days are in UTC.
import time { Date, TimeOfDay }
import ./catalog { Kind }
import ./schedule
import ./state { State }

// What requests for a product are compared with on one day.
pub data ProductDay { kind: Kind, changes: List<Moment>, schedule: List<TimeOfDay> }

pub fn product_day(state: State, product: Str, day: Date) -> ProductDay? {
  kind = (try state.products.get(product)).kind
  start = day.start_of_day()
  since = start - schedule.history
  changes = changes_between(state, product, since, start + 24h)
  ProductDay { kind, changes, schedule: schedule.fit(changes.filter(at => since <= at < start)) }
}

// Returns when a product changed, after the time of the publication that was current at `start`.
// Publishing the same version again isn't a change.
fn changes_between(state: State, product: Str, start: Moment, end: Moment) -> List<Moment> {
  earlier =
    state.publications.all().under(product).before((product, start)).reversed().limit(1).to_list()
  within = state.publications.all().from((product, start)).before((product, end)).to_list()
  var changes = List<Moment>(), current: Text? = none
  for ((_, at), version) in earlier + within {
    if current != some(version) { changes.push(to_second(at)) }
    current = version
  }

  changes
}

// Many logs keep only whole seconds. With anything finer, a request just after a change could seem
// to have come just before it.
fn to_second(at: Moment) -> Moment { at.round_down(1s) }

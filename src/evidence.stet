// Reads the loaded records that bear on one day. Days are in UTC.
import time { Date, TimeOfDay }
import ./catalog { Kind }
import ./grading { Usage }
import ./schedule
import ./state { State }
import ./waste { Attempt }

// One key's requests for a day are judged in memory.
pub const memory_for_a_day = 4 << 30

// Reads keys' requests on one day, and each product's publications just once for all of them. Give
// it the same state each time.
pub type DayReader { day: Date, products: Map<Text, ProductDay> = Map() }

pub fn DayReader.new(day: Date) -> DayReader { DayReader { day } }

pub fn DayReader.usages(edit self, state: State, key: Str) -> List<Usage> {
  // A failure just before midnight excuses the retries just after it.
  start = @day.start_of_day()
  by_product = attempts_between(state, key, start - waste.retry_grace, start + 24h)

  var usages = List<Usage>()
  for product, attempts in by_product {
    known = @products.get_or_insert_by(product, () => {
      product_day(state, product, @day) else panic("a logged product is in the catalog")
    })

    var requests = waste.judge(known.kind, known.changes, attempts)
    requests.retain(judged => judged.attempt.at >= start)
    if not requests.is_empty() {
      usages.push(Usage {
        product,
        schedule: known.schedule,
        next_schedule: known.next_schedule,
        requests,
      })
    }
  }

  usages
}

fn attempts_between(
  state: State,
  key: Str,
  start: Moment,
  end: Moment,
) -> Map<Text, List<Attempt>> {
  var by_product = Map<Text, List<Attempt>>()
  for row in state.requests.all().from((key, start)).before((key, end)) {
    (_, at, product, id) = row.key()
    answer = row.value()
    attempt = Attempt { id, at: to_second(at), status: answer.status, bytes: answer.bytes }
    by_product.get_or_insert(product, []).push(attempt)
  }

  by_product
}

// What requests for a product are compared with on one day.
pub data ProductDay {
  kind: Kind,
  changes: List<Moment>,
  schedule: List<TimeOfDay>,
  next_schedule: List<TimeOfDay>,
}

pub fn product_day(state: State, product: Str, day: Date) -> ProductDay? {
  kind = (try state.products.get(product)).kind
  start = day.start_of_day()
  changes = changes_between(state, product, start - schedule.history, start + 24h)
  ProductDay {
    kind,
    changes,
    schedule: schedule.for_day(kind, changes, start),
    next_schedule: schedule.for_day(kind, changes, start + 24h),
  }
}

// Returns when a product changed, after the time of the publication that was current at `start`.
// Publishing the same version again isn't a change.
fn changes_between(state: State, product: Str, start: Moment, end: Moment) -> List<Moment> {
  earlier =
    state.publications.all().under(product).before((product, start)).reversed().limit(1).to_list()
  within = state.publications.all().from((product, start)).before((product, end)).to_list()
  var changes = List<Moment>(), current: Text? = none
  for ((_, at), version) in earlier + within {
    if current != some(version) { changes.push(to_second(at)) }
    current = version
  }

  changes
}

// Many logs keep only whole seconds. With anything finer, a request just after a change could seem
// to have come just before it.
fn to_second(at: Moment) -> Moment { at.round_down(1s) }

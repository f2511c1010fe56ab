// Reads the loaded records and the notices that bear on one day. Days are in UTC.
import time { Date, TimeOfDay }
import ./catalog { Kind }
import ./grading { Usage }
import ./notices
import ./schedule
import ./state { State }
import ./waste { Attempt }

// A key's day is judged in memory. Only this many of its requests are read, so that a flood from
// one key can't stop the review of all the others, or its own.
const max_requests_judged = 1_000_000
pub const memory_for_a_day = 1 << 30

// Reads keys' requests on one day, and each product's publications just once for all of them. Give
// it the same state each time.
pub type DayReader { day: Date, max_requests: Int, products: Map<Text, ProductDay> = Map() }

pub fn DayReader.new(day: Date) -> DayReader {
  DayReader { day, max_requests: max_requests_judged }
}

pub fn DayReader.usages(edit self, state: State, key: Str) -> List<Usage> {
  start = @day.start_of_day()
  (by_product, cut_off_at) = @attempts(state, key)
  if by_product.is_empty() { return [] }
  end = cut_off_at else (start + 24h)
  issued = state.notices.all().under(key).values()

  var usages = List<Usage>()
  for product, attempts in by_product {
    known = @products.get_or_insert_by(product, () => {
      product_day(state, product, @day) else panic("a logged product is in the catalog")
    })

    var requests = waste.judge(known.kind, known.changes, attempts)
    requests.retain(judged => start <= judged.attempt.at < end)
    if requests.is_empty() { continue }
    usages.push(Usage {
      product,
      schedule: known.schedule,
      next_schedule: known.next_schedule,
      notice_polls: notices.most_polls_suggested(issued, product, @day),
      requests,
      cut_off_at,
    })
  }

  usages
}

// Returns a key's attempts by product and, if there were too many, the first second that wasn't
// read in full. They begin before midnight, since a failure then excuses the retries just after it.
fn DayReader.attempts(self, state: State, key: Str) -> (Map<Text, List<Attempt>>, Moment?) {
  start = @day.start_of_day()
  rows = state.requests.all().from((key, start - waste.retry_grace)).before((key, start + 24h))
  var by_product = Map<Text, List<Attempt>>(), count = 0
  for row in rows {
    (_, at, product, id) = row.key()
    if count == @max_requests { return (by_product, to_second(at)) }
    count += 1

    answer = row.value()
    attempt = Attempt { id, at: to_second(at), status: answer.status, bytes: answer.bytes }
    by_product.get_or_insert(product, []).push(attempt)
  }

  (by_product, none)
}

// What requests for a product are compared with on one day.
pub data ProductDay {
  kind: Kind,
  changes: List<Moment>,
  schedule: List<TimeOfDay>,
  next_schedule: List<TimeOfDay>,
}

pub fn product_day(state: State, product: Str, day: Date) -> ProductDay? {
  kind = (try state.products.get(product)).kind
  start = day.start_of_day()
  changes = changes_between(state, product, start - schedule.history, start + 24h)
  ProductDay {
    kind,
    changes,
    schedule: schedule.for_day(kind, changes, start),
    next_schedule: schedule.for_day(kind, changes, start + 24h),
  }
}

// Returns when a product changed. The list begins with the publication that was current at `start`.
// Publishing the same version again isn't a change.
fn changes_between(state: State, product: Str, start: Moment, end: Moment) -> List<Moment> {
  earlier =
    state.publications.all().under(product).before((product, start)).reversed().limit(1).to_list()
  within = state.publications.all().from((product, start)).before((product, end)).to_list()
  var changes = List<Moment>(), current: Text? = none
  for ((_, at), version) in earlier + within {
    if current != some(version) { changes.push(to_second(at)) }
    current = version
  }

  changes
}

// Many logs keep only whole seconds. With anything finer, a request just after a change could seem
// to have come just before it.
fn to_second(at: Moment) -> Moment { at.round_down(1s) }

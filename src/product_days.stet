// What requests for a product are compared with on one day, and a cache of that for a review.
import time { Date }
import ./changes { changes_between, is_change, tag_changes_between }
import ./downtime { Span }
import ./records { to_second }
import ./schedule { Schedule }
import ./state { State, is_in_reach }
import ./waste { Timeline }

pub data ProductDay { timeline: Timeline, scheduled_requests: Size, next_schedule: Schedule }

fn product_day(state: State, product: Str, day: Date) -> ProductDay? {
  claim if result is some(found) { found.agrees_with(state, product, day) }

  kind = (try state.products.get(product)).kind
  start = day.start_of_day()
  changes = changes_between(state, product, start - schedule.history, start + 24h)
  first = start - waste.retry_grace

  // This has the changes that bear on the day, and one to show that there were earlier ones.
  timeline = Timeline {
    kind,
    changes: changes.filter(at => at >= first or at == changes[0]),
    tag_changes: tag_changes_between(state, product, first, start + 24h),
    outages: outages_of(state, product, day),
  }

  // A load's change of ETag counts for verdicts, but not for schedules.
  ProductDay {
    timeline,
    scheduled_requests: schedule.most_requests(kind, changes, start),
    next_schedule: schedule.for_day(kind, changes, start + 24h),
  }
}

fn outages_of(state: State, product: Str, day: Date) -> List<Span> {
  claim are_outages_of(state, product, day, result)

  state.outages_on(day, [product]).map(((_, span)) => span)
}

// Keeps the products that were read for one key for the next, until it's out of room. Give it the
// same state and day each time.
pub type ProductCache { kept: Map<Text, ProductDay>, room: Int }

// `room` is in bytes.
pub fn ProductCache.new(room: Int) -> ProductCache { ProductCache { kept: Map(), room } }

pub fn ProductCache.read(edit self, state: State, product: Str, day: Date) -> ProductDay {
  proved require @agrees_with(state, day)
  claim @agrees_with(state, day) and result.agrees_with(state, product, day)

  if @kept.get(product) is some(known) { return known }
  found = product_day(state, product, day) else panic("a logged product is in the catalog")
  if found.estimated_bytes() <= @room {
    @room -= found.estimated_bytes()
    @kept[product] = found
  }

  found
}

const moment_bytes = 8
const span_bytes = 2 * moment_bytes
const time_of_day_bytes = 32  // four Ints

// A round figure for the record itself, the product's name, its entry in the Map, and what the
// allocator adds to each of its five lists.
const overhead_bytes = 512

fn ProductDay.estimated_bytes(self) -> Int {
  overhead_bytes
    + moment_bytes * (@timeline.changes.size + @timeline.tag_changes.size)
    + span_bytes * @timeline.outages.size
    + time_of_day_bytes * (@next_schedule.polls.size + @next_schedule.rechecks.size)
}

// ## Terms for the claims

// Whether what's kept of the products is true of this state.
pub spec fn ProductCache.agrees_with(self, state: State, day: Date) -> Bool {
  every product, known in @kept { known.agrees_with(state, product, day) }
}

pub spec fn ProductDay.agrees_with(self, state: State, product: Str, day: Date) -> Bool {
  state.products.row(product)?.kind == some(@timeline.kind)
    and (@timeline.kind == :severe_warning or not @next_schedule.polls.is_empty())
    and every at: Moment {
      if day.start_of_day() - 5m <= at < day.start_of_day() + 24h
          and is_change(state, product, at) {
        @timeline.changes.has(to_second(at))
      }
    }
    and every at: Moment {
      if day.start_of_day() - 5m <= at < day.start_of_day() + 24h
          and state.tag_changes.row((product, at)) is not none {
        @timeline.tag_changes.has(at)
      }
    }
    and are_outages_of(state, product, day, @timeline.outages)
}

// Whether these are times of the product's stored outages, with all that reach the day.
spec fn are_outages_of(state: State, product: Str, day: Date, spans: [Span]) -> Bool {
  (every span in spans {
    any name: Text {
      state.outages.row(name) is some(outage)
        and outage.span == span
        and outage.covers(product, span.starts)
    }
  })
    and every name: Text {
      if state.outages.row(name) is some(outage)
          and outage.covers(product, outage.span.starts)
          and is_in_reach(outage, day) {
        spans.has(outage.span)
      }
    }
}

// An outage is a time when the agency failed, on an operator's word and whatever the logs say.
import time { Date }
import ./waste

pub const max_length = 24h * 7

// Both ends are whole seconds, and both are covered.
pub data Span { starts: Moment, ends: Moment } where 0s <= ends - starts <= max_length

pub fn span_of(starts: Moment, ends: Moment) -> Span? {
  (first, last) = (starts.round_down(1s), ends.round_down(1s))
  if 0s <= last - first <= max_length { Span { starts: first, ends: last } } else { none }
}

// An outage that ends just before midnight still excuses the retries after it.
pub fn Span.reaches(self, day: Date) -> Bool {
  @starts < day.start_of_day() + 24h and @ends >= day.start_of_day() - waste.retry_grace
}

// The days that it reaches, oldest first.
pub fn Span.days(self) -> List<Date> {
  time.date(@starts).through(time.date(@ends + waste.retry_grace))
}

pub type Reason = Text where 1 <= it.size <= 500

pub data Outage {
  span: Span,
  products: Set<Text>?,  // none is every product, including later ones
  reason: Reason,
  loads: Int,  // the State's count when its times or products were last set
}

pub fn Outage.is_for(self, product: Str) -> Bool {
  listed = @products else return true
  listed.has(product)
}

pub fn Outage.has_begun(self, now: Moment) -> Bool { now >= @span.starts }

// Holders may have relied on an outage that has begun, so it only gives up seconds still to come.
pub fn Outage.may_become(self, new: Outage, now: Moment) -> Bool {
  if not @has_begun(now) { return true }
  keeps_products = match (@products, new.products) {
    (_, none) => true
    (none, some(_)) => false
    (some(listed), some(wanted)) => wanted.has_all(listed)
  }

  keeps_products
    and new.span.starts <= @span.starts
    and new.span.ends >= min(@span.ends, now.round_down(1s))
}

// ## Terms for the claims

// `second` is a whole one.
pub spec fn Outage.covers(self, product: Str, second: Moment) -> Bool {
  @span.starts <= second <= @span.ends and if @products is some(listed) { listed.has(product) }
}

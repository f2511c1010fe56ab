// Looks up the outages that reach a day.
part of state

// The outages that start near enough to a day that they may reach it, the latest first.
pub fn State.outages_near(
  self,
  day: Date,
) -> store.Iter<Text, Outage, store.InMemory, store.ByIndex<Int>> {
  start = day.start_of_day()
  @outages
    .all_by(it => it.latest_first)
    .after(rank(start + 24h))
    .through(rank(start - waste.retry_grace - downtime.max_length))
}

// The names and times of the outages that reach a day for any of these products. Rows are read in
// place, since one may list thousands of products.
pub fn State.outages_on(self, day: Date, products: [Text]) -> List<(Text, Span)> {
  claim every (name, span) in result {
    @outages.row(name) is some(outage) and outage.span == span and is_wanted(outage, day, products)
  }

  claim every name: Text {
    if @outages.row(name) is some(outage) and is_wanted(outage, day, products) {
      result.has((name, outage.span))
    }
  }

  var found = List<(Text, Span)>()
  for row in @outages_near(day) {
    invariant every name: Text {
      if @outages.row(name) is some(outage)
          and is_wanted(outage, day, products)
          and _rest.rows_left().get(name) is none {
        found.has((name, outage.span))
      }
    }

    (span, is_for_any) =
      row.read(outage => (outage.span, products.any(product => outage.is_for(product))))
    if is_for_any and span.reaches(day) { found.push((row.key(), span)) }
  }

  found
}

// The names of those outages, sorted.
pub fn State.outage_names(self, day: Date, products: [Text]) -> List<Text> {
  if products.is_empty() { return [] }
  @outages_on(day, products).map(((name, _)) => name).sorted()
}

// Whether an outage that reaches a day got its times or products after this many loads.
pub fn State.has_outage_since(self, day: Date, loads: Int) -> Bool {
  claim result or @has_seen_outages(day, loads)

  for row in @outages_near(day) {
    if row.read(outage => outage.loads > loads and outage.span.reaches(day)) { return true }
  }

  false
}

// ## Terms for the claims

// Whether an outage covers any of a day, or of the five minutes before it.
pub spec fn is_in_reach(outage: Outage, day: Date) -> Bool {
  max(outage.span.starts, day.start_of_day() - 5m) <= outage.span.ends
    and outage.span.starts < day.start_of_day() + 24h
}

spec fn is_wanted(outage: Outage, day: Date, products: [Text]) -> Bool {
  is_in_reach(outage, day)
    and any product in products { outage.covers(product, outage.span.starts) }
}

pub spec fn State.has_seen_outages(self, day: Date, loads: Int) -> Bool {
  every name: Text {
    if @outages.row(name) is some(outage) and is_in_reach(outage, day) { outage.loads <= loads }
  }
}

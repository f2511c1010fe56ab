import ./catalog { Kind, Product }
import ./downtime { Outage, Span }
import ./products { schedule_of }
import ./records { Answer }
import ./tally

const judged_day = Date.from_day_number(20_000)

// Every product's usage at once, so that a test can look at each verdict.
fn DayReader.usages(edit self, state: State, key: Str) -> List<Usage> {
  log = @read_log(state, key)
  var usages = List<Usage>()
  for product, _ in log.by_product {
    if @usage(state, key, log, product) is some(usage) { usages.push(usage) }
  }

  usages
}

test "a flood is judged up to a whole second, so that no retry is parted from its failure" {
  start = judged_day.start_of_day()
  var state = State {}
  state.products.put("city", Product { kind: :standard })
  state.publications.put(("city", start - 1h), "a")
  for id, (since, status) in [(0s, 200), (1s, 200), (2s, 200), (2s, 503)] {
    state.requests.put(("ann", start + since, "city", "{id}"), Answer { status, bytes: 0 })
  }

  var short = DayReader { day: judged_day, limits: Limits { max_requests: 3 } }
  var enough = DayReader { day: judged_day, limits: Limits { max_requests: 4 } }
  cut = short.usages(state, "ann")[0]
  expect cut.requests.map(judged => judged.verdict) == [:first_fetch, :repeated_download]
  expect cut.cut_off_at == some(start + 2s)

  whole = enough.usages(state, "ann")[0]
  expect whole.requests.size == 4 and whole.cut_off_at is none
}

// Ann makes three requests for a product, a second apart, and downloads "sea" twice at noon.
// Returns the verdicts on "sea" from a reader that judges three requests at most.
fn verdicts_after_flood(product: Str, since_midnight: Duration) -> List<waste.Verdict> {
  start = judged_day.start_of_day()
  download = Answer { status: 200, bytes: 0 }
  var state = store_records([DrawnPublication { product: :sea, edge: 0, version: :a }], [])
  for i in 0..3 {
    state.requests.put(("ann", start + since_midnight + 1s * i, product, "1"), download)
  }

  for id in ["1", "2"] {
    state.requests.put(("ann", start + 12h, "sea", id), download)
  }

  var reader = DayReader { day: judged_day, limits: Limits { max_requests: 3 } }
  reader.usages(state, "ann")
    .filter(usage => usage.product == "sea")
    .flat_map(usage => usage.requests.map(judged => judged.verdict))
}

test "a flood just before midnight doesn't hide the day's waste" {
  expect verdicts_after_flood("seas", -1m) == [:first_fetch, :repeated_download]
}

test "a flood of requests for warnings doesn't hide the day's waste" {
  expect verdicts_after_flood("alerts", 1h) == [:first_fetch, :repeated_download]
}

test "requests for warnings have a limit too, and so do those before midnight" {
  start = judged_day.start_of_day()
  var state = store_records([], [])
  for i in 0..10 {
    state.requests.put(("ann", start + 1s * i, "alerts", "1"), Answer { status: 200, bytes: 0 })
    status = if i % 2 == 0 { 200 } else { 503 }
    state.requests.put(("ann", start - 1s, "sea", "{i}"), Answer { status, bytes: 0 })
  }

  state.requests.put(("ann", start + 1h, "sea", "1"), Answer { status: 304, bytes: 0 })
  var reader = DayReader { day: judged_day, limits: Limits { max_requests: 1, max_warnings: 3 } }
  expect reader.read_log(state, "ann").by_product["sea"].map(each => each.status) == [200, 503, 304]
  expect reader.usages(state, "ann").map(usage => (usage.requests.size, usage.cut_off_at))
    == [(3, some(start + 3s)), (1, none)]
}

// Two of these share a whole second, and another is in the next.
const offsets: List<Duration> = [0s, 1h, 1h + 900ms, 1h + 1s, 2h]
const statuses: List<Int> = [200, 200, 304, 206, 403, 429, 503]

type Offset = Int where 0 <= it < 5
type Pick = Int where 0 <= it < 7
data DrawnLine { offset: Offset, pick: Pick, id: u8, other_id: u8 }
type Lines = List<DrawnLine> where it.size <= 12

// Returns how many of a log's requests are waste, and the verdicts on its refusals.
fn judge_log(
  changes: [Offset],
  log: Lines,
  id_of: fn(DrawnLine) -> Int,
) -> (Int, Map<waste.Verdict, Int>) {
  start = judged_day.start_of_day()
  var state = State {}
  state.products.put("city", Product { kind: :standard })
  state.publications.put(("city", start - 1h), "old")
  for offset in changes {
    state.publications.put(("city", start + offsets[offset]), "{offset}")
  }

  for i, line in log {
    place = ("ann", start + offsets[line.offset], "city", "{id_of(line)}-{i}")
    state.requests.put(place, Answer { status: statuses[line.pick], bytes: 0 })
  }

  var reader = DayReader.new(judged_day), refusals = Map<waste.Verdict, Int>()
  all = reader.usages(state, "ann").flat_map(usage => usage.requests)
  for judged in all {
    if judged.attempt.status is 403 | 429 { refusals.increment(judged.verdict) }
  }

  (all.count(judged => judged.verdict.is_waste), refusals)
}

test "a log's ids change neither how much is waste nor how its refusals are judged" (
  changes: List<Offset>,
  log: Lines,
) {
  expect judge_log(changes, log, line => line.id) == judge_log(changes, log, line => line.other_id)
}

// Names that begin with another name are next to it in the tables.
type KeyName = ann | anna
type ProductName = sea | seas | alerts
type Release = a | b

// Times since midnight, on both sides of each edge: the schedule's history, the five minutes before
// the day, the day itself, a whole second and the five minutes after a failure.
const edges: List<Duration> = [
  24h * -15,
  24h * -14,
  -5m - 1ms,
  -5m,
  -1ms,
  0s,
  1s,
  1h,
  1h + 900ms,
  1h + 1s,
  1h + 5m + 999ms,
  1h + 5m + 1s,
  24h - 1ms,
  24h,
]

type Edge = Int where 0 <= it < 14
data DrawnPublication { product: ProductName, edge: Edge, version: Release }
data DrawnRequest { key: KeyName, product: ProductName, edge: Edge, pick: Pick }

// A load that changed an ETag.
data DrawnTagChange { product: ProductName, edge: Edge }

// An outage between two edges near the day, of one product or of all.
type NearEdge = Int where 2 <= it < 14
data DrawnOutage { one_end: NearEdge, other_end: NearEdge, product: ProductName? }

// Its first and last seconds.
fn DrawnOutage.seconds(self) -> (Int, Int) {
  (second_of(min(@one_end, @other_end)), second_of(max(@one_end, @other_end)))
}

fn DrawnOutage.is_for(self, product: ProductName) -> Bool { (@product else product) == product }

fn DrawnOutage.covers(self, line: DrawnRequest) -> Bool {
  (first, last) = @seconds()
  @is_for(line.product) and first <= second_of(line.edge) <= last
}

fn second_of(edge: Edge) -> Int { edges[edge].ms().floor_div(1000) }

fn store_records(
  published: [DrawnPublication],
  log: [DrawnRequest],
  outages: [DrawnOutage] = [],
  retagged: [DrawnTagChange] = [],
) -> State {
  start = judged_day.start_of_day()
  var state = State {}
  for product in ProductName.all {
    kind: Kind = if product == :alerts { :severe_warning } else { :standard }
    state.products.put(product.name, Product { kind })
  }

  for each in published {
    state.publications.put((each.product.name, start + edges[each.edge]), each.version.name)
  }

  for i, line in log {
    place = (line.key.name, start + edges[line.edge], line.product.name, i.zero_pad(4))
    state.requests.put(place, Answer { status: statuses[line.pick], bytes: 0 })
  }

  for each in retagged {
    state.tag_changes.put((each.product.name, start + 1s * second_of(each.edge)), ())
  }

  for i, outage in outages {
    (first, last) = outage.seconds()
    state.outages.put("{i}", Outage {
      span: Span { starts: start + 1s * first, ends: start + 1s * last },
      products: outage.product.map(product => Set.of<Text>([product.name])),
      reason: "Works",
      loads: 0,
    })
  }

  state
}

// The seconds in which a product got a version other than the one before.
fn plain_changes(published: [DrawnPublication], product: ProductName) -> List<Int> {
  var seconds = List<Int>(), current: Release? = none
  for edge in 0..edges.size {
    each = published.last_where(each => each.product == product and each.edge == edge) else continue
    if current != some(each.version) { seconds.push(second_of(edge)) }
    current = each.version
  }

  seconds
}

// Whether a line of the log is waste, by README.md's words and a search of all the records.
fn is_plain_waste(
  position: Int,
  published: [DrawnPublication],
  log: [DrawnRequest],
  outages: [DrawnOutage],
  retagged: [DrawnTagChange],
) -> Bool {
  line = log[position]
  (now, status) = (second_of(line.edge), statuses[line.pick])
  if line.product == :alerts or status is 206 | 503 { return false }
  if outages.any(outage => outage.covers(line)) { return false }

  changes = plain_changes(published, line.product).filter(second => second <= now)
  var deliveries = List<Int>(), failures = List<Int>()
  for i, other in log {
    second = second_of(other.edge)
    if other.key != line.key or other.product != line.product or second > now { continue }
    is_earlier = if status >= 400 { second < now } else { (other.edge, i) < (line.edge, position) }
    if statuses[other.pick] is 200 | 304 and is_earlier and second >= -300 {
      deliveries.push(second)
    }

    if statuses[other.pick] == 503 { failures.push(second) }
  }

  for outage in outages {
    (_, last) = outage.seconds()
    if outage.is_for(line.product) and -300 <= last < now { failures.push(last) }
  }

  loads = retagged
    .filter(each => each.product == line.product)
    .map(each => second_of(each.edge))
    .filter(second => second <= now)
  not changes.is_empty()
    and deliveries.any(got => (changes + loads + failures).all(second => second < got))
    and failures.all(second => now - second > 300)
}

// Every request of the day is judged once, for its own key and product, as a plain search would.
fn expect_plain_verdicts(
  published: [DrawnPublication],
  log: [DrawnRequest],
  outages: [DrawnOutage] = [],
  retagged: [DrawnTagChange] = [],
) {
  state = store_records(published, log, outages, retagged)
  var found = List<(Text, Text, Text, Bool, Bool)>()
  for key in KeyName.all {
    // The limit is just enough for the day's requests for forecasts, and for those for warnings.
    own = log.filter(line => line.key == key and 0 <= second_of(line.edge) < 86_400)
    warnings = own.count(line => line.product == :alerts)
    var reader = DayReader {
      day: judged_day,
      limits: Limits { max_requests: own.size - warnings, max_warnings: warnings },
    }

    usages = reader.usages(state, key.name)
    expect tally.add_up(edit reader, state, key.name, :report).findings
      == findings.worst_first(usages.map(usage => findings.finding(usage)))
    for usage in usages {
      for judged in usage.requests {
        (is_waste, is_covered) = (judged.verdict.is_waste, judged.verdict == :during_outage)
        found.push((judged.attempt.id, key.name, usage.product, is_waste, is_covered))
      }
    }
  }

  var expected = List<(Text, Text, Text, Bool, Bool)>()
  for i, line in log {
    if not (0 <= second_of(line.edge) < 86_400) { continue }
    is_waste = is_plain_waste(i, published, log, outages, retagged)
    is_covered = line.product != :alerts and outages.any(outage => outage.covers(line))
    expected.push((i.zero_pad(4), line.key.name, line.product.name, is_waste, is_covered))
  }

  expect found.sorted() == expected
}

test "the stored records are judged as a search of all of them would" (
  published: List<DrawnPublication>,
  log: List<DrawnRequest>,
  outages: List<DrawnOutage>,
  retagged: List<DrawnTagChange>,
) {
  expect_plain_verdicts(published, log)
  expect_plain_verdicts(published, log, outages)
  expect_plain_verdicts(published, log, outages, retagged)
}

test "a reader judges alike, however much room it has to keep products" (
  published: List<DrawnPublication>,
  log: List<DrawnRequest>,
  outages: List<DrawnOutage>,
) {
  state = store_records(published, log, outages)
  for room in [600, 1 << 20] {
    var plain = DayReader(judged_day), keeping = DayReader(judged_day, room)
    for key in KeyName.all {
      expect keeping.usages(state, key.name) == plain.usages(state, key.name)
    }

    expect product_days.count_in(plain.products) == 0
    expect product_days.count_in(keeping.products) <= room / 512
  }
}

// So the limits on a day's requests bound the memory that reading it takes.
test "whatever else is logged, at most three attempts are kept for each of the day's requests" (
  log: List<DrawnRequest>,
) {
  kept = DayReader.new(judged_day).read_log(store_records([], log), "ann")
  in_day = log.count(line => line.key == :ann and 0 <= second_of(line.edge) < 86_400)
  expect kept.by_product.values().sum(attempts => attempts.size) <= 3 * in_day
}

// DrawnLine logs are seldom busy enough for one record to decide a verdict. Here both keys download
// at every edge, and there's one publication and one failure, each at any edge.
test "no change or failure is lost or made up, at any edge" {
  downloads = KeyName.all.flat_map(key => {
    List.filled_by(edges.size, edge => DrawnRequest { key, product: :sea, edge, pick: 0 })
  })

  first = DrawnPublication { product: :sea, edge: 0, version: :a }
  version = each(Release.all)
  for published_at in 1..edges.size {
    for failed_at in 0..edges.size {
      failure = DrawnRequest { key: :ann, product: :sea, edge: failed_at, pick: 6 }
      published = [first, DrawnPublication { product: :sea, edge: published_at, version }]
      expect_plain_verdicts(published, downloads + [failure])
    }
  }
}

test "an outage between any two edges excuses just what it should, of just its products" {
  downloads = ProductName.all.flat_map(product => {
    List.filled_by(edges.size, edge => DrawnRequest { key: :ann, product, edge, pick: 0 })
  })

  published = ProductName.all.map(product => DrawnPublication { product, edge: 0, version: :a })
  product = each(none, some(ProductName.sea))
  for one_end in 2..edges.size {
    for other_end in one_end..edges.size {
      expect_plain_verdicts(published, downloads, [DrawnOutage { one_end, other_end, product }])
    }
  }
}

test "a new ETag at any edge excuses just what it should, of just its product" {
  downloads = ProductName.all.flat_map(product => {
    List.filled_by(edges.size, edge => DrawnRequest { key: :ann, product, edge, pick: 0 })
  })

  for first in 0..edges.size {
    published =
      ProductName.all.map(product => DrawnPublication { product, edge: first, version: :a })
    for edge in 0..edges.size {
      expect_plain_verdicts(published, downloads, [], [DrawnTagChange { product: :sea, edge }])
    }
  }
}

// Ann's grade, as a number that's higher when it's worse, and her waste of each product.
fn harm(state: State) -> List<Int> {
  var reader = DayReader.new(judged_day)
  grade = tally.add_up(edit reader, state, "ann", :review).grade()
  reader.usages(state, "ann").map(usage => usage.wasted()) + [Int(grade)]
}

type Bursts = List<(ProductName, NearEdge, Pick)> where it.size <= 10
type Outages = List<DrawnOutage> where it.size <= 4

// Lengthening or widening an outage is like declaring another that holds it.
test "another outage never adds to a key's waste or makes its grade worse" (
  changes: List<DrawnPublication>,
  bursts: Bursts,
  outages: Outages,
) {
  published =
    ProductName.all.map(product => DrawnPublication { product, edge: 0, version: :a }) + changes
  log = bursts.flat_map(((product, edge, pick)) => {
    List.filled(30, DrawnRequest { key: :ann, product, edge, pick })
  })

  var before = harm(store_records(published, log))
  for count in 1..=outages.size {
    after = harm(store_records(published, log, outages[..count]))
    expect after.size == before.size
    for i, amount in after { expect amount <= before[i] }
    before = after
  }
}

test "a load's new ETag never adds to a key's waste or makes its grade worse" (
  first: Edge,
  bursts: Bursts,
  retagged: List<DrawnTagChange>,
) {
  published = ProductName.all.map(product => DrawnPublication { product, edge: first, version: :a })
  log = bursts.flat_map(((product, edge, pick)) => {
    List.filled(60, DrawnRequest { key: :ann, product, edge, pick })
  })

  before = harm(store_records(published, log))
  for i, amount in harm(store_records(published, log, [], retagged)) { expect amount <= before[i] }
}

// Hours since midnight, from 16 days before the judged day to the end of the next one.
type Hour = Int where -384 <= it < 48

test "a day's allowance is the longest schedule given at its midnight, or at the two before" (
  published: List<(Hour, Release)>,
) {
  start = judged_day.start_of_day()
  next_day = time.date(start + 24h)
  download = Answer { status: 200, bytes: 0 }
  var state = store_records([], [])
  for at in [start, start + 24h] { state.requests.put(("ann", at, "sea", "1"), download) }

  // These have all that's published when the next day begins, a day before that, and two days
  // before.
  var at_midnights = List.filled(3, copy state)
  for (hour, version) in published {
    state.publications.put(("sea", start + 1h * hour), version.name)
    for days_before, edit earlier in at_midnights {
      if hour < 24 - 24 * days_before {
        earlier.publications.put(("sea", start + 1h * hour), version.name)
      }
    }
  }

  given = at_midnights.map(earlier => schedule_of(earlier, "sea", :standard, next_day))
  var first = DayReader.new(judged_day), second = DayReader.new(next_day)
  expect schedule_of(state, "sea", :standard, next_day) == given[0]
  expect first.usages(at_midnights[0], "ann")[0].next_schedule == given[0]
  expect given.map(each => each.polls.size + each.rechecks.size).max()
    == some(second.usages(state, "ann")[0].allowance())
}

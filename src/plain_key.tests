// A key's standing by README.md's words, for tests to compare with. Days are numbered.

pub data PlainNotice { day: Int, step: Text, level: Text, clean_days: List<Int> }

pub data PlainKey {
  drops: List<Int> = [],        // in force
  earned_back: List<Int> = [],  // and not disproved since
  safe_through: Int = -1,
  grades: Map<Int, Text> = Map(),
  notices: List<PlainNotice> = [],  // newest first
}

pub fn PlainKey.level(self) -> Text { ["good", "warned", "confined", "suspended"][@drops.size] }

pub fn PlainKey.clean_days_needed(self) -> Int { 5 - (@runs().last() else panic("no run")).size }

pub fn PlainKey.wasteful_days(self) -> List<Int> {
  @grades.keys().sorted().filter(day => @grades[day] == "wasteful")
}

// Every review is on the morning of `today`, so a notice period ends during the seventh day after.
pub fn PlainKey.review(edit self, day: Int, grade: Text, today: Int) {
  @grades[day] = grade
  if grade != "wasteful" and @drops.has(day) {
    @drops.retain(other => other != day)
    @tell(day, "withdrawn", [])
  }

  if grade != "wasteful" and @earned_back.has(day) {
    @earned_back.retain(other => other != day)
    if @earn_back_before(day) { @tell(day, "withdrawn", []) }
  }

  while @runs().first_where(run => run.size >= 5 and @drops.any(drop => drop < run[0]))
      is some(run) {
    five = copy run[..5]
    _ = @earn_back_before(five[0])
    @tell(day, "restored", five.reversed())
  }

  is_latest = @grades.keys().max() == some(day)
  if grade == "wasteful" and is_latest and day > @safe_through and @drops.size < 3 {
    @drops.push(day)
    @safe_through = today + 7
    @tell(day, "dropped", [])
  }
}

// The unspent days of each run, in date order. The last run reaches the latest reviewed day.
fn PlainKey.runs(self) -> List<List<Int>> {
  var runs: List<List<Int>> = [[]]
  for day in @grades.keys().sorted() {
    if @grades[day] != "clean" {
      runs.push([])
    } else if not @notices.any(told => told.clean_days.has(day)) {
      runs[runs.size - 1].push(day)
    }
  }

  runs
}

// Returns false if no drop for an earlier day is in force.
fn PlainKey.earn_back_before(edit self, day: Int) -> Bool {
  latest = @drops.filter(drop => drop < day).max() else return false
  @drops.retain(drop => drop != latest)
  @earned_back.push(latest)
  true
}

fn PlainKey.tell(edit self, day: Int, step: Text, clean_days: List<Int>) {
  @notices.insert(0, PlainNotice { day, step, level: @level(), clean_days })
}

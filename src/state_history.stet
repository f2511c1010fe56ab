// Reads what a key's saved grades and notices say about its steps back.
part of state

pub fn State.notices_to(self, key: Str) -> List<Notice> {
  claim every notice in result { @has_notice(key, notice) }
  claim every number: Int {
    if @notices.row((key, number)) is some(stored) {
      any notice in result { identical(notice, stored) }
    }
  }

  rows = @notices.all().under(key).to_list()
  prove every row in rows {
    row.0.0 == key and identical(@notices.row((key, row.0.1)), some(row.1))
  }

  rows.map(row => row.1)
}

// A key's graded days from `first` on, oldest first.
fn State.graded_days(self, key: Str, first: Date) -> List<GradedDay> {
  claim every graded in result {
    graded.day >= first and @grade_of(key, graded.day) == some(graded.grade)
  }

  claim every day: Date {
    if day >= first and @grade_of(key, day) is not none {
      any graded in result { graded.day == day }
    }
  }

  claim is_in_order(result)

  var days = List<GradedDay>()
  for row in @reviews.all().under(key).reversed() {
    invariant every graded in days {
      graded.day >= first
        and @grade_of(key, graded.day) == some(graded.grade)
        and every other: Date {
          if _rest.rows_left().get((key, other)) is not none { other < graded.day }
        }
    }

    invariant every day: Date {
      if @grade_of(key, day) is not none and _rest.rows_left().get((key, day)) is none {
        any graded in days { graded.day == day }
      }
    }

    invariant every i in 0..days.size {
      every j in 0..i { days[i].day < days[j].day }
    }

    (_, day) = row.key()
    if day < first { break }
    days.push(GradedDay { day, grade: row.value().grade })
  }

  days.reversed()
}

fn State.has_grade_after(self, key: Str, day: Date) -> Bool {
  claim result == any later: Date { later > day and @grade_of(key, later) is not none }

  latest = @reviews.all().under(key).reversed().limit(1).to_list()
  prove every row in latest { row.0.0 == key and @grade_of(key, row.0.1) is not none }
  latest.any(row => row.0.1 > day)
}

// Only a drop in force can be lifted, so this leaves out the days before the oldest one, and reads
// no notices if there's none.
pub fn State.history(self, key: Str, reviewed: Date) -> History {
  claim result.has_later_grade
    == any day: Date { day > reviewed and @grade_of(key, day) is not none }
  claim if @standing_of(key).strikes.min() is some(first) {
    @are_counted_days(key, first, result.counted) and every step: Step {
      result.steps_for_day.has(step) == @was_told(key, step, reviewed)
    }
  }

  has_later_grade = @has_grade_after(key, reviewed)
  first = @standing_of(key).strikes.min() else return History { has_later_grade }
  issued = @notices_to(key)
  spent = notices.spent_days(issued)
  prove every day: Date { spent.has(day) == @is_spent(key, day) }
  History {
    counted: unspent(@graded_days(key, first), spent),
    steps_for_day: notices.steps_for(issued, reviewed),
    has_later_grade,
  }
}

// A spent day that's no longer clean still breaks a run.
fn unspent(days: [GradedDay], spent: Set<Date>) -> List<GradedDay> {
  claim every graded: GradedDay {
    result.has(graded)
      == (days.has(graded) and not (graded.grade == :clean and spent.has(graded.day)))
  }

  claim if is_in_order(days) { is_in_order(result) }

  days.filter(graded => graded.grade != :clean or not spent.has(graded.day))
}

// It's 0 for a key that's owed a step, until a review takes it.
pub fn State.clean_days_needed(self, key: Str) -> Int {
  max(standing.clean_days_per_step - @unspent_run(key).size, 0)
}

// The unspent days in the run that reaches the key's latest graded day.
fn State.unspent_run(self, key: Str) -> Set<Date> {
  claim @is_unspent_run(key, result)

  run = @latest_run(key)
  var unspent = copy run
  for row in @notices.all().under(key).reversed() {
    invariant every number: Int {
      if @notices.row((key, number)) is not none and _rest.rows_left().get((key, number)) is none {
        @is_since_run_began(key, number)
      }
    }

    invariant every day: Date {
      unspent.has(day)
        == (run.has(day) and not any number: Int {
          @notices.row((key, number)) is some(notice)
            and notice.spends(day)
            and _rest.rows_left().get((key, number)) is none
        })
    }

    // A key drops only for its latest graded day, so no older notice can have spent one of these.
    notice = row.value()
    if notice.step == :dropped and not run.has(notice.day) {
      prove @is_drop_before_run(key, row.key().1)
      break
    }

    unspent.retain(day => not notice.spends(day))
  }

  unspent
}

fn State.latest_run(self, key: Str) -> Set<Date> {
  claim every day: Date { result.has(day) == @is_in_latest_run(key, day) }

  var run = Set<Date>()
  for row in @reviews.all().under(key).reversed() {
    invariant every day: Date {
      run.has(day)
        == (@grade_of(key, day) is not none and _rest.rows_left().get((key, day)) is none)
    }

    invariant every day: Date {
      if run.has(day) { @is_in_latest_run(key, day) }
    }

    if row.value().grade != :clean { break }
    run.add(row.key().1)
  }

  run
}

// ## Terms for the claims

pub spec fn State.is_spent(self, key: Str, day: Date) -> Bool {
  any number: Int {
    @notices.row((key, number)) is some(notice) and notice.spends(day)
  }
}

pub spec fn State.was_told(self, key: Str, step: Step, day: Date) -> Bool {
  any number: Int {
    @notices.row((key, number)) is some(notice) and notice.step == step and notice.day == day
  }
}

// Whether these are the days from `first` on that count toward a run or break one, oldest first.
pub spec fn State.are_counted_days(self, key: Str, first: Date, days: [GradedDay]) -> Bool {
  is_in_order(days)
    and (every graded in days {
      @grade_of(key, graded.day) == some(graded.grade) and @counts(key, graded.day)
    })
    and every day: Date {
      if day >= first and @counts(key, day) {
        any graded in days { graded.day == day }
      }
    }
}

pub spec fn State.counts(self, key: Str, day: Date) -> Bool {
  @grade_of(key, day) is some(grade) and not (grade == :clean and @is_spent(key, day))
}

spec fn is_in_order(days: [GradedDay]) -> Bool {
  every i in 0..days.size {
    every j in 0..i { days[j].day < days[i].day }
  }
}

pub spec fn State.is_in_latest_run(self, key: Str, day: Date) -> Bool {
  @grade_of(key, day) is not none and every later: Date {
    if later >= day and @grade_of(key, later) is some(grade) { grade == :clean }
  }
}

pub spec fn State.is_drop_before_run(self, key: Str, number: Int) -> Bool {
  @notices.row((key, number)) is some(notice)
    and notice.step == :dropped
    and not @is_in_latest_run(key, notice.day)
}

// Whether this notice comes after every drop for a day before the latest run.
pub spec fn State.is_since_run_began(self, key: Str, number: Int) -> Bool {
  every later: Int { later < number or not @is_drop_before_run(key, later) }
}

pub spec fn State.is_unspent_run(self, key: Str, days: Set<Date>) -> Bool {
  every day: Date {
    days.has(day)
      == (@is_in_latest_run(key, day) and not any number: Int {
        @notices.row((key, number)) is some(notice)
          and notice.spends(day)
          and @is_since_run_began(key, number)
      })
  }
}

// ## Lemmas

// A run's days are next to each other among the counted days.
pub proof fn run_is_counted(
  state: State,
  key: Str,
  first: Date,
  counted: [GradedDay],
  days: [Date],
) {
  require state.are_counted_days(key, first, counted),
    state.is_clean_run(key, days, state),
    days[4] >= first
  claim any at in 0..counted.size - 4 {
    counted[at].day == days[4] and every i in at..at + 5 { counted[i].grade == :clean }
  }

  at = counted.find_where(graded => graded.day == days[4]) else return
  is_next(state, key, first, counted, days, at, 4)
  is_next(state, key, first, counted, days, at + 1, 3)
  is_next(state, key, first, counted, days, at + 2, 2)
  is_next(state, key, first, counted, days, at + 3, 1)
}

// The run's next day comes right after `days[k]`, which is at `at`.
proof fn is_next(
  state: State,
  key: Str,
  first: Date,
  counted: [GradedDay],
  days: [Date],
  at: Int,
  k: Int,
) {
  require state.are_counted_days(key, first, counted),
    state.is_clean_run(key, days, state),
    days[4] >= first
  require 1 <= k <= 4, 0 <= at < counted.size, counted[at].day == days[k]
  claim at + 1 < counted.size and counted[at + 1].day == days[k - 1]

  prove days[4] <= days[k] < days[k - 1] <= days[0]

  prove days[k] < counted[at + 1].day <= days[k - 1]
}

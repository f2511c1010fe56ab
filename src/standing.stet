// The steps that a key goes down and up, and what it may fetch on each.
import json { Json }
import time { Date }
import server/store
import ./catalog { Kind }

pub const notice_period = 24h * 7
pub const clean_days_per_step = 5

pub type Level = good | warned | confined | suspended
pub Level is Json

pub table may_fetch(level: Level, kind: Kind) -> Bool {
  _                | :severe_warning => true
  :good or :warned | _               => true
  :confined        | :essential      => true
  _                | _               => false
}

claim every level: Level { may_fetch(level, :severe_warning) }

// A noisy day had too many refused requests to be clean, but too little waste to cost a step.
pub type Grade = clean | noisy | wasteful
pub Grade is Json

pub data GradedDay { day: Date, grade: Grade }

// A withdrawal is for a day that cost a step, when late records show that it wasn't wasteful.
pub type Step = dropped | restored | withdrawn
pub Step is Json

pub data Standing {
  strikes: List<Date> = [],  // the wasteful day behind each drop that's in force, oldest first
  notice_ends: Moment? = none,
} where strikes.size <= 3

pub Standing is store.Row { removed = ["restored_through"] }

pub fn Standing.level(self) -> Level {
  claim Int(result) == @strikes.size

  match @strikes.size {
    0 => :good
    1 => :warned
    2 => :confined
    else => :suspended
  }
}

// Whether a moment is inside the notice period. At `notice_ends` it's over, and the key may drop.
pub fn Standing.is_on_notice(self, at: Moment) -> Bool { @notice_ends is some(ends) and at < ends }

// This compares two ends, and not a moment with an end, so a period that ends just then is enough.
pub fn Standing.notice_lasts_until(self, end: Moment) -> Bool {
  @notice_ends is some(ends) and end <= ends
}

// The latest drop in force for a day before this one.
pub fn Standing.drop_before(self, day: Date) -> Date? {
  claim if result is some(drop) { drop < day and @strikes.has(drop) }
  claim every strike in @strikes {
    if strike < day { result is some(drop) and strike <= drop }
  }

  @strikes.filter(strike => strike < day).max()
}

// What a key's saved grades and notices say, now that the reviewed day has its grade.
pub data History {
  counted: List<GradedDay> = [],   // graded days, oldest first, less the clean ones that are spent
  steps_for_day: List<Step> = [],  // that the reviewed day has led to
  has_later_grade: Bool,           // than the reviewed day's
}

// `drop` is the day of the drop that the step makes or lifts. `clean_days` are the ones that it
// spends, newest first.
pub data StepTaken { step: Step, drop: Date, clean_days: List<Date> = [] }

// Takes the next step, if any, that a day's review calls for. Steps back come first.
pub fn Standing.review(
  edit self,
  reviewed: GradedDay,
  history: History,
  now: Moment,
) -> StepTaken? {
  claim Int(@level()) - Int((old self).level()) == match result?.step {
    some(:dropped) => 1
    some(:restored) | some(:withdrawn) => -1
    none => 0
  }

  // Only waste after the notice period costs a step, and the drop starts a new period.
  claim if result?.step == some(:dropped) {
    reviewed.grade == :wasteful
      and @notice_ends == some(now + 168h)
      and if old @notice_ends is some(ends) { ends <= now and ends <= reviewed.day.start_of_day() }
  } else {
    @notice_ends == old @notice_ends
  }

  // It always does once no step back is due, unless the key is suspended already or a later day has
  // been graded.
  spec has_earned = any i in 0..history.counted.size { earns_step(old self, history.counted, i) }
  claim if reviewed.grade == :wasteful and not has_earned {
    (result?.step == some(:dropped))
      == ((old @strikes).size < 3
        and not history.has_later_grade
        and if old @notice_ends is some(ends) {
          ends <= now and ends <= reviewed.day.start_of_day()
        })
  }

  // A better grade earns a day that cost a step one withdrawal, while that drop or an earlier one
  // is in force.
  spec is_disproved = reviewed.grade != :wasteful
    and not history.steps_for_day.has(:withdrawn)
    and ((old @strikes).has(reviewed.day)
      or (history.steps_for_day.has(:dropped)
        and any strike in old @strikes { strike < reviewed.day }))
  claim (result?.step == some(:withdrawn)) == is_disproved

  // After that, five clean days always earn back a drop that came before them, and fewer don't.
  claim (result?.step == some(:restored)) == (has_earned and not is_disproved)

  // The oldest five go first.
  claim if result is some(taken) and taken.step == :restored {
    is_restoration(old self, history.counted, taken)
  }

  if (@withdrawal(reviewed, history) else @restoration(history.counted)) is some(step_back) {
    _ = @strikes.remove(@strikes.find(step_back.drop) else panic("that drop is in force"))
    return step_back
  }

  if reviewed.grade != :wasteful or not @may_drop_for(reviewed.day, history, now) { return none }
  @strikes.push(reviewed.day)
  @notice_ends = now + notice_period
  StepTaken { step: :dropped, drop: reviewed.day }
}

fn Standing.withdrawal(self, reviewed: GradedDay, history: History) -> StepTaken? {
  if reviewed.grade == :wasteful or history.steps_for_day.has(:withdrawn) { return none }
  if @strikes.has(reviewed.day) { return StepTaken { step: :withdrawn, drop: reviewed.day } }
  if not history.steps_for_day.has(:dropped) { return none }

  // That drop was earned back, so its clean days count against an earlier one.
  StepTaken { step: :withdrawn, drop: try @drop_before(reviewed.day) }
}

// The step that's earned by the oldest five clean days in a row that have a drop before them.
fn Standing.restoration(self, counted: [GradedDay]) -> StepTaken? {
  claim (result is not none) == any i in 0..counted.size { earns_step(self, counted, i) }
  claim if result is some(taken) {
    taken.step == :restored and is_restoration(self, counted, taken)
  }

  for first in 0..counted.size - clean_days_per_step + 1 {
    invariant every earlier in 0..first { not earns_step(self, counted, earlier) }

    run = counted[first..first + clean_days_per_step]
    if run.all(graded => graded.grade == :clean) and @drop_before(run[0].day) is some(drop) {
      return StepTaken {
        step: :restored,
        drop,
        clean_days: run.map(graded => graded.day).reversed(),
      }
    }
  }

  none
}

// The holder gets the whole notice period to mend their ways, so a day that began within it costs
// nothing, however late it's reviewed. Nor does one that's older than the latest graded day.
fn Standing.may_drop_for(self, day: Date, history: History, now: Moment) -> Bool {
  @level() != :suspended
    and not @is_on_notice(now)
    and not @is_on_notice(day.start_of_day())
    and not history.has_later_grade
}

// ## Terms for the claims

// Whether five clean days in a row begin at this position, after a drop that's in force.
pub spec fn earns_step(standing: Standing, counted: [GradedDay], first: Int) -> Bool {
  0 <= first <= counted.size - 5
    and (every i in first..first + 5 { counted[i].grade == :clean })
    and any strike in standing.strikes { strike < counted[first].day }
}

pub spec fn is_restoration(standing: Standing, counted: [GradedDay], taken: StepTaken) -> Bool {
  any first in 0..counted.size {
    earns_step(standing, counted, first)
      and (every earlier in 0..first { not earns_step(standing, counted, earlier) })
      and taken.clean_days.size == 5
      and (every i in 0..5 { taken.clean_days[i] == counted[first + 4 - i].day })
      and standing.drop_before(counted[first].day) == some(taken.drop)
  }
}

// The steps that a key goes down and up, and what it may fetch on each.
import json { Json }
import time { Date }
import ./catalog { Kind }

pub const notice_period = 24h * 7
pub const clean_days_per_step = 5

pub type Level = good | warned | confined | suspended
pub Level is Json

pub table may_fetch(level: Level, kind: Kind) -> Bool {
  _                | :severe_warning => true
  :good or :warned | _               => true
  :confined        | :essential      => true
  _                | _               => false
}

claim every level: Level { may_fetch(level, :severe_warning) }

// A noisy day had too many refused requests to be clean, but too little waste to cost a step.
pub type Grade = clean | noisy | wasteful
pub Grade is Json

pub data GradedDay { day: Date, grade: Grade }

// A drop is withdrawn when records that came late show that its day wasn't wasteful after all.
pub type Step = dropped | restored | withdrawn
pub Step is Json

pub data Standing {
  strikes: List<Date> = [],  // the wasteful day behind each drop that's in force, oldest first
  notice_ends: Moment? = none,
  restored_through: Date? = none,  // Clean days up to this one have already earned their step.
} where strikes.size <= 3

pub fn Standing.level(self) -> Level {
  claim Int(result) == @strikes.size

  match @strikes.size {
    0 => :good
    1 => :warned
    2 => :confined
    else => :suspended
  }
}

pub fn Standing.is_on_notice(self, at: Moment) -> Bool { @notice_ends is some(ends) and at < ends }

pub fn Standing.is_protected_until(self, at: Moment) -> Bool {
  @notice_ends is some(ends) and at <= ends
}

// Counts the clean days in a row that haven't earned a step yet. `recent` is newest first.
pub fn Standing.clean_days(self, recent: [GradedDay]) -> Int {
  recent.find_where(graded => not @earns_credit(graded)) else recent.size
}

fn Standing.earns_credit(self, graded: GradedDay) -> Bool {
  graded.grade == :clean and not (@restored_through is some(spent) and graded.day <= spent)
}

// Takes the step, if any, that a day's review calls for. `recent` is the key's latest graded days,
// newest first, now that this one has its grade.
pub fn Standing.review(edit self, reviewed: GradedDay, recent: [GradedDay], now: Moment) -> Step? {
  claim Int(@level()) - Int((old self).level()) == match result {
    some(:dropped) => 1
    some(:restored) | some(:withdrawn) => -1
    none => 0
  }

  // Only waste after the notice period costs a step, and the drop starts a new period.
  claim if result == some(:dropped) {
    reviewed.grade == :wasteful
      and @notice_ends == some(now + 168h)
      and if old @notice_ends is some(ends) { ends <= now and ends <= reviewed.day.start_of_day() }
  } else {
    @notice_ends == old @notice_ends
  }

  // It always does, unless the key is suspended already or a later day has been graded.
  claim if reviewed.grade == :wasteful {
    (result == some(:dropped))
      == ((old @strikes).size < 3
        and (every graded in recent { graded.day <= reviewed.day })
        and if old @notice_ends is some(ends) {
          ends <= now and ends <= reviewed.day.start_of_day()
        })
  }

  // A drop is withdrawn just when its own day gets a better grade.
  claim (result == some(:withdrawn))
    == (reviewed.grade != :wasteful and (old @strikes).has(reviewed.day))

  // Five clean days that haven't earned a step yet always lift a narrowed key, and fewer don't.
  spec has_earned = recent.size >= 5 and every i in 0..5 {
    recent[i].grade == :clean and if old @restored_through is some(spent) { recent[i].day > spent }
  }

  claim if has_earned and reviewed.grade == :clean and (old self).level() != :good {
    Int(@level()) < Int((old self).level())
  }

  claim if result == some(:restored) { has_earned and @restored_through == some(recent[0].day) }

  if reviewed.grade == :wasteful {
    if not @may_drop_for(reviewed.day, recent, now) { return none }
    @strikes.push(reviewed.day)
    @notice_ends = now + notice_period
    return :dropped
  }

  if @strikes.find(reviewed.day) is some(position) {
    _ = @strikes.remove(position)
    return :withdrawn
  }

  if @strikes.is_empty() or @clean_days(recent) < clean_days_per_step { return none }
  _ = @strikes.pop()
  @restored_through = recent[0].day
  :restored
}

// The holder gets the whole notice period to mend their ways, so a day that began within it costs
// nothing, however late it's reviewed. Nor does one that's older than the latest graded day.
fn Standing.may_drop_for(self, day: Date, recent: [GradedDay], now: Moment) -> Bool {
  @level() != :suspended
    and not @is_on_notice(now)
    and not @is_on_notice(day.start_of_day())
    and recent.all(graded => graded.day <= day)
}

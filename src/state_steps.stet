// Checks a step against the key's saved grades, for the rule that every step rests on them.
part of state

// `before` is the state before the notice's step.
fn State.has_grades_for(self, key: Str, notice: Notice, before: State) -> Bool {
  claim result == @calls_for(key, notice, before)

  grade = @reviews.get((key, notice.day))?.grade
  match notice.step {
    :dropped => grade == some(:wasteful)
    :withdrawn => {
      steps = notices.steps_for(before.notices_to(key), notice.day)
      grade is some(:clean) | some(:noisy)
        and (before.standing_of(key).strikes.has(notice.day) or steps.has(:dropped))
        and not steps.has(:withdrawn)
    }
    :restored => @has_clean_run(key, notice.clean_days, before)
  }
}

fn State.has_clean_run(self, key: Str, days: [Date], before: State) -> Bool {
  claim result == @is_clean_run(key, days, before)

  spent = notices.spent_days(before.notices_to(key))
  days.size == 5
    and (every i in 1..5 { days[i] < days[i - 1] })
    and days.all(day => @reviews.get((key, day))?.grade == some(:clean) and not spent.has(day))
    and @graded_days(key, days[4]).all(graded => {
      graded.day > days[0]
        or (graded.grade == :clean and (days.has(graded.day) or spent.has(graded.day)))
    })
}

// ## Terms for the claims

// Whether the key's grades call for the step in a notice. `before` is the state before that step.
pub spec fn State.calls_for(self, key: Str, notice: Notice, before: State) -> Bool {
  match notice.step {
    :dropped => @grade_of(key, notice.day) == some(:wasteful)
    :withdrawn => @grade_of(key, notice.day) is some(:clean) | some(:noisy)
      and (before.standing_of(key).strikes.has(notice.day)
        or before.was_told(key, :dropped, notice.day))
      and not before.was_told(key, :withdrawn, notice.day)
    :restored => @is_clean_run(key, notice.clean_days, before)
  }
}

// Whether these are five clean days, newest first, that weren't spent `before`, and any other
// graded day among them is clean and was spent.
pub spec fn State.is_clean_run(self, key: Str, days: [Date], before: State) -> Bool {
  days.size == 5
    and (every i in 1..5 { days[i] < days[i - 1] })
    and (every day in days {
      @grade_of(key, day) == some(:clean) and not before.is_spent(key, day)
    })
    and every day: Date {
      if days[4] <= day <= days[0] and @grade_of(key, day) is some(grade) {
        grade == :clean and (days.has(day) or before.is_spent(key, day))
      }
    }
}

// The rules that every change to the stored data has to follow.
part of state

pub State is saved_state.Stored {
  fn check_caller(self, user: saved_state.AppUser, _now: Moment) {
    hash = user.key_hash else return
    if @keys.find(it => it.secret_hash, hash) is none {
      fail error.new(401, code: "secret_replaced")
    }
  }

  fn rules(before: State, after: State, edit tx: Tx) {
    // A new table won't compile until it's listed here, so that it gets a rule if it needs one.
    State {
      products: _,
      keys: _,
      publications: _,
      contents: _,
      served: _,
      tag_changes: _,
      requests: _,
      outages: _,
      loads: _,
      reviews: _,
      notices: _,
    } = after

    kept_warnings =
      tx.keeps_rule("a severe weather warning stays one", warnings_stay(before, after))
    proved require kept_warnings

    kept_records =
      tx.keeps_rule("what was loaded is never changed or removed", records_stay(before, after))
    proved require kept_records

    kept_past = tx.keeps_rule(
      "an outage never takes back a second that has passed",
      past_outages_stay(before, after, tx.now),
    )
    proved require kept_past

    kept_loads = tx.keeps_rule("every load is counted", loads_are_counted(before, after))
    proved require kept_loads

    kept_outages = tx.keeps_rule(
      "an outage's new times or products count as a load",
      outages_are_counted(before, after),
    )
    proved require kept_outages

    kept_grades = tx.keeps_rule(
      "a grade stays, until one that saw as many records replaces it",
      grades_stay(before, after),
    )
    proved require kept_grades

    tx.guard_rule(
      "only a day that has ended is graded",
      graded_days_have_ended(before, after, tx.now),
    )

    kept_moves = tx.keeps_rule(
      "a key stays, and drops at most a step per notice period",
      keys_move_fairly(before, after, tx.now),
    )
    proved require kept_moves

    kept_notices = tx.keeps_rule("every step has a notice", steps_have_notices(before, after))
    proved require kept_notices

    kept_telling = tx.keeps_rule(
      "a notice tells the step that was taken, and is never changed",
      notices_tell_steps(before, after),
    )
    proved require kept_telling

    kept_earning =
      tx.keeps_rule("a step rests on the key's saved grades", steps_rest_on_grades(before, after))
    proved require kept_earning

    kept_explaining = tx.keeps_rule(
      "a drop's notice has examples and a schedule",
      drops_are_explained(before, after),
    )
    proved require kept_explaining
  }
}

// ## Products, records and outages

// Otherwise, changing a product's kind would close warnings to suspended keys.
fn warnings_stay(before: State, after: State) -> Bool {
  after.products.all_changes(before.products, (_, was, now) => {
    was?.kind != some(:severe_warning) or now?.kind == some(:severe_warning)
  })
}

fn records_stay(before: State, after: State) -> Bool {
  after.publications.all_old_rows(before.publications, _ => false)
    and after.contents.all_old_rows(before.contents, _ => false)
    and after.tag_changes.all_old_rows(before.tag_changes, _ => false)
    and after.requests.all_old_rows(before.requests, _ => false)
}

fn past_outages_stay(before: State, after: State, now: Moment) -> Bool {
  after.outages.all_changes(before.outages, (_, was, new) => {
    earlier = was else return true
    keeps_the_past(earlier, new, now)
  })
}

// Whether all that an outage covered up to the current second is still covered. `to` is none if it
// was removed.
fn keeps_the_past(from: Outage, to: Outage?, now: Moment) -> Bool {
  claim every product: Text {
    every second: Moment {
      if result and second <= now.round_down(1s) and from.covers(product, second) {
        to is some(new) and new.covers(product, second)
      }
    }
  }

  last_second = min(from.span.ends, now.round_down(1s))
  if now < from.span.starts { return true }
  new = to else return false
  new.span.starts <= from.span.starts and last_second <= new.span.ends and match new.products {
    some(kept) => from.products is some(listed) and listed.all(product => kept.has(product))
    none => true
  }
}

// A review tells from this count whether another one saw more records.
fn loads_are_counted(before: State, after: State) -> Bool {
  has_same_records = after.products.all_changes(before.products, (_, _, _) => false)
    and after.publications.all_changes(before.publications, (_, _, _) => false)
    and after.tag_changes.all_changes(before.tag_changes, (_, _, _) => false)
    and after.requests.all_changes(before.requests, (_, _, _) => false)

  after.loads > before.loads or (after.loads == before.loads and has_same_records)
}

fn outages_are_counted(before: State, after: State) -> Bool {
  after.outages.all_changes(before.outages, (_, was, now) => {
    outage = now else return true
    (was is some(earlier) and outage == Outage { ..earlier, reason: outage.reason })
      or before.loads < outage.loads <= after.loads
  })
}

// ## Grades, steps and notices

fn grades_stay(before: State, after: State) -> Bool {
  after.reviews.all_changes(before.reviews, (_, was, now) => {
    now is some(review) and not (was is some(earlier) and review.loads < earlier.loads)
  })
}

fn graded_days_have_ended(before: State, after: State, now: Moment) -> Bool {
  after.reviews.all_changes(before.reviews, ((_, day), _, _) => day < time.date(now))
}

fn keys_move_fairly(before: State, after: State, now: Moment) -> Bool {
  after.keys.all_changes(before.keys, (_, was, new) => {
    key = new else return false
    is_fair_move(was?.standing else Standing {}, key.standing, now)
  })
}

// A drop is one step, comes after the last notice period and starts another. Nothing shortens one.
pub fn is_fair_move(from: Standing, to: Standing, now: Moment) -> Bool {
  if from.notice_ends is some(ends) and not to.notice_lasts_until(ends) { return false }
  steps_down = Int(to.level()) - Int(from.level())
  if steps_down <= 0 { return true }
  steps_down == 1
    and not from.is_on_notice(now)
    and to.notice_lasts_until(now + standing.notice_period)
}

fn steps_have_notices(before: State, after: State) -> Bool {
  after.keys.all_changes(before.keys, (name, _, _) => {
    after.standing_of(name) == before.standing_of(name)
      or after.notices.count_under(name) > before.notices.count_under(name)
  })
}

fn notices_tell_steps(before: State, after: State) -> Bool {
  after.notices.all_changes(before.notices, ((name, number), was, now) => {
    was is none
      and number == before.notices.count_under(name)
      and now is some(notice)
      and notice.tells_step(before.standing_of(name), after.standing_of(name))
  })
}

fn steps_rest_on_grades(before: State, after: State) -> Bool {
  after.notices.all_changes(before.notices, ((name, _), _, now) => {
    now is some(notice) and after.has_grades_for(name, notice, before)
  })
}

fn drops_are_explained(before: State, after: State) -> Bool {
  after.notices.all_changes(before.notices, (_, _, now) => {
    now is some(notice) and (notice.step != :dropped or notice.has_examples_and_schedules())
  })
}

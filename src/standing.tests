fn date(day: Int) -> Date { Date.from_day_number(20_000 + day) }

fn up_to_date(counted: List<GradedDay>) -> History { History { counted, has_later_grade: false } }

// Reviews a day at a time, each an hour after it ends. A grade is its first letter, and the result
// has the first letter of the key's level after each day.
fn levels_after(grades: Str) -> Text {
  var standing = Standing {}, counted = List<GradedDay>(), levels = ""
  for day, letter in grades.bytes {
    grade = Grade.all.first_where(each => each.name[0] == letter) else panic("not a grade")
    graded = GradedDay { day: date(day), grade }
    counted.push(graded)
    taken = standing.review(graded, up_to_date(counted), graded.day.start_of_day() + 25h)
    if taken is some(step) { counted.retain(each => not step.clean_days.has(each.day)) }
    levels.add(standing.level().name.first_bytes(1))
  }

  levels
}

// Day 0 is reviewed early on day 1, so its notice runs into day 8, and day 9 is the first to count.
test "a key that stays wasteful gets a whole notice period at each step" {
  expect levels_after("wwwwwwwwwwwwwwwwwwwwwwwwww") == "wwwwwwwwwcccccccccssssssss"
}

test "each step back takes five clean days of its own" {
  expect levels_after("wwwwwwwwwwccccccccccc") == "wwwwwwwwwcccccwwwwwgg"
}

test "a noisy or wasteful day starts the count again" {
  expect levels_after("wcccc{each("n", "w")}ccccc") == "wwwwwwwwwwg"
}

test "a noisy day never costs a step" { expect levels_after("nwnnnnnnnnnn") == "gwwwwwwwwwww" }

test "being restored doesn't end the notice period" {
  expect levels_after("wcccccwwww") == "wwwwwggggw"
}

test "a backlog of wasteful days costs one step, even if its review takes weeks" {
  var standing = Standing {}
  for day in 0..30 {
    graded = GradedDay { day: date(day), grade: :wasteful }
    _ = standing.review(graded, up_to_date([graded]), date(30 + day).start_of_day())
  }

  expect standing.level() == :warned
}

test "an old wasteful day costs nothing once a later one has been graded" {
  var standing = Standing {}
  stale = GradedDay { day: date(0), grade: :wasteful }
  history = History {
    counted: [stale, GradedDay { day: date(1), grade: :clean }],
    has_later_grade: true,
  }

  expect standing.review(stale, history, date(2).start_of_day()) is none
}

test "a drop is withdrawn once, when its day gets a better grade" {
  var standing = Standing { strikes: [date(0), date(8)] }
  regraded = GradedDay { day: date(0), grade: each(Grade.clean, Grade.noisy) }
  history = History {
    counted: [regraded, GradedDay { day: date(8), grade: :wasteful }],
    has_later_grade: true,
  }

  expect standing.review(regraded, history, date(9).start_of_day())?.step == some(:withdrawn)
  expect standing.review(regraded, history, date(9).start_of_day()) is none
  expect standing.strikes == [date(8)]
}

test "each level opens its own kinds of product" {
  open = Level.all.map(level => Kind.all.filter(kind => may_fetch(level, kind)))
  expect open[0] == Kind.all and open[1] == Kind.all
  expect open[2] == [:severe_warning, :essential]
  expect open[3] == [:severe_warning]
}

// Proves that what a holder is sent doesn't depend on other keys. Nothing calls this code. Add any
// new route that shows a key's data to a holder.
import error
import time { Date }
import server/http { MaybeStaff }
import ./api_keys
import ./catalog { Name }
import ./feed
import ./queries { Paging }
import ./reports
import ./state { State }

type Outcome<T> = replied(T) | refused(error.Error)

fn outcome<T>(reply: fn() -> T fails error.Error) -> Outcome<T> {
  :replied(reply() catch refusal { return :refused(refusal) })
}

// This doesn't use access.stet, or a mistake there would change the rule along with the code.
fn is_holder_of(caller: MaybeStaff<Text>, key: Str) -> Bool {
  caller.staff is none and caller.caller.id == "holder:{key}"
}

// A holder who asks about any other name gets the same 404, whatever is stored.
pub fn other_keys_are_not_found(
  state: State,
  caller: MaybeStaff<Text>,
  own: Str,
  other: Str,
  paging: Paging,
  day: Date,
) -> ProofOnly<Bool> fails nothing {
  claim result

  if not is_holder_of(caller, own) or other == own { return proof_only(true) }
  shown = outcome(() => api_keys.key_reply(state, caller, other))
  notices = outcome(() => api_keys.notices_reply(state, caller, other, paging))
  report = outcome(() => reports.report_reply(state, caller, other, day))
  proof_only(is_not_found(shown) and is_not_found(notices) and is_not_found(report))
}

pub fn own_standing_ignores_other_keys(
  one: State,
  other: State,
  caller: MaybeStaff<Text>,
  key: Str,
) -> ProofOnly<Bool> fails nothing {
  claim result

  first = outcome(() => api_keys.key_reply(one, caller, key))
  second = outcome(() => api_keys.key_reply(other, caller, key))
  proof_only(
    not (agree_on(one, other, key) and agree_on_notices(one, other, key))
      or identical(first, second)
  )
}

pub fn feed_ignores_other_keys(one: State, other: State, key: Str, product: Name) -> ProofOnly<Bool>
    fails nothing {
  claim result

  first = outcome(() => feed.fetch(one, key, product))
  second = outcome(() => feed.fetch(other, key, product))
  proof_only(not agree_on(one, other, key) or identical(first, second))
}

// ## Terms for the claims

spec fn is_not_found<T>(got: Outcome<T>) -> Bool {
  got is :refused(refusal) and identical(refusal, error.not_found())
}

// Whether two states have the same catalog and publications, and the same row and grades for this
// key. They may differ in any way in their other keys, and in all requests and notices.
spec fn agree_on(one: State, other: State, key: Str) -> Bool {
  identical(one.products, other.products)
    and identical(one.publications, other.publications)
    and identical(one.contents, other.contents)
    and identical(one.served, other.served)
    and identical(one.keys.row(key), other.keys.row(key))
    and every day: Date { one.grade_of(key, day) == other.grade_of(key, day) }
}

// A key's own notices say which of its days are spent.
spec fn agree_on_notices(one: State, other: State, key: Str) -> Bool {
  every number: Int {
    identical(one.notices.row((key, number)), other.notices.row((key, number)))
  }
}

// ## Lemmas

proof fn same_unspent_run(one: State, other: State, key: Str, ours: Set<Date>, theirs: Set<Date>) {
  about agree_on(one, other, key), one.is_unspent_run(key, ours), other.is_unspent_run(key, theirs)

  require agree_on(one, other, key), agree_on_notices(one, other, key)
  require one.is_unspent_run(key, ours), other.is_unspent_run(key, theirs)

  claim ours.size == theirs.size

  prove every day: Date {
    one.is_in_latest_run(key, day) == other.is_in_latest_run(key, day)
  }
}

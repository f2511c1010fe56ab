// The routes that register keys and show them.
import codec
import error
import json { Json }
import time { Timestamp }
import server/auth
import server/http { MaybeStaff, Request, Response, Staff }
import server/verbs { Verbs }
import ./access
import ./catalog { Kind, Name }
import ./notices { Notice }
import ./queries { Paging }
import ./standing { Level }
import ./state { ApiKey, Holder, State, database }

pub fn add_routes(edit router: http.Router<Text>) {
  router.read("GET /keys", list)
  router.read("GET /keys/:key", show)
  router.read("GET /keys/:key/notices", list_notices)
  router.write("POST /keys", register)
  router.write("POST /keys/:key/secret", replace_secret)
}

pub data KeyView is Json {
  key: Text,
  holder: Text,
  level: Level,
  may_fetch: List<Kind>,
  notice_ends: Timestamp?,
  clean_days_needed: Int?,
}

fn view(state: State, name: Str, key: ApiKey) -> KeyView {
  level = key.standing.level()
  KeyView {
    key: name,
    holder: key.holder,
    level,
    may_fetch: Kind.all.filter(kind => standing.may_fetch(level, kind)),
    notice_ends: key.standing.notice_ends.map(ends => Timestamp.of(ends)),
    clean_days_needed: if level == :good { none } else { state.clean_days_needed(name) },
  }
}

data KeyPage { keys: List<KeyView>, next: Text? }
KeyPage is Json { writes_null = true }

fn list(_: Staff<Text>, request: Request, paging: Paging) -> KeyPage {
  database.read(request, state => {
    page =
      state.keys.all().page(paging.from, paging.limit, (name, key) => some(view(state, name, key)))
    KeyPage { keys: page.items, next: page.next }
  })
}

fn show(caller: MaybeStaff<Text>, request: Request, key: Name) -> KeyView {
  database.read(request, state => key_reply(state, caller, key))
}

pub fn key_reply(state: State, caller: MaybeStaff<Text>, key: Str) -> KeyView {
  view(state, key, access.visible_key(state, caller, key))
}

pub data NoticePage { notices: List<Notice>, next: Text? }
NoticePage is Json { writes_null = true }

fn list_notices(
  caller: MaybeStaff<Text>,
  request: Request,
  key: Name,
  paging: Paging,
) -> NoticePage {
  database.read(request, state => notices_reply(state, caller, key, paging))
}

pub fn notices_reply(
  state: State,
  caller: MaybeStaff<Text>,
  key: Str,
  paging: Paging,
) -> NoticePage {
  // Whatever the cursor says, a page has only this key's notices.
  claim if succeeds {
    every notice in result.notices { state.has_notice(key, notice) }
  }

  _ = access.visible_key(state, caller, key)
  newest_first = state.notices.all().under(key).reversed()
  prove every place: (Text, Int) {
    if newest_first.plan.rows.get(place) is some(notice) {
      place.0 == key and identical(state.notices.row((key, place.1)), some(notice))
    }
  }

  page = newest_first.page(paging.from, paging.limit, (_, notice) => some(copy notice))
  NoticePage { notices: page.items, next: page.next }
}

data NewKey is Json { key: Name, holder: Holder }

fn register(operator: Staff<Text>, request: Request, new: NewKey) -> Response {
  secret = auth.new_token()
  database.write(request, operator, (state, _) => {
    if state.keys.has(new.key) {
      fail error.conflict("That key is registered.", code: "key_taken")
    }

    key = ApiKey { holder: new.holder, secret_hash: codec.hex(secret.hash) }
    state.keys.insert(new.key, key)
    http.json_of(201, view(state, new.key, key)).with_token("secret", secret)
  })
}

// For a secret that was lost or leaked. The key keeps its standing and its history.
fn replace_secret(operator: Staff<Text>, request: Request, key: Name) -> Response {
  secret = auth.new_token()
  database.write(request, operator, (state, _) => {
    var row = error.found(state.keys.get(key))
    row.secret_hash = codec.hex(secret.hash)
    state.keys.put(key, row)
    http.json_of(200, view(state, key, row)).with_token("secret", secret)
  })
}

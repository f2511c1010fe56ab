// The routes that register keys and show them.
import codec
import error
import json { Json }
import server/auth
import server/http { MaybeStaff, Request, Response, Staff }
import server/verbs { Verbs }
import ./access
import ./catalog { Name }
import ./standing { Level }
import ./state { ApiKey, Holder, database }

pub fn add_routes(edit router: http.Router<Text>) {
  router.read("GET /keys", list)
  router.read("GET /keys/:key", show)
  router.write("POST /keys", register)
  router.write("POST /keys/:key/secret", replace_secret)
}

data KeyView is Json { key: Text, holder: Text, level: Level }

fn view(name: Str, key: ApiKey) -> KeyView {
  KeyView { key: name, holder: key.holder, level: key.standing.level() }
}

pub type PageSize = Int where 1 <= it <= 200
pub data Paging is http.Query { from: Text = "", limit: PageSize = 50 }

data KeyPage { keys: List<KeyView>, next: Text? }
KeyPage is Json { writes_null = true }

fn list(_: Staff<Text>, request: Request, paging: Paging) -> KeyPage {
  database.read(request, state => {
    page = state.keys.all().page(paging.from, paging.limit, (name, key) => some(view(name, key)))
    KeyPage { keys: page.items, next: page.next }
  })
}

fn show(caller: MaybeStaff<Text>, request: Request, key: Name) -> KeyView {
  database.read(request, state => view(key, access.visible_key(state, caller, key)))
}

data NewKey is Json { key: Name, holder: Holder }

fn register(operator: Staff<Text>, request: Request, new: NewKey) -> Response {
  secret = auth.new_token()
  database.write(request, operator, (state, _) => {
    if state.keys.has(new.key) {
      fail error.conflict("That key is registered.", code: "key_taken")
    }

    key = ApiKey { holder: new.holder, secret_hash: codec.hex(secret.hash) }
    state.keys.insert(new.key, key)
    http.json_of(201, view(new.key, key)).with_token("secret", secret)
  })
}

// For a secret that was lost or leaked. The key keeps its standing and its history.
fn replace_secret(operator: Staff<Text>, request: Request, key: Name) -> Response {
  secret = auth.new_token()
  database.write(request, operator, (state, _) => {
    var row = error.found(state.keys.get(key))
    row.secret_hash = codec.hex(secret.hash)
    state.keys.put(key, row)
    http.json_of(200, view(key, row)).with_token("secret", secret)
  })
}

// Who is calling, and which keys and products are open to them.
import codec
import error
import server/auth
import server/config
import server/http { MaybeStaff, SignedIn }
import ./standing
import ./state { ApiKey, State, database }

const holder_role = 0
pub const operator_role = 1

// A holder's id is their key's name after this, so that a key and an operator can share a name.
const holder_prefix = "holder:"

pub fn sign_in(operators: config.Tokens, request: http.SignInRequest) -> auth.SignIn<Text> {
  if auth.verify_token(request.bearer(), operators) is some(proof) {
    return auth.by_proof(proof, operator_role)
  }

  // A key signs in whatever its standing, since it can always fetch warnings and read its notices.
  auth.by_hash(request.bearer(), hash => {
    (name, _) =
      database.state().keys.find(it => it.secret_hash, codec.hex(hash)) else return :unknown
    :found("{holder_prefix}{name}", holder_role)
  })
}

// An operator sees every key, and a holder only their own. Another's looks as if it didn't exist.
pub fn visible_key(state: State, caller: MaybeStaff<Text>, name: Str) -> ApiKey {
  if caller.staff is none and caller.caller.id != "{holder_prefix}{name}" { fail error.not_found() }
  state.keys.get(name) else fail error.not_found()
}

pub fn own_key(caller: SignedIn<Text>) -> Text {
  if caller.role != holder_role {
    fail error.forbidden("This takes a key's secret.", code: "not_a_key")
  }

  caller.id.strip_prefix(holder_prefix) else panic("sign_in gives every holder the prefix")
}

pub fn check_may_fetch(state: State, key: Str, product: Str) {
  // Severe weather warnings stay open to every registered key.
  claim if state.keys.row(key) is not none
      and state.products.row(product)?.kind == some(:severe_warning) {
    succeeds
  }

  // A narrowed key gets no more than its level allows, and no less.
  claim if state.keys.row(key) is some(row) and state.products.row(product) is some(wanted) {
    succeeds == match wanted.kind {
      :severe_warning => true
      :essential => row.standing.strikes.size <= 2
      :standard => row.standing.strikes.size <= 1
    }
  }

  level = error.found(state.keys.get(key)).standing.level()
  if not standing.may_fetch(level, error.found(state.products.get(product)).kind) {
    fail error.forbidden("This key is {level}. Its notices say why.", code: "{level}")
  }
}

// Who is calling, and which keys they may look at.
import codec
import error
import server/auth
import server/config
import server/http { MaybeStaff }
import ./state { ApiKey, State, database }

const holder_role = 0
pub const operator_role = 1

// A holder's id is their key's name after this, so that a key and an operator can share a name.
const holder_prefix = "holder:"

pub fn sign_in(operators: config.Tokens, request: http.SignInRequest) -> auth.SignIn<Text> {
  if auth.verify_token(request.bearer(), operators) is some(proof) {
    return auth.by_proof(proof, operator_role)
  }

  // A key signs in whatever its standing, since it can always fetch warnings and read its notices.
  auth.by_hash(request.bearer(), hash => {
    (name, _) =
      database.state().keys.find(it => it.secret_hash, codec.hex(hash)) else return :unknown
    :found("{holder_prefix}{name}", holder_role)
  })
}

// An operator sees every key, and a holder only their own. Another's looks as if it didn't exist.
pub fn visible_key(state: State, caller: MaybeStaff<Text>, name: Str) -> ApiKey {
  if caller.staff is none and caller.caller.id != "{holder_prefix}{name}" { fail error.not_found() }
  state.keys.get(name) else fail error.not_found()
}

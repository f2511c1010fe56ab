// Who is calling.
import server/auth
import server/config
import server/http

pub const operator_role = 1

pub fn sign_in(operators: config.Tokens, request: http.SignInRequest) -> auth.SignIn<Text> {
  auth.by_proof(auth.verify_token(request.bearer(), operators), operator_role)
}

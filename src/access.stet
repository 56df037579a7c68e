// Who is calling, and what they may see.
import server/auth
import server/config
import server/http

pub table Role | rank: Int {
  admin        | 1
}

pub type Admin = http.Staff<Text>

pub fn sign_in(admins: config.Tokens, request: http.SignInRequest) -> auth.SignIn<Text> {
  auth.by_proof(auth.verify_token(request.bearer(), admins), Role.admin.rank)
}

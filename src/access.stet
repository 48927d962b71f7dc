// Who is calling, and which rows they may reach.

import json { Json }
import keys
import sql { Row }
import server/auth
import server/http

// In order of rank, since the library knows a role by its number.
pub type Role = staff | manager | buyer | admin
pub Role is Json
pub Role is Row

// The library's name for its highest rank is Staff, which here would mean those who ask for things.
pub type Admin = http.Staff<Text>

pub const first_admin_id = 1

// The first admin's token is a setting.
pub fn sign_in(request: http.SignInRequest, admin_token: keys.Key) -> auth.SignIn<Text> {
  proof = auth.verify_key("ADMIN_TOKEN", request.bearer(), admin_token) catch e {
    return auth.key_unavailable(e)
  }

  auth.by_proof_lookup(proof, _ => :found("{first_admin_id}", Int(Role.admin)))
}

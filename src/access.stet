// Who is calling, and which rows they may reach. A statement takes each table from one of these
// functions, so a handler can't forget the rule.

import keys
import sql { Row }
import server/auth
import server/http { Staff }
import server/tables

// ## Callers

// The library knows a role by its number, and takes the highest for staff.
pub type Role = client | operator

pub type Operator = Staff<Text>

data TokenOwner is Row { id: Int }

// The operator's token is a setting. Every other is stored, as its hash.
pub fn sign_in(request: http.SignInRequest, admin_token: keys.Key) -> auth.SignIn<Text> {
  proof = auth.verify_key("ADMIN_TOKEN", request.bearer(), admin_token) catch e {
    return auth.key_unavailable(e)
  }

  if proof is not none { return auth.by_proof(proof, Int(Role.operator)) }

  auth.by_hash(request.bearer(), hash => {
    client = Clients.whole().find_by_token<TokenOwner>("token_hash", hash) else return :unknown
    :found("client:{client.id}", Int(Role.client))
  })
}

// ## Accounts

pub type Clients {}
Clients is tables.Shared { name = "client" }

pub fn clients(_: Operator) -> sql.Writable<Clients, sql.Everyone> { Clients.rows() }

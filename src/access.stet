// Who is calling, and which rows they may reach. A statement takes each table from one of these
// functions, and the library adds the organization's condition, so a handler can't forget it.

import keys
import sql
import server/auth
import server/http { Staff }
import server/tables

// ## Callers

// The operator runs the service, and is the only caller that the library counts as staff.
pub const operator_rank = 1

// No member has this id, since theirs begin at 1.
const operator_id: Str = "0"

pub fn sign_in(request: http.SignInRequest, operator_token: keys.Key) -> auth.SignIn<Text> {
  proof = auth.verify_key("OPERATOR_TOKEN", request.bearer(), operator_token) catch e {
    return auth.key_unavailable(e)
  }

  auth.by_proof_lookup(proof, _ => :found(copy operator_id, operator_rank))
}

// ## Tables

pub type Org {}
pub Org is auth.TenantKind { name = "org" }

pub type Orgs {}

Orgs is tables.OfTenant {
  Tenant = Org
  name = "org"
  tenant_column = "id"
}

pub fn all_orgs(operator: Staff<Text>) -> sql.Writable<Orgs, sql.Everyone> {
  Orgs.whole().for_staff(operator)
}

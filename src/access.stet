// Who is calling, and which rows they may reach. A statement takes each table from one of these
// functions, and the library adds the organization's condition, so a handler can't forget it.

import error
import json { Json }
import keys
import sql { Row }
import server/auth
import server/db { Tx }
import server/http { SignedIn, Staff }
import server/owned
import server/row_ids
import server/tables
import server/verbs

// ## Callers

// The operator runs the service, and is the only caller that the library counts as staff.
pub const operator_rank = 1

// Whom a request's token belonged to when it arrived.
pub type Identity = operator | member(MemberToken)

pub data MemberToken { member_id: Int, org_id: Int, hash: [u8; 32] }

fn Identity.account_id(self) -> Text {
  match self {
    :operator => "0"  // No member has this id, since theirs begin at 1.
    :member(token) => "{token.member_id}"
  }
}

data TokenOwner is Row { id: Int, org_id: Int }

// The operator's token is a setting. A member's is stored, as its hash.
pub fn sign_in(request: http.SignInRequest, operator_token: keys.Key) -> auth.SignIn<Identity> {
  proof = auth.verify_key("OPERATOR_TOKEN", request.bearer(), operator_token) catch e {
    return auth.key_unavailable(e)
  }

  if proof is not none {
    return auth.by_proof_lookup_with_id(
      proof,
      _ => :found(Identity.operator, operator_rank),
      identity => identity.account_id(),
    )
  }

  // When the server is full, it shares its places among organizations, and not among members.
  auth
    .by_hash_with_id(request.bearer(), find_member, identity => identity.account_id())
    .limit_by_tenant(identity => if identity is :member(token) { "{token.org_id}" } else { "" })
}

fn find_member(take hash: [u8; 32]) -> auth.LookupResult<Identity> {
  owner = Members.whole().find_by_token<TokenOwner>("token_hash", hash) else return :unknown
  :found(:member(MemberToken { member_id: owner.id, org_id: owner.org_id, hash }), 0)
}

pub type Role = member | admin
pub Role is Json, Row

data Membership is Row { role: Role, token_hash: List<u8> }

// Anyone in an organization. Admitting them to a change locks their organization, so its writes
// take turns, and what a handler has read stays true until it commits.
pub check Member { org: owned.TenantOf<Org>, who: auth.Owner, role: Role }

pub Member is verbs.Caller<Identity> {
  checks = ["member"]
  fn admit(take by: SignedIn<Identity>, _given: (), edit tx: Tx) -> Member {
    admit_member(edit tx, by)
  }
}

pub check Admin { pub member: Member }

pub Admin is verbs.Caller<Identity> {
  checks = ["member", "admin"]

  fn admit(take by: SignedIn<Identity>, _given: (), edit tx: Tx) -> Admin {
    member = admit_member(edit tx, by)
    if member.role is not :admin { fail error.forbidden() }
    Admin { member }
  }
}

// While a request waited for its body or for the lock, its member may have been removed, or their
// token replaced. So both are checked again here.
fn admit_member(edit tx: Tx, by: SignedIn<Identity>) -> Member {
  :member(token) = by.id else fail error.forbidden()
  who = by.owner()
  org_id =
    tx.one<Int>("select id from {Orgs.readable_in(Members.tenants_of(who))}") else fail revoked()
  (org, membership) = Members.admit_in(
    edit tx,
    who,
    "{org_id}",
  ) catch error.Error { status: 404, .. } {
    fail revoked()
  }

  if membership.token_hash[..] != token.hash[..] { fail revoked() }
  Member { org, who, role: membership.role }
}

fn revoked() -> error.Error { error.new(401, code: "token_revoked") }

// ## Organizations and their members

pub type Org {}
pub Org is auth.TenantKind { name = "org" }

pub type Orgs {}

Orgs is tables.OfTenant {
  Tenant = Org
  name = "org"
  tenant_column = "id"
}

pub type Members {}

Members is tables.OfTenant {
  Tenant = Org
  name = "member"
  tenant_column = "org_id"
}

Members is tables.Admits {
  Row = Membership
  member_column = "id"
}

pub fn all_orgs(operator: Staff<Identity>) -> sql.Writable<Orgs, sql.Everyone> {
  Orgs.whole().for_staff(operator)
}

pub fn all_members(operator: Staff<Identity>) -> sql.Writable<Members, sql.Everyone> {
  Members.whole().for_staff(operator)
}

pub fn Member.members(self) -> sql.Rows<Members> { Members.readable(@org) }

pub fn Admin.members(self) -> sql.Writable<Members> { Members.writable(@member.org) }

// Administrators can't remove themselves, so an organization always keeps one.
pub fn Admin.other_members(self) -> sql.Writable<Members> {
  @members().where("id::text <> {@member.who.id}")
}

// ## Types, fields and rules
// Every member reads them, and administrators change them.

pub type Types {}

Types is tables.OfTenant {
  Tenant = Org
  name = "record_type"
  tenant_column = "org_id"
}

pub Types is row_ids.Table {
  Key = Int
  fn column() -> row_ids.Column { Types.whole().ids_in("id") }
}

pub type Fields {}

Fields is tables.OfTenant {
  Tenant = Org
  name = "field"
  tenant_column = "org_id"
}

pub fn Member.types(self) -> sql.Rows<Types> { Types.readable(@org) }
pub fn Admin.types(self) -> sql.Writable<Types> { Types.writable(@member.org) }

pub fn Member.fields(self) -> sql.Rows<Fields> { Fields.readable(@org) }
pub fn Admin.fields(self) -> sql.Writable<Fields> { Fields.writable(@member.org) }

pub type Choices {}

Choices is tables.OfTenant {
  Tenant = Org
  name = "choice"
  tenant_column = "org_id"
}

pub fn Member.choices(self) -> sql.Rows<Choices> { Choices.readable(@org) }
pub fn Admin.choices(self) -> sql.Writable<Choices> { Choices.writable(@member.org) }

pub type Rules {}

Rules is tables.OfTenant {
  Tenant = Org
  name = "required_rule"
  tenant_column = "org_id"
}

pub fn Member.rules(self) -> sql.Rows<Rules> { Rules.readable(@org) }
pub fn Admin.rules(self) -> sql.Writable<Rules> { Rules.writable(@member.org) }

// ## Records
// Every member reads and changes them.

pub type Records {}

Records is tables.OfTenant {
  Tenant = Org
  name = "record"
  tenant_column = "org_id"
}

pub type FieldValues {}

FieldValues is tables.OfTenant {
  Tenant = Org
  name = "field_value"
  tenant_column = "org_id"
}

pub fn Member.records(self) -> sql.Writable<Records> { Records.writable(@org) }
pub fn Member.field_values(self) -> sql.Writable<FieldValues> { FieldValues.writable(@org) }

// These three are for upgrade.stet, and have every organization's rows that an older build saved.
pub fn records_to_fold() -> sql.Writable<Records, sql.Everyone> {
  Records.whole().shared().where("folded_name is null")
}

pub fn choices_to_fold() -> sql.Writable<FieldValues, sql.Everyone> {
  FieldValues.whole().shared().where("kind = 'choice' and folded is null")
}

pub fn choices_to_rekey() -> sql.Writable<Choices, sql.Everyone> {
  Choices.whole().shared().where("current_key is null")
}

pub type ReviewItems {}

ReviewItems is tables.OfTenant {
  Tenant = Org
  name = "review_item"
  tenant_column = "org_id"
}

pub fn Member.review_items(self) -> sql.Writable<ReviewItems> { ReviewItems.writable(@org) }

// ## Views
// Every member reads them, and their author or an administrator changes them.

pub type Views {}

Views is tables.OfAuthor {
  Tenant = Org
  name = "saved_view"
  tenant_column = "org_id"
  author_column = "author_id"
}

pub fn Member.views(self) -> sql.Rows<Views> { Views.readable(@org) }

pub fn Member.own_views(self) -> sql.Writable<Views> { Views.mine(@org, @who) }

// `author_id` is read from the view that's to be changed.
pub fn Member.views_to_change(self, author_id: Int) -> tables.ByAnyone<Views> {
  if @role is not :admin and @who.id != "{author_id}" { fail error.forbidden() }
  Views.by_anyone(@org)
}

pub fn Admin.views(self) -> tables.ByAnyone<Views> { Views.by_anyone(@member.org) }

// ## Conversions
// Every member reads their history, and administrators make them.

pub type Conversions {}

Conversions is tables.OfTenant {
  Tenant = Org
  name = "conversion"
  tenant_column = "org_id"
}

pub fn Member.conversions(self) -> sql.Rows<Conversions> { Conversions.readable(@org) }
pub fn Admin.conversions(self) -> sql.Writable<Conversions> { Conversions.writable(@member.org) }

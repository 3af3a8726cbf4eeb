// Who is calling, and which rows they may reach. Anyone who's signed in may read the site's
// records, but each kind is written by just one role. A statement takes each table from one of
// these functions, so a handler can't write to it without a caller in that role.

import error
import json { Json }
import keys
import sql { Row }
import server/auth
import server/db { Tx }
import server/http { SignedIn, Staff }
import server/row_ids { Id }
import server/tables
import server/verbs { NoDatabase }

// ## Callers

// The library knows a role by its number, and the last is its staff. No role includes another.
pub type Role = viewer | surveyor | site_manager | engineer | admin
pub Role is Json
pub Role is Row

// The first migration adds this account, which is the admin.
pub const admin_id = 1

data TokenOwner is Row { id: Int, role: Role }

// Who signed in, and with which stored token. That's none for ADMIN_TOKEN.
pub type Identity { pub readonly account_id: Int, token_hash: [u8; 32]? }

// The library keeps idempotency keys under this, so they outlast a change of token.
fn Identity.name(self) -> Text { "{@account_id}" }

// The admin's token is a setting. Every other is stored, as its hash.
pub fn sign_in(request: http.SignInRequest, admin_token: keys.Key) -> auth.SignIn<Identity> {
  proof = auth.verify_key("ADMIN_TOKEN", request.bearer(), admin_token) catch e {
    return auth.key_unavailable(e)
  }

  if proof is not none {
    admin = Identity { account_id: admin_id, token_hash: none }
    return auth.by_proof_lookup_with_id(proof, _ => :found(admin, Int(Role.admin)), Identity.name)
  }

  auth.by_hash_with_id(request.bearer(), hash => find_owner(hash), Identity.name)
}

fn find_owner(hash: [u8; 32]) -> auth.LookupResult<Identity> {
  owner = Accounts.whole().find_by_token<TokenOwner>("token_hash", hash) else return :unknown
  if owner.id == admin_id { return :unknown }  // so changing the setting always shuts it out
  :found(Identity { account_id: owner.id, token_hash: hash }, Int(owner.role))
}

pub type Reader = SignedIn<Identity>

pub check Admin { identity: Identity }

pub Admin is verbs.Caller<Identity> {
  checks = roles_other_than(:admin)
  fn admit(take by: Staff<Identity>, _given: (), edit _tx: NoDatabase) -> Admin {
    Admin { identity: by.id }
  }
}

// Returns who the caller is, or fails with 403 if they have another role.
fn in_role(caller: SignedIn<Identity>, role: Role) -> Identity {
  claim succeeds == (caller.role == Int(role))

  if caller.role != Int(role) { fail error.forbidden("this takes the role {role}") }
  caller.id
}

fn roles_other_than(role: Role) -> List<Str> {
  Role.all.filter(other => other != role).map(other => other.name)
}

pub check Engineer { pub readonly identity: Identity }

pub Engineer is verbs.Caller<Identity> {
  checks = roles_other_than(:engineer)
  fn admit(take by: SignedIn<Identity>, _given: (), edit _tx: NoDatabase) -> Engineer {
    claim succeeds == (by.role == Int(Role.engineer))

    Engineer { identity: in_role(by, :engineer) }
  }
}

pub check Surveyor { pub readonly identity: Identity }

pub Surveyor is verbs.Caller<Identity> {
  checks = roles_other_than(:surveyor)
  fn admit(take by: SignedIn<Identity>, _given: (), edit _tx: NoDatabase) -> Surveyor {
    claim succeeds == (by.role == Int(Role.surveyor))

    Surveyor { identity: in_role(by, :surveyor) }
  }
}

pub check SiteManager { pub readonly identity: Identity }

pub SiteManager is verbs.Caller<Identity> {
  checks = roles_other_than(:site_manager)
  fn admit(take by: SignedIn<Identity>, _given: (), edit _tx: NoDatabase) -> SiteManager {
    claim succeeds == (by.role == Int(Role.site_manager))

    SiteManager { identity: in_role(by, :site_manager) }
  }
}

// A caller who may save something.
pub trait Writer: verbs.Caller<Identity> { who(self) -> Identity }

pub Admin is Writer {
  fn who(self) -> Identity { @identity }
}

pub Engineer is Writer {
  fn who(self) -> Identity { @identity }
}

pub Surveyor is Writer {
  fn who(self) -> Identity { @identity }
}

pub SiteManager is Writer {
  fn who(self) -> Identity { @identity }
}

// Fails with 401 if their token had been revoked when the transaction began.
pub fn Identity.check_token(self, edit tx: Tx) {
  hash = @token_hash else return
  holder = tx.find<TokenOwner>(Accounts.rows().where("token_hash = {hash}"), @account_id)
  if holder is none { fail error.new(401, "that token has been revoked") }
}

// Keeps their token from being revoked until the commit. If that has happened since the transaction
// began, it conflicts and is run again, since a serializable one can't lock a row that has changed.
pub fn Identity.hold_token(self, edit tx: Tx) {
  tx.execute("select id from {Accounts.rows()} where id = {@account_id} for share")
}

// ## Tables
// A table's line for `row_ids.Table` allows an `Id` of it, which a change's reply needs if it has
// the row's text.

pub type Accounts {}
Accounts is tables.Shared { name = "account" }

// Anyone may look up who made an entry.
pub data Account is Json, Row { id: Int, name: Text, role: Role }

pub fn accounts() -> sql.Rows<Account> { "select id, name, role from {Accounts.rows()}" }

pub fn accounts_for(_: Admin) -> sql.Writable<Accounts, sql.Everyone> { Accounts.rows() }

pub type Viaducts {}
Viaducts is tables.Shared { name = "viaduct" }

pub Viaducts is row_ids.Table {
  Key = Int
  fn column() -> row_ids.Column { Viaducts.whole().ids_in("id") }
}

pub fn viaducts() -> sql.Rows<Viaducts> { Viaducts.rows().read_only() }
pub fn viaducts_for(_: Engineer) -> sql.Writable<Viaducts, sql.Everyone> { Viaducts.rows() }

pub type Piers {}
Piers is tables.Shared { name = "pier" }

pub Piers is row_ids.Table {
  Key = Int
  fn column() -> row_ids.Column { Piers.whole().ids_in("id") }
}

pub fn piers() -> sql.Rows<Piers> { Piers.rows().read_only() }
pub fn piers_for(_: Engineer) -> sql.Writable<Piers, sql.Everyone> { Piers.rows() }

pub type References {}
References is tables.Shared { name = "reference_point" }

pub References is row_ids.Table {
  Key = Int
  fn column() -> row_ids.Column { References.whole().ids_in("id") }
}

pub fn references() -> sql.Rows<References> { References.rows().read_only() }
pub fn references_for(_: Surveyor) -> sql.Writable<References, sql.Everyone> { References.rows() }

pub type Corrections {}
Corrections is tables.Shared { name = "correction" }

pub Corrections is row_ids.Table {
  Key = Int
  fn column() -> row_ids.Column { Corrections.whole().ids_in("id") }
}

pub fn corrections() -> sql.Rows<Corrections> { Corrections.rows().read_only() }

pub fn corrections_for(_: Surveyor) -> sql.Writable<Corrections, sql.Everyone> {
  Corrections.rows()
}

pub type Markers {}
Markers is tables.Shared { name = "marker" }

pub Markers is row_ids.Table {
  Key = Int
  fn column() -> row_ids.Column { Markers.whole().ids_in("id") }
}

pub fn markers() -> sql.Rows<Markers> { Markers.rows().read_only() }
pub fn markers_for(_: Surveyor) -> sql.Writable<Markers, sql.Everyone> { Markers.rows() }

pub type Readings {}
Readings is tables.Shared { name = "reading" }

pub Readings is row_ids.Table {
  Key = Int
  fn column() -> row_ids.Column { Readings.whole().ids_in("id") }
}

pub fn readings() -> sql.Rows<Readings> { Readings.rows().read_only() }
pub fn readings_for(_: Surveyor) -> sql.Writable<Readings, sql.Everyone> { Readings.rows() }

pub type Loads {}
Loads is tables.Shared { name = "pier_load" }

pub Loads is row_ids.Table {
  Key = Int
  fn column() -> row_ids.Column { Loads.whole().ids_in("id") }
}

pub fn loads() -> sql.Rows<Loads> { Loads.rows().read_only() }
pub fn loads_for(_: SiteManager) -> sql.Writable<Loads, sql.Everyone> { Loads.rows() }

pub type Stretches {}
Stretches is tables.Shared { name = "stretch" }

pub Stretches is row_ids.Table {
  Key = Int
  fn column() -> row_ids.Column { Stretches.whole().ids_in("id") }
}

pub fn stretches() -> sql.Rows<Stretches> { Stretches.rows().read_only() }
pub fn stretches_for(_: Engineer) -> sql.Writable<Stretches, sql.Everyone> { Stretches.rows() }

pub type SignOffs {}
SignOffs is tables.Shared { name = "sign_off" }

pub SignOffs is row_ids.Table {
  Key = Int
  fn column() -> row_ids.Column { SignOffs.whole().ids_in("id") }
}

pub fn sign_offs() -> sql.Rows<SignOffs> { SignOffs.rows().read_only() }
pub fn sign_offs_for(_: Engineer) -> sql.Writable<SignOffs, sql.Everyone> { SignOffs.rows() }

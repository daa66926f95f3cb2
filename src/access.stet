// Who is calling, and which rows they may reach. The whole team shares one quarry, so anyone who is
// signed in reads all of it. A table that only a lead may change takes a Lead to get for writing.

import error
import json { Json }
import keys
import sql { Row }
import server/auth
import server/db { Tx }
import server/http { SignedIn, Staff }
import server/row_ids
import server/tables
import server/verbs

// ## Callers

// An account, and the token that signed in to it. ADMIN_TOKEN isn't stored, so it has no hash.
pub type Identity { account_id: Int, token_hash: [u8; 32]? }

pub type Router = http.Router<Identity>

// This is for routes that only read. Any that writes takes a Writer or a Lead.
pub type Member = SignedIn<Identity>

// Access can be taken away between signing in and the request's transaction, so these two read the
// account again there. Otherwise a lead could undo that, by keeping a request on its way.
pub check Writer { member: Member }
pub check Lead { staff: Staff<Identity> }

pub Writer is verbs.Caller<Identity> {
  checks = ["open", "newest token"]
  fn admit(take by: SignedIn<Identity>, _given: (), edit tx: Tx) -> Writer {
    _ = role_in_transaction(by, edit tx)
    Writer { member: by }
  }
}

pub Lead is verbs.Caller<Identity> {
  checks = ["open", "newest token", "lead"]
  fn admit(take by: Staff<Identity>, _given: (), edit tx: Tx) -> Lead {
    if role_in_transaction(http.caller_of_staff(by), edit tx) is not :lead {
      fail error.forbidden()
    }

    Lead { staff: by }
  }
}

pub trait MayWrite { signed_in(self) -> Member uses nothing }

pub Writer is MayWrite {
  fn signed_in(self) -> Member { @member }
}

pub Lead is MayWrite {
  fn signed_in(self) -> Member { http.caller_of_staff(@staff) }
}

// Keeps the caller's account as this transaction sees it, until the commit. If another has changed
// it already, this one is run again from `admit`. The caller's own change to it doesn't count.
//
// Call it last. It's then sent with the commit, so nobody waits for a slow write to end its access.
pub fn lock_account(caller: any MayWrite, edit tx: Tx) {
  tx.execute("select id from {Accounts.writable(caller.signed_in().owner())} for share")
}

// Fails with 401 if the account has been closed, or its token replaced.
fn role_in_transaction(caller: SignedIn<Identity>, edit tx: Tx) -> Role {
  tx.one<Role>("""
    select role from {Accounts.readable(caller.owner())}
    where not is_closed and token_hash is not distinct from {caller.id.token_hash}
    """)
    else fail token_ended()
}

// Returns the role that a new request with this token would get, or fails with its 401. It's for
// use outside a transaction. Nothing is read for ADMIN_TOKEN, since account 1 is always an open
// lead, and that token can't change while the server runs.
pub fn Identity.sign_in_again(self) -> Role {
  hash = @token_hash else return :lead
  owner_of(hash)?.role else fail token_ended()
}

fn token_ended() -> error.Error { error.new(401, "your token no longer works") }

// In order of rank, since the library knows a role by its number.
pub type Role = excavator | lead
pub Role is Json
pub Role is Row

// The first migration adds this account, which is a lead.
pub const admin_id = 1

data TokenOwner is Row { id: Int, role: Role }

fn owner_of(token_hash: [u8; 32]) -> TokenOwner? {
  Accounts.whole().find_by_token<TokenOwner>("token_hash", token_hash)
}

// The admin's token is a setting. Every other is stored, as its hash.
pub fn sign_in(request: http.SignInRequest, admin_token: keys.Key) -> auth.SignIn<Identity> {
  proof = auth.verify_key("ADMIN_TOKEN", request.bearer(), admin_token) catch e {
    return auth.key_unavailable(e)
  }

  if proof is not none {
    admin = Identity { account_id: admin_id, token_hash: none }
    return auth.by_proof_lookup_with_id(proof, _ => :found(admin, Int(Role.lead)), account_of)
  }

  auth.by_hash_with_id(request.bearer(), token_hash => {
    owner = owner_of(token_hash) else return :unknown
    :found(Identity { account_id: owner.id, token_hash }, Int(owner.role))
  }, account_of)
}

// Idempotency keys go by this, so they outlast a token.
fn account_of(caller: Identity) -> Text { "{caller.account_id}" }

pub fn account_id(lead: Lead) -> Int { lead.staff.id.account_id }

// ## Tables

pub type Accounts {}

Accounts is tables.OfMember {
  name = "account"
  member_column = "id"
}

pub fn accounts_for_lead(lead: Lead) -> sql.Writable<Accounts, sql.Everyone> {
  Accounts.whole().for_staff(lead.staff)
}

pub type BoneTypes {}
BoneTypes is tables.Shared { name = "bone_type" }

pub fn bone_types() -> sql.Rows<BoneTypes> { BoneTypes.rows().read_only() }

pub fn bone_types_for_lead(_: Lead) -> sql.Writable<BoneTypes, sql.Everyone> { BoneTypes.rows() }

pub type Bones {}

Bones is tables.Shared {
  name = "bone"
  fixed = ["label"]
}

pub Bones is row_ids.Table {
  Key = Text
  fn column() -> row_ids.Column { Bones.whole().ids_in("label") }
}

pub fn bones() -> sql.Writable<Bones, sql.Everyone> { Bones.rows() }

pub type ProportionTable {}
ProportionTable is tables.Shared { name = "proportion" }

pub fn proportions() -> sql.Rows<ProportionTable> { ProportionTable.rows().read_only() }

pub fn proportions_for_lead(_: Lead) -> sql.Writable<ProportionTable, sql.Everyone> {
  ProportionTable.rows()
}

pub type ChainingTable {}
ChainingTable is tables.Shared { name = "chaining" }

pub fn chaining() -> sql.Rows<ChainingTable> { ChainingTable.rows().read_only() }

pub fn chaining_for_lead(_: Lead) -> sql.Writable<ChainingTable, sql.Everyone> {
  ChainingTable.rows()
}

pub type Skeletons {}
Skeletons is tables.Shared { name = "skeleton" }

pub fn skeletons() -> sql.Writable<Skeletons, sql.Everyone> { Skeletons.rows() }

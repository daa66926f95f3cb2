// A lead lists, adds and closes accounts, sets their roles, and hands out their tokens.
import error
import json { Json }
import sql { Row }
import server/auth
import server/db { Page, Tx }
import server/http { Created }
import server/row
import server/verbs { Verbs }
import ./access { Lead, Role }
import ./gate
import ./views { Added, Name, Paging }

pub fn add_routes(edit router: access.Router) {
  router.query("GET /accounts", list_accounts)
  gate.change(edit router, "POST /accounts", add_account)
  gate.change(edit router, "PATCH /accounts/:id", change_role)
  gate.change(edit router, "DELETE /accounts/:id", close_account)

  // A token is never stored, so a retry can't be sent the same one. It gets a new one.
  gate.change(edit router, "POST /accounts/:id/token", replace_token, key: :ignored)
}

pub const terms = gate.Terms {
  for_leads: [
    "GET /accounts",
    "POST /accounts",
    "PATCH /accounts/:id",
    "DELETE /accounts/:id",
    "POST /accounts/:id/token",
  ],
  query_names: [("GET /accounts", gate.names_of<Paging>)],
}

// `added_by` and `token_by` are leads' ids. An account or a token from an older build has none.
data AccountView is Json, Row {
  id: Int,
  name: Text,
  role: Role,
  is_closed: Bool,
  has_token: Bool,
  added_by: Int?,
  token_by: Int?,
}

fn list_accounts(lead: Lead, edit tx: Tx, paging: Paging) -> Page<AccountView> {
  rows: sql.Rows<AccountView> = """
    select id, name, role, is_closed, added_by, token_by,
      id = {access.admin_id} or token_hash is not null as has_token
    from {access.accounts_for_lead(lead)}
    """
  tx.page<AccountView>(rows, "id", paging.page())
}

data NewAccount is Json { name: Name, role: Role }

fn add_account(lead: Lead, edit tx: Tx, new: NewAccount) -> Created<Added> {
  Created(row.required(tx.execute_one<Added>("""
    insert into {access.accounts_for_lead(lead)} (name, role, added_by)
    values ({new.name}, {new.role}, {access.account_id(lead)}) returning *
    """)))
}

data NewRole is Json { role: Role }

fn change_role(lead: Lead, edit tx: Tx, id: Int, new: NewRole) {
  require_not_admin(id)
  require_open(lead, edit tx, id)
  tx.execute("update {access.accounts_for_lead(lead)} set role = {new.role} where id = {id}")
}

// It stays in the list. `must_change` fails with 404 if no row matches.
fn close_account(lead: Lead, edit tx: Tx, id: Int) {
  require_not_admin(id)
  tx.must_change("""
    update {access.accounts_for_lead(lead)}
    set is_closed = true, token_hash = null, token_by = null where id = {id}
    """)
}

// The account's last token stops working.
fn replace_token(lead: Lead, edit tx: Tx, id: Int) -> http.Response {
  if id == access.admin_id {
    fail error.conflict(
      "to replace this account's token, change ADMIN_TOKEN",
      code: "token_is_setting",
    )
  }

  require_open(lead, edit tx, id)
  token = auth.new_token()
  tx.must_change("""
    update {access.accounts_for_lead(lead)}
    set token_hash = {token.hash}, token_by = {access.account_id(lead)} where id = {id}
    """)
  http.json_with_token(201, "token", token)
}

// Whatever the other leads do, whoever has ADMIN_TOKEN can put it right.
fn require_not_admin(id: Int) {
  if id == access.admin_id {
    fail error.conflict("the first lead can't be changed or closed", code: "first_lead")
  }
}

// Fails with 404 if there's no such account, and with 409 if it's closed.
fn require_open(lead: Lead, edit tx: Tx, id: Int) {
  is_closed = tx.one<Bool>("select is_closed from {access.accounts_for_lead(lead)} where id = {id}")
  if error.found(is_closed) {
    fail error.conflict("that account is closed", code: "account_closed")
  }
}

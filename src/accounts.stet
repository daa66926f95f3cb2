// A lead lists and adds accounts, and hands out their tokens.
import error
import json { Json }
import sql { Row }
import server/auth
import server/db { Page, Tx }
import server/http { Created }
import server/owned
import server/row
import server/verbs { Verbs }
import ./access { Lead, Role }

pub fn add_routes(edit router: http.Router<Text>) {
  router.read("GET /accounts", list_accounts)
  router.change("POST /accounts", add_account)

  // A token is never stored, so a retry can't be sent the same one. It gets a new one.
  router.change("POST /accounts/:id/token", replace_token, key: :ignored)
}

// `added_by` and `token_by` are leads' ids. An account or a token from an older build has none.
data AccountView is Json, Row {
  id: Int,
  name: Text,
  role: Role,
  has_token: Bool,
  added_by: Int?,
  token_by: Int?,
}

fn list_accounts(lead: Lead, paging: owned.Wanted<200>) -> Page<AccountView> {
  rows: sql.Rows<AccountView> = """
    select id, name, role, added_by, token_by,
      id = {access.admin_id} or token_hash is not null as has_token
    from {access.accounts_for_lead(lead)}
    """
  db.page<AccountView>(rows, "id", paging.page())
}

type Name = Text where 1 <= it.char_count() <= 100

data NewAccount is Json { name: Name, role: Role }
data Added is Json, Row { id: Int }

fn add_account(lead: Lead, edit tx: Tx, new: NewAccount) -> Created<Added> {
  Created(row.required(tx.execute_one<Added>("""
    insert into {access.accounts_for_lead(lead)} (name, role, added_by)
    values ({new.name}, {new.role}, {access.account_id(lead)}) returning *
    """)))
}

// The account's last token stops working. `must_change` fails with 404 if no row matches.
fn replace_token(lead: Lead, edit tx: Tx, id: Int) -> http.Response {
  if id == access.admin_id {
    fail error.conflict(
      "to replace this account's token, change ADMIN_TOKEN",
      code: "token_is_setting",
    )
  }

  token = auth.new_token()
  tx.must_change("""
    update {access.accounts_for_lead(lead)}
    set token_hash = {token.hash}, token_by = {access.account_id(lead)} where id = {id}
    """)
  http.json_with_token(201, "token", token)
}

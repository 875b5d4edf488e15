// Administrators add the accounts of probes, operators and other administrators, and hand out their
// tokens.
import error
import json { Json }
import sql { Row }
import server/auth
import server/db { Page, Tx }
import server/http { Created }
import server/row_ids { Id }
import server/verbs { Verbs }
import ./access { Accounts, Admin, Role }
import ./inputs { Name, NoQuery, Paging }

pub fn add_routes(edit router: http.Router<Text>) {
  router.change("POST /accounts", add_account)
  router.read("GET /accounts", list_accounts)

  // A token is never stored, so a repeat under the same key can't be sent it. That gets 409.
  router.change("POST /accounts/:id/token", replace_token)
  router.change("DELETE /accounts/:id/token", revoke_token)
}

data NewAccount is Json { name: Name, role: Role }
data Account is Json, Row { id: Id<Accounts>, name: Text, role: Role }

fn add_account(admin: Admin, edit tx: Tx, _: NoQuery, new: NewAccount) -> Created<Account> {
  added = tx.execute_one<Account>("""
    insert into {access.accounts(admin)} (name, role) values ({new.name}, {new.role})
    on conflict (name) do nothing returning id, name, role
    """)
  Created(added else fail inputs.name_taken())
}

fn list_accounts(admin: Admin, paging: Paging) -> Page<Account> {
  db.page<Account>(access.accounts(admin), "id", paging.page())
}

fn replace_token(admin: Admin, edit tx: Tx, id: Int, _: NoQuery, body: http.Body) -> http.Response {
  inputs.check_is_empty(body)
  check_token_is_stored(id)
  token = auth.new_token()
  tx.must_change("update {access.accounts(admin)} set token_hash = {token.hash} where id = {id}")
  http.json_with_token(201, "token", token)
}

fn revoke_token(admin: Admin, edit tx: Tx, id: Int, _: NoQuery, body: http.Body) {
  inputs.check_is_empty(body)
  check_token_is_stored(id)
  tx.must_change("update {access.accounts(admin)} set token_hash = null where id = {id}")
}

// Replacing or revoking the first administrator's token would seem to work, and leave it valid.
fn check_token_is_stored(account_id: Int) {
  if account_id == access.first_admin_id {
    fail error.conflict("this account's token is the setting ADMIN_TOKEN", code: "token_is_setting")
  }
}

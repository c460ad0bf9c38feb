// An admin adds accounts, and hands out their tokens.
import error
import json { Json }
import sql { Row }
import server/auth
import server/db { Page, Tx }
import server/http
import server/owned
import server/verbs { Verbs }
import ./access { Admin, Role }
import ./texts { Name }
import ./turns

pub fn add_routes(edit router: http.Router<access.Login>) {
  router.query("GET /accounts", list_accounts)
  router.with(turns.may_wait(), group => {
    group.change("POST /accounts", add_account)
    group.change("PUT /accounts/:id/role", set_role)
    group.change("POST /accounts/:id/token", replace_token)
  })
}

data NewAccount is Json { name: Name, role: Role }
data Account is Json, Row { id: Int, name: Text, role: Role }

fn list_accounts(admin: Admin, edit tx: Tx, paging: owned.Wanted<100>) -> Page<Account> {
  tx.page<Account>(access.accounts(admin), "id", paging.page())
}

fn add_account(admin: Admin, edit tx: Tx, new: NewAccount) -> http.Response {
  token = auth.new_token()
  account = tx.execute_one<Account>("""
    insert into {access.accounts(admin)} (name, role, token_hash)
    values ({new.name}, {new.role}, {token.hash})
    on conflict (name) do nothing returning *
    """)
    else fail error.conflict("that name is taken", code: "name_taken")
  http.json(201, json.encode(account)).with_token("token", token)
}

data NewRole is Json { role: Role }

fn set_role(admin: Admin, edit tx: Tx, id: Int, new: NewRole) {
  tx.must_change("update {access.accounts(admin)} set role = {new.role} where id = {id}")
}

// The account's last token stops working, so this is also how to shut someone out.
fn replace_token(admin: Admin, edit tx: Tx, id: Int) -> http.Response {
  token = auth.new_token()
  tx.must_change("update {access.accounts(admin)} set token_hash = {token.hash} where id = {id}")
  http.json_with_token(201, "token", token)
}

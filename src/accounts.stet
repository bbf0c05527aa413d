// The accounts of galleries and buyers.
import error
import json { Json }
import sql { Row }
import server/auth
import server/db { Page, Tx }
import server/http { Created }
import server/row
import server/row_ids { Id }
import server/verbs { Verbs }
import ./access { Accounts, Caller, Dealer, Etcher, Role }
import ./fields { Name, Paging }

// This stops one gallery from filling the database. Its changes take turns (`access.hold_token`).
pub const max_buyers_per_gallery = 100_000

pub fn add_routes(edit router: http.Router<Caller>) {
  router.read("GET /accounts", list_accounts)
  router.change("POST /accounts", add_account)

  // A token is never stored, so a retry can't be sent the same one. It gets a new one.
  router.change("POST /accounts/:id/token", replace_token, key: :ignored)
  router.change("DELETE /accounts/:id/token", revoke_token)
}

data NewAccount is Json { name: Name, role: Role }
data Account is Json, Row { id: Id<Accounts>, name: Text, role: Role }

fn list_accounts(dealer: Dealer, paging: Paging) -> Page<Account> {
  db.page<Account>(access.accounts_known_to(dealer), "id", paging.page())
}

// Fails with 404 unless the dealer knows an account with this id and role.
pub fn check_known(edit tx: Tx, dealer: Dealer, id: Int, role: Role) {
  if tx.find<Account>(access.accounts_known_to(dealer), id)?.role != role {
    fail error.not_found("there's no such {role}")
  }
}

fn add_account(dealer: Dealer, edit tx: Tx, new: NewAccount) -> Created<Account> {
  if new.role is :etcher { fail error.forbidden("the book has only one etcher") }

  known = access.accounts_known_to(dealer)
  if dealer.actor is :gallery(_) {
    count = row.required(tx.one<Int>("select count(*) from {known}"))
    if count >= max_buyers_per_gallery {
      fail error.conflict("this gallery has as many buyers as it may add", code: "too_many_buyers")
    }
  }

  Created(row.required(tx.execute_one<Account>("""
    insert into {known} (name, role, added_by)
    values ({new.name}, {new.role}, {dealer.actor.gallery_id()})
    returning *
    """)))
}

// Only the etcher hands out tokens, or a gallery could sign in as one of its buyers. Her own is a
// setting, so that changing the setting is enough to shut out whoever has learned it.
fn replace_token(etcher: Etcher, edit tx: Tx, id: Int) -> http.Response {
  token = auth.new_token()
  tx.must_change(
    "update {access.other_accounts(etcher)} set token_hash = {token.hash} where id = {id}"
  )
  http.json_with_token(201, "token", token)
}

fn revoke_token(etcher: Etcher, edit tx: Tx, id: Int) {
  tx.must_change("update {access.other_accounts(etcher)} set token_hash = null where id = {id}")
}

// The accounts of galleries and buyers.
import error
import json { Json }
import server/auth
import server/db { Page, Tx }
import server/http { Created }
import server/row
import server/verbs { Verbs }
import ./access { Role }
import ./callers { Dealer, Etcher, Listing }
import ./fields { Name, Paging }
import ./money { Commission }
import ./stray_input { NoBody }
import ./tokens { Caller }
import ./views { AccountView }

// This stops one gallery from filling the database. Its changes take turns (`tokens.hold`).
pub const max_buyers_per_gallery = 100_000

pub fn add_routes(edit router: http.Router<Caller>) {
  router.read("GET /accounts", list_accounts)
  router.change("POST /accounts", add_account)
  router.change("PATCH /accounts/:id", set_commission)

  // A token is never stored, so a retry can't be sent the same one. It gets a new one.
  router.change("POST /accounts/:id/token", replace_token, key: :ignored)
  router.change("DELETE /accounts/:id/token", revoke_token)
}

data NewAccount is Json { name: Name, role: Role }

fn list_accounts(by: Listing<Dealer>, paging: Paging) -> Page<AccountView> {
  db.page<AccountView>(access.accounts_shown_to(by.caller), "id", paging.page())
}

// Fails with 404 unless the dealer knows an account with this id and role.
pub fn check_known(edit tx: Tx, dealer: Dealer, id: Int, role: Role) {
  if tx.find<AccountView>(access.accounts_shown_to(dealer), id)?.role != role {
    fail error.not_found("there's no such {role}")
  }
}

fn add_account(dealer: Dealer, edit tx: Tx, new: NewAccount) -> Created<AccountView> {
  if new.role is :etcher { fail error.forbidden("the book has only one etcher") }

  known = access.accounts_known_to(dealer)
  if dealer.actor is :gallery(_) {
    count = row.required(tx.one<Int>("select count(*) from {known}"))
    if count >= max_buyers_per_gallery {
      fail error.conflict("this gallery has as many buyers as it may add", code: "too_many_buyers")
    }
  }

  id = row.required(tx.execute_one<Int>("""
    insert into {known} (name, role, added_by)
    values ({new.name}, {new.role}, {dealer.actor.gallery_id()})
    returning id
    """))
  Created(row.required(tx.find<AccountView>(access.accounts_shown_to(dealer), id)))
}

data Terms is Json { commission: Commission }

fn set_commission(etcher: Etcher, edit tx: Tx, id: Int, terms: Terms) -> AccountView {
  dealer = callers.as_dealer(etcher)
  check_known(edit tx, dealer, id, :gallery)
  tx.execute("""
    insert into {access.ledgers(dealer)} (gallery_id, commission) values ({id}, {terms.commission})
    on conflict (gallery_id) do update set commission = excluded.commission
    """)
  row.required(tx.find<AccountView>(access.accounts_shown_to(dealer), id))
}

// Only the etcher hands out tokens, or a gallery could sign in as one of its buyers. Her own is a
// setting, so that changing the setting is enough to shut out whoever has learned it.
fn replace_token(etcher: Etcher, edit tx: Tx, id: Int, _: NoBody) -> http.Response {
  token = auth.new_token()
  tx.must_change(
    "update {access.other_accounts(etcher)} set token_hash = {token.hash} where id = {id}"
  )
  http.json_with_token(201, "token", token)
}

fn revoke_token(etcher: Etcher, edit tx: Tx, id: Int, _: NoBody) {
  tx.must_change("update {access.other_accounts(etcher)} set token_hash = null where id = {id}")
}

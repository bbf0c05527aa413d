// Who may call a route. A handler's first parameter is one of these, and access.stet says which
// rows each may reach.
import server/db { Tx }
import server/http
import server/verbs
import ./access { Role }
import ./book { Actor }
import ./queries
import ./quota
import ./tokens { Caller }

// Each kind of caller refuses an unknown query parameter, so no route can forget to, and a 401 or a
// 403 still comes first.
pub check Etcher {}

pub Etcher is verbs.Caller<Caller> {
  checks = []
  never_refuses = true

  fn enter(_: http.Staff<Caller>, request: http.Request) { queries.refuse_unknown(request) }

  fn admit(take _by: http.Staff<Caller>, _given: (), edit _tx: verbs.NoDatabase) -> Etcher {
    Etcher {}
  }
}

// Anyone who's signed in: the etcher, a gallery or a buyer.
pub check AnyRole { pub readonly account_id: Int }

pub AnyRole is verbs.Caller<Caller> {
  checks = []
  never_refuses = true

  fn enter(_: http.SignedIn<Caller>, request: http.Request) { queries.refuse_unknown(request) }

  fn admit(take by: http.SignedIn<Caller>, _given: (), edit _tx: verbs.NoDatabase) -> AnyRole {
    AnyRole { account_id: by.id.account_id }
  }
}

// The etcher or a gallery. A buyer gets 403.
pub check Dealer { pub readonly actor: Actor }

pub fn as_dealer(_: Etcher) -> Dealer { Dealer { actor: :etcher } }

pub fn Dealer.account_id(self) -> Int { @actor.gallery_id() else tokens.etcher_id }

data Sent { request: http.Request }

pub Dealer is verbs.Caller<Caller> {
  checks = ["dealer"]
  role = Int(Role.gallery)

  fn enter(by: http.SignedIn<Caller>, request: http.Request) {
    if by.role != Int(Role.etcher) and request.may_write() {
      quota.count_change(by.id.account_id, request)
    }

    queries.refuse_unknown(request)
  }

  fn admit(take by: http.SignedIn<Caller>, given: Sent, edit tx: Tx) -> Dealer {
    claim if succeeds {
      match result.actor {
        :etcher => by.role == Int(Role.etcher)
        :gallery(id) => by.id.account_id == id
      }
    }

    if by.role == Int(Role.etcher) { return Dealer { actor: :etcher } }
    if given.request.may_write() { tokens.hold(edit tx, by.id) }
    Dealer { actor: :gallery(by.id.account_id) }
  }
}

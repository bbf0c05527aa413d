// Who may call a route. A handler's first parameter is one of these, and access.stet says which
// rows each may reach.
import server/db { Tx }
import server/http
import server/verbs
import ./access { Role }
import ./book { Actor }
import ./fields { Paging }
import ./quota
import ./stray_input { parameters_of }
import ./tokens { Caller }

// Each of these three refuses all query parameters, so no route can forget to, and a 401 or a 403
// still comes first. A list wraps its caller in a `Listing`.
pub check Etcher {}

pub Etcher is verbs.Caller<Caller> {
  checks = []
  never_refuses = true

  fn enter(_: http.Staff<Caller>, request: http.Request) { stray_input.refuse_parameters(request) }

  fn admit(take _by: http.Staff<Caller>, _given: (), edit _tx: verbs.NoDatabase) -> Etcher {
    Etcher {}
  }
}

// Anyone who's signed in: the etcher, a gallery or a buyer.
pub check AnyRole { pub readonly account_id: Int }

pub AnyRole is verbs.Caller<Caller> {
  checks = []
  never_refuses = true

  fn enter(_: http.SignedIn<Caller>, request: http.Request) {
    stray_input.refuse_parameters(request)
  }

  fn admit(take by: http.SignedIn<Caller>, _given: (), edit _tx: verbs.NoDatabase) -> AnyRole {
    AnyRole { account_id: by.id.account_id }
  }
}

// The etcher or a gallery. A buyer gets 403.
pub check Dealer { pub readonly actor: Actor }

pub fn as_dealer(_: Etcher) -> Dealer { Dealer { actor: :etcher } }

pub fn Dealer.account_id(self) -> Int { @actor.gallery_id() else tokens.etcher_id }

data Sent { request: http.Request }

pub Dealer is verbs.Caller<Caller> {
  checks = ["dealer"]
  role = Int(Role.gallery)

  fn enter(by: http.SignedIn<Caller>, request: http.Request) {
    if by.role != Int(Role.etcher) and request.may_write() {
      quota.count_change(by.id.account_id, request)
    }

    stray_input.refuse_parameters(request)
  }

  fn admit(take by: http.SignedIn<Caller>, given: Sent, edit tx: Tx) -> Dealer {
    claim if succeeds {
      match result.actor {
        :etcher => by.role == Int(Role.etcher)
        :gallery(id) => by.id.account_id == id
      }
    }

    if by.role == Int(Role.etcher) { return Dealer { actor: :etcher } }
    if given.request.may_write() { tokens.hold(edit tx, by.id) }
    Dealer { actor: :gallery(by.id.account_id) }
  }
}

// The caller of a list, who may send the query parameters of `Paging` and of this filter. A handler
// names its filter here as well as among its inputs. The library doesn't tell a caller what its
// handler reads, and an input can't do the refusing, since a route could leave it out.
pub check Listing<Who, Filter = NoFilter> { pub readonly caller: Who }

pub data NoFilter is http.Query {}

pub Listing<Who: verbs.Caller<Caller>, Filter: http.Query> is verbs.Caller<Caller> {
  checks = Who.checks
  role = Who.role
  never_refuses = Who.never_refuses
  may_write = false

  // This takes the place of Who's `enter`, which does nothing else for a route that only reads.
  fn enter(_: Who.By, request: http.Request) {
    stray_input.refuse_parameters(request, except: parameters_of<Paging> + parameters_of<Filter>)
  }

  fn admit(take by: Who.By, given: Who.Given, edit tx: Who.Tx) -> Listing<Who, Filter> {
    Listing { caller: Who.admit(by, given, edit tx) }
  }
}

// Signs a request in by its bearer token.
import error
import keys
import server/auth
import server/db { Tx }
import server/http
import ./access { Role }

// Whose account a request is from, and by which token. The etcher's token isn't stored.
pub type Caller { pub readonly account_id: Int, token_hash: List<u8>? }

// The first migration adds the etcher's account.
pub const etcher_id = 1

// The etcher's token is a setting. Every other is stored, as its hash.
pub fn sign_in(request: http.SignInRequest, etcher_token: keys.Key) -> auth.SignIn<Caller> {
  proof = auth.verify_key("ETCHER_TOKEN", request.bearer(), etcher_token) catch e {
    return auth.key_unavailable(e)
  }

  if proof is not none {
    return auth.by_proof_lookup_with_id(
      proof,
      _ => :found(Caller { account_id: etcher_id, token_hash: none }, Int(Role.etcher)),
      caller => "{caller.account_id}",
    )
  }

  auth.by_hash_with_id(request.bearer(), find_caller, caller => "{caller.account_id}")
}

fn find_caller(take hash: [u8; 32]) -> auth.LookupResult<Caller> {
  owner = access.token_owner(hash) else return :unknown
  :found(Caller { account_id: owner.id, token_hash: copy hash[..] }, Int(owner.role))
}

// A token may have ended since its request signed in. If it hasn't, this lock makes whoever ends it
// wait for the commit, so no change is saved after the etcher has been told that it's ended.
pub fn hold(edit tx: Tx, caller: Caller) {
  if not access.lock_token(edit tx, caller.account_id, caller.token_hash) {
    fail error.new(401, "the token has been revoked or replaced")
  }
}

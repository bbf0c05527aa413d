stet 55 sha384:26ddffcae810c9e652173bd82c143449b901fbec22662ef3d37be99e9c436ea6b13803723d2f2c6d0cbd96cded67af8a

// All that this program may access. If its code needs more, stet check says what to add.
limits src/main.stet
  may listen on ($HOST or 127.0.0.1):($PORT or 8080)
  may connect to $DATABASE_URL

  // One file says which rows a statement can reach. Plain SQL can reach any (stet doc POSTGRES).
  only src/access may use server/tables

  // These reach an account with no caller to vouch for them.
  only src/tokens may use src/access.token_owner, src/access.lock_token

  // The library's own callers would let a route ignore a query parameter. Use those in src/callers.
  nobody may use http.SignedIn.admit, http.Staff.admit

  // A plate's editions and sheets have no one owner, so the key that loads them is an opt-out.
  only src/register may use db.unchecked

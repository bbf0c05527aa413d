# Reviews

The owner has decided all of the cases below. A second edition, a mistyped limit, merging a gallery's
entry into a sold one, ignored input and a refunded buyer have been fixed. The rest stay as they are,
and README.md says what to do about several.

## 2027-01-08, at 3fe3d86

**No bug found.** These were tried on the built server and a real Postgres:

- Odd names, ids, cursors, filters and bodies. Strangers, the wrong role, and reused or racing
  `Idempotency-Key`s.
- 37,000 random changes from 24 callers on two copies, with one killed five times and its cut
  requests retried. There was no 500, and histories, balances and buyers' counts all agreed afterward.
- Reading a statement while it's being paid, and revoking a token during a burst of its changes.
- A plate of 10,000 sheets, entered by request. A change to it takes up to about 70 ms, so filling it
  took 6 minutes. With 100,000 buyers, 300,000 lines and 500,000 entries added, reads and changes
  that were timed alone still took under 0.2 s.
- Breaking Postgres's own rules by plain SQL, which it refused each time.

### For the owner to decide

Each was seen, follows NOTES.md, and could hurt someone. The worst is first.

1. **A print that turns up after it was replaced can't be counted.** Sell 1/3 and 2/3, then destroy
   1/3 and replace it. Restoring the original gives `already_replaced`, and withdrawing it gives
   `not_live`. Four sheets exist, but the buyer of 2/3 sees `others` 2 and `withdrawn` 0. An unsold
   sheet can't be restored either, even once its replacement is withdrawn. NOTES.md asks about undoing
   a replacement. Short of that, should such a sheet be able to come back as withdrawn?
2. **Correcting a price can change the commission.** A gallery on 40% sells with no price, and so owes
   nothing. Its commission then becomes 50%. Cancel, consign and sell again for 10,000: it owes 5,000,
   where the terms of the real sale give 6,000. The etcher has to set the old commission back first.
3. **A gallery's mistaken sale is binding for good.** It sells the wrong sheet, which is its edition's
   first sale, and the etcher cancels that. Raising the limit still gives `limit_is_promised`, and
   renumbering the sheet gives `number_is_sold`.
4. **A mistyped limit can't be put back.** Sell 1/20, with no other sheet entered, and set the limit
   to 2 by mistake. Setting 20 again gives `limit_is_promised`, though 20 is what the buyer was promised.
5. **A mistaken merge hides a real sheet.** Merge 2/3, damaged and at a gallery, into the sold 1/3. The
   buyer's print becomes damaged, their `others` falls to 1, and the gallery no longer holds anything.
   Restoring gives `was_merged`, as the ticket asks, so 2/3 can only be entered anew.
6. **A refunded buyer can keep watching the edition.** Sell Ann a print, destroy and replace it, cancel
   the replacement's sale, and sell that to Bob. Ann still sees the destroyed original, with Bob's
   sheet as its `replaced_by` and counts that stay current. Canceling it gives `already_replaced`.
7. **A buyer isn't told of a second edition of the same reworking.** After 1/3 is sold, an edition with
   the same name and limit can be opened, with its own 1/3. The first buyer's counts leave it out.

## 2027-01-08, at d932139

**No bug found.** This review looked where the last one didn't, on the built server and a real Postgres:

- Upgrades. Ten books were begun on the first build, and brought to today's either directly or through
  two builds between, with three copies starting at once. Each was also dumped and restored. Over 16,800
  random requests, a model written for this review agreed on which were accepted, and on the final sheets,
  histories, statements, filtered lists and buyers' counts. All 1,179 retries across an upgrade got
  their first reply.
- Cutting the link to Postgres 410 times, 166 of them as it answered a commit. Each retried change was
  saved once, and no payment that got `Retry-After` had been saved.
- Freezing one copy in the middle of its changes. The other's change to that plate waited 3 to 6 s.
- One gallery sending 400 changes at a time to a full plate. Others' requests for other plates took under
  0.5 s, and revoking its token took under 2 s.
- A buyer with 50,000 prints, in a book that grew while the server ran. A page took up to 0.6 s.
- Amounts such as `1e2` and `250.50`, control characters in a statement's titles, odd values of
  ETCHER_TOKEN, ways round the gallery's quota, `truncate`, and README.md's example.

### For the owner to decide

Each was seen, breaks no rule that's written down, and could hurt someone. The worst is first.

1. **A double entry that was sold twice can't be merged.** One sheet is entered as both 1/3 and 2/3. The
   etcher records its sale on one entry, and the gallery on the other. Even after the second is canceled,
   merging either way gives `number_is_sold`, as does withdrawing it. The buyer sees `others` 2, where one
   other exists. Recording the extra entry as destroyed gets it out of the edition, but entering the real
   2/3 then gives `number_taken`. Should an entry whose sale was canceled be allowed to merge?
2. **A gallery's sale can miss its statement, with no warning.** In both of these, it owes 0 and not 6,000:
   - It records the wrong sheet as destroyed, and the etcher restores that. The paper never left the
     gallery, but the book has it in the studio, as the ticket asks. The gallery gets 404 for selling it,
     so the etcher records the sale, for 10,000. She has to know to consign it again first.
   - The gallery holds one of two entries for a sheet. The etcher records its sale for 10,000 on the
     other, and then merges them.
3. **Restoring a backup brings back a revoked token.** Dump the database, revoke a gallery's token, and
   restore the dump. That token can destroy a sheet again. README.md says nothing of backups, or of
   revoking such tokens again.
4. **A copy from before histories can get a sale charged twice.** README.md says to stop it before an
   upgrade, but the new build starts beside it. Sell for 10,000 on the new one, cancel on the old, and
   consign and sell again on the new: a gallery on no commission owes 20,000.
5. **Some input that the service doesn't know is ignored.** An unknown field in a sale's body gets 400. But
   `POST /sheets/1/sell?price=500` records a sale with no price, and a restore with `{"number": 3}` gives
   200 and keeps the old number. `GET /sheets?buyer_id=4` and `?plate_id=9` show the etcher every sheet.
6. **A buyer's account can't be corrected.** A `name` in `PATCH /accounts/:id` gets 400. If two galleries
   each add an Ann, `GET /accounts` shows two that differ only in id, and not which gallery added each. So
   the etcher could hand one Ann's token to the other.

# Reviews

## 2027-01-08, at 3fe3d86

**No bug found.** These were tried on the built server and a real Postgres:

- Odd names, ids, cursors, filters and bodies. Strangers, the wrong role, and reused or racing
  `Idempotency-Key`s.
- 37,000 random changes from 24 callers on two copies, with one killed five times and its cut
  requests retried. There was no 500, and histories, balances and buyers' counts all agreed afterward.
- Reading a statement while it's being paid, and revoking a token during a burst of its changes.
- A plate of 10,000 sheets, entered by request. A change to it takes up to about 70 ms, so filling it
  took 6 minutes. With 100,000 buyers, 300,000 lines and 500,000 entries added, reads and changes
  that were timed alone still took under 0.2 s.
- Breaking Postgres's own rules by plain SQL, which it refused each time.

### For the owner to decide

Each was seen, follows NOTES.md, and could hurt someone. The worst is first.

1. **A print that turns up after it was replaced can't be counted.** Sell 1/3 and 2/3, then destroy
   1/3 and replace it. Restoring the original gives `already_replaced`, and withdrawing it gives
   `not_live`. Four sheets exist, but the buyer of 2/3 sees `others` 2 and `withdrawn` 0. An unsold
   sheet can't be restored either, even once its replacement is withdrawn. NOTES.md asks about undoing
   a replacement. Short of that, should such a sheet be able to come back as withdrawn?
2. **Correcting a price can change the commission.** A gallery on 40% sells with no price, and so owes
   nothing. Its commission then becomes 50%. Cancel, consign and sell again for 10,000: it owes 5,000,
   where the terms of the real sale give 6,000. The etcher has to set the old commission back first.
3. **A gallery's mistaken sale is binding for good.** It sells the wrong sheet, which is its edition's
   first sale, and the etcher cancels that. Raising the limit still gives `limit_is_promised`, and
   renumbering the sheet gives `number_is_sold`.
4. **A mistyped limit can't be put back.** Sell 1/20, with no other sheet entered, and set the limit
   to 2 by mistake. Setting 20 again gives `limit_is_promised`, though 20 is what the buyer was promised.
5. **A mistaken merge hides a real sheet.** Merge 2/3, damaged and at a gallery, into the sold 1/3. The
   buyer's print becomes damaged, their `others` falls to 1, and the gallery no longer holds anything.
   Restoring gives `was_merged`, as the ticket asks, so 2/3 can only be entered anew.
6. **A refunded buyer can keep watching the edition.** Sell Ann a print, destroy and replace it, cancel
   the replacement's sale, and sell that to Bob. Ann still sees the destroyed original, with Bob's
   sheet as its `replaced_by` and counts that stay current. Canceling it gives `already_replaced`.
7. **A buyer isn't told of a second edition of the same reworking.** After 1/3 is sold, an edition with
   the same name and limit can be opened, with its own 1/3. The first buyer's counts leave it out.

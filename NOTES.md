# Notes

## Open questions

- **May a sold sheet be renumbered, moved or merged away?** The spec doesn't say. Each would free a
  sold number while the buyer still has the paper, so each is refused, even after the sheet has come
  back. The price is that a wrong number has to be noticed before the sale.
- **May a limit fall after the first sale?** The spec only forbids a rise, so it may, down to the
  highest number that's live or kept for a replacement. It can't be raised back, and a buyer then
  sees the lower limit.
- **Is there more than one etcher?** The spec speaks of one, so a database holds one etcher's book.
- **Is the size of the etcher's business private?** The spec doesn't say, so ids count up from 1. From
  the gaps between its own, a gallery can estimate how many accounts others have added, and a gallery
  or a buyer how many sheets have been entered. Hiding that would take random ids.
- **Should a buyer's count include withdrawn sheets?** The spec says "how many others exist", and
  only live ones are counted. A withdrawn sheet can't be sold, but its paper may still exist.
- **Should two sheets be able to swap numbers?** Renumbering needs a free number. So in a full
  edition, one of the two has to be moved out and back, or withdrawn and entered again.
- **Should the book record who sold or destroyed a sheet, and when?** It keeps only each sheet's
  present state, so the etcher can't see which gallery destroyed one. Nor can she undo that.

## Rules that must always hold

1. An edition never has two live sheets with one number.
2. An edition never has more live sheets than its limit, and none of them is number 21 of 20.
3. Once a sheet of an edition has been sold, its limit never rises.
4. My sold number goes to another sheet only after mine is recorded as destroyed, by a request to
   destroy it. It then goes only to its one replacement, which is mine unless my sale was canceled.
5. Sheets from different reworkings of a plate never share an edition.
6. A gallery sees and updates only the sheets that it holds. It can return, sell or destroy one, or
   record its condition, and nothing else.
7. A buyer sees only their own prints, and a count of the others, and changes nothing.
8. Once the etcher has been told that a token is revoked or replaced, nothing more is saved by it.

## Other rules

- Every sheet has a number and an edition. Artist's proofs go in an edition of their own.
- A reworking may have several editions, each with its own limit.
- Editions and sheets of an earlier reworking can still be entered after the plate is reworked, since
  they may have been pulled before. The book takes the etcher's word for a sheet's reworking.
- Nothing is deleted, and no reworking of a sheet or an edition changes. An unsold sheet that was
  entered under the wrong plate or reworking is withdrawn, and entered again.
- A canceled sale still counts as a sale, for the limit and for the number. The sheet can be resold.
  If it's destroyed and replaced instead, the replacement is unsold, and can give up the number.
- A gallery stops holding a sheet, and seeing it, once it's sold, returned, destroyed, merged away or
  consigned elsewhere. It holds a withdrawn one until that's returned or destroyed.
- Revoking or replacing a gallery's token waits for the changes that it already has under way.
- A gallery sells only to buyers that it added. The etcher sells to any buyer.
- A damaged sheet is still live, and can be sold.
- An unsold sheet can be replaced once it's damaged or destroyed. Replacing a damaged one withdraws it.
- Destroying, withdrawing and merging are final, and free an unsold sheet's number. A destroyed
  sheet's sold number is kept for its replacement. Each sheet is replaced at most once.
- Two entries merge only if both are live, they're of one plate and reworking, and different
  galleries don't hold them. The kept one takes the other's damage, and its gallery unless a buyer
  has the sheet.
- A buyer's `others` counts the edition's other live sheets, sold or not. They go on seeing a print
  of theirs that was destroyed.
- A plate has at most 1,000 editions. Once it has 10,000 sheets, live or not, it takes only
  replacements. A limit is 1 to 10,000.
- A gallery can send 10,000 changes with an `Idempotency-Key` at once, and regains that many in a day.
  Past that they get 429. Each copy of the server counts for itself, from when it started.
- A gallery adds up to 100,000 buyers. A name has at most 200 characters, and a note 2,000.

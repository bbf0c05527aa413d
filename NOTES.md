# Notes

## Open questions

- **May an unsold replacement swap a number that was once sold?** If a sale is canceled, and the sheet
  is destroyed and replaced, the replacement has never been sold, though its number has. The ticket
  says that no swap moves a sold number, but its refusals go by whether the sheet was sold. They're
  followed, so this one can swap, just as it can be renumbered. No buyer has paper with that number.
- **Should an entry that was withdrawn as a mistake count in `withdrawn`?** A sheet that was withdrawn
  and entered again, to correct its plate, reworking or number, leaves an entry with no paper of its
  own. The book can't tell that from any other, so buyers count it until it's recorded as destroyed.

## Rules that must always hold

1. An edition never has two live sheets with one number.
2. An edition never has more live sheets than its limit, and none of them is number 21 of 20.
3. Once a sheet of an edition has been sold, its limit never rises.
4. My sold number goes to another sheet only after mine is recorded as destroyed, by a request to
   destroy it. It then goes only to its one replacement, which is mine unless my sale was canceled.
5. Sheets from different reworkings of a plate never share an edition.
6. A gallery sees and updates only the sheets that it holds. It can return, sell or destroy one, or
   record its condition, and nothing else.
7. A buyer sees only their own prints, and counts of the other live and withdrawn sheets, and changes
   nothing.
8. Once the etcher has been told that a token is revoked or replaced, nothing more is saved by it.
9. A buyer's `others` and `withdrawn` add up to all the other sheets of the edition that the book
   knows to exist on paper.
10. A swap changes the two sheets' numbers and nothing else. A refused swap changes nothing, and
    nobody ever sees one half done.
11. No swap moves the number of a sheet that has been sold, even by a sale that was canceled.

## Other rules

- A database holds one etcher's book.
- Ids count up. The counts that they give away, of accounts and of sheets, aren't private.
- The book keeps each sheet's present state, and not who sold or destroyed it, or when.
- Every sheet has a number and an edition. Artist's proofs go in an edition of their own.
- A reworking may have several editions, each with its own limit.
- Editions and sheets of an earlier reworking can still be entered after the plate is reworked, since
  they may have been pulled before. The book takes the etcher's word for a sheet's reworking.
- Nothing is deleted, and no reworking of a sheet or an edition changes. An unsold sheet that was
  entered under the wrong plate or reworking is withdrawn, and entered again.
- A sheet that has been sold keeps its number and its edition, and can't be merged away.
- A limit may fall after a sale, down to the highest number that's live or kept for a replacement. It
  can't be raised back, and a buyer then sees the lower limit.
- A canceled sale still counts as a sale, for the limit and for the number. The sheet can be resold.
  If it's destroyed and replaced instead, the replacement is unsold, and can give up the number.
- A gallery stops holding a sheet, and seeing it, once it's sold, returned, destroyed, merged away or
  consigned elsewhere. It holds a withdrawn one until that's returned or destroyed.
- Revoking or replacing a gallery's token waits for the changes that it already has under way.
- A gallery sells only to buyers that it added. The etcher sells to any buyer.
- A damaged sheet is still live, and can be sold.
- An unsold sheet can be replaced once it's damaged or destroyed. Replacing a damaged one withdraws it.
- Destroying, withdrawing and merging are final, and free an unsold sheet's number. A destroyed
  sheet's sold number is kept for its replacement. Each sheet is replaced at most once.
- Two entries merge only if both are live, they're of one plate and reworking, and different
  galleries don't hold them. The kept one takes the other's damage, and its gallery unless a buyer
  has the sheet.
- Only the etcher swaps numbers, and she can in an edition that has had sales. An unknown sheet, or a
  second one of another plate, gets 404. Then the first of these gets 409: `same_sheet`; `not_live`
  or else `number_is_sold`, for the path's sheet and then for the other; `editions_differ`.
- A buyer's `others` counts the edition's other live sheets, sold or not. `withdrawn` counts those that
  are withdrawn now, whatever their numbers and wherever they are, so no destroyed or merged ones.
- A buyer goes on seeing a print of theirs that was destroyed.
- A plate has at most 1,000 editions. Once it has 10,000 sheets, live or not, it takes only
  replacements. A limit is 1 to 10,000.
- A gallery can send 10,000 changes with an `Idempotency-Key` at once, and regains that many in a day.
  Past that they get 429. Each copy of the server counts for itself, from when it started.
- A gallery adds up to 100,000 buyers. A name has at most 200 characters, and a note 2,000.

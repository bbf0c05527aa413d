# Notes

## Rules that must always hold

1. An edition never has two live sheets with one number.
2. An edition never has more live sheets than its limit, and none of them is number 21 of 20.
3. Once a sheet of an edition has been sold, its limit never rises, and falls only when the etcher
   confirms it.
4. My sold number goes to another sheet only after mine is recorded as destroyed, by a request to
   destroy it. It then goes only to its one replacement, which is mine unless my sale was canceled.
5. Sheets from different reworkings of a plate never share an edition.
6. A gallery sees and updates only the sheets that it holds, apart from the lines of its statement.
   It can return, sell or destroy one, or record its condition, and nothing else.
7. A buyer sees only their own prints, and counts of the plate's other live and withdrawn sheets, and
   changes nothing. They learn nothing else of its other editions.
8. Once the etcher has been told that a token is revoked or replaced, nothing more is saved by it.
9. A buyer's `others`, `withdrawn` and `in_other_editions` add up to all the other sheets of the plate
   that the book knows to exist on paper.
10. A swap changes the two sheets' numbers and nothing else. A refused swap changes nothing, and
    nobody ever sees one half done.
11. No swap moves the number of a sheet that has been sold, even by a sale that was canceled.
12. History is never rewritten, and misses nothing: each entry starts where the last ended, and the
    latest matches the sheet. A change is saved with its entries and lines, or not at all.
13. A gallery's balance is the etcher's share of its uncanceled sales, less its payments. No sale is
    charged or reversed twice.
14. No gallery learns another's prices, commission, payments or buyers.
15. A sheet comes back only by the etcher's request to restore that sheet, and an entry that was merged
    away never does.
16. A restore changes that sheet's status, and nothing else about any sheet or edition.
17. After a merge, a gallery that held either entry holds the one that's kept.

## Other rules

- A database holds one etcher's book.
- Ids count up. The counts that they give away, of accounts and of sheets, aren't private.
- A change adds an entry only to a sheet that it creates or alters. So there's none for renumbering a
  sheet to its own number, for a merge's kept sheet if that gains nothing, or for amending an edition.
- A sheet from before history was kept has none until its next change, and a sale from then has no line.
- Every sheet has a number and an edition. Artist's proofs go in an edition of their own.
- A reworking may have several editions, each with its own limit.
- Editions and sheets of an earlier reworking can still be entered after the plate is reworked, since
  they may have been pulled before. The book takes the etcher's word for a sheet's reworking.
- Nothing is deleted, and no reworking of a sheet or an edition changes. An unsold sheet that was
  entered under the wrong plate or reworking is withdrawn, and entered again.
- A sheet that has been sold keeps its number and its edition, and can't be merged away.
- A limit may fall after a sale, down to the highest number that's live or kept for a replacement. It
  can't be raised back, and a buyer then sees the lower limit. `needs_confirming` comes after every
  other refusal, and a `confirm` that's null gets 400.
- A canceled sale still counts as a sale, for the limit and for the number. The sheet can be resold.
  If it's destroyed and replaced instead, the replacement is unsold, and can give up the number.
- A gallery stops holding a sheet, and seeing it, once it's sold, returned, destroyed, merged away or
  consigned elsewhere. It holds a withdrawn one until that's returned or destroyed.
- Revoking or replacing a gallery's token waits for the changes that it already has under way.
- A gallery sells only to buyers that it added. The etcher sells to any buyer.
- A damaged sheet is still live, and can be sold.
- An unsold sheet can be replaced once it's damaged or destroyed. Replacing a damaged one withdraws it.
- Destroying, withdrawing and merging free an unsold sheet's number. A destroyed sheet's sold number
  is kept until it's replaced or restored. Each sheet is replaced at most once.
- A restore makes a destroyed or withdrawn sheet live, however long it has been, and adds no line. A
  gallery keeps a withdrawn one that it holds, but doesn't get a destroyed one back.
- A refused restore gets the first of these that applies: `already_live`, `was_merged`,
  `already_replaced`, `over_limit`, `number_taken`. No replacement is ever undone (settled).
- Two entries merge only if both are live, they're of one plate and reworking, and different
  galleries don't hold them. The kept one takes the other's damage and its gallery. So if nothing else
  refuses it, merging an entry that a gallery holds into one that has a buyer gets `still_consigned`.
- An unsold replacement may swap its number, even one that a canceled sale once had (settled).
- Only the etcher swaps numbers, and she can in an edition that has had sales. An unknown sheet, or a
  second one of another plate, gets 404. Then the first of these gets 409: `same_sheet`; `not_live`
  or else `number_is_sold`, for the path's sheet and then for the other; `editions_differ`.
- A buyer's `others` counts the edition's other live sheets, sold or not. `withdrawn` counts those that
  are withdrawn now, whatever their numbers and wherever they are, so no destroyed or merged ones.
- An entry that was withdrawn as a mistake counts in `withdrawn` until it's recorded as destroyed
  (settled).
- A buyer goes on seeing a print of theirs that was destroyed. Once it's replaced, they see it only
  while the last in its line of replacements is theirs too, whoever had those between. Otherwise it's
  unlisted, and gets 404. The etcher still sees them as its buyer.
- A sheet that's sold while a gallery holds it adds a `sale` to that gallery's statement, whoever
  records it. The gallery's cut is rounded down, and the rest is due. A null price is no price.
- Canceling a sale reverses its line, if it has one, at the commission that it was sold at. Canceling
  a replacement's reverses the sale that its buyer's print came from, and names that first sheet.
- A canceled sale's sheet is in the studio. So to correct a gallery's price, the etcher cancels the
  sale, consigns the sheet again, and sells it again, at the commission that the gallery has by then.
- A commission starts at 0. Setting it waits for any sale that's being charged at the old one.
- A price is 0 to 100,000,000 cents. A payment isn't 0, and is at most that much either way.
- A gallery gets 404 for any statement but its own. An account that isn't a gallery has no statement,
  commission or payments, so those get 404 too.
- A plate has at most 1,000 editions. Once it has 10,000 sheets, live or not, it takes only
  replacements. A limit is 1 to 10,000.
- A gallery can send 10,000 changes at once, and regains that many in a day. Past that they get 429.
  Each that's to a sheet or has an `Idempotency-Key` counts once, even if it's refused, is a repeat or
  alters nothing. Each copy of the server counts for itself, from when it started.
- A stray query parameter gets its 400 after any 401, 403 or 429, even if it has no value. The body of
  a `GET` is ignored.
- A gallery adds up to 100,000 buyers. A name has at most 200 characters, and a note 2,000.
- A title or a name can't be blank, which is to have only white space, U+200B to U+200D, U+2060 or
  U+FEFF. Any other is saved as it's sent. Blank ones that are already saved stay readable.

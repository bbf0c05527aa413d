# Notes

## Rules that must always hold

The headings over the claims in src/book.stet cite these by number.

1. An edition never has two live sheets with one number.
2. An edition never has more live sheets than its limit, and none of them is number 21 of 20.
3. Once a sheet of an edition has been sold, its limit never rises, and falls only when the etcher
   confirms it.
4. A sold number goes to another sheet only after the sold one is recorded as destroyed, by a request
   to destroy it. It then goes only to its one replacement, which is the same buyer's unless the sale
   was canceled.
5. Sheets from different reworkings of a plate never share an edition.
6. A sheet comes back only by the etcher's request to restore that sheet, which changes its status and
   nothing else about any sheet or edition. A duplicate that was merged away never comes back.
7. A swap changes two sheets' numbers and nothing else, and never the number of a sheet that has been
   sold. A refused swap changes nothing, and nobody ever sees one half done.
8. After a merge, a gallery that held either of the two sheets holds the one that's kept.
9. A gallery sees and updates only the sheets that it holds, apart from the lines of its statement.
   It can return, sell or destroy one, or record its condition, and nothing else. It never learns
   another gallery's prices, commission, payments or buyers.
10. A buyer changes nothing, and sees only their own prints. Of the rest of the plate they learn only
    `others`, `withdrawn` and `in_other_editions`, which add up to all of its other sheets that the
    book knows to exist on paper.
11. Once the etcher has been told that a token is revoked or replaced, nothing more is saved by it.
12. History is never rewritten, and misses nothing: each entry starts where the last ended, and the
    latest matches the sheet. A change is saved with its entries and lines, or not at all.
13. A gallery's balance is the etcher's share of its uncanceled sales, less its payments. No sale is
    charged or reversed twice.

## Other rules

### Editions and sheets

- Every sheet has a number and an edition. Artist's proofs go in an edition of their own.
- A reworking may have several editions, each with its own limit. They and their sheets can still be
  entered after the plate is reworked, since they may have been pulled before.
- Nothing is deleted, and no reworking of a sheet or an edition changes. An unsold sheet that was
  entered under the wrong plate or reworking is withdrawn, and entered again.
- A limit may fall to the highest number that's live or kept for a replacement, and a buyer then sees
  the lower limit. `needs_confirming` comes after every other refusal, and a null `confirm` gets 400.
- Destroying, withdrawing and merging free an unsold sheet's number.
- A damaged sheet is still live, and can be sold. An unsold sheet can be replaced once it's damaged
  or destroyed, and replacing a damaged one withdraws it. Each sheet is replaced at most once.
- A sheet can be restored however long it has been, and that adds no line. A gallery keeps a withdrawn
  one that it holds. A refusal is the first of these that applies: `already_live`, `was_merged`,
  `already_replaced`, `over_limit`, `number_taken`.
- Two sheets merge only if both are live, they're of one plate and reworking, different galleries
  don't hold them, and the duplicate was never sold. The kept one takes the duplicate's damage. If
  nothing else refuses it, merging a sheet that a gallery holds into one that has a buyer gets
  `still_consigned`.
- A swap gets 404 for an unknown sheet, or a second one of another plate. Then the first of these gets
  409: `same_sheet`; `not_live` or else `number_is_sold`, for the path's sheet and then for the other;
  `editions_differ`.
- A change adds an entry only to a sheet that it creates or alters. So there's none for renumbering a
  sheet to its own number, for a merge's kept sheet if that gains nothing, or for amending an edition.
- A sheet from before history was kept has none until its next change, and a sale from then has no line.

### Galleries and sales

- A gallery stops holding a sheet once it's sold, returned, destroyed, merged away or consigned
  elsewhere. Withdrawing it doesn't end that.
- A gallery sells only to buyers that it added. The etcher sells to any buyer.
- The gallery that holds a sheet is charged for its sale, whoever records it. A null price is no price.
- A canceled sale still counts as a sale, for the limit and for the number. Its sheet is in the studio,
  and can be resold. If it's destroyed and replaced instead, the replacement is unsold, and can swap or
  give up the number. The sale's line, if it has one, is reversed at the commission that it was sold
  at. Canceling a replacement's sale reverses the one that its buyer's print came from, and the new
  line names that first sheet.
- A commission starts at 0. Setting it waits for any sale that's being charged at the old one.
- A gallery gets 404 for any statement but its own. An account that isn't a gallery has no statement,
  commission or payments, so those get 404 too.
- Revoking or replacing a gallery's token waits for the changes that it already has under way.

### What a buyer sees

- `others` counts live sheets whether they're sold or not. `withdrawn` counts those that are withdrawn
  now, whatever their numbers, wherever they are, and even if they were entered by mistake.
- A buyer goes on seeing a print of theirs that was destroyed. Once it's replaced, they see it only
  while the last of its replacements is theirs too, whoever had those between. Otherwise it's unlisted
  and gets 404, though the etcher sees them as its buyer.
- Ids count up. The counts that they give away, of accounts and of sheets, aren't private.

### Limits and input

- A database holds one etcher's book.
- A plate has at most 1,000 editions. Once it has 10,000 sheets, live or not, it takes only
  replacements. A limit is 1 to 10,000.
- A price is 0 to 100,000,000 cents. A payment isn't 0, and is at most that much either way.
- A gallery adds up to 100,000 buyers. It can send 10,000 changes at once, and regains that many in a
  day. Past that they get 429. Each that's to a sheet or has an `Idempotency-Key` counts once, even if
  it's refused, is a repeat or alters nothing. Each copy of the server counts for itself, from when it
  started.
- A title or a name has at most 200 characters, and a note 2,000. A body has at most 65,536 bytes.
- A new title or name can't be blank, which is to have only white space, U+200B to U+200D, U+2060 or
  U+FEFF. Any other is saved as it's sent.
- A stray query parameter gets its 400 after any 401, 403 or 429, even if it has no value. The body of
  a `GET` is ignored.

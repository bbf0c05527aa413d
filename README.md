# Etcher's Edition Book

An HTTP service, on Postgres, that keeps a printmaker's register of plates, editions and numbered
sheets. The etcher corrects mistakes and replaces damaged sheets, and the book refuses any change
that would break a promised limit. Galleries update the sheets that they hold. Buyers see their own
prints, and how many others exist. Each sheet has a history, and each gallery has a statement of
what it owes her.

## Running it

`stet release` builds out/main. It needs Postgres 14 or later, and creates its own tables in the
database that DATABASE_URL names.

    export ETCHER_TOKEN=$(openssl rand -hex 16)
    DATABASE_URL=postgres://etcher@localhost/book out/main &

It listens on 127.0.0.1:8080, unless HOST and PORT say otherwise. Several copies can share a
database. On a new one, this sells number 7 of 20, and later replaces it:

```sh
book() { curl -s -w '\n' -H "Authorization: Bearer $ETCHER_TOKEN" "127.0.0.1:${PORT:-8080}$@"; }

book /plates --json '{"title": "Heron at Dusk"}'
book /plates/1/editions --json '{"name": "Black on cream", "reworking": 0, "limit": 20}'
book /editions/1/sheets --json '{"number": 7, "reworking": 0}'
book /accounts --json '{"name": "Ann", "role": "buyer"}'
book /sheets/1/sell --json '{"buyer_id": 2}'

book /editions/1 -X PATCH --json '{"limit": 30}'  # 409 limit_is_promised
book /sheets/1/replace --json '{"reworking": 0}'  # 409 not_destroyed
book /sheets/1/destroy -X POST
book /sheets/1/replace --json '{"reworking": 0}'  # a new 7/20, which is Ann's
book /accounts/2/token -X POST                    # Ann's token, for GET /prints
```

When you upgrade from a build that kept no history, stop every copy of it first. One that's still
running would change sheets with no entries or lines. It can't start again afterward.
A later build that has no restores can keep running, but gives 500 for a restored sheet's history.
Any older copy goes by its own rules, so it may lower a limit that you haven't confirmed.

## Routes

| Route | Body | Who | What it does |
|-|-|-|-|
| `GET`, `POST /accounts` | `name`, `role` | etcher, gallery | Lists or adds a `gallery` or a `buyer`. A gallery has only its own buyers |
| `PATCH /accounts/:id` | `commission` | etcher | Sets the percentage that a gallery keeps of later sales |
| `GET /accounts/:id/statement` | | etcher, that gallery | Lists a gallery's lines. Each page has the `balance` of all of them |
| `POST /accounts/:id/payments` | `amount` | etcher | Records a gallery's payment, or a refund if it's negative |
| `POST`, `DELETE /accounts/:id/token` | | etcher | Replaces or revokes a token, which is shown once |
| `GET`, `POST /plates` | `title` | etcher | Lists or adds plates |
| `PATCH /plates/:id` | `title` | etcher | Corrects a title |
| `GET`, `POST /plates/:id/reworkings` | `note` | etcher | Lists or adds reworkings. Number 0 is the plate as first etched |
| `POST /plates/:id/editions` | `name`, `reworking`, `limit` | etcher | Opens an edition of the reworking with that number |
| `GET /editions`, `/editions/:id` | | etcher | Shows editions. Filter by `plate_id` |
| `PATCH /editions/:id` | any of `name`, `limit`, `confirm` | etcher | Corrects an edition. Once it has had a sale, a lower limit is final, so it needs `"confirm": true` |
| `POST /editions/:id/sheets` | `number`, `reworking` | etcher | Enters a sheet that was pulled from that reworking |
| `GET /sheets`, `/sheets/:id` | | etcher, holder | Shows sheets. Filter by `edition_id`, `gallery_id` or `status` |
| `POST /sheets/:id/consign` | `gallery_id` | etcher | Makes a gallery its holder |
| `POST /sheets/:id/return` | | etcher, holder | Brings it back to the studio |
| `POST /sheets/:id/sell` | `buyer_id`, `price` | etcher, holder | Records its sale, and charges the gallery that held it. The price is optional |
| `POST /sheets/:id/cancel-sale` | | etcher | Takes it back from its buyer, and reverses any charge for it |
| `POST /sheets/:id/condition` | `is_damaged` | etcher, holder | Records damage or a repair |
| `POST /sheets/:id/destroy` | | etcher, holder | Records it as destroyed |
| `POST /sheets/:id/withdraw` | | etcher | Takes an unsold sheet out of its edition |
| `POST /sheets/:id/restore` | | etcher | Makes a destroyed or withdrawn sheet live again, unless it has been replaced, or its number is now taken or above the limit |
| `POST /sheets/:id/replace` | `reworking` | etcher | Returns a new sheet with its number and its buyer |
| `POST /sheets/:id/renumber` | `number` | etcher | Corrects its number |
| `POST /sheets/:id/swap` | `sheet_id` | etcher | Exchanges its number with that sheet's. Both have to be live, never sold and of one edition |
| `POST /sheets/:id/move` | `edition_id`, `number` | etcher | Moves it to another edition of its reworking |
| `POST /sheets/:id/merge` | `into` | etcher | Merges this double entry into the sheet with that id, and returns that |
| `GET /sheets/:id/history` | | etcher | Lists its changes, each with `at`, `by`, `action`, `price`, and the sheet `before` and `after` |
| `GET /prints`, `/prints/:id` | | buyer | Shows their prints, each with counts of its edition's live `others` and `withdrawn` sheets, and of both kinds `in_other_editions` of its plate, of any reworking |
| `GET /healthz` | | anyone | Says whether the server is ready. It doesn't ask the database |

A sheet's `status` is `live`, `withdrawn`, `destroyed` or `merged`. A list has up to 100 `items`, or
fewer by `?limit=`, and a `next` to pass as `?after=`. A refusal has an `error`, and if it's by one of
the book's rules, a `code` from src/refusals.stet. To retry a change safely, send it with an
`Idempotency-Key` header.

A query parameter that the route doesn't take gets 400, except on `/healthz`. A change that takes no
body accepts none or `{}`, and gives 400 for any other. NOTES.md has the decisions that the spec left
open.

Money is in whole cents, and times are in UTC. Histories and statements are oldest first. An entry's
`action` is `enter`, or else its route's last word. A line's `kind` is `sale`, `cancellation` or
`payment`, and its `due` is what it adds to the gallery's debt. It has its time in `at`, and unless
it's a payment, the sale's `sheet_id`, `plate`, `edition`, `number`, `price` and `commission`.

## What to do when

- **A lost print turns up after it was replaced.** Destroy one of the two papers. No replacement is
  ever undone, so the original stays recorded as destroyed, and no count shows it.
- **A double entry was sold, and you've canceled that sale.** It can't be merged away. Record it as
  destroyed, and replace it when you pull the real sheet with its number.
- **You restore a sheet that a gallery recorded as destroyed.** Consign it again. Until then the book
  has it in the studio, and its sale isn't charged to the gallery.
- **You correct a price after the gallery's commission has changed.** Set the old commission back
  first. Then cancel the sale, consign the sheet, sell it at the right price, and set the new commission
  again. Any other sale of that gallery's in the meantime is charged at the old one too.
- **You restore the database from a backup.** Tokens that you've revoked or replaced since it was made
  work again, so revoke or replace them again.

## What's proved, and what's tested

One function makes every change to editions and sheets (src/book.stet). Starting from an empty book,
it's proved to keep these promises (src/promises.stet, src/privacy.stet):

- An edition never has two live sheets with one number, a live sheet numbered above its limit, or
  more live sheets than its limit.
- An edition changes only by a request to amend it. Once one of its sheets has had a buyer, its limit
  never rises, and falls only by a request that confirms it.
- A sold sheet keeps its edition and its number. No other sheet goes live with that number until an
  earlier change has recorded the sold one as destroyed.
- A sheet is recorded as destroyed only by a request to destroy that sheet, and stays so unless it's
  restored.
- A sheet comes back to life only by the etcher's request to restore that sheet, and a merged entry
  never does. A restore changes that sheet's status and nothing else, and a refused one changes nothing.
- The etcher can restore a sheet exactly when it's destroyed or withdrawn, it hasn't been replaced, and
  its number is within the limit and free. A number isn't free if a live sheet has it, or it's kept
  for another sheet's replacement.
- A destroyed sheet's sold number is kept until it's replaced or restored. No other live sheet has it,
  and the limit can't fall below it. Until then the etcher can always restore it, or replace it from
  the same reworking. She can always replace a live, damaged sheet that was never sold, too.
- A sheet is replaced at most once, by a new sheet with its edition, its number and its buyer.
- Only the etcher can swap numbers, and she can exactly when the two sheets are live, never sold and
  of one edition. A swap exchanges their numbers and changes nothing else, and a refused one changes
  nothing. It never moves a number that a live sold sheet has, or that's kept for a replacement.
- Sheets from different reworkings never share an edition, and each keeps the reworking that it was
  entered with.
- A sheet gets a buyer only by its sale, or as a replacement. They keep it unless the sale is
  canceled.
- A sheet is sold only while it's live and has no buyer. Its sale is canceled only while it has one,
  and hasn't been replaced.
- A gallery gets a sheet only by its consignment, or in place of a double entry that it held. It stops
  holding one exactly when that's returned, sold, destroyed, merged away or consigned elsewhere. After
  a merge, a gallery that held either entry holds the one that's kept.
- A gallery changes no edition, and no sheet but those that it holds, which no buyer owns. It can
  only return, sell or destroy one, or record its condition. For a live sheet, each is accepted.
- Whether the book refuses a gallery's change, and why, depends only on the sheets that it holds.

In those promises, a request is what a route asks of that function. It's proved that only the destroy
route asks it to destroy a sheet, and only the restore route to restore one. Beyond that, it's only
tested that a route asks for just the change that its caller sent, and doesn't also cancel a sale, say.

It's also proved that the editions and sheets sent to be saved are the ones that the function made,
and that a gallery acts under its own id, never as the etcher, if signing in found the right account
and role.

Of histories and statements, this much is proved (src/register.stet, src/statements.stet,
src/money.stet):

- Every accepted change sends each sheet that it created or altered to be written to its history, as
  it was and as it now is. That each gets exactly one entry, and no other sheet does, is only tested.
- A sale of a sheet that a gallery held is sent to that gallery's statement. The step that does so
  adds no line for a sale from the studio, or for any change but a sale or a cancellation. That a
  sale is charged only once, and that canceling it reverses the charge, is only tested.
- Given a price and a commission, the gallery's cut is rounded down and the rest is due, which is
  never negative or above the price. Given a sale's line, its cancellation has the same sheet, price
  and commission, and the opposite `due`. A payment's `due` is minus its amount.

The proofs stop there. They cover calls that don't panic, and they can't see SQL. They take the
etcher's word for a reworking, and hers or a gallery's that the paper was really destroyed. A route
can also refuse a change before the book sees it, as when a gallery names another's buyer.

At each commit, Postgres checks these again, even of plain SQL (src/database.stet): that live and
kept numbers are unique and within the limit, that a promised limit doesn't rise, that a sold sheet
keeps its number and doesn't pass straight to another buyer, that a sheet keeps its edition's
reworking and isn't deleted, that it comes back only as it was, and never once merged or replaced,
and that it's replaced once, with its number and its buyer.
It also refuses to change or delete an entry or a line, or to let two lines cancel the same one.
Postgres doesn't know who asked for a change, or by which request, and doesn't check that plain SQL
leaves an entry or a line.

The rest is only tested:

- That other fair changes are accepted and do what was asked, what each person's lists show, and a
  buyer's three counts. The book and the running server are both compared with a model.
- What each history and statement shows, which kind, price and commission a line gets, and which sale
  a cancellation reverses. So it's only tested that a gallery's balance is the etcher's share of its
  uncanceled sales, less its payments. Those are compared with a model too.
- Signing in, who may call each route, and that no change outlasts the token that it was sent with.
- That no reply tells a gallery or a buyer who holds or bought another sheet, which other sheet was
  withdrawn or otherwise left the edition, the name of another gallery's buyer, or that gallery's
  prices, commission or payments. Ids do give away some counts (NOTES.md).
- That a buyer sees a replaced print only while the last of its replacements is theirs.
- The quotas on a plate and on a gallery, and that blank names and stray input are refused.
- Which reason a refused swap, restore, merge or limit is given.
- Loading, locking and saving a plate under races, crashes and lost replies, that a change is saved
  with its entries and lines or not at all, and that nobody sees a swap half done.
